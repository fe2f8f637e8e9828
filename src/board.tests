import ./cards { Status }
import ./samples {
  board_of, checked, copied, dated, dismissed, failed, found, inventory, line, log_of, lost,
  mismatched, night_ferry, safe_card, ten, wiped,
}

fn Board.statuses(self) -> List<Status> {
  @cards.map(card => card.status(@ledger, not @open_problems().is_empty()))
}

fn after_safe_card(lines: List<Text>) -> List<Status> { board_of(safe_card() + lines).statuses() }

test "a card waits until its copies are checked" {
  lines: List<Text> = [inventory("A001", ["a1"]), copied("a1", "/raid"), copied("a1", "/s1")]
  expect board_of(lines).statuses() == [:waiting]
  expect after_safe_card([]) == [:safe]
  expect board_of([inventory("A001", [])]).statuses() == [:no_clips]
}

test "bad news withdraws a clearance, and a new verified copy restores it" {
  news = each(failed("a1", "/raid/"), mismatched("a1", "/raid"), copied("a1", "/raid"), lost("S1"))
  expect after_safe_card([news]) == [:withdrawn]
  expect after_safe_card([news, checked("a1", "/tape")]) == [:safe]
}

test "a second inventory adds clips, and never removes one" {
  expect after_safe_card([inventory("A001", ["a1"])]) == [:safe]
  expect after_safe_card([inventory("A001", ["a2"]), inventory("A001", ["a1"])]) == [:withdrawn]
}

test "a wiped card's backups are still watched, and its label starts afresh" {
  expect after_safe_card([wiped("A001"), inventory("A001", ["a2"])]) == [:wiped, :waiting]
  expect after_safe_card([wiped("A001"), lost("RAID")]) == [:at_risk]
}

test "a failure in another log counts by its time, and not by the log's name" {
  passes = log_of("m.jsonl", dated(safe_card(), ten))
  failure = log_of(each("a.jsonl", "z.jsonl"), dated([failed("a1", "/raid")], ten + each(0s, 1h)))
  all_logs = [passes, failure].sorted_by(log => log.name[..])
  expect Board.replay(night_ferry(), all_logs).statuses() == [:withdrawn]
}

// Each log's first line puts the rest of it last among the lines with that time.
test "another log's repair at the same time doesn't quietly undo bad news" {
  (news, repair) = each(
    (failed("a1", "/raid"), copied("a1", "/raid/")),
    (mismatched("a1", "/raid"), copied("a1", "/raid")),
    (lost("RAID"), found("RAID")),
  )
  repaired: List<Text> = [lost("Tape"), repair, checked("a1", "/raid")]
  earlier = [log_of("0.jsonl", dated(safe_card())), log_of("a.jsonl", dated([news], ten + 1s))]
  statuses = [1s, 2s].map(delay => {
    Board.replay(night_ferry(), earlier + [log_of("z.jsonl", dated(repaired, ten + delay))])
      .statuses()
  })

  expect statuses == [[:on_hold], [:safe]]

  // Within one log, the order of the lines settles it.
  expect after_safe_card([news] + repaired) == [:safe]
}

// Jobs that share a log may write their lines a little out of order.
test "a line above a repair doesn't quietly carry it past another log's later failure" {
  repair: List<Text> = [copied("a1", "/raid"), checked("a1", "/raid")]
  all_logs = [
    log_of("0.jsonl", dated(safe_card())),
    log_of("a.jsonl", dated([copied("b1", "/tape")], ten + 50s) + dated(repair, ten + 10s)),
    log_of("z.jsonl", dated([failed("a1", "/raid")], ten + 30s)),
  ]
  expect Board.replay(night_ferry(), all_logs).statuses() == [:on_hold]
}

test "a line that makes no sense holds the clearance until it's dismissed" {
  odd = each(
    lost("raid"),
    failed("a1", "/Raid"),
    failed("a1", "/raid/Day1"),
    mismatched("a1", "/raid/Day1"),
    failed("A1", "/raid"),
    failed("a1.mov", "/raid"),
    failed("zz", "/raid"),
    mismatched("A1", "/raid"),
    mismatched("A1.MOV", "/raid"),
    wiped("A1"),
    line("exploded", []),
  )
  expect after_safe_card([odd]) == [:on_hold]
  [problem] = board_of(safe_card() + [odd]).open_problems() else panic("it's one problem")
  expect problem.source == "day.jsonl:4"
  dismissal = dismissed(problem.id else panic("it has an id"))
  expect after_safe_card([odd, dismissal]) == [:safe]
  expect after_safe_card([odd, dismissal, line("exploded", [])]) == [:on_hold]
}

test "dismissing one misspelled loss doesn't hide the next" {
  [problem] = board_of([lost("raid")]).open_problems() else panic("it's one problem")
  dismissal = dismissed(problem.id else panic("it has an id"))
  expect board_of([lost("raid"), dismissal]).open_problems() == []
  expect board_of([lost("raid"), dismissal, lost("raid")]).open_problems().size == 1
}

test "a dismissal doesn't cover a later loss that has the same line number in a new log" {
  old_log = log_of("drives.jsonl", dated([lost("raid")]))
  [problem] = Board.replay(night_ferry(), [old_log]).open_problems() else panic("it's one problem")
  dismissal = dismissed(problem.id else panic("it has an id"))
  day = log_of("day.jsonl", dated(safe_card() + [dismissal], ten + 1m))
  new_log = log_of("drives.jsonl", dated([lost("raid")], ten + 1h))
  expect Board.replay(night_ferry(), [day, old_log]).statuses() == [:safe]
  expect Board.replay(night_ferry(), [day, new_log]).statuses() == [:on_hold]
}

// Dismisses each problem that these lines have.
fn with_dismissals(lines: List<Text>) -> List<Text> {
  ids = board_of(lines).open_problems().filter_map(problem => problem.id)
  lines + ids.map(id => dismissed(id))
}

test "dismissing an unlisted folder doesn't hide a mismatch in it, before or after" {
  lines = with_dismissals(safe_card() + [copied("a1", "/Raid")])
  expect board_of(lines + [checked("a1", "/Raid")]).statuses() == [:safe]
  expect board_of(lines + [mismatched("a1", "/Raid")]).statuses() == [:on_hold]
  expect board_of(safe_card() + [copied("a1", "/Raid"), mismatched("a1", "/Raid")])
      .open_problems()
      .map(problem => problem.source)
    == ["day.jsonl:4", "day.jsonl:5"]
}

test "dismissing a failure in the wrong folder doesn't hide the next" {
  lines = with_dismissals(safe_card() + [failed("a1", "/raid/Day1")])
  again = each(failed("a1", "/raid/Day1"), mismatched("a1", "/raid/Day1"))
  expect board_of(lines + [again]).statuses() == [:on_hold]

  // Once a copy has been written there, it's one that can fail by itself.
  expect board_of(lines + [copied("a1", "/raid/Day1"), again]).statuses() == [:safe]
}

test "a copy that fails is the verified one, if their folders differ only in case" {
  lines: List<Text> = [inventory("A001", ["a1"]), checked("a1", "/raid/d"), checked("a1", "/tape")]
  logged = each(copied("a1", "/raid/D"), checked("a1", "/raid/D"))
  news = each(failed("a1", "/raid/D"), mismatched("a1", "/raid/D"))
  expect board_of(lines + [logged]).statuses()
    == [if logged.contains("copied") { :withdrawn } else { :safe }]
  expect board_of(lines + [logged, news]).statuses() == [:withdrawn]
  expect board_of(lines + [logged, news]).open_problems() == []
}

test "dismissing a clock that was set back doesn't hide a failure that it dates too early" {
  set_back = dated([copied("b1", "/tape")], ten) + dated([copied("b2", "/tape")], ten - 1h)
  [problem] = log_of("slow.jsonl", set_back).problems() else panic("it's one problem")
  dismissal = dismissed(problem.id else panic("it has an id"))
  day = log_of("day.jsonl", dated([dismissal, copied("a1", "/raid")] + safe_card(), ten + 5m))
  slow = log_of("slow.jsonl", set_back + dated([failed("a1", "/raid")], ten - 50m))
  expect Board.replay(night_ferry(), [day, slow]).statuses() == [:on_hold]
}

test "a failure that comes before its inventory only holds the board until that arrives" {
  early: List<Text> = [copied("b1", "/raid"), failed("b1", "/raid")]
  expect after_safe_card(early) == [:on_hold]
  expect after_safe_card(early + [inventory("B001", ["b1"])]) == [:safe, :waiting]
}

test "news that casts no doubt on a copy holds nothing" {
  news = each(
    checked("a1", "/raid/Day1"),
    checked("b1", "/raid"),
    checked("A1", "/raid").replace("hash-A1", "hash-a1"),
    failed("a1", "/tape"),
    mismatched("a1", "/tape"),
  )
  expect after_safe_card([news]) == [:safe]
}

test "a check that fits another clip with the same identity isn't bad news" {
  namesake = inventory("B001", ["a1"]).replace("hash", "other")
  expect after_safe_card([mismatched("a1", "/raid/Day2"), namesake]) == [:safe, :waiting]
}

// The ids are the first 12 bytes of a SHA-256, and are saved in board.jsonl.
test "a dismissal that's already saved still names its problem" {
  lines = safe_card() + [failed("a1", "/raid/Day1"), copied("a1", "/usb")]
  expect board_of(lines).open_problems().filter_map(problem => problem.id)
    == ["bc0bcf7a77be015ed87c9a65", "725f60197c67e003582a900f"]
}

test "an unlisted folder is one problem, however many copies are in it" {
  expect board_of([copied("a1", "/usb"), checked("a2", "/usb")]).open_problems().size == 1
}

type ClipId = a1 | a2 | b1

table Folder | path: Str | drive: Str {
  raid       | "/raid"   | "RAID"
  edit_room  | "/edit"   | "RAID"
  s1         | "/s1"     | "S1"
  tape       | "/tape"   | "Tape"
}

type Step =
  | write(ClipId, Folder)
  | pass(ClipId, Folder)
  | mismatch(ClipId, Folder)
  | failure(ClipId, Folder)
  | lose(Folder)
  | find(Folder)

fn Step.to_line(self) -> Text {
  match self {
    :write(clip, folder) => copied(clip.name, folder.path)
    :pass(clip, folder) => checked(clip.name, folder.path)
    :mismatch(clip, folder) => mismatched(clip.name, folder.path)
    :failure(clip, folder) => failed(clip.name, folder.path)
    :lose(folder) => lost(folder.drive)
    :find(folder) => found(folder.drive)
  }
}

// The model keeps no state. It searches the history for a pass that nothing has spoiled.
fn model_counts(history: [Step], clip: ClipId, folder: Folder) -> Bool {
  written = history.find_last_where(step => step == :write(clip, folder)) else 0
  if history[written..].has(:failure(clip, folder)) { return false }
  if history[written..].has(:mismatch(clip, folder)) { return false }

  var present_since = 0
  if history.find_last_where(step => step is :lose(f) and f.drive == folder.drive) is some(loss) {
    later = history[loss..].find_where(step => step is :find(f) and f.drive == folder.drive)
    present_since = loss + (later else return false)
  }

  history[max(written, present_since)..].has(:pass(clip, folder))
}

fn model_clears(history: [Step], clips: [ClipId]) -> Bool {
  clips.all(clip => {
    good = Folder.all.filter(folder => model_counts(history, clip, folder))
    good.any(first => good.any(second => first.drive != second.drive))
  })
}

fn model_mentions(history: [Step], clip: ClipId, folder: Folder) -> Bool {
  history.has(:write(clip, folder))
    or history.has(:pass(clip, folder))
    or history.has(:mismatch(clip, folder))
    or history.has(:failure(clip, folder))
}

// Looks for bad news in a folder where its clip was never written or passed, on a drive that has
// it.
fn model_holds(history: [Step]) -> Bool {
  for position, step in history {
    :failure(clip, folder) | :mismatch(clip, folder) = step else continue
    before = history[..position]
    if before.has(:write(clip, folder)) or before.has(:pass(clip, folder)) { continue }
    others = Folder.all.filter(other => other != folder and other.drive == folder.drive)
    if others.any(other => model_mentions(before, clip, other)) { return true }
  }

  false
}

fn model_status(history: [Step], clips: [ClipId]) -> Status {
  if model_clears(history, clips) {
    return if model_holds(history) { :on_hold } else { :safe }
  }

  for size in 0..history.size {
    if model_clears(history[..size], clips) { return :withdrawn }
  }

  :waiting
}

// The passes come first so that most runs have a clearance to lose.
test "the board agrees with a search of the history" (
  skipped: Set<(ClipId, Folder)>,
  steps: List<Step>,
) {
  var history = List<Step>()
  for clip in ClipId.all {
    for folder in Folder.all {
      if not skipped.has((clip, folder)) { history.push(:pass(clip, folder)) }
    }
  }

  history.extend(steps)
  cards: List<Text> = [inventory("A001", ["a1", "a2"]), inventory("B001", ["b1"])]
  expect board_of(cards + history.map(step => step.to_line())).statuses()
    == [model_status(history, [:a1, :a2]), model_status(history, [:b1])]
}
