// A Session runs the view with no terminal, on a folder of a fake disk.
import io
import tasks
import ./desk { Desk }
import ./samples {
  backup_jobs, checked, copied, dated, disk_with_empty_room, ended, failed, found, inventory, lost,
  queued, safe_card, started, wiped,
}

with Fs, Disk, FileInfo, FileControl = disk_with_empty_room()

fn log_now(lines: [Text]) { samples.log("day", Clock.now(), lines) }

// The keys and the timers go by the test's clock, so this board does too.
fn desk_after(lines: [Text], size: (Int, Int) = (80, 24)) -> Desk {
  run_as_written()
  log_now(lines)
  var desk = Desk.start(Clock.now(), size)
  _ = desk.screen()
  desk
}

fn Desk.wait(edit self, time: Duration = refresh_interval) -> Text {
  _ = tasks.sleep(time)
  @session.advance(time)
  @screen()
}

fn waiting_card() -> List<Text> {
  [
    inventory("B001", ["b1", "b2", "b3"]),
    checked("b1", "/raid"),
    checked("b1", "/s1"),
    copied("b2", "/raid"),
    copied("b2", "/tape"),
    checked("b3", "/raid"),
    checked("b3", "/edit"),
  ]
}

test "each card shows its status and what remains" {
  var desk = desk_after(waiting_card() + safe_card())
  expect desk.screen().contains("Night Ferry · 2 verified copies on separate drives")
  expect desk.row("A001").starts_with("A001 SAFE TO WIPE")
  expect desk.row("B001").starts_with("B001 waiting")
  expect desk.row("B001").contains("1/3 1 to copy, 1 to check")
}

test "each status is beside its own card, in the list and above that card's clips" {
  (extra, third) =
    each((List<Text>(), "A001 SAFE TO WIPE"), (List<Text>() + ["garbage"], "A001 ON HOLD"))
  backed_up: List<Text> = [checked("w1", "/raid"), checked("w1", "/tape")]
  var desk = desk_after(
    [inventory("DONE", ["a1"]), wiped("DONE"), inventory("EMPTY", []), inventory("WAIT", ["b1"])]
      + safe_card()
      + [inventory("RISK", ["r1"]), wiped("RISK"), inventory("BACK", ["w1"])]
      + backed_up
      + [lost("Tape")]
      + extra,
    (80, 30),
  )
  expected = [
    "BACK WITHDRAWN",
    "RISK AT RISK",
    third,
    "WAIT waiting",
    "EMPTY no clips",
    "DONE wiped",
  ]
  rows = desk.screen()
    .lines()
    .filter(line => expected.any(start => line.starts_with(start)))
    .map(line => copy line)
  expect rows.size == expected.size
  for position, start in expected {
    expect rows[position].starts_with(start)
    expect rows[position].ends_with("now") == (start == "A001 SAFE TO WIPE")
    expect desk.press("\r").lines().has(start)
    _ = desk.press("\x1b")
    _ = desk.press("\x1b[B")
  }
}

test "two long labels that end differently can be told apart" {
  var desk = desk_after(
    safe_card().map(text => text.replace("A001", "NightFerry_Day03_A001"))
      + [inventory("NightFerry_Day03_A002", ["b1"])]
  )
  expect desk.row("NightFerry_Day03_A001").contains("SAFE TO WIPE")
  expect desk.row("NightFerry_Day03_A002").contains("waiting")
}

// Names tend to differ at the end, which is what a cut would lose.
type NameSize = Int where 0 <= it <= 40

test "on any screen, a card is only called safe beside its whole label" (
  size: NameSize,
  is_wide: Bool,
  columns: u8,
) {
  label = (if is_wide { "夜" } else { "N" }).repeat(size) + "A001"
  var desk = desk_after(safe_card().map(text => text.replace("A001", label)), (columns / 2, 24))
  rows = desk.screen().lines().filter(line => line.contains("SAFE")).map(line => copy line)
  expect rows.all(row => row.starts_with("{label} SAFE"))
  if columns / 2 >= 2 * size + 20 { expect desk.row(label).contains("SAFE TO WIPE") }
}

test "no page cuts a name short while it has room" (size: NameSize) {
  stem = "N".repeat(size)
  (card, clip, drive, job) = ("{stem}card", "{stem}clip", "{stem}drive", "{stem}job")
  io.save("room/production.json", samples.production_json.replace("RAID", drive))
  var desk = desk_after(
    [inventory(card, [clip]), copied(clip, "/raid"), queued(job, "verify", card, "/raid")],
    (200, 24),
  )
  for keys in ["1", "\r", "2", "3", "l"] { expect not desk.press(keys).contains("…") }
}

test "the selected card shows what each drive has, and Enter lists its clips, the worst first" {
  var desk = desk_after(waiting_card() + [failed("b3", "/s1"), lost("Tape")])
  expect desk.screen().contains("RAID 2 verified, 1 unchecked")
  expect desk.screen().contains("S1 1 BAD, 1 verified, 1 missing")
  expect desk.screen().contains("Tape LOST")
  expect desk.press("\r").contains("""
    b2.mov 6.0 GB 0 of 2 RAID unchecked, Tape LOST
    b3.mov 6.0 GB 1 of 2 RAID verified, S1 BAD
    b1.mov 6.0 GB 2 of 2 RAID verified, S1 verified
    """)
  expect desk.press("\x1b").contains("Clips done")
}

test "bad news withdraws a clearance at the next refresh, and is on every page" {
  var desk = desk_after(safe_card())
  log_now([each(failed("a1", "/raid"), lost("RAID"))])
  expect not desk.wait().contains("SAFE") and desk.row("A001").starts_with("A001 WITHDRAWN")
  for page in Page.all {
    expect desk.press("{Int(page) + 1}").contains("DO NOT WIPE, clearance withdrawn: A001")
    expect desk.app.page == page
  }
}

test "a problem holds a safe card, and is listed with its line" {
  var desk = desk_after(safe_card())
  io.append_lines("room/day.jsonl", "disk on fire\n")
  expect not desk.wait().contains("SAFE") and desk.row("A001").starts_with("A001 ON HOLD")
  expect desk.press("4").contains("day.jsonl:4:") and desk.screen().contains("disk on fire")
}

test "the cursor stays with its card when the order changes" {
  var desk = desk_after(waiting_card())
  log_now(safe_card())
  _ = desk.wait()
  expect desk.app.selected_card == 1
}

test "the drives are shown with their folders" {
  var desk = desk_after([lost("Tape")])
  expect desk.screen().contains("No cards yet")
  expect desk.press("3").contains("RAID here /raid, /edit")
    and desk.row("Tape") == "Tape LOST /tape"
}

test "a label can't send commands to the terminal" {
  expect not desk_after([inventory(`A\u001b[2J`, ["a1"])]).screen().contains("\x1b")
}

fn saved_keys() -> Int { samples.count_keys(io.read_text("room/board.jsonl")) }

test "a safe card is marked as wiped after a yes, and another board sees that" {
  var desk = desk_after(safe_card())
  expect desk.press("w").contains("Mark A001 as wiped?")
  expect desk.press("n").contains("A001 SAFE TO WIPE") and saved_keys() == 0
  expect desk.press("wy").contains("A001 wiped")
  expect desk_after([]).screen().contains("A001 wiped")
}

test "a card that isn't safe can't be marked as wiped" {
  var desk = desk_after(waiting_card())
  expect desk.press("wy").contains("B001 must not be wiped yet.") and saved_keys() == 0
  expect not desk.wait(notice_time).contains("must not")
}

test "news that arrives while the question is open stops the wipe, even between refreshes" {
  var desk = desk_after(safe_card() + [checked("a2", "/raid"), checked("a2", "/tape")])
  _ = desk.press("w")
  log_now([each(failed("a1", "/raid"), "garbage", inventory("A001", ["a2"]))])
  expect desk.press("y").contains("Stop: A001 has just changed") and saved_keys() == 0
}

test "a drive that's marked as lost withdraws its cards, and finding it doesn't restore them" {
  var desk = desk_after(safe_card())
  expect desk.press("3ly").contains("clearance withdrawn: A001")
  expect desk.press("f").contains("RAID here") and desk.screen().contains("withdrawn: A001")
  _ = desk.wait()
  log_now([checked("a1", "/raid")])
  expect not desk.wait().contains("withdrawn")
}

test "a loss comes after the lines of a clock that's a little fast" {
  var desk = desk_after(safe_card())
  io.save("room/fast.jsonl", dated([found("RAID"), checked("a1", "/raid")], Clock.now() + 30s))
  expect desk.press("3ly").contains("clearance withdrawn: A001")
}

test "a loss that can't be saved holds the board until it can be" {
  var desk = desk_after(safe_card())
  Fs.free_bytes = 0
  expect desk.press("3ly1").contains("A001 ON HOLD")
  expect desk.press("4d").contains("can't be dismissed")
  Fs.free_bytes = 1_000_000
  _ = desk.wait()
  expect desk.press("1").contains("A001 WITHDRAWN") and saved_keys() == 1
}

test "dismissing a damaged line or a rewritten log lifts the hold" {
  var desk = desk_after(safe_card())
  if each(true, false) {
    log_now(["garbage"])
  } else {
    io.save("room/day.jsonl", "\n" + dated(safe_card()))
  }

  expect desk.wait().contains("A001 ON HOLD")
  expect desk.press("4dy1").contains("A001 SAFE TO WIPE")
}

test "the jobs page follows the queue, and a job's end proves nothing" {
  var desk = desk_after([
    inventory("A001", ["a1"]),
    queued("j1", "copy", "A001", "/raid"),
    queued("j2", "verify", "A001", "/s1/day1"),
    started("j2"),
  ])
  expect desk.press("2").contains("""
    j2 verify A001 S1 /s1/day1/ running 09:00, in 0 min
    j1 copy A001 RAID /raid/ queued 09:01, in 1 min
    """)
  log_now([ended("j1"), ended("j2")])
  expect desk.wait().contains("No jobs") and desk.press("1").contains("A001 waiting")
}

test "a card's release is estimated once it has enough jobs, and slips while they don't start" {
  var desk = desk_after([inventory("A001", ["a1"])] + backup_jobs("A001", ["/raid"]))
  expect desk.row("A001").ends_with("needs a job")
  log_now(backup_jobs("A001", ["/tape"]))
  expect desk.wait().contains("09:04, in 4 min")
  expect desk.wait(10m).contains("09:14, in 4 min")
}

test "a suggestion is taken with s, and the card that it delayed can be rushed with r" {
  var desk = desk_after(
    [inventory("BIG", ["b1", "b2", "b3"]), inventory("SMALL", ["s1"])]
      + backup_jobs("BIG", ["/raid", "/s1"])
      + backup_jobs("SMALL", ["/raid", "/s1"])
  )
  expect desk.screen()
    .replace("\n", " ")
    .contains(
      "to free SMALL at 09:02, in 2 min. That's 6 min sooner, and delays 1 card by up to 2 min."
    )
  expect not desk.press("s").contains("Suggestion")
  expect desk.row("SMALL").ends_with("in 2 min") and desk.row("BIG").ends_with("in 8 min")
  expect desk_after([]).press("2").contains("Ends\ncopy SMALL")

  expect desk.screen().contains("If rushed, it would be done at 09:06, in 6 min.")
  expect desk.press("r").contains("Suggestion") and desk.row("BIG").ends_with("in 6 min")
}

test "any keys can be pressed on any size of screen, and none makes a waiting card safe" (
  choices: List<u8>,
  columns: u8,
  lines: u8,
) {
  jobs = backup_jobs("B001", ["/raid", "/tape"]) + backup_jobs("C001", ["/raid", "/tape"])
  day = safe_card() + waiting_card() + [inventory("C001", ["c1"]), inventory("D001", []), "garbage"]
  var desk = desk_after(day + jobs, (columns / 2, lines / 8))
  for choice in choices.first_items(40) {
    events = desk.session.active_events()
    desk.session.send_event(events[choice % events.size])
    _ = desk.screen()
    expect desk.app.labels_with(:safe).all(label => label == "A001")
    expect desk.app.room.board.cards.all(card => card.label == "A001" or not card.is_wiped)
  }
}

test "a short screen lists the cards" {
  var desk = desk_after(safe_card() + waiting_card(), (80, each(12, 8)))
  expect desk.row("A001").starts_with("A001 SAFE TO WIPE") and desk.row("B001") != ""
}

type CardCount = Int where 1 <= it <= 12
type Height = Int where 1 <= it <= 30

test "on a screen of any height, the list has its first six cards before the box has a row" (
  count: CardCount,
  height: Height,
  has_banner: Bool,
) {
  cards = List.filled_by(count, number => inventory("C{number}", ["c"]))
  var desk = desk_after(if has_banner { cards + ["garbage"] } else { cards }, (80, height))
  listed = desk.screen().lines().count(line => line.contains(" waiting "))

  // The others are the heading, the tabs, a rule, the columns' titles and the keys.
  free = max(height - 5 - (if has_banner { 1 } else { 0 }), 0)
  box = desk.screen()
    .lines()
    .count(line => line.starts_with("╭") or line.starts_with("│") or line.starts_with("╰"))
  expect listed >= min(min(count, 6), free) and listed == min(count, free - box)
  if free >= min(count, 6) + 7 { expect box == 7 }
}

test "a suggestion leaves room for the selected card" {
  var desk = desk_after(
    [inventory("BIG", ["b1", "b2", "b3"]), inventory("SMALL", ["s1"])]
      + backup_jobs("BIG", ["/raid", "/s1"])
      + backup_jobs("SMALL", ["/raid", "/s1"]),
    (80, each(6..=16)),
  )
  expect desk.app.advice.suggestion is not none and desk.row("BIG waiting") != ""
  expect desk.press("\x1b[B").contains("SMALL waiting")
}
