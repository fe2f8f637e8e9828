// A warning has to last until it's dismissed, whichever boards stop and start in the meantime.
import file_details
import io
import sim
import tasks
import ./desk { Desk }
import ./samples { checked, copied, disk_with_safe_card, failed, found, log, nine, ten }

with Fs, Disk, FileInfo, FileControl = disk_with_safe_card()

fn board_after_failure() -> Desk {
  run_as_written()
  log("b", nine + 2m, [failed("a1", "/s1/d")])
  desk = Desk.start()
  expect desk.cards() == "A1 WITHDRAWN"
  desk
}

test "a removed log holds the card through a restart, and its dismissal lasts too" {
  var desk = board_after_failure()
  io.remove("room/b.jsonl")
  expect desk.look() == "A1 ON HOLD"
  desk = Desk.start()
  expect desk.cards() == "A1 ON HOLD" and desk.problems() == ["b.jsonl"]
  desk.dismiss_all()
  expect desk.cards() == "A1 SAFE TO WIPE" and Desk.start().cards() == "A1 SAFE TO WIPE"
}

test "a log that's removed or emptied while no board runs is a problem" {
  _ = board_after_failure()
  if each(true, false) { io.remove("room/b.jsonl") } else { io.save("room/b.jsonl", "") }
  desk = Desk.start()
  expect desk.cards() == "A1 ON HOLD" and desk.problems() == ["b.jsonl"]
}

test "a log that only grows while no board runs is no problem" {
  _ = board_after_failure()
  log("b", nine + 3m, [found("S2")])
  desk = Desk.start()
  expect desk.cards() == "A1 WITHDRAWN" and desk.problems() == []
}

test "a line that was read early holds the card after a restart, until it's dismissed" {
  log("b", ten + 5m, [copied("a1", "/s1/d")])
  log("b", ten + 5m + 1s, [checked("a1", "/s1/d")])
  log("c", ten, [failed("a1", "/s1/d")])
  expect Desk.start().cards() == "A1 ON HOLD"
  var desk = Desk.start(ten + 6m)
  expect desk.cards() == "A1 ON HOLD" and desk.problems() == ["b.jsonl:1"]
  desk.dismiss_all()
  expect desk.cards() == "A1 SAFE TO WIPE" and Desk.start(ten + 7m).cards() == "A1 SAFE TO WIPE"
}

test "a line that's years ahead can be dismissed once it's been taken out of its log" {
  log("b", ten + 100_000h, [found("S2")])
  _ = Desk.start()
  io.save("room/b.jsonl", "")
  var desk = Desk.start()
  expect desk.problems() == ["b.jsonl:1", "b.jsonl"]
  desk.dismiss_all()
  expect desk.cards() == "A1 SAFE TO WIPE"
}

test "a log that can't be noted holds the card, and is remembered until it can be" {
  var desk = Desk.start()
  log("b", nine + 2m, [found("S2")])
  Fs.free_bytes = 0
  expect desk.look() == "A1 ON HOLD" and desk.problems() == ["board.jsonl"]
  io.remove("room/b.jsonl")
  _ = desk.look()
  Fs.free_bytes = 1_000_000
  _ = desk.look()
  expect desk.problems() == ["b.jsonl"] and Desk.start().problems() == ["b.jsonl"]
}

test "running boards save their warnings again if board.jsonl is lost" {
  log("c", ten + 5m, [found("S2")])
  var first = board_after_failure(), second = Desk.start()
  io.remove("room/b.jsonl")
  _ = first.look()
  if each(true, false) { io.remove("room/board.jsonl") } else { io.save("room/board.jsonl", "") }
  _ = (first.look(), second.look())
  io.remove("room/a.jsonl")
  expect Desk.start(ten + 6m).problems().sorted()
    == ["a.jsonl", "b.jsonl", "board.jsonl", "c.jsonl:1"]
}

// The first board can't tell from the file's size and time that it has changed.
test "a board that has missed a rewrite learns of it, and doesn't argue" {
  var first = board_after_failure()
  Fs.files["room/b.jsonl"] = copy io.read_text("room/b.jsonl").replace("/s1", "/s2").bytes
  expect first.look() == "A1 WITHDRAWN"
  var second = Desk.start()
  written = own_log()
  expect first.look() == "A1 ON HOLD" and second.look() == "A1 ON HOLD" and own_log() == written
}

test "a board doesn't keep writing about a link to its own log" {
  var desk = Desk.start()
  file_details.make_hard_link("room/board.jsonl", "room/latest.jsonl")
  written = own_log()
  expect desk.look() == "A1 SAFE TO WIPE" and own_log() == written
}

test "a board doesn't keep writing to its own log if a disk that ignores case lists it in capitals" {
  Fs.ignores_case = true
  log("BOARD", nine, [found("S2")])
  var desk = Desk.start()
  written = own_log()
  expect desk.look() == "A1 SAFE TO WIPE" and own_log() == written
}

// This varies only the order, since a log whose write fails is cut back, which is a real loss.
test "logs that appear and grow while two boards read and note them are never taken for lost" {
  simulate(only: [], () => _ = tasks.map_index(3, task => {
    if task == 0 {
      for name in ["b", "b", "c", "c"] { log(name, nine, [found("S2")]) }
    } else {
      var desk = Desk.start()
      for _ in 0..2 { _ = desk.look() }
    }
  }))

  expect not own_log().contains("vanished")
}

test "a folder that goes away and comes back has lost nothing" {
  run_as_written()
  var desk = Desk.start()
  io.rename("room", "unplugged")
  expect desk.look() == "A1 ON HOLD"
  io.rename("unplugged", "room")
  expect desk.look() == "A1 SAFE TO WIPE"
}

test "whatever fails, a log is remembered once it has been shown with no problem" {
  log("b", nine + 2m, [failed("a1", "/s1/d")])
  is_shown = simulate(() => {
    desk = Desk.start() catch _ { return false }
    desk.problems() == []
  })

  Disk.restart(Sim.below(9))
  io.remove("room/b.jsonl")
  if is_shown { expect Desk.start().problems().has("b.jsonl") }
}

type Writer = b | c
type Seat = left | right

type Step =
  | add(Writer, is_fast: Bool)
  | cut(Writer)  // drops its last line
  | remove(Writer)
  | restore(Writer)  // puts back what it had before it was last cut or removed
  | kill(Seat)
  | look(Seat)  // starts the board if it isn't running
  | dismiss(Seat)
  | wait

type Steps = List<Step> where it.size <= 24

// Each line is a failure of A1, so a log is just the times of its lines.
type Times = List<Moment>

// The model has one memory for all boards, and never forgets.
type Day {
  now: Moment = ten,
  desks: Map<Seat, Desk> = Map(),
  files: Map<Writer, Times> = Map(),
  backups: Map<Writer, Times> = Map(),
  last_read: Map<Writer, Times> = Map(),
  shortened: Set<Writer> = Set(),
  early: Map<Writer, Moment> = Map(),  // when each of these can be dismissed
}

fn Day.write(edit self, writer: Writer, times: Times) {
  lines = times.map(at => samples.dated([failed("a1", "/s1/d")], at))
  io.save("room/{writer.name}.jsonl", lines.join(""))
  @files[writer] = times
}

fn Day.look(edit self, seat: Seat) {
  for writer, times in @last_read {
    if @files.get(writer).map(file => file.first_items(times.size) == times) == true { continue }
    _ = @shortened.add(writer)
    if @early.has(writer) { @early[writer] = @now }
  }

  @last_read = @files
  for writer, times in @files {
    if times.last() is some(last) and last > @now + 1m { @early[writer] = last }
  }

  now = @now
  edit desk = @desks.get_or_insert_by(seat, () => Desk.start(now))
  cards = desk.look(now)
  owed = (@shortened.keys() + @early.keys()).map(writer => "{writer.name}.jsonl")
  expect desk.problems().map(source => copy source.cut(':').0).sorted() == owed.sorted()
  is_safe = owed.is_empty() and @files.all((_, times) => times.is_empty())
  expect (cards == "A1 SAFE TO WIPE") == is_safe
}

fn Day.take_step(edit self, step: Step) {
  @now += 1s
  match step {
    :add(writer, is_fast) => {
      times = @files.get(writer) else []
      at = max(if is_fast { @now + 5m } else { @now }, times.last() else @now)
      @write(writer, times + [at])
    }
    :cut(writer) => if copy @files.get(writer) is some(times) {
      @write(writer, copy times.first_items(max(times.size - 1, 0)))
      @backups[writer] = times
    }
    :remove(writer) => if @files.swap_remove(writer) is some(times) {
      io.remove("room/{writer.name}.jsonl")
      @backups[writer] = times
    }
    :restore(writer) => if copy @backups.get(writer) is some(times) { @write(writer, times) }
    :kill(seat) => _ = @desks.swap_remove(seat)
    :look(seat) => @look(seat)
    :dismiss(seat) => {
      @look(seat)
      @desks[seat].dismiss_all()
      now = @now
      @shortened.clear()
      @early.retain((_, until) => until > now)
    }
    :wait => @now += 3m
  }
}

fn own_log() -> Text {
  io.read_text("room/board.jsonl") catch io.Error { reason: :missing, .. } { "" }
}

// Most steps are followed by a look, so that there's something to remember.
test "every board lists just the warnings that any board has had, and nobody has dismissed" (
  steps: Steps,
  unwatched: Set<u8>,
  watcher: Seat,
) {
  run_as_written()
  var day = Day {}
  for position, step in [Step.add(:b, false)] + steps {
    day.take_step(step)
    if not unwatched.any(at => at % 24 == position) { day.look(watcher) }
  }

  // Nothing more is written while nothing changes, even by a board that starts.
  day.look(:left)
  written = own_log()
  for step in [Step.look(:right), :wait, :look(:left), :kill(:right), :look(:right), :look(:left)] {
    day.take_step(step)
  }

  expect own_log() == written
}
