// Generates logs whose times can't all be taken at their word, and checks that this never quietly
// leaves a card safe. These tests know nothing of how the board merges logs.
import io
import zone { Zone }
import ./app { App }
import ./board { Board }
import ./room { Room }
import ./samples {
  checked, copied, dated, disk_with_empty_room, failed, found, log_of, lost, mismatched,
  night_ferry, safe_card, ten,
}

with Fs, Disk, FileInfo, FileControl = disk_with_empty_room()

// All but the last are about the copy of a1 on RAID, without which A001 isn't safe.
type Fact = write | pass | failure | mismatch | loss | find | unrelated

fn Fact.to_line(self) -> Text {
  match self {
    :write => copied("a1", "/raid")
    :pass => checked("a1", "/raid")
    :failure => failed("a1", "/raid")
    :mismatch => mismatched("a1", "/raid")
    :loss => lost("RAID")
    :find => found("RAID")
    :unrelated => copied("b1", "/tape")
  }
}

type Writer = first | second | third

// The times are within a minute, so no line is a problem just for being out of order.
type Tick = Int where 1 <= it <= 4
data Written { fact: Fact, writer: Writer, tick: Tick }
type Lines = List<Written> where it.size <= 8

fn board_after(lines: [Written]) -> Board {
  others = Writer.all.map(writer => {
    own = lines.filter(line => line.writer == writer)
    texts = own.map(line => dated([line.fact.to_line()], ten + 15s * line.tick))
    log_of("{writer.name}.jsonl", texts.join(""))
  })

  Board.replay(night_ferry(), [log_of("day.jsonl", dated(safe_card()))] + others)
}

// Whether the line at `later` is known to have happened after the other, or in the same instant if
// `may_tie`.
fn follows(lines: [Written], later: Int, earlier: Int, may_tie: Bool) -> Bool {
  (a, b) = (lines[earlier], lines[later])
  if a.writer == b.writer {
    later > earlier
  } else {
    b.tick > a.tick or (may_tie and b.tick == a.tick)
  }
}

// Whether each failure is followed by a write, each loss by a find, and each write and each of
// those finds by a pass.
fn is_all_made_good(lines: [Written]) -> Bool {
  positions = List.filled_by(lines.size, at => at)
  passed = positions.filter(at => {
    positions.any(later => lines[later].fact is :pass and follows(lines, later, at, true))
  })

  positions.all(at => {
    repair: Fact = match lines[at].fact {
      :failure | :mismatch => :write
      :loss => :find
      :write => return passed.has(at)
      :pass | :find | :unrelated => return true
    }

    passed.any(later => lines[later].fact == repair and follows(lines, later, at, false))
  })
}

// The last three lines are a repair and its pass, below a line that may be dated after them.
test "a card is only safe if its repairs are known to follow its bad news" (
  before: Lines,
  above: Tick,
  writer: Writer,
  is_drive: Bool,
  repaired: Tick,
  passed: Tick,
) {
  repair: Fact = if is_drive { :find } else { :write }
  lines = before + [
    Written { fact: :unrelated, writer, tick: above },
    Written { fact: repair, writer, tick: repaired },
    Written { fact: :pass, writer, tick: passed },
  ]
  for size in 0..=lines.size {
    board = board_after(lines[..size])
    if board.cards[0].status(board.ledger, not board.open_problems().is_empty()) is :safe {
      expect is_all_made_good(lines[..size])
    }
  }
}

test "lines that are out of order are no problem while the logs take turns" (lines: Lines) {
  in_turns =
    lines.map(line => Written { ..line, writer: if line.tick <= 2 { :first } else { :second } })
  expect board_after(in_turns).open_problems() == []
}

// How a machine dates its lines.
type Dating = right | fast | set_back

type News = failure | mismatch | loss | wrong_drive | wrong_folder | wrong_clip | unreadable

fn News.to_line(self) -> Text {
  match self {
    :failure => Fact.failure.to_line()
    :mismatch => Fact.mismatch.to_line()
    :loss => Fact.loss.to_line()
    :wrong_drive => lost("raid")
    :wrong_folder => failed("a1", "/raid/Day1")
    :wrong_clip => mismatched("A1", "/raid")
    :unreadable => samples.line("exploded", [])
  }
}

type Step = report(News, Writer, Dating) | repair(Writer, Dating) | wait | dismiss
type Steps = List<Step> where it.size <= 8

// `is_unanswered` says that bad news has been written, and no repair or dismissal since.
type Day { app: App, now: Moment = ten, is_unanswered: Bool = false }

// The first line has the right time, since nobody could tell that a clock is always slow.
fn begin_logs(now: Moment) {
  for writer in Writer.all {
    io.save("room/{writer.name}.jsonl", dated([Fact.unrelated.to_line()], now))
  }
}

fn Day.new() -> Day {
  io.save("room/day.jsonl", dated(safe_card()))
  begin_logs(ten)
  Day { app: App.new(Room.open("room", ten), Zone.new_utc(), ten) }
}

fn Day.log(self, text: Text, writer: Writer, dating: Dating) {
  at = match dating {
    :right => @now
    :fast => @now + 5m
    :set_back => @now - 2h
  }

  io.append_lines("room/{writer.name}.jsonl", dated([text], at))
}

fn Day.take_step(edit self, step: Step) {
  @now += 30s
  match step {
    :report(news, writer, dating) => {
      @log(news.to_line(), writer, dating)
      @is_unanswered = true
    }
    :repair(writer, dating) => {
      for fact in [Fact.find, :write, :pass] { @log(fact.to_line(), writer, dating) }
      @is_unanswered = false
    }
    :wait => @now += 4m
    :dismiss => for position in reverse 0..@app.problems.size {
      @app.selected_problem = position
      @app.ask_to_dismiss()
      if @app.question is not none { @is_unanswered = false }
      @app.confirm(@now)
    }
  }

  @app.refresh(@now)
}

// Each half of the day ends with the same bad news, and time for every line to be in the past. If
// the day starts over, the logs are replaced, and the morning's lines come again with the same
// numbers.
fn play_day(morning: Steps, afternoon: Steps, last_report: Step, starts_over: Bool) {
  run_as_written()
  var day = Day.new()
  for steps in [morning, if starts_over { morning } else { afternoon }] {
    for step in steps + [last_report, :wait, :wait] {
      day.take_step(step)
      if day.is_unanswered { expect day.app.labels_with(:safe) == [] }
    }

    // Every hold can be lifted in the end.
    for step in [Step.repair(:first, :right), :dismiss] { day.take_step(step) }
    expect day.app.labels_with(:safe) == ["A001"]
    if starts_over {
      begin_logs(day.now)
      for step in [Step.wait, :dismiss] { day.take_step(step) }
    }
  }
}

test "no card is safe after bad news, until someone repairs it or dismisses a problem" (
  morning: Steps,
  afternoon: Steps,
  news: News,
  writer: Writer,
  dating: Dating,
  starts_over: Bool,
) {
  play_day(morning, afternoon, :report(news, writer, dating), starts_over)
}

test "an old dismissal doesn't cover bad news in a new log whose clock is set back" {
  morning: Steps = [:repair(:first, :set_back), :dismiss, :report(:wrong_clip, :first, :set_back)]
  play_day(morning, [], :report(:loss, :third, :set_back), starts_over: true)
}
