import ./samples { dated, log_of, lost, ten }

fn memory_after_reading(now: Moment) -> Memory {
  var memory = Memory.new()
  memory.note_early_lines(log_of("a.jsonl", dated([lost("RAID")])), now)
  memory
}

test "a line from the future is a problem that can't be dismissed" {
  expect memory_after_reading(ten - 1m).problems(ten - 1m) == []
  expect memory_after_reading(ten - 61s).problems(ten - 61s) is [problem] and problem.id is none
}

test "a line that was read early can be dismissed once its time has come, and not before" {
  expect memory_after_reading(ten - 1m).problems(ten) == []
  memory = memory_after_reading(ten - 61s)
  expect memory.problems(ten - 1s) is [early] and early.id is none
  expect memory.problems(ten) is [due] and due.id is not none
}
