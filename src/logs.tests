import ./events

const lost = `{"at":"2026-03-14T10:00:00Z","type":"lost","drive":"RAID"}`
const found = `{"at":"2026-03-14T10:00:00Z","type":"found","drive":"RAID"}`

fn log_of(text: Str) -> EventLog {
  var log = EventLog.new("a.jsonl")
  _ = log.update(copy text.bytes)
  log
}

fn complaints(log: EventLog) -> List<Text> { log.problems().map(p => "{p.source} {p.reason}") }

test "a line is written as it's read" {
  expect Line.parse(lost).event.value == :lost(events.DriveName { drive: "RAID" })
  expect Line.parse(Line.parse(lost).to_json()) == Line.parse(lost)
}

test "blank lines, CR LF and a missing last line break are fine" {
  log = log_of("{lost}\r\n\n{found}")
  expect log.entries.map(entry => entry.line_number) == [1, 3] and complaints(log) == []
}

test "a line that can't be read is a problem, and the rest are still read" {
  bad = each(
    "garbage",
    lost.replace("lost", "mislaid"),
    lost.replace("RAID", " "),
    lost.replace("10:00:00Z", "10:00"),
    lost.replace("}", `,"really":false}`),
    lost.replace("}", `,"drive":"Tape"}`),
    `{"at":"2026-03-14T10:00:00Z","type":"checked","clip":"c","folder":"/raid","size":1}`,
    `{"at":"2026-03-14T10:00:00Z","type":"checked","clip":"c","folder":"/raid","name":"c.mov"}`,
  )
  log = log_of("{lost}\n{bad}\n{found}\n")
  expect log.entries.size == 2 and log.problems().map(problem => problem.source) == ["a.jsonl:2"]
}

test "half a line is a problem until the rest arrives" {
  var log = log_of(lost[..20])
  expect complaints(log) == ["a.jsonl:1 is unfinished"]
  expect log.update(copy lost.bytes) and complaints(log) == [] and log.entries.size == 1
}

test "a log reads the same however it arrives" (steps: List<u8>) {
  text = "{lost}\nnonsense\n\n{found.replace("T10", "T09")}\n{lost} \n{found}"
  var log = EventLog.new("a.jsonl"), size = 0
  for step in steps {
    size = min(size + step, text.size)
    expect log.update(copy text.bytes[..size])
    expect log == log_of(text[..size])
  }
}

test "a log that has been rewritten says so, and is read again" {
  var log = log_of("{lost}\n")
  expect not log.update(copy found.bytes) and log == log_of(found)
}

test "logs are merged by time, and bad news wins a tie" {
  expect in_order([log_of(lost), log_of(found)]) == [(1, 0), (0, 0)]
  expect in_order([log_of(found), log_of(lost)]) == [(0, 0), (1, 0)]
  expect in_order([log_of(found.replace(":00Z", ":01Z")), log_of(lost)]) == [(1, 0), (0, 0)]
}

test "a log keeps its own order when its clock is set back, which is one problem" {
  early = lost.replace("T10", "T09")
  log = log_of("{found}\n{early}\n{early}\n")
  expect in_order([log]) == [(0, 0), (0, 1), (0, 2)]
  expect complaints(log) == ["a.jsonl:2 is dated before a line above it"]
  expect complaints(log_of("{found}\n{lost.replace("10:00", "09:59")}")) == []
}
