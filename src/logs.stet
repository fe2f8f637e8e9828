// Reads logs as they grow, and puts all of their events in one order.
import ./events { Event, Line }
import ./notes { Note, Rejection }
import ./path_keys { key_from_root }
import ./problems { Problem }

// How far a line's time may be out before it's a problem.
pub const clock_tolerance = 1m

const excerpt_bytes = 400

// `order` is the greatest time and rank so far in the log, so sorting by it keeps the log's own
// order even if its writer's clock was set back. `file` is the key of the file that a manifest's
// line is about.
pub data Entry { line_number: Size, at: Moment, order: (Moment, Int), event: Event, file: Text? }

pub type EventLog {
  pub readonly name: Text,
  pub readonly entries: List<Entry> = [],
  pub readonly faults: List<(Size, Problem)> = [],  // by line number
  notes: List<Note> = [],  // those that haven't been taken
  id_prefix: Text? = none,  // in an import's log, what comes before a path in an identity
  source: List<u8> = [],
  // These leave out a last line that has no line break yet.
  whole_size: Size = 0,
  whole_lines: Size = 0,
}
  claim every later in 0..@entries.size {
    every earlier in 0..later { @entries[earlier].order <= @entries[later].order }
  }

  claim every entry in @entries { entry.at <= entry.order.0 }

pub fn EventLog.new(name: Str) -> EventLog { EventLog { name } }

// Takes the file's whole contents, and parses only what's new. Returns false if something that was
// there before has changed or gone, in which case it starts over.
pub fn EventLog.update(edit self, take source: List<u8>) -> Bool {
  has_only_grown = source.starts_with(@source)
  if not has_only_grown { self = EventLog.new(@name) }

  if @entries.last() is some(last) and last.line_number > @whole_lines { _ = @entries.pop() }
  whole_lines = @whole_lines
  @faults.retain(fault => fault.0 <= whole_lines)

  while source[@whole_size..].find('\n') is some(size) {
    @read_line(source[@whole_size..@whole_size + size], is_whole: true)
    (@whole_size, @whole_lines) = (@whole_size + size + 1, @whole_lines + 1)
  }

  @read_line(source[@whole_size..], is_whole: false)
  @source = source
  has_only_grown
}

fn EventLog.read_line(edit self, bytes: [u8], is_whole: Bool = true) {
  // Each line that isn't blank becomes its event, or a board's note, or else a problem.
  claim if Line.parse(bytes.trim()) returns line {
    bytes.trim().is_empty()
      or (@entries.size == (old @entries).size + 1
        and @entries[@entries.size - 1].event == line.event.value)
  }

  claim bytes.trim().is_empty()
    or @entries.size > (old @entries).size
    or @faults.size > (old @faults).size
    or (Note.parse(bytes.trim()) is not none and @notes.size > (old @notes).size)
  claim (old @entries).is_prefix_of(@entries) and (old @faults).is_prefix_of(@faults)

  text = bytes.trim()
  if text.is_empty() { return }
  line = Line.parse(text) catch e {
    if Note.parse(text) is some(note) {
      if note is :imported(receipt) and @whole_lines == 0 { @id_prefix = "{receipt.card}/" }
      return if note is :refused(rejection) {
        @add_rejection(text, rejection)
      } else {
        @notes.push(note)
      }
    }

    reason = "{e}"
    return @add_fault(text, if is_whole { reason.trim_prefix("line 1: ") } else { "is unfinished" })
  }

  var order = (line.at, line.event.value.rank())
  if @entries.last().map(last => (last.at, last.order)) is some((previous_at, previous_order)) {
    // A clock that's set back is one problem, and not one for each line after it.
    earliest = previous_order.0 - clock_tolerance
    if line.at < earliest <= previous_at { @add_fault(text, "is dated before a line above it") }
    if order < previous_order { order = previous_order }
  }

  @entries.push(Entry {
    line_number: @whole_lines + 1,
    at: line.at,
    order,
    file: @file_named(line.event.value),
    event: line.event.value,
  })
}

pub fn EventLog.is_import(self) -> Bool { @id_prefix is not none }

// Returns the path that this log's manifest gave for the clip, or none if it isn't an import's.
pub fn EventLog.path_of(self, id: Str) -> Str? { id.strip_prefix(try @id_prefix) }

fn EventLog.file_named(self, event: Event) -> Text? {
  (id, folder) = try event.copy_named()
  path = try @path_of(id)
  key_from_root("{folder}/{path}")
}

fn EventLog.add_fault(edit self, text: [u8], reason: Str) {
  line_number = @whole_lines + 1
  source = "{@name}:{line_number}"
  excerpt = text.first_items(excerpt_bytes).utf8_lossy()
  problem = Problem.dismissible(source, reason, :text(source, text), excerpt)
  @faults.push((line_number, problem))
}

// A path may be too long for a dialog's title, so the problem goes by the manifest's file name.
fn EventLog.add_rejection(edit self, text: [u8], rejection: Rejection) {
  line_number = @whole_lines + 1
  name = rejection.manifest.cut_last('/').1 else rejection.manifest
  reason = "wasn't imported for {rejection.card}: {rejection.reason}"
  line = "{@name}:{line_number}"
  problem = Problem.dismissible(name, reason, :text(line, text), rejection.manifest)
  @faults.push((line_number, problem))
}

pub fn EventLog.take_notes(edit self) -> List<Note> { replace(edit @notes, []) }

pub fn EventLog.problems(self) -> List<Problem> { @faults.map(fault => fault.1) }

pub spec fn EventLog.is_source(self, entry: Entry, source: Text) -> Bool {
  source == "{@name}:{entry.line_number}"
}

pub fn EventLog.source_of(self, entry: Entry) -> Text {
  claim @is_source(entry, result)

  "{@name}:{entry.line_number}"
}

pub fn EventLog.latest_time(self) -> Moment? { @entries.last().map(entry => entry.order.0) }

// Returns the first line that's too far in the future.
pub fn EventLog.first_ahead_of(self, now: Moment) -> read Entry? {
  @entries.get(@entries.partition_point(entry => entry.order.0 <= now + clock_tolerance))
}

pub spec fn is_entry(logs: [EventLog], at: (Size, Size)) -> Bool {
  at.0 < logs.size and at.1 < logs[at.0].entries.size
}

// Whether `history` is these entries.
pub spec fn is_played(logs: [EventLog], order: [(Size, Size)], history: [Entry]) -> Bool {
  history.size == order.size and every step, at in order {
    is_entry(logs, at) and identical(history[step], logs[at.0].entries[at.1])
  }
}

// Within a log, the line above comes first. Between logs, the earlier time does, and then the rank.
spec fn may_precede(logs: [EventLog], a: (Size, Size), b: (Size, Size)) -> Bool {
  is_entry(logs, a)
    and is_entry(logs, b)
    and logs[a.0].entries[a.1].order <= logs[b.0].entries[b.1].order
    and (a.0 != b.0 or a.1 < b.1)
}

// Whether this has every line of every log, once and in order.
pub spec fn is_order_of(logs: [EventLog], order: [(Size, Size)]) -> Bool {
  (every at in order { is_entry(logs, at) })
    and (every log in 0..logs.size {
      every position in 0..logs[log].entries.size { order.has((log, position)) }
    })
    and every later in 0..order.size {
      every earlier in 0..later { may_precede(logs, order[earlier], order[later]) }
    }
}

pub spec fn is_history_of(logs: [EventLog], history: [Entry]) -> Bool {
  any order: List<(Size, Size)> { is_order_of(logs, order) and is_played(logs, order, history) }
}

// Returns the position of each log and entry, in the order in which the events happened.
pub fn in_order(logs: [EventLog]) -> List<(Size, Size)> {
  claim is_order_of(logs, result)

  var keyed = List<SortKey>()
  for log_position, log in logs {
    invariant every key in keyed { key.1 < log_position and is_key(logs, key) }
    invariant every done in 0..log_position {
      every at in 0..logs[done].entries.size { keyed.has((logs[done].entries[at].order, done, at)) }
    }

    for position, entry in log.entries {
      invariant every key in keyed {
        is_key(logs, key) and (key.1 < log_position or (key.1 == log_position and key.2 < position))
      }

      invariant is_distinct(keyed)

      keyed.push((entry.order, log_position, position))
    }
  }

  keyed.sort()

  keyed.map(((_, log_position, position)) => (log_position, position))
}

type SortKey = ((Moment, Int), Size, Size)

spec fn is_key(logs: [EventLog], key: SortKey) -> Bool {
  is_entry(logs, (key.1, key.2)) and key.0 == logs[key.1].entries[key.2].order
}

spec fn is_distinct(keys: [SortKey]) -> Bool {
  every later in 0..keys.size {
    every earlier in 0..later { keys[earlier] != keys[later] }
  }
}
