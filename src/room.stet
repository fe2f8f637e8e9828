// Follows the room's folder, which holds production.json and the logs.
import format
import io
import ./board { Board }
import ./cards { Card }
import ./events { Event, Line }
import ./logs { EventLog }
import ./meaning
import ./memory { Memory }
import ./problems { Problem }
import ./production { Production }

const production_file = "production.json"

// The board's own log, which is the only file that it writes.
const own_log = "board.jsonl"

// The screen is frozen while this board waits for another to finish writing.
const lock_wait = 200ms

pub type Room {
  folder: Path,
  pub readonly board: Board,
  logs: List<EventLog> = [],          // sorted by name
  stats: Map<Text, io.Stat> = Map(),  // each log's, from just before it was last read
  file_errors: List<Problem> = [],    // found again at each refresh
  memory: Memory = Memory.new(),
  pub readonly unsaved: Text = "",  // lines that the board has yet to add to its own log
}

// Whether the board was built from the logs as they were last read.
pub spec fn Room.is_current(self) -> Bool { @board.is_built_from(@logs) }

// Whether nothing could be hiding bad news.
pub spec fn Room.is_clear(self, now: Moment) -> Bool {
  @file_errors.is_empty()
    and (every problem in @memory.problems(now) { @board.has_dismissed(problem) })
    and @board.has_no_open_problems()
}

// Rules 1 and 5, in terms of the logs' own lines.
pub spec fn Room.is_safe(self, card: Card, now: Moment) -> Bool {
  card.clips.size > 0
    and not card.is_wiped
    and meaning.is_backed_up(@board.site(), card.clips, @board.history)
    and @is_clear(now)
}

pub fn Room.open(take folder: Path, now: Moment) -> Room {
  claim if succeeds { result.is_current() }

  var room = Room { board: Board.replay(read_production(folder), []), folder }
  _ = room.refresh(now)
  room
}

pub fn read_production(folder: Path) -> Production {
  source = io.read("{folder}/{production_file}") catch e {
    fail production.Invalid { reason: "can't be read: {e.reason}" }
  }

  Production.parse(source)
}

// Reads whatever has changed, and returns whether the board was built again.
pub fn Room.refresh(edit self, now: Moment) -> Bool {
  claim if (old self).is_current() { @is_current() }
  claim result or identical(@board, old @board)
  claim read_production called
  claim every read_production(_) returned current { @board.production == current }

  // Whatever couldn't be read or saved is a problem.
  claim if read_production failed _
      or Room.read_log failed _
      or io.list_names failed _
      or not @unsaved.is_empty() {
    not @file_errors.is_empty()
  }

  @file_errors.clear()
  current = read_production(@folder) catch e {
    @file_errors.push(Problem { source: production_file, reason: e.reason })
    copy @board.production
  }

  // What has been seen is saved before it's shown, so that a kill can't lose it.
  var has_changed = @refresh_logs(now)
  @memory.note_drives(current)
  if @try_saving(now) and @try_reading(own_log) { has_changed = true }
  if current != @board.production { has_changed = true }
  if has_changed {
    @board =
      Board.replay(current, @logs, @memory.clearances.keys(), @memory.former_holdings(current))
  }

  if @problems(now).is_empty() { @note_safe_cards() }
  if @file_errors.is_empty() { _ = @try_saving(now) }
  has_changed
}

fn Room.note_safe_cards(edit self) {
  for card in @board.cards {
    clearance = @board.timeline.clearance_of(card) else continue
    if not @memory.clearances.has(clearance) and @board.ledger.is_cleared(card.clips) {
      @memory.note_clearance(clearance)
    }
  }
}

// The next refresh saves the event, and then reads it back like any other line.
pub fn Room.record(edit self, event: Event, now: Moment) {
  // The board itself only ever marks a safe card as wiped.
  proved require if event is :wiped(named) {
    any card in @board.cards { card.label == named.card and @is_safe(card, now) }
  }

  claim identical(self, Room { ..old self, unsaved: @unsaved })

  // It has to come after all that the user has seen, even from a clock that's a little fast.
  var at = now
  for log in @logs {
    if log.latest_time() is some(latest) and at <= latest <= now + logs.clock_tolerance {
      at = latest + 1us
    }
  }

  @unsaved.add("{Line { at, event: format.Flat(event) }.to_json()}\n")
}

fn own_log_in(folder: Path) -> Path { "{folder}/{own_log}" }

pub spec fn is_own_log(path: Path) -> Bool {
  any folder: Path { identical(path, own_log_in(folder)) }
}

pub fn Room.save(edit self) {
  if @unsaved.is_empty() { return }
  io.append_lines(own_log_in(@folder), @unsaved, wait: lock_wait)
  @unsaved.clear()
}

// Saves the keys and the fresh notes, and returns whether it added anything to the board's log.
fn Room.try_saving(edit self, now: Moment) -> Bool {
  claim @file_errors.size >= (old @file_errors).size
  claim @unsaved.is_empty() or not @file_errors.is_empty()

  for note in @memory.take_fresh() { @unsaved.add("{note.to_json(now)}\n") }
  if @unsaved.is_empty() { return false }
  @save() catch e {
    reason = "can't be written, and the board is still trying: {e.reason}"
    @file_errors.push(Problem { source: own_log, reason })
    return false
  }

  true
}

fn Room.refresh_logs(edit self, now: Moment) -> Bool {
  claim result or identical(@logs, old @logs)
  claim @file_errors.size >= (old @file_errors).size
  claim if Room.read_log failed _ or io.list_names failed _ { not @file_errors.is_empty() }

  // The notes are read first, so that no log is older than what they say of it.
  // Reading it will say what's wrong.
  has_own_log = io.exists("{@folder}/{own_log}") catch _ { true }
  var has_changed = has_own_log and @try_reading(own_log)
  listing = io.list_names(@folder) catch e {
    @file_errors.push(Problem { source: "the folder", reason: "can't be read: {e.reason}" })
    return has_changed
  }

  names = listing.filter(name => is_log(name))
  @memory.note_removed_logs(names)
  removed = @logs
    .map(log => copy log.name)
    .filter(name => if name == own_log { not has_own_log } else { not names.has(name) })
  for name in removed {
    if name == own_log { @memory.note_own_log_vanished(name, was_removed: true) }
    @logs.retain(log => log.name != name)
    @stats.swap_remove(name)
    has_changed = true
  }

  for name in names {
    if name != own_log and @try_reading(name) { has_changed = true }
  }

  for log in @logs { @memory.note_early_lines(log, now) }
  has_changed
}

fn Room.try_reading(edit self, name: Str) -> Bool {
  claim result or identical(@logs, old @logs)
  claim @file_errors.size >= (old @file_errors).size
  claim if Room.read_log failed _ { not @file_errors.is_empty() }

  @read_log(name) catch e {
    @file_errors.push_unique(Problem { source: name, reason: "can't be read: {e.reason}" })
    false
  }
}

// macOS leaves a binary ._NAME beside each file on a shared disk.
fn is_log(name: Str) -> Bool {
  name.lower_ascii().ends_with(".jsonl") and not name.starts_with(".")
}

// Returns false if the log is as it was.
fn Room.read_log(edit self, name: Str) -> Bool {
  claim (succeeds and result) or identical(@logs, old @logs)

  path: Path = "{@folder}/{name}"
  stat = io.stat(path) else fail io.error(path, :missing)
  if stat.kind is not :file { fail io.error(path, :not_file) }

  // A note about the board's own log, under any name, would change it and call for another.
  is_own = name == own_log or @stats.get(own_log) == stat
  if @stats.get(name) == stat and (is_own or @memory.has_checked(name)) { return false }

  source = io.read(path)
  if not is_own { @memory.note_contents(name, source) }
  position = @logs.partition_point(log => log.name < name)
  if not @stats.has(name) { @logs.insert(position, EventLog.new(name)) }
  @stats[name] = stat
  has_only_grown = @logs[position].update(source)
  if name == own_log and not has_only_grown {
    @memory.note_own_log_vanished(name, was_removed: false)
  }

  for note in @logs[position].take_notes() { _ = @memory.recall(note) }
  true
}

pub fn Room.problems(self, now: Moment) -> List<Problem> {
  claim result.is_empty() == @is_clear(now)

  @file_errors
    + @memory.problems(now).filter(problem => not @board.has_dismissed(problem))
    + @board.open_problems()
}
