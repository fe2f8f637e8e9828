// Follows the room's folder, which holds production.json and the logs.
part room_own_log

import format
import io
import ./board { Board }
import ./cards { Card }
import ./events { Event, Line }
import ./logs { EventLog }
import ./meaning
import ./memory { Memory }
import ./notes { Note }
import ./problems { Problem }
import ./production { Production }

const production_file = "production.json"

pub type Room {
  folder: Path,
  pub readonly board: Board,
  logs: List<EventLog> = [],          // sorted by name
  stats: Map<Text, io.Stat> = Map(),  // each log's, from just before it was last read
  file_errors: List<Problem> = [],    // found again at each refresh
  memory: Memory = Memory.new(),
  pub readonly unsaved: Text = "",  // lines that the board has yet to add to its own log
}

// Whether the board was built from the logs as they were last read.
pub spec fn Room.is_current(self) -> Bool { @board.is_built_from(@logs) }

// Whether nothing could be hiding bad news.
pub spec fn Room.is_clear(self, now: Moment) -> Bool {
  @file_errors.is_empty()
    and (every problem in @memory.problems(now) { @board.has_dismissed(problem) })
    and @board.has_no_open_problems()
}

// Rules 1 and 5, in terms of the logs' own lines.
pub spec fn Room.is_safe(self, card: Card, now: Moment) -> Bool {
  card.clips.size > 0
    and not card.is_wiped
    and meaning.is_backed_up(@board.site(), card.clips, @board.history)
    and @is_clear(now)
}

pub fn Room.open(take folder: Path, now: Moment) -> Room {
  claim if succeeds { result.is_current() }

  var room = Room { board: Board.replay(read_production(folder), []), folder }
  _ = room.refresh(now)
  room
}

pub fn read_production(folder: Path) -> Production {
  source = io.read("{folder}/{production_file}") catch e {
    fail production.Invalid { reason: "can't be read: {e.reason}" }
  }

  Production.parse(source)
}

// Reads whatever has changed, and returns whether the board was built again. The steps have to come
// in this order.
pub fn Room.refresh(edit self, now: Moment) -> Bool {
  claim if (old self).is_current() { @is_current() }
  claim result or identical(@board, old @board)
  claim read_production called
  claim every read_production(_) returned current { @board.production == current }

  // Whatever couldn't be read or saved is a problem.
  claim if read_production failed _
      or Room.read_own_log failed _
      or Room.read_other_log failed _
      or io.list_names failed _
      or not @unsaved.is_empty() {
    not @file_errors.is_empty()
  }

  @file_errors.clear()
  current = read_production(@folder) catch e {
    @file_errors.push(Problem { source: production_file, reason: e.reason })
    copy @board.production
  }

  // 1. Read the notes, so that no log that's read afterward is older than what they say of it.
  has_own_log = @has_own_log()
  var has_changed = has_own_log and @try_reading_own_log()

  // 2. Compare the logs with those notes. A folder that can't be listed may only be away, so then
  // nothing counts as removed.
  if @try_listing_logs() is some(names) {
    @memory.note_removed_logs(names)
    if not has_own_log and @drop_own_log() { has_changed = true }
    if @refresh_other_logs(without_own_log(names)) { has_changed = true }
    for log in @logs { @memory.note_early_lines(log, now) }
  }

  // 3. Save what has been seen before it's shown, so that a kill can't lose it. The keys are saved
  // too, and only take effect by being read back.
  @memory.note_drives(current)
  if @try_saving(now) and @try_reading_own_log() { has_changed = true }

  // 4. Build the board.
  if current != @board.production { has_changed = true }
  if has_changed {
    @board =
      Board.replay(current, @logs, @memory.clearances.keys(), @memory.former_holdings(current))
  }

  // 5. Save which cards are safe before they're shown. Failing to is a problem, which holds them.
  if @problems(now).is_empty() { @note_safe_cards() }
  if @file_errors.is_empty() { _ = @try_saving(now) }
  has_changed
}

fn Room.note_safe_cards(edit self) {
  for card in @board.cards {
    clearance = @board.timeline.clearance_of(card) else continue
    if not @memory.clearances.has(clearance) and @board.ledger.is_cleared(card.clips) {
      @memory.note_clearance(clearance)
    }
  }
}

fn Room.try_listing_logs(edit self) -> List<Text>? {
  claim @file_errors.size >= (old @file_errors).size
  claim if io.list_names failed _ { not @file_errors.is_empty() }

  listing = io.list_names(@folder) catch e {
    @file_errors.push(unreadable("the folder", e))
    return none
  }

  listing.filter(name => is_log(name))
}

// macOS leaves a binary ._NAME beside each file on a shared disk.
fn is_log(name: Str) -> Bool {
  name.lower_ascii().ends_with(".jsonl") and not name.starts_with(".")
}

// `names` are those of the other programs' logs that are now in the folder.
fn Room.refresh_other_logs(edit self, names: [Text]) -> Bool {
  claim result or identical(@logs, old @logs)
  claim @file_errors.size >= (old @file_errors).size
  claim if Room.read_other_log failed _ { not @file_errors.is_empty() }

  removed = without_own_log(@logs.map(log => copy log.name)).filter(name => not names.has(name))
  var has_changed = false
  for name in removed {
    @drop_log(name)
    has_changed = true
  }

  for name in names {
    if @try_reading_other_log(name) { has_changed = true }
  }

  has_changed
}

fn Room.try_reading_other_log(edit self, name: Str) -> Bool {
  claim result or identical(@logs, old @logs)
  claim @file_errors.size >= (old @file_errors).size
  claim if Room.read_other_log failed _ { not @file_errors.is_empty() }

  @read_other_log(name) catch e {
    @file_errors.push_unique(unreadable(name, e))
    false
  }
}

// Returns false if the log is as it was.
fn Room.read_other_log(edit self, name: Str) -> Bool {
  claim (succeeds and result) or identical(@logs, old @logs)

  path: Path = "{@folder}/{name}"
  stat = stat_of_log(path)
  needs_notes = not @is_same_file_as_own_log(stat)
  is_due = needs_notes and not @memory.has_checked(name)
  if @stats.get(name) == stat and not is_due { return false }

  source = io.read(path)
  if needs_notes { @memory.note_contents(name, source) }
  (_, notes) = @update_log(name, stat, source)
  @memory.recall_all(notes)
  true
}

fn stat_of_log(path: Path) -> io.Stat {
  stat = io.stat(path) else fail io.error(path, :missing)
  if stat.kind is not :file { fail io.error(path, :not_file) }
  stat
}

// Returns whether the log has only grown, and the notes that it has gained.
fn Room.update_log(
  edit self,
  name: Str,
  stat: io.Stat,
  take source: List<u8>,
) -> (Bool, List<Note>) {
  position = @logs.partition_point(log => log.name < name)
  if not @stats.has(name) { @logs.insert(position, EventLog.new(name)) }
  @stats[name] = stat
  has_only_grown = @logs[position].update(source)
  (has_only_grown, @logs[position].take_notes())
}

fn Room.drop_log(edit self, name: Str) {
  @logs.retain(log => log.name != name)
  @stats.swap_remove(name)
}

fn unreadable(source: Str, error: io.Error) -> Problem {
  Problem { source, reason: "can't be read: {error.reason}" }
}

pub fn Room.problems(self, now: Moment) -> List<Problem> {
  claim result.is_empty() == @is_clear(now)

  @file_errors
    + @memory.problems(now).filter(problem => not @board.has_dismissed(problem))
    + @board.open_problems()
}
