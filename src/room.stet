// Follows the room's folder, which holds production.json and the logs.
import io
import ./board { Board }
import ./logs { EventLog }
import ./problems { Problem }
import ./production { Production }

const production_file = "production.json"

pub type Room {
  folder: Path,
  pub readonly board: Board,
  logs: List<EventLog> = [],          // sorted by name
  stats: Map<Text, io.Stat> = Map(),  // each log's, from just before it was last read
  unreadable: List<Problem> = [],     // found again at each refresh
  vanished: List<Problem> = [],       // logs that have lost lines while the board was watching
}

pub fn Room.open(take folder: Path, now: Moment) -> Room {
  var room = Room { board: Board.replay(read_production(folder), []), folder }
  _ = room.refresh(now)
  room
}

fn read_production(folder: Path) -> Production {
  source = io.read("{folder}/production.json") catch e {
    fail production.Invalid { reason: "can't be read: {e.reason}" }
  }

  Production.parse(source)
}

// Reads whatever has changed, and returns whether the board was built again.
pub fn Room.refresh(edit self, now: Moment) -> Bool {
  @unreadable.clear()
  current = read_production(@folder) catch e {
    @unreadable.push(Problem { source: production_file, reason: e.reason })
    copy @board.production
  }

  have_logs_changed = @refresh_logs(now)
  if not have_logs_changed and current == @board.production { return false }
  @board = Board.replay(current, @logs)
  true
}

fn Room.refresh_logs(edit self, now: Moment) -> Bool {
  listing = io.list_names(@folder) catch e {
    @unreadable.push(Problem { source: "the folder", reason: "can't be read: {e.reason}" })
    return false
  }

  names = listing.filter(name => is_log(name))
  removed = @logs.map(log => copy log.name).filter(name => not names.has(name))
  for name in removed {
    @note_vanished(name, "was removed", now)
    @logs.retain(log => log.name != name)
    @stats.swap_remove(name)
  }

  var has_changed = not removed.is_empty()
  for name in names {
    was_read = @read_log(name, now) catch e {
      @unreadable.push(Problem { source: name, reason: "can't be read: {e.reason}" })
      false
    }

    if was_read { has_changed = true }
  }

  has_changed
}

// macOS leaves a binary ._NAME beside each file on a shared disk.
fn is_log(name: Str) -> Bool {
  name.lower_ascii().ends_with(".jsonl") and not name.starts_with(".")
}

// Returns false if the log is as it was.
fn Room.read_log(edit self, name: Str, now: Moment) -> Bool {
  path: Path = "{@folder}/{name}"
  stat = io.stat(path) else fail io.error(path, :missing)
  if stat.kind is not :file { fail io.error(path, :not_file) }
  if @stats.get(name) == stat { return false }

  source = io.read(path)
  position = @logs.partition_point(log => log.name < name)
  if not @stats.has(name) { @logs.insert(position, EventLog.new(name)) }
  @stats[name] = stat
  if not @logs[position].update(source) { @note_vanished(name, "was rewritten", now) }
  true
}

fn Room.note_vanished(edit self, name: Str, how: Str, now: Moment) {
  reason = "{how}, so bad news may have gone from it"
  @vanished.retain(problem => problem.source != name)
  @vanished.push(Problem.dismissible(name, reason, "", "{name} {how} {now}"))
}

pub fn Room.problems(self, now: Moment) -> List<Problem> {
  @unreadable
    + @logs.filter_map(log => log.future_problem(now))
    + @vanished.filter(problem => not @board.has_dismissed(problem))
    + @board.open_problems()
}
