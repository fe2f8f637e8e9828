// The board's own log, which holds the keys and the notes of every board in the room.
//
// Unlike the other logs, it has no notes about it, since each would change it and call for another.
// So only a running board can tell that it has lost lines.
part of room

const own_log = "board.jsonl"

// The screen is frozen while this board waits for another to finish writing.
const lock_wait = 200ms

fn own_log_in(folder: Path) -> Path { "{folder}/{own_log}" }

pub spec fn is_own_log(path: Path) -> Bool {
  any folder: Path { identical(path, own_log_in(folder)) }
}

// If there's no telling, reading it will say what's wrong.
fn Room.has_own_log(self) -> Bool {
  io.exists(own_log_in(@folder)) catch _ { true }
}

// A link, or a disk that ignores case, can show it under a second name.
fn Room.is_same_file_as_own_log(self, stat: io.Stat) -> Bool { @stats.get(own_log) == stat }

fn without_own_log(take names: List<Text>) -> List<Text> {
  names.retain(name => name != own_log)
  names
}

fn Room.try_reading_own_log(edit self) -> Bool {
  claim result or identical(@logs, old @logs)
  claim @file_errors.size >= (old @file_errors).size
  claim if Room.read_own_log failed _ { not @file_errors.is_empty() }

  @read_own_log() catch e {
    @file_errors.push_unique(unreadable(own_log, e))
    false
  }
}

// Returns false if it's as it was.
fn Room.read_own_log(edit self) -> Bool {
  claim (succeeds and result) or identical(@logs, old @logs)

  path = own_log_in(@folder)
  stat = stat_of_log(path)
  if @stats.get(own_log) == stat { return false }

  (has_only_grown, notes) = @update_log(own_log, stat, io.read(path))
  if not has_only_grown { @memory.note_own_log_vanished(own_log, was_removed: false) }
  @memory.recall_all(notes)
  true
}

// Returns false if this board hasn't read it.
fn Room.drop_own_log(edit self) -> Bool {
  claim result or identical(@logs, old @logs)

  if not @stats.has(own_log) { return false }
  @memory.note_own_log_vanished(own_log, was_removed: true)
  @drop_log(own_log)
  true
}

// The next refresh saves the event, and then reads it back like any other line.
pub fn Room.record(edit self, event: Event, now: Moment) {
  // The board itself only ever marks a safe card as wiped.
  proved require if event is :wiped(named) {
    any card in @board.cards { card.label == named.card and @is_safe(card, now) }
  }

  claim identical(self, Room { ..old self, unsaved: @unsaved })

  // It has to come after all that the user has seen, even from a clock that's a little fast.
  var at = now
  for log in @logs {
    if log.latest_time() is some(latest) and at <= latest <= now + logs.clock_tolerance {
      at = latest + 1us
    }
  }

  @unsaved.add("{Line { at, event: format.Flat(event) }.to_json()}\n")
}

pub fn Room.save(edit self) {
  if @unsaved.is_empty() { return }
  io.append_lines(own_log_in(@folder), @unsaved, wait: lock_wait)
  @unsaved.clear()
}

// Saves the keys and the fresh notes, and returns whether it added anything to the board's log.
fn Room.try_saving(edit self, now: Moment) -> Bool {
  claim @file_errors.size >= (old @file_errors).size
  claim @unsaved.is_empty() or not @file_errors.is_empty()

  for note in @memory.take_fresh() { @unsaved.add("{note.to_json(now)}\n") }
  if @unsaved.is_empty() { return false }
  @save() catch e {
    reason = "can't be written, and the board is still trying: {e.reason}"
    @file_errors.push(Problem { source: own_log, reason })
    return false
  }

  true
}
