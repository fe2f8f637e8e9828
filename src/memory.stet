// What the boards have seen, and the logs alone may no longer show. It's built from notes, which
// may come more than once and in any order.
import codec
import sha256 { Sha256 }
import ./logs { EventLog }
import ./notes { Clearance, EarlyLine, VanishedLog, Note, Sighting }
import ./problems { Problem }
import ./production { Holding, Production }

// What's known about the log with one name.
type LogHistory {
  edition: Int = 0,
  was_removed: Bool = false,         // how the last edition ended
  sightings: Set<Sighting> = Set(),  // of this edition
  is_checked: Bool = false,          // whether the log has been compared with all of those
  early: EarlyLine? = none,
}

pub type Memory {
  histories: Map<Text, LogHistory> = Map(),
  pub readonly clearances: Set<Clearance> = Set(),
  holdings: Set<Holding> = Set(),
  fresh: List<Note> = [],  // what this board has noted, and not yet handed over to be saved
}

pub fn Memory.new() -> Memory { Memory {} }

pub fn Memory.take_fresh(edit self) -> List<Note> { replace(edit @fresh, []) }

pub fn Memory.recall_all(edit self, notes: [Note]) {
  for note in notes { _ = @recall(note) }
}

// Takes a note from any board, and returns whether it's news.
fn Memory.recall(edit self, note: Note) -> Bool {
  match note {
    :seen(sighting) => {
      edit history = @history_of(sighting.log)
      _ = history.advance(sighting.edition)
      if sighting.edition < history.edition or not history.sightings.add(sighting) { return false }
      history.is_checked = false
    }
    :vanished(vanished) => {
      edit history = @history_of(vanished.log)
      if not history.advance(vanished.edition) { return false }
      history.was_removed = vanished.was_removed
    }
    :early(line) => {
      edit history = @history_of(line.log)
      if history.early is some(known)
          and (line.edition, line.until) <= (known.edition, known.until) {
        return false
      }

      history.early = line
    }
    :cleared(clearance) => return @clearances.add(clearance)
    :listed(holding) => return @holdings.add(holding)
    :imported(_) | :refused(_) => return false
  }

  true
}

fn Memory.history_of(edit self, log: Str) -> edit LogHistory {
  @histories.get_or_insert(log, LogHistory {})
}

// Returns false if the log has already reached this edition.
fn LogHistory.advance(edit self, edition: Int) -> Bool {
  if edition <= @edition { return false }
  self = LogHistory { edition, early: @early }
  true
}

fn Memory.note(edit self, take note: Note) {
  if @recall(note) { @fresh.push(note) }
}

// The log that had the notes has lost lines, so all that this board knows has to be saved again.
pub fn Memory.note_own_log_vanished(edit self, own_log: Str, was_removed: Bool) {
  @note_vanished(own_log, was_removed)
  @fresh.clear()
  for log, history in @histories {
    if history.edition > 0 {
      @fresh.push(:vanished(VanishedLog {
        log,
        edition: history.edition,
        was_removed: history.was_removed,
      }))
    }

    for sighting in history.sightings { @fresh.push(:seen(sighting)) }
    if history.early is some(line) { @fresh.push(:early(line)) }
  }

  for clearance in @clearances { @fresh.push(:cleared(clearance)) }
  for holding in @holdings { @fresh.push(:listed(holding)) }
}

pub fn Memory.note_drives(edit self, production: Production) {
  for holding in production.holdings() { @note(:listed(holding)) }
}

// Returns what boards have seen on each drive, apart from what this production lists there.
pub fn Memory.former_holdings(self, production: Production) -> List<Holding> {
  @holdings.difference(Set.of(production.holdings())).keys()
}

pub fn Memory.note_clearance(edit self, take clearance: Clearance) { @note(:cleared(clearance)) }

fn Memory.note_vanished(edit self, log: Str, was_removed: Bool) {
  edition = @history_of(log).edition + 1
  @note(:vanished(VanishedLog { log, edition, was_removed }))
}

// `names` has to have been listed after the last note was recalled, or a new log could look
// removed.
pub fn Memory.note_removed_logs(edit self, names: [Text]) {
  seen = @histories.keys().filter(log => not @histories[log].sightings.is_empty())
  for log in seen {
    if not names.has(log) { @note_vanished(log, was_removed: true) }
  }
}

// Whether the log has been compared with all that any board has seen of it.
pub fn Memory.has_checked(self, log: Str) -> Bool { @histories.get(log)?.is_checked == true }

// `source` has to have been read after the last note was recalled, or a log that has grown could
// look rewritten.
pub fn Memory.note_contents(edit self, log: Str, source: [u8]) {
  (is_intact, digest) = compare(source, @history_of(log).sightings.keys())
  if not is_intact { @note_vanished(log, was_removed: false) }
  whole = Sighting { log, edition: @history_of(log).edition, size: source.size, sha256: digest }
  @note(:seen(whole))

  // Whatever begins with this begins with the others too.
  edit history = @history_of(log)
  (history.sightings, history.is_checked) = (Set.of([whole]), true)
}

// Returns whether `source` begins with all that was seen, and its own hash, from one pass over it.
fn compare(source: [u8], sightings: [Sighting]) -> (Bool, Text) {
  var hash = Sha256.new(), done: Size = 0, is_intact = true
  for sighting in sightings.sorted_by(sighting => sighting.size) {
    end = min(sighting.size, source.size)
    hash.add(source[done..end])
    done = end
    if codec.hex(hash.digest()) != sighting.sha256 { is_intact = false }
  }

  (is_intact, codec.hex(hash.digest_with(source[done..])))
}

// A line won't look early once its time has come, so this can't be worked out later.
pub fn Memory.note_early_lines(edit self, log: EventLog, now: Moment) {
  (some(first), some(until)) = (log.first_ahead_of(now), log.latest_time()) else return
  edition = @history_of(log.name).edition
  @note(:early(EarlyLine {
    log: log.name,
    edition,
    line: first.line_number,
    dated: first.at,
    until,
  }))
}

// These include the ones that have been dismissed.
pub fn Memory.problems(self, now: Moment) -> List<Problem> {
  @histories.filter_map((_, history) => history.early_problem(now))
    + @histories.filter_map((log, history) => history.vanished_problem(log))
}

// A repair that's dated in the future outranks every failure until then. So this problem can't be
// dismissed before that, unless the log has been replaced, and doesn't go by itself afterward.
fn LogHistory.early_problem(self, now: Moment) -> Problem? {
  early = try @early
  source = "{early.log}:{early.line}"
  if now < early.until and early.edition >= @edition {
    return Problem { source, reason: "is dated in the future, at {early.dated}" }
  }

  reason = "was dated in the future, so it may be hiding bad news from before {early.until}"
  Problem.dismissible(source, reason, :early(early.log, early.edition, early.until))
}

fn LogHistory.vanished_problem(self, log: Str) -> Problem? {
  if @edition == 0 { return none }
  how = if @was_removed { "removed" } else { "rewritten" }
  reason = "was {how}, so bad news may have gone from it"
  Problem.dismissible(log, reason, :edition(log, @edition))
}
