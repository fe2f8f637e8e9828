// Things that the board can't make sense of, and what a dismissal of each covers. Any of them could
// hide bad news.
import codec
import sha256

// `id` is what a dismissal names. A problem without one lasts until its cause is mended.
pub data Problem { source: Text, reason: Text, excerpt: Text = "", id: Text? = none }

// What one dismissal covers. A line's source is its log and its number, as in "a.jsonl:4".
pub type Scope =
  | line                                          // that source, with the same reason
  | dated_line(Moment)                            // the same, if the line also has this date
  | name                                          // any source, with the same reason
  | text(source: Str, text: [u8])                 // the line that has this source and these bytes
  | edition(log: Str, edition: Int)               // this one removal or rewrite of the log
  | early(log: Str, edition: Int, until: Moment)  // this edition's early lines, up to this time

// Ids are saved in board.jsonl, so the text that each is made from can never change.
pub fn Problem.dismissible(source: Str, reason: Str, scope: Scope, excerpt: Str = "") -> Problem {
  id = match scope {
    :line => id_of("{source}: {reason}")
    :dated_line(at) => id_of("{source}: {reason} at {at}")
    :name => id_of(reason)
    :text(line, text) => id_of(concat(["{line}:", text]))
    :edition(log, edition) => id_of("{log} reached edition {edition}")
    :early(log, edition, until) => id_of("{log} was ahead until {until} in edition {edition}")
  }

  Problem { source, reason, excerpt, id }
}

fn id_of(identity: [u8]) -> Text { codec.hex(sha256.sha256(identity)[..12]) }

// The problems with the logs' lines, and the dismissals, as the lines are played in order.
pub type ProblemList {
  pub readonly listed: List<Problem> = [],
  pub readonly dismissed: Set<Text> = Set(),
  reasons: Set<Text> = Set(),  // those that have been given for unknown names
  dismissal_times: Map<Text, Moment>,
}

// `dismissal_times` has the date of each id's dismissal, even if that has yet to be played.
pub fn ProblemList.new(take dismissal_times: Map<Text, Moment> = Map()) -> ProblemList {
  ProblemList { dismissal_times }
}

pub fn ProblemList.append(edit self, take problems: List<Problem>) { @listed.append(problems) }

pub fn ProblemList.add_line(edit self, source: Str, reason: Str) {
  claim every id in @dismissed { (old @dismissed).has(id) }

  problem = Problem.dismissible(source, reason, :line)

  // A dismissal from before this line was for another that had its number, in a log that's gone.
  if problem.id is some(own) { _ = @dismissed.swap_remove(own) }
  @listed.push(problem)
}

// A name is listed at its first line, and not at each of the thousands that may follow.
pub fn ProblemList.add_name(edit self, source: Str, reason: Str) {
  if @reasons.add(reason) { @listed.push(Problem.dismissible(source, reason, :name)) }
}

// The date tells this wipe from any that had its number in an older log.
pub fn ProblemList.add_wipe(edit self, source: Str, reason: Str, at: Moment) {
  is_first = @reasons.add(reason)
  if is_first and @was_dismissed_by_older_board(reason, at) { return }
  @listed.push(Problem.dismissible(source, reason, :dated_line(at)))
}

// Older boards listed only the first wipe of an unknown card, with the scope of a name.
fn ProblemList.was_dismissed_by_older_board(self, reason: Str, wiped: Moment) -> Bool {
  @dismissal_times.get(id_of(reason)) is some(time) and wiped <= time
}

pub fn ProblemList.dismiss(edit self, id: Str) { _ = @dismissed.add(id) }

pub fn ProblemList.has_dismissed(self, problem: Problem) -> Bool {
  problem.id is some(id) and @dismissed.has(id)
}
