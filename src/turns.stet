// Gives each queued job its turn. That's the order of the lines, except that a check waits for the
// copies that other logs queued at the same time, for its card and folder.
import ./jobs { Kind }
import ./logs { EventLog }
import ./path_keys { key_of }

// A `queued` line. Lines have the same `work` if they have the same date, card and folder.
data JobLine { log: Size, position: Size, played: Moment, kind: Kind, work: Size }

// `copies` has, for each work, the log of each copy that has no turn yet.
type Turns { given: Map<(Size, Size), Size> = Map(), copies: Map<Size, List<Size>> = Map() }

// `order` is that of the logs' entries. The result has those that queue a job.
pub fn of(all_logs: [EventLog], order: [(Size, Size)]) -> Map<(Size, Size), Size> {
  lines = queued_lines(all_logs, order)
  var turns = Turns {}, last_copies = Map<Size, Size>()
  for number, line in lines {
    if line.kind is :copy_files {
      turns.copies.get_or_insert(line.work, []).push(line.log)
      last_copies[line.work] = number
    }
  }

  // A batch is the lines of one time. It goes on if a copy's log has carried it to a later one.
  var batch = List<JobLine>(), end = 0
  for number, line in lines {
    batch.push(line)
    end = max(end, last_copies.get(line.work) else number)
    if number >= end and lines.get(number + 1)?.played != line.played {
      while not batch.is_empty() { batch = turns.give_round(batch) }
    }
  }

  turns.given
}

fn queued_lines(all_logs: [EventLog], order: [(Size, Size)]) -> List<JobLine> {
  var works = Map<(Moment, Text, Text), Size>(), lines = List<JobLine>()
  for (log, position) in order {
    entry = all_logs[log].entries[position]
    :queued(job) = entry.event else continue
    work = works.get_or_insert((entry.at, job.card, key_of(job.folder)), works.size)
    lines.push(JobLine { log, position, played: entry.order.0, kind: job.kind, work })
  }

  lines
}

// Gives at least one line its turn, and returns those that have to wait. A check that waits holds
// back the rest of its log.
fn Turns.give_round(edit self, lines: [JobLine]) -> List<JobLine> {
  var waits_for = Map<Size, Size>(), left = List<JobLine>()
  for line in lines {
    if not waits_for.has(line.log) and @log_awaited_by(line) is some(other) {
      waits_for[line.log] = other
    }

    if waits_for.has(line.log) { left.push(line) } else { @give(line) }
  }

  // Some logs are waiting for each other, and following the waits leads to one of them.
  if left.size == lines.size {
    var log = left[0].log
    for _ in 0..waits_for.size { log = waits_for[log] }
    @give(left.remove(left.find_where(line => line.log == log) else panic("that log is waiting")))
  }

  left
}

fn Turns.log_awaited_by(self, line: JobLine) -> Size? {
  if line.kind is :copy_files { return none }
  (try @copies.get(line.work)).first_where(log => log != line.log)
}

fn Turns.give(edit self, line: JobLine) {
  @given[(line.log, line.position)] = @given.size
  if line.kind is :copy_files {
    edit pending = @copies[line.work]
    _ = pending.swap_remove(pending.find(line.log) else panic("each copy has one turn"))
  }
}
