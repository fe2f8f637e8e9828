// Estimates when each job will end, and when each card will be released.
//
// Each drive takes its jobs one at a time, at its listed speed. A job skips the clips that don't
// need it, and every check is expected to pass.
import ./board { Board }
import ./jobs { Job, Kind }
import ./ledger { Clip, Stage }
import ./production { Place }

// Times are counted from the moment of the forecast.
pub data Forecast {
  slots: List<Slot?>,  // one for each job, which is none if its drive is lost or its card unknown
  releases: Map<Size, Duration>,  // by card position, for the cards that these jobs would clear
}

pub data Slot { start: Duration, end: Duration }

// The clips of one card, by position, that a job will have verified on a drive.
data Pass { drive: Size, end: Duration, clips: List<Size> }

// `queue` has its running jobs first. `reserved` is the time on each drive that other jobs will
// take before the waiting ones begin.
pub fn predict(
  board: Board,
  queue: [Job],
  now: Moment,
  reserved: Map<Size, Duration> = Map(),
) -> Forecast {
  var slots = List<Slot?>(), busy_until = Map<Size, Duration>()
  var stages = Map<(Size, Place), List<Stage>>(), passes = Map<Size, List<Pass>>()
  for job in queue {
    drive = job.place.drive
    known_card = if board.ledger.is_lost(drive) { none } else { board.find_card(job.card) }
    card = known_card else {
      slots.push(none)
      continue
    }

    clips = board.cards[card].clips
    edit in_folder = stages.get_or_insert_by((card, job.place), () => {
      clips.map(clip => board.stage(clip, job.place))
    })

    handled = perform(job.kind, edit in_folder)
    times = handled.map(position => transfer_time(board, clips[position], drive))

    // Logs only tell of whole clips, so the one in hand is credited with the time since the last.
    is_in_hand = job.is_running and not busy_until.has(drive)
    credit = if is_in_hand {
      board.quiet_time(drive, now).clamp(0s, times.first() else 0s)
    } else {
      0s
    }

    length = times.sum() - credit
    edit busy = busy_until.get_or_insert(drive, 0s)
    start = if job.is_running { busy } else { busy + (reserved.get(drive) else 0s) }
    end = start + length
    busy += length
    slots.push(Slot { start, end })
    if job.kind is :verify {
      passes.get_or_insert(card, []).push(Pass { drive, end, clips: handled })
    }
  }

  var releases = Map<Size, Duration>()
  for card, of_card in passes {
    if release_time(board, board.cards[card].clips, of_card) is some(time) { releases[card] = time }
  }

  Forecast { slots, releases }
}

table stage_after(kind: Kind, stage: Stage) -> Stage? {
  :copy_files | :missing or :bad => :unchecked
  :verify     | :unchecked       => :verified
  _           | _                => none
}

// Advances the stages, and returns the positions of the clips that needed the job.
fn perform(kind: Kind, edit stages: [Stage]) -> List<Size> {
  var handled = List<Size>()
  for position, edit stage in stages {
    stage = stage_after(kind, stage) else continue
    handled.push(position)
  }

  handled
}

// A megabyte a second is a byte a microsecond.
fn transfer_time(board: Board, clip: Clip, drive: Size) -> Duration {
  1us * clip.content.size.ceil_div(board.production.drives[drive].mb_per_second)
}

// Returns none if the clips are already cleared, or if the passes aren't enough.
fn release_time(board: Board, clips: [Clip], passes: [Pass]) -> Duration? {
  if board.ledger.is_cleared(clips) or clips.is_empty() { return none }
  var copies = clips.map(clip => board.ledger.verified_copies(clip))
  var counted = Set<(Size, Size)>()
  for pass in passes.sorted_by(pass => pass.end) {
    for position in pass.clips {
      had_copy = board.stage_on_drive(clips[position], pass.drive) is :verified
      if not had_copy and counted.add((position, pass.drive)) { copies[position] += 1 }
    }

    if copies.all(count => count >= board.ledger.required) { return pass.end }
  }

  none
}
