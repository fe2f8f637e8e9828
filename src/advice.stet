// Finds the jobs to move up so that cards are released sooner.
import ./board { Board }
import ./forecast { Forecast }
import ./jobs { Job }

// The estimates aren't good enough to reorder the queue for less.
const least_gain = 1m

// The jobs that a card needs, and its release if they went ahead of all other waiting jobs.
pub data Shortcut { card: Size, jobs: List<Job>, release: Duration }

pub data Suggestion {
  card: Size,
  jobs: List<Job>,    // the card's own
  order: List<Text>,  // what to move up: the jobs of the cards that keep their turn, and then those
  release: Duration,
  gain: Duration,
  delays: List<Duration>,  // one for each card that would be released later
}

pub data Advice { shortcuts: List<Shortcut>, suggestion: Suggestion? }

pub fn advise(board: Board, current: Forecast, now: Moment) -> Advice {
  // A wiped card that's short of copies goes first, since its footage is in danger.
  ranked = current.releases
    .map((card, _) => shortcut_for(board, card, now))
    .sorted_by(
      shortcut => (not board.cards[shortcut.card].is_wiped, shortcut.release, shortcut.card)
    )
  Advice {
    suggestion: suggest(board, current, ranked, now),
    shortcuts: ranked.filter(shortcut => is_worthwhile(current, shortcut.card, shortcut.release)),
  }
}

fn is_worthwhile(current: Forecast, card: Size, release: Duration) -> Bool {
  current.releases[card] - release >= least_gain
}

// Starts from all of the card's waiting jobs, and drops each one that doesn't help.
fn shortcut_for(board: Board, card: Size, now: Moment) -> Shortcut {
  var needed = board.queue.jobs.filter(job => is_waiting_for(board, job, card))
  var best =
    release_if_next(board, card, needed, now) else panic("these jobs clear it in the queue")
  for position in reverse 0..needed.size {
    fewer = needed[..position] + needed[position + 1..]
    if release_if_next(board, card, fewer, now) is some(release) and release <= best {
      (needed, best) = (fewer, release)
    }
  }

  Shortcut { card, jobs: needed, release: best }
}

fn is_waiting_for(board: Board, job: Job, card: Size) -> Bool {
  not job.is_running and job.card == board.cards[card].label
}

fn release_if_next(
  board: Board,
  card: Size,
  next: [Job],
  now: Moment,
  reserved: Map<Size, Duration> = Map(),
) -> Duration? {
  running = board.queue.jobs.filter(job => job.is_running)
  forecast.predict(board, running + next, now, reserved).releases.get(card)
}

// Takes the quickest card that would gain by going right after the quicker ones.
fn suggest(board: Board, current: Forecast, ranked: [Shortcut], now: Moment) -> Suggestion? {
  var kept = List<Size>(), reserved = Map<Size, Duration>()

  // A repair with too few jobs has no release, so it isn't ranked, but every copy of it helps.
  for position, job in board.queue.jobs {
    slot = current.slots[position] else continue
    if not job.is_running and is_partial_repair(board, current, job) {
      kept.push(position)
      reserved.get_or_insert(job.place.drive, 0s) += slot.end - slot.start
    }
  }

  for shortcut in ranked {
    card = shortcut.card
    if not board.cards[card].is_wiped
        and release_if_next(board, card, shortcut.jobs, now, reserved) is some(release)
        and is_worthwhile(current, card, release) {
      order = kept.sorted().map(position => copy board.queue.jobs[position].id)
        + shortcut.jobs.map(job => copy job.id)
      if try_order(board, current, shortcut, order, now) is some(suggestion) { return suggestion }
    }

    // This card keeps its turn, so the jobs that it's waiting for stay ahead.
    for position, job in board.queue.jobs {
      slot = current.slots[position] else continue
      if is_waiting_for(board, job, card) and slot.end <= current.releases[card] {
        kept.push(position)
        reserved.get_or_insert(job.place.drive, 0s) += slot.end - slot.start
      }
    }
  }

  none
}

fn is_partial_repair(board: Board, current: Forecast, job: Job) -> Bool {
  position = board.find_card(job.card) else return false
  card = board.cards[position]
  card.is_wiped
    and not current.releases.has(position)
    and card.status(board.ledger, false) is :at_risk
}

// Forecasts the whole queue in its new order. That mustn't delay a card that was due by the time
// that's promised, or two cards could take turns at overtaking each other.
fn try_order(
  board: Board,
  current: Forecast,
  shortcut: Shortcut,
  order: [Text],
  now: Moment,
) -> Suggestion? {
  var queue = copy board.queue
  queue.move_up(order)
  moved = forecast.predict(board, queue.jobs, now)
  release = moved.releases[shortcut.card]

  var delays = List<Duration>()
  for card, due in current.releases {
    delay = moved.releases[card] - due
    if delay <= 0s { continue }
    if due <= release { return none }
    delays.push(delay)
  }

  gain = current.releases[shortcut.card] - release
  Suggestion { card: shortcut.card, jobs: shortcut.jobs, order: copy order, release, gain, delays }
}
