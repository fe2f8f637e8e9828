// The state of the interface, and what the user can do to it.
import zone { Zone }
import ./advice { Advice, Shortcut }
import ./cards { Card, Status }
import ./events { CardLabel, DriveName, Event, JobIds, ProblemId }
import ./forecast { Forecast }
import ./problems { Problem }
import ./production { Name }
import ./room { Room }
import ./rows { Row }
import ./wording

// Estimates change with the clock, even while the logs don't.
const forecast_interval = 5s

pub table Page | title: Str {
  cards        | "Cards"
  jobs         | "Jobs"
  drives       | "Drives"
  problems     | "Problems"
}

// These can't be undone, so the user is asked first.
pub type Question = wiped(Card) | lost(Name) | dismiss(Problem)

pub data App {
  room: Room,
  local_zone: Zone,
  now: Moment,
  rows: List<Row>,
  problems: List<Problem>,
  forecast: Forecast,
  forecast_time: Moment,
  advice: Advice,
  page: Page = :cards,
  selected_card: Size = 0,
  selected_clip: Size? = none,  // none unless the selected card's clips are open
  selected_job: Size = 0,
  selected_drive: Size = 0,
  selected_problem: Size = 0,
  question: Question? = none,
  notice: Text = "",
}

pub fn App.new(take room: Room, take local_zone: Zone, now: Moment) -> App {
  problems = room.problems(now)
  current = forecast.predict(room.board, room.board.queue.jobs, now)
  App {
    advice: advice.advise(room.board, current, now),
    forecast: current,
    forecast_time: now,
    rows: rows.list_cards(room.board, not problems.is_empty()),
    problems,
    room,
    local_zone,
    now,
  }
}

pub fn App.refresh(edit self, now: Moment) {
  selected = @selected_row().map(row => @card_in(row).key())
  had_problems = not @problems.is_empty()
  has_changed = @room.refresh(now)
  (@now, @problems) = (now, @room.problems(now))
  has_problems = not @problems.is_empty()
  if has_changed or (now - @forecast_time).abs() >= forecast_interval { @estimate() }
  if not has_changed and has_problems == had_problems { return }

  // The cursor stays with its card as the list is sorted again.
  @rows = rows.list_cards(@room.board, has_problems)
  @selected_card = @rows.find_where(row => @card_in(row).key() == selected) else 0

  if @question is some(:wiped(card)) and not @is_still_safe(card) {
    @notice = "Stop: {card.label} has just changed, and hasn't been marked as wiped."
    @question = none
  }
}

fn App.estimate(edit self) {
  @forecast = forecast.predict(@room.board, @room.board.queue.jobs, @now)
  @forecast_time = @now
  @advice = advice.advise(@room.board, @forecast, @now)
}

// Words a time from the forecast, as in "10:42, in 5 min".
pub fn App.describe_time(self, wait: Duration) -> Text {
  "{@local_zone.format("%H:%M", @forecast_time + wait.round_up(1m))}, in {wording.duration(wait)}"
}

// A card that has gained clips isn't the one that the user was asked about, even if they're safe.
fn App.is_still_safe(self, asked: Card) -> Bool {
  @rows.any(row => {
    card = @card_in(row)
    row.status is :safe and card.key() == asked.key() and card.clips == asked.clips
  })
}

pub fn App.ask_if_wiped(edit self) {
  row = @selected_row() else return
  card = @card_in(row)
  match row.status {
    :safe => @question = :wiped(card)
    :wiped | :at_risk => @notice = "{card.label} has already been wiped."
    :withdrawn | :on_hold | :waiting | :no_clips => @notice = "{card.label} must not be wiped yet."
  }
}

pub fn App.ask_to_dismiss(edit self) {
  problem = @problems.get(@selected_problem) else return
  if problem.id is none {
    @notice = "This one can't be dismissed. It goes when its cause is mended."
  } else {
    @question = :dismiss(problem)
  }
}

pub fn App.confirm(edit self, now: Moment) {
  @refresh(now)  // This drops a question that bad news has overtaken.
  question = @question.take() else return
  event: Event = match question {
    :wiped(card) => :wiped(CardLabel { card: card.label })
    :lost(drive) => :lost(DriveName { drive })
    :dismiss(problem) => :dismissed(ProblemId { problem: problem.id else panic("it was asked") })
  }

  @record(event, now)
}

pub fn App.mark_found(edit self, drive: Name, now: Moment) {
  @notice = "The copies on {drive} will count when they've been checked again."
  @record(:found(DriveName { drive }), now)
}

pub fn App.selected_shortcut(self) -> Shortcut? {
  row = try @selected_row()
  @advice.shortcuts.first_where(shortcut => shortcut.card == row.position)
}

pub fn App.move_up(edit self, take ids: List<Text>, now: Moment) {
  @notice = "Moved up. Start the jobs in the order on the Jobs page."
  @record(:moved_up(JobIds { jobs: ids }), now)
}

fn App.record(edit self, event: Event, now: Moment) {
  @room.record(event, now)
  @refresh(now)
}

pub fn App.selected_row(self) -> Row? { @rows.get(@selected_card) }

pub fn App.card_in(self, row: Row) -> read Card { @room.board.cards[row.position] }

pub fn App.labels_with(self, status: Status) -> List<Text> {
  @rows.filter(row => row.status == status).map(row => copy @card_in(row).label)
}
