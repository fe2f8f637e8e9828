// The state of the interface, and what the user can do to it.
import zone { Zone }
import ./advice { Advice, Shortcut }
import ./board { Board }
import ./cards { Card, Status }
import ./events { CardLabel, DriveName, Event, JobIds, ProblemId }
import ./forecast { Forecast }
import ./problems { Problem }
import ./production { Name }
import ./room { Room }
import ./rows { Row }
import ./wording

// Estimates change with the clock, even while the logs don't.
const forecast_interval = 5s

pub table Page | title: Str {
  cards        | "Cards"
  jobs         | "Jobs"
  drives       | "Drives"
  problems     | "Problems"
}

// These can't be undone, so the user is asked first.
pub type Question = wiped(Card) | lost(Name) | dismiss(Problem)

pub type App {
  pub readonly room: Room,
  pub readonly local_zone: Zone,
  pub readonly now: Moment,
  pub readonly rows: List<Row>,
  pub readonly problems: List<Problem>,
  pub readonly forecast: Forecast,
  forecast_time: Moment,
  pub readonly advice: Advice,
  pub readonly question: Question? = none,
  pub page: Page = :cards,
  pub selected_card: Size = 0,
  pub selected_clip: Size? = none,  // none unless the selected card's clips are open
  pub selected_job: Size = 0,
  pub selected_drive: Size = 0,
  pub selected_problem: Size = 0,
  pub notice: Text = "",
}
  // The rows and the problems are never older than the logs that were read.
  claim @room.is_current()
  claim @problems.is_empty() == @room.is_clear(@now)
  claim rows.are_rows_of(@rows, @room.board, not @problems.is_empty())

  // The user is never left looking at a question about wiping a card that isn't safe.
  claim if @question is some(:wiped(asked)) {
    any row in @rows {
      row.status is :safe
        and @room.board.cards.get(row.position) is some(card)
        and card.label == asked.label
    }
  }

pub proof fn App.rows_follow_the_logs(self) {
  claim every row in @rows {
    (row.status is :safe) == @room.is_safe(@room.board.cards[row.position], @now)
  }
}

pub fn App.new(take room: Room, take local_zone: Zone, now: Moment) -> App {
  proved require room.is_current()

  problems = room.problems(now)
  current = forecast.predict(room.board, room.board.queue.jobs, now)
  App {
    advice: advice.advise(room.board, current, now),
    forecast: current,
    forecast_time: now,
    rows: rows.list_cards(room.board, not problems.is_empty()),
    problems,
    room,
    local_zone,
    now,
  }
}

pub fn App.refresh(edit self, now: Moment) {
  claim @now == now

  selected = @selected_row().map(row => @card_in(row).bookmark())
  had_problems = not @problems.is_empty()
  has_changed = @room.refresh(now)
  (@now, @problems) = (now, @room.problems(now))
  has_problems = not @problems.is_empty()
  if has_changed or has_problems != had_problems {
    @rows = rows.list_cards(@room.board, has_problems)
    if @question is some(:wiped(card)) and not is_still_safe(card, @room.board, @rows) {
      @notice = "Stop: {card.label} has just changed, and hasn't been marked as wiped."
      @question = none
    }

    // The cursor stays with its card as the list is sorted again.
    position = if selected is some(bookmark) { bookmark.find_in(@room.board.cards) } else { none }
    @selected_card = @rows.find_where(row => row.position == position) else 0
    if position is none { @selected_clip = none }
  }

  if has_changed or (now - @forecast_time).abs() >= forecast_interval { @estimate() }
}

pub fn App.save(edit self) { @room.save() }

fn App.estimate(edit self) {
  @forecast = forecast.predict(@room.board, @room.board.queue.jobs, @now)
  @forecast_time = @now
  @advice = advice.advise(@room.board, @forecast, @now)
}

// Words a time from the forecast, as in "10:42, in 5 min".
pub fn App.describe_time(self, wait: Duration) -> Text {
  "{@local_zone.format("%H:%M", @forecast_time + wait.round_up(1m))}, in {wording.duration(wait)}"
}

// A card that has gained clips isn't the one that the user was asked about, even if they're safe.
fn is_still_safe(asked: Card, board: Board, listed: [Row]) -> Bool {
  listed.any(row => row.status is :safe and board.cards[row.position].is_unchanged_from(asked))
}

pub fn App.ask_if_wiped(edit self) {
  row = @selected_row() else return
  card = @card_in(row)
  match row.status {
    :safe => @question = :wiped(card)
    :wiped | :at_risk => @notice = "{card.label} has already been wiped."
    :withdrawn | :on_hold | :waiting | :no_clips => @notice = "{card.label} must not be wiped yet."
  }
}

pub fn App.ask_if_lost(edit self, drive: Name) { @question = :lost(drive) }

pub fn App.cancel(edit self) { @question = none }

pub fn App.ask_to_dismiss(edit self) {
  problem = @problems.get(@selected_problem) else return
  if problem.id is none {
    @notice = "This one can't be dismissed. It goes when its cause is mended."
  } else {
    @question = :dismiss(problem)
  }
}

pub fn App.confirm(edit self, now: Moment) {
  @refresh(now)  // This drops a question that bad news has overtaken.
  question = @question.take() else return
  event: Event = match question {
    :wiped(card) => :wiped(CardLabel { card: card.label })
    :lost(drive) => :lost(DriveName { drive })
    :dismiss(problem) => :dismissed(ProblemId { problem: problem.id else panic("it was asked") })
  }

  @record(event, now)
}

pub fn App.mark_found(edit self, drive: Name, now: Moment) {
  @notice = "The copies on {drive} will count when they've been checked again."
  @record(:found(DriveName { drive }), now)
}

pub fn App.selected_shortcut(self) -> Shortcut? {
  row = try @selected_row()
  @advice.shortcuts.first_where(shortcut => shortcut.card == row.position)
}

pub fn App.move_up(edit self, take ids: List<Text>, now: Moment) {
  @notice = "Moved up. Start the jobs in the order on the Jobs page."
  @record(:moved_up(JobIds { jobs: ids }), now)
}

fn App.record(edit self, event: Event, now: Moment) {
  proved require if event is :wiped(named) {
    any card in @room.board.cards { card.label == named.card and @room.is_safe(card, now) }
  }

  @room.record(event, now)
  @refresh(now)
}

pub fn App.selected_row(self) -> Row? { @rows.get(@selected_card) }

pub fn App.card_in(self, row: Row) -> read Card { @room.board.cards[row.position] }

pub fn App.labels_with(self, status: Status) -> List<Text> {
  @rows.filter(row => row.status == status).map(row => copy @card_in(row).label)
}
