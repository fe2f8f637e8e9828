// The state of the interface, and what the user can do to it.
import zone { Zone }
import ./cards { Card, Status }
import ./problems { Problem }
import ./room { Room }
import ./rows { Row }

pub table Page | title: Str {
  cards        | "Cards"
  drives       | "Drives"
  problems     | "Problems"
}

pub data App {
  room: Room,
  local_zone: Zone,
  now: Moment,
  rows: List<Row> = [],
  problems: List<Problem> = [],
  page: Page = :cards,
  selected_card: Size = 0,
  selected_clip: Size? = none,  // none unless the selected card's clips are open
  selected_drive: Size = 0,
  selected_problem: Size = 0,
}

pub fn App.new(take room: Room, take local_zone: Zone, now: Moment) -> App {
  problems = room.problems(now)
  App {
    rows: rows.list_cards(room.board, not problems.is_empty()),
    problems,
    room,
    local_zone,
    now,
  }
}

pub fn App.refresh(edit self, now: Moment) {
  selected = @selected_row().map(row => @card_in(row).key())
  had_problems = not @problems.is_empty()
  has_changed = @room.refresh(now)
  (@now, @problems) = (now, @room.problems(now))
  has_problems = not @problems.is_empty()
  if not has_changed and has_problems == had_problems { return }

  // The cursor stays with its card as the list is sorted again.
  @rows = rows.list_cards(@room.board, has_problems)
  @selected_card = @rows.find_where(row => @card_in(row).key() == selected) else 0
}

pub fn App.selected_row(self) -> Row? { @rows.get(@selected_card) }

pub fn App.card_in(self, row: Row) -> read Card { @room.board.cards[row.position] }

pub fn App.labels_with(self, status: Status) -> List<Text> {
  @rows.filter(row => row.status == status).map(row => copy @card_in(row).label)
}
