// Answers one question about a card, as a board that had just started would.
import io
import system
import ./board { Board }
import ./ledger { Clip }
import ./room { Room }
import ./rows { Row }
import ./wording

const not_safe: u8 = 3

// Prints the record of the label's latest card, and returns the exit code.
pub fn run(folder: Path, label: Str, now: Moment) -> u8 {
  // This saves a board's notes, so that a card that's called safe here can be withdrawn later.
  room = Room.open(folder, now) catch e {
    return io.report(1, "wipeboard: production.json: {system.unquoted_line(e.reason)}")
  }

  problems = room.problems(now)
  row = latest_row(room, label, has_problems: not problems.is_empty())
    else return io.report(1, "wipeboard: no card has the label {printable(label)}")

  // The exit code is the answer, even if nobody gets the record.
  io.write_stdout(record(room, row, problems.size)) catch e {
    if e.reason is not :closed { Log.line("wipeboard: the record was lost: {e}") }
  }

  if row.status is :safe { 0 } else { not_safe }
}

fn latest_row(room: Room, label: Str, has_problems: Bool) -> Row? {
  position = try room.board.find_card(label)
  rows.list_cards(room.board, has_problems).first_where(row => row.position == position)
}

fn record(room: Room, row: Row, problem_count: Size) -> Text {
  card = room.board.cards[row.position]
  status = wording.status_label(row.status).0
  var text = "{printable(card.label)}: {status}, {row.progress.done}/{card.clips.size}\n"
  for clip in card.clips { text.add(clip_line(room.board, clip)) }
  if problem_count > 0 { text.add("Problems: {problem_count}\n") }
  text
}

fn clip_line(board: Board, clip: Clip) -> Text {
  names =
    board.ledger.drives_holding(clip).map(drive => printable(board.production.drives[drive].name))
  drives = if names.is_empty() { "none" } else { names.join(", ") }
  "{printable(clip.name)}\t{clip.content.size}\t{printable(clip.content.fingerprint)}\t{drives}\n"
}

// Otherwise a name could pass for another field or line, or send the terminal a command.
fn printable(name: Str) -> Text {
  var text = ""
  for character in name.chars {
    text.push_char(if character.is_unsafe_to_print() { ' ' } else { character })
  }

  text
}
