// Answers one question about a card, as a board that had just started would.
import io
import system
import ./ledger { Clip }
import ./meaning
import ./room { Room }
import ./rows { Row }
import ./wording

const not_safe: u8 = 3

spec fn has_safe_card(room: Room, label: Str, now: Moment) -> Bool {
  any card in room.board.cards { card.label == label and room.is_safe(card, now) }
}

// Prints the record of the label's latest card, and returns the exit code.
pub fn run(folder: Path, label: Str, now: Moment) -> u8 {
  claim never uses files except [files.read, io.append_lines]

  // Rule 13, by the same test as the Cards page's.
  claim (result == 0)
    == any Room.open(opened, at) returned room {
      opened == folder and at == now and has_safe_card(room, label, now)
    }

  // This saves a board's notes, so that a card that's called safe here can be withdrawn later.
  room = Room.open(folder, now) catch e {
    return io.report(1, "wipeboard: production.json: {system.unquoted_line(e.reason)}")
  }

  problems = room.problems(now)
  row = latest_row(room, label, has_problems: not problems.is_empty())
    else return io.report(1, "wipeboard: no card has the label {printable(label)}")

  // The exit code is the answer, even if nobody gets the record.
  io.write_stdout(record(room, row, problems.size)) catch e {
    if e.reason is not :closed { Log.line("wipeboard: the record was lost: {e}") }
  }

  if row.status is :safe { 0 } else { not_safe }
}

fn latest_row(room: Room, label: Str, has_problems: Bool) -> Row? {
  position = try room.board.find_card(label)
  rows.list_cards(room.board, has_problems).first_where(row => row.position == position)
}

fn record(room: Room, row: Row, problem_count: Size) -> Text {
  proved require room.is_current()

  card = room.board.cards[row.position]
  status = wording.status_label(row.status).0
  var text = "{printable(card.label)}: {status}, {row.progress.done}/{card.clips.size}\n"
  for clip in card.clips { text.add(clip_line(room, clip)) }
  if problem_count > 0 { text.add("Problems: {problem_count}\n") }
  text
}

fn clip_line(room: Room, clip: Clip) -> Text {
  proved require room.is_current()

  names = holders(room, clip).map(drive => printable(room.board.production.drives[drive].name))
  drives = if names.is_empty() { "none" } else { names.join(", ") }
  "{printable(clip.name)}\t{clip.content.size}\t{printable(clip.content.fingerprint)}\t{drives}\n"
}

fn holders(room: Room, clip: Clip) -> List<Size> {
  proved require room.is_current()

  // Rule 13, in terms of the logs' own lines.
  claim every drive: Size {
    result.has(drive) == meaning.is_on_drive(room.board.site(), clip, drive, room.board.history)
  }

  claim every later in 1..result.size { result[later - 1] < result[later] }

  room.board.ledger.drives_holding(clip)
}

// Otherwise a name could pass for another field or line, or send the terminal a command.
fn printable(name: Str) -> Text {
  var text = ""
  for character in name.chars {
    text.push_char(if character.is_unsafe_to_print() { ' ' } else { character })
  }

  text
}
