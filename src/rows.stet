// The list of cards, as the board shows it.
import ./board { Board }
import ./cards { Card, Status }

// Each of a card's clips is counted once, under the next thing that it needs.
pub data Progress { done: Size = 0, to_check: Size = 0, to_copy: Size = 0 }

// `position` is the card's in the board.
pub data Row { position: Size, status: Status, progress: Progress }

// The most urgent cards come first, and then those that arrived first.
pub fn list_cards(board: Board, has_problems: Bool) -> List<Row> {
  var rows = List<Row>()
  for position, card in board.cards {
    status = card.status(board.ledger, has_problems)
    rows.push(Row { position, status, progress: progress_of(board, card) })
  }

  rows.sort_by(row => Int(row.status))
  rows
}

fn progress_of(board: Board, card: Card) -> Progress {
  var progress = Progress {}
  for clip in card.clips {
    if board.ledger.verified_copies(clip) >= board.ledger.required {
      progress.done += 1
    } else if board.ledger.sound_copies(clip) >= board.ledger.required {
      progress.to_check += 1
    } else {
      progress.to_copy += 1
    }
  }

  progress
}
