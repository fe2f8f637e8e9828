// The list of cards, as the board shows it.
import ./board { Board }
import ./cards { Card, Status }
import ./ledger { Ledger }

// Each of a card's clips is counted once, under the next thing that it needs.
pub data Progress { done: Size = 0, to_check: Size = 0, to_copy: Size = 0 }

// How many of a card's clips are at each stage on one drive.
pub data Tally { drive: Size, verified: Size, unchecked: Size, bad: Size, missing: Size }

pub data Row {
  position: Size,  // the card's, in the board
  status: Status,
  progress: Progress,
  tallies: List<Tally>,    // for the drives that have any of its clips
  clip_order: List<Size>,  // the positions of its clips, those with the fewest copies first
}

// Whether each card has a row, and each row has its own card's status.
pub spec fn are_rows_of(rows: [Row], board: Board, has_problems: Bool) -> Bool {
  rows.size == board.cards.size
    and (every position in 0..board.cards.size {
      any row in rows { row.position == position }
    })
    and every row in rows { row.is_row_of(board, has_problems) }
}

pub spec fn Row.is_row_of(self, board: Board, has_problems: Bool) -> Bool {
  card = board.cards.get(@position) else return false
  is_backed_up = board.ledger.has_required_copies(card.clips)
  (@status is :safe)
      == (card.clips.size > 0 and is_backed_up and not card.is_wiped and not has_problems)
    and (@status is :at_risk) == (card.is_wiped and not is_backed_up)
}

// The most urgent cards come first, and then those that arrived first.
pub fn list_cards(board: Board, has_problems: Bool) -> List<Row> {
  claim are_rows_of(result, board, has_problems)

  var rows = List<Row>()
  for position, card in board.cards {
    invariant rows.size == position

    copies = card.clips.map(clip => board.ledger.verified_copies(clip))
    rows.push(Row {
      position,
      status: card.status(board.ledger, has_problems),
      progress: progress_of(board.ledger, card),
      tallies: tallies_of(board.ledger, card),
      clip_order: List.filled_by(copies.size, at => Size(at)).sorted_by(at => copies[at]),
    })
  }

  rows.sort_by(row => Int(row.status))
  rows
}

fn progress_of(ledger: Ledger, card: Card) -> Progress {
  var progress = Progress {}
  for clip in card.clips {
    if ledger.verified_copies(clip) >= ledger.required {
      progress.done += 1
    } else if ledger.sound_copies(clip) >= ledger.required {
      progress.to_check += 1
    } else {
      progress.to_copy += 1
    }
  }

  progress
}

fn tallies_of(ledger: Ledger, card: Card) -> List<Tally> {
  var tallies = List<Tally>()
  for drive in 0..ledger.drive_count() {
    stages = card.clips.map(clip => ledger.stage_on_drive(clip, drive))
    if stages.all(stage => stage is :missing) { continue }
    tallies.push(Tally {
      drive,
      verified: stages.count(stage => stage is :verified),
      unchecked: stages.count(stage => stage is :unchecked),
      bad: stages.count(stage => stage is :bad),
      missing: stages.count(stage => stage is :missing),
    })
  }

  tallies
}
