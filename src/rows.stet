// The list of cards, as the board shows it.
import ./board { Board }
import ./cards { Card, Status }
import ./ledger { Ledger, Stage }

// Each of a card's clips is counted once, under the next thing that it needs.
pub data Progress { done: Size = 0, to_check: Size = 0, to_copy: Size = 0 }

// How many of a card's clips are at each stage on one drive.
pub data Tally { drive: Size, verified: Size, unchecked: Size, bad: Size, missing: Size }

pub data Row {
  position: Size,  // the card's, in the board
  status: Status,
  progress: Progress,
  tallies: List<Tally>,    // for the drives that have any of its clips
  clip_order: List<Size>,  // the positions of its clips, those with the fewest copies first
}

// Whether each card has a row, and each row has its own card's status.
pub spec fn are_rows_of(rows: [Row], board: Board, has_problems: Bool) -> Bool {
  rows.size == board.cards.size
    and (every position in 0..board.cards.size {
      any row in rows { row.position == position }
    })
    and every row in rows { row.is_row_of(board, has_problems) }
}

pub spec fn Row.is_row_of(self, board: Board, has_problems: Bool) -> Bool {
  card = board.cards.get(@position) else return false
  is_backed_up = board.ledger.has_required_copies(card.clips)
  (@status is :safe)
      == (card.clips.size > 0 and is_backed_up and not card.is_wiped and not has_problems)
    and (@status is :at_risk) == (card.is_wiped and not is_backed_up)
}

// The most urgent cards come first, and then those that arrived first.
pub fn list_cards(board: Board, has_problems: Bool) -> List<Row> {
  claim are_rows_of(result, board, has_problems)

  var rows = List<Row>()
  for position, card in board.cards {
    stages = stages_of(board, card)
    copies = List.filled_by(card.clips.size, at => stages.count(each => each[at] is :verified))
    rows.push(Row {
      position,
      status: card.status(board.ledger, has_problems),
      progress: progress_of(board.ledger, stages, copies),
      tallies: tallies_of(stages),
      clip_order: List.filled_by(copies.size, at => Size(at)).sorted_by(at => copies[at]),
    })
  }

  rows.sort_by(row => Int(row.status))
  rows
}

// For each drive, the stage of each of a card's clips.
type Stages = List<List<Stage>>

fn stages_of(board: Board, card: Card) -> Stages {
  List.filled_by(board.ledger.drive_count(), drive => {
    card.clips.map(clip => board.stage_on_drive(clip, drive))
  })
}

// `copies` has the number of verified copies of each clip.
fn progress_of(ledger: Ledger, stages: Stages, copies: [Int]) -> Progress {
  var progress = Progress {}
  for clip, verified in copies {
    if verified >= ledger.required {
      progress.done += 1
    } else if sound_copies(ledger, stages, clip) >= ledger.required {
      progress.to_check += 1
    } else {
      progress.to_copy += 1
    }
  }

  progress
}

// Counts the drives that have a copy which is verified, or only needs a check.
fn sound_copies(ledger: Ledger, stages: Stages, clip: Size) -> Int {
  var count = 0
  for drive, on_drive in stages {
    if not ledger.is_lost(drive) and on_drive[clip] is :unchecked | :verified { count += 1 }
  }

  count
}

fn tallies_of(by_drive: Stages) -> List<Tally> {
  var tallies = List<Tally>()
  for drive, stages in by_drive {
    if stages.all(stage => stage is :missing) { continue }
    tallies.push(Tally {
      drive,
      verified: stages.count(stage => stage is :verified),
      unchecked: stages.count(stage => stage is :unchecked),
      bad: stages.count(stage => stage is :bad),
      missing: stages.count(stage => stage is :missing),
    })
  }

  tallies
}
