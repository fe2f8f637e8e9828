// The board's main page, which lists the cards, or the clips of one.
import extra/term_ui as ui
import extra/tui { Run, Style }
import ./advice { Suggestion }
import ./app { App }
import ./board { Board }
import ./ledger { Clip }
import ./rows { Row }
import ./wording

// On a short screen, the box of details gives way until the list has room for this many cards.
const cards_before_details = 6

// These include the box's border.
const least_details_height = 3
const full_details_height = 7

fn card_columns(board: Board) -> List<ui.TableColumn> {
  label_width = wording.column_width("Card", board.cards.map(card => card.label[..]))
  [
    ui.TableColumn { title: "Card", width: label_width },
    ui.TableColumn { title: "Status", width: :fixed(12) },
    ui.TableColumn { title: "Clips done", width: :fixed(14) },
    ui.TableColumn { title: "Remaining" },
    ui.TableColumn { title: "Release", width: :fixed(17) },
  ]
}

const clip_columns = [
  ui.TableColumn { title: "Clip", width: :fit },
  ui.TableColumn { title: "Size", width: :fixed(8), align: :right },
  ui.TableColumn { title: "Copies", width: :fixed(6) },
  ui.TableColumn { title: "Where" },
]

pub fn show(edit app: App) {
  if app.rows.is_empty() {
    ui.label("No cards yet. They'll appear when a log in the folder lists them.")
    return ui.spacer()
  }

  if app.selected_clip is some(selected) { return clip_list(edit app, selected) }

  ui.with_size((_, height) => {
    card_list(edit app)
    if app.advice.suggestion is some(suggestion) {
      spare = max(height - 2, 0)  // This leaves room for the titles and the selected card.
      ui.column(height: :at_most(spare), () => {
        ui.text(describe(app, suggestion), style: Style { color: :cyan })
      })
    }
  })

  if ui.is_pressed(:enter, help: "clips") { app.selected_clip = 0 }
  if ui.is_pressed(:char('w'), help: "mark wiped") { app.ask_if_wiped() }
  if app.selected_shortcut() is some(shortcut)
      and ui.is_pressed(:char('r'), help: "rush this card") {
    app.move_up(shortcut.jobs.map(job => copy job.id), Clock.now())
  }

  if app.advice.suggestion is some(suggestion)
      and ui.is_pressed(:char('s'), help: "take suggestion") {
    app.move_up(suggestion.order, Clock.now())
  }
}

fn card_list(edit app: App) {
  ui.with_size((_, height) => {
    app.selected_card = ui.table_list(
      "cards",
      card_columns(app.room.board),
      app.rows.size,
      app.selected_card,
      (position, column) => card_cell(app, position, column),
    )

    spare = height - 1 - min(app.rows.size, cards_before_details)  // The titles take a row too.
    if spare >= least_details_height {
      details(app, app.rows[app.selected_card], min(spare, full_details_height))
    }
  })
}

fn describe(app: App, suggestion: Suggestion) -> Text {
  label = app.room.board.cards[suggestion.card].label
  ids = suggestion.jobs.map(job => copy job.id).join(", ")
  cost = match suggestion.delays.max() {
    some(longest) => "delays {suggestion.delays.size.with_noun("card", "cards")} by up to {wording.duration(longest)}"
    none => "delays no other card"
  }

  "Suggestion: move up {ids} to free {label} at {app.describe_time(suggestion.release)}. "
    + "That's {wording.duration(suggestion.gain)} sooner, and {cost}."
}

fn card_cell(app: App, position: Size, column: Size) {
  require position < app.rows.size

  // Beside a card's label, the screen says SAFE TO WIPE exactly when the logs make that card safe.
  spec shown = app.room.board.cards[app.rows[position].position]
  claim if column <= 1 { ui.label called }
  claim before ui.label(text, _, _, _, _) {
    (column != 0 or text == shown.label)
      and (column != 1 or (text == "SAFE TO WIPE") == app.room.is_safe(shown, app.now))
  }

  row = app.rows[position]
  card = app.card_in(row)
  match column {
    0 => ui.label(card.label)
    1 => {
      (text, style) = wording.status_label(row.status)
      ui.label(text, style: style)
    }
    2 => ui.row(gap: 1, () => {
      ui.progress_bar(
        row.progress.done,
        card.clips.size,
        style: Style { color: :cyan },
        width: :fixed(6),
      )
      ui.label("{row.progress.done}/{card.clips.size}")
    })
    3 => ui.label(wording.remaining(row.progress))
    else => ui.label(release(app, row))
  }
}

fn release(app: App, row: Row) -> Text {
  estimate = app.forecast.releases.get(row.position).map(wait => app.describe_time(wait))
  match row.status {
    :safe => "now"
    :on_hold => "see Problems"
    :withdrawn if app.card_in(row).clips.is_empty() => "needs a scan"
    :waiting | :withdrawn => estimate else "needs a job"
    :at_risk => if estimate is none { "needs a job" } else { "being repaired" }
    :no_clips => "needs a scan"
    :wiped => ""
  }
}

fn details(app: App, row: Row, height: Size) {
  board = app.room.board
  card = app.card_in(row)
  arrived = app.local_zone.format("%a %H:%M", card.arrived)
  ui.panel("{card.label}, arrived {arrived}", height: :fixed(height), () => {
    if card.clips.is_empty() {
      ui.label("Its inventory is empty, which may be a failed read. Scan it again.")
    } else if row.tallies.is_empty() {
      ui.label("Nothing has been copied yet.")
    }

    if app.selected_shortcut() is some(shortcut) {
      ui.label("If rushed, it would be done at {app.describe_time(shortcut.release)}.")
    }

    name_width = wording.column_width("", board.production.drives.map(drive => drive.name[..]))
    for tally in row.tallies {
      ui.row(gap: 1, () => {
        ui.label(board.production.drives[tally.drive].name, width: name_width)
        if board.ledger.is_lost(tally.drive) {
          ui.label("LOST", style: wording.alarm)
        } else {
          ui.label(wording.tally(tally), width: :fill)
        }
      })
    }
  })
}

fn clip_list(edit app: App, selected: Size) {
  row = app.rows[app.selected_card]
  card = app.card_in(row)
  (status, style) = wording.status_label(row.status)
  ui.styled_text([Run { text: "{card.label} " }, Run { text: status, style }])
  app.selected_clip = ui.table_list(
    "clips",
    clip_columns,
    card.clips.size,
    selected,
    (position, column) => clip_cell(app.room.board, card.clips[row.clip_order[position]], column),
  )
  if ui.is_pressed(:escape, help: "back") { app.selected_clip = none }
}

fn clip_cell(board: Board, clip: Clip, column: Size) {
  match column {
    0 => ui.label(clip.name)
    1 => ui.label(wording.file_size(clip.content.size), align: :right)
    2 => ui.label("{board.ledger.verified_copies(clip)} of {board.ledger.required}")
    else => ui.styled_text(copies_of(board, clip), wraps: false)
  }
}

fn copies_of(board: Board, clip: Clip) -> List<Run> {
  var runs = List<Run>()
  for position, drive in board.production.drives {
    stage = board.stage_on_drive(clip, position)
    if stage is :missing { continue }
    (word, style) = if board.ledger.is_lost(position) {
      ("LOST", wording.alarm)
    } else {
      wording.stage_label(stage)
    }

    runs.push(Run { text: if runs.is_empty() { "{drive.name} " } else { ", {drive.name} " } })
    runs.push(Run { text: word, style })
  }

  runs
}
