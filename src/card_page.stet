// The board's main page, which lists the cards.
import extra/term_ui as ui
import extra/tui { Style }
import ./app { App }
import ./rows { Row }
import ./wording

const card_columns = [
  ui.TableColumn { title: "Card", width: :at_most(20) },
  ui.TableColumn { title: "Status", width: :fixed(12) },
  ui.TableColumn { title: "Clips done", width: :fixed(14) },
  ui.TableColumn { title: "Remaining" },
]

pub fn show(edit app: App) {
  if app.rows.is_empty() {
    ui.label("No cards yet. They'll appear when a log in the folder lists them.")
    return ui.spacer()
  }

  app.selected_card = ui.table_list(
    "cards",
    card_columns,
    app.rows.size,
    app.selected_card,
    (position, column) => card_cell(app, app.rows[position], column),
  )
}

fn card_cell(app: App, row: Row, column: Size) {
  card = app.card_in(row)
  match column {
    0 => ui.label(card.label)
    1 => {
      (text, style) = wording.status_label(row.status)
      ui.label(text, style: style)
    }
    2 => ui.row(gap: 1, () => {
      ui.progress_bar(
        row.progress.done,
        card.clips.size,
        style: Style { color: :cyan },
        width: :fixed(6),
      )
      ui.label("{row.progress.done}/{card.clips.size}")
    })
    else => ui.label(wording.remaining(row.progress))
  }
}
