// What the screen shows around its pages, and the keys that work on all of them.
import extra/term_ui as ui
import extra/tui { Style }
import ./app { App, Page }
import ./card_page
import ./pages
import ./wording

const refresh_interval = 250ms

// This runs again after every key or timer, so change the state only inside a handler.
pub fn show(edit app: App) {
  if ui.every("refresh", refresh_interval) { app.refresh(Clock.now()) }

  heading(app)
  page_tabs(edit app)
  banners(app)
  ui.separator()
  match app.page {
    :cards => card_page.show(edit app)
    :drives => pages.drives(edit app)
    :problems => pages.problems(edit app)
  }

  if ui.is_pressed(:char('q'), help: "quit") { ui.quit() }
  ui.key_help()
}

// The seconds show that the board hasn't frozen.
fn heading(app: App) {
  production = app.room.board.production
  needs = production.copies.with_noun("verified copy", "verified copies on separate drives")
  ui.row(gap: 2, () => {
    ui.label("{production.name} · {needs}", style: Style { bold: true }, width: :fill)
    ui.label(app.local_zone.format("%H:%M:%S", app.now))
  })
}

fn page_tabs(edit app: App) {
  titles = Page.all.map(page => "{Int(page) + 1} {page.title}")
  var selected: Size = Int(app.page)
  ui.tabs("pages", titles.map(title => title[..]), edit selected, takes_focus: false)
  for position, digit in "123456789".char_list().first_items(titles.size) {
    if ui.is_pressed(:char(digit)) { selected = position }
  }

  app.page = Page.all[selected]
}

// Bad news is on every page, and stays until its cause has gone.
fn banners(app: App) {
  banner("DO NOT WIPE, clearance withdrawn", app.labels_with(:withdrawn))
  banner("AT RISK, wiped and short of copies", app.labels_with(:at_risk))
  if not app.problems.is_empty() {
    count = app.problems.size.with_noun("problem", "problems")
    ui.label(" Wipe nothing until you have dealt with {count}.", style: wording.caution)
  }
}

fn banner(message: Str, labels: [Text]) {
  if not labels.is_empty() {
    ui.label(" {message}: {labels.join(", ")}", style: wording.alarm)
  }
}
