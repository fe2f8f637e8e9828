// What the screen shows around its pages, and the keys that work on all of them.
import extra/term_ui as ui
import extra/tui { Style }
import ./app { App, Page, Question }
import ./card_page
import ./pages
import ./wording

const refresh_interval = 250ms
const notice_time = 6s

// This runs again after every key or timer, so change the state only inside a handler.
pub fn show(edit app: App) {
  if ui.every("refresh", refresh_interval) { app.refresh(Clock.now()) }

  heading(app)
  page_tabs(edit app)
  banners(app)
  ui.separator()
  match app.page {
    :cards => card_page.show(edit app)
    :jobs => pages.job_queue(edit app)
    :drives => pages.drives(edit app)
    :problems => pages.problems(edit app)
  }

  if ui.is_pressed(:char('q'), help: "quit") { ui.quit() }
  notice(edit app)
  ui.key_help()
  if copy app.question is some(question) { ask(edit app, question) }
}

fn notice(edit app: App) {
  if app.notice.is_empty() { return }
  ui.label(" {app.notice}", style: wording.caution)

  // The timer is named after the notice, so a new one gets its full time.
  if ui.after(app.notice, notice_time) { app.notice.clear() }
}

fn ask(edit app: App, question: Question) {
  (title, consequence) = match question {
    :wiped(card) => ("Mark {card.label} as wiped?", "Its next inventory will start a new card.")
    :lost(drive) => (
      "Mark {drive} as lost?",
      "Its copies stop counting until it's found and they're checked again.",
    )
    :dismiss(problem) => (
      "Dismiss {problem.source}?",
      "Only do so if you're sure that it hides no failed check, lost drive or unlisted clip.",
    )
  }

  width = max(tui.display_width(title) + 4, 50)  // The title has a corner and a space on each side.
  ui.dialog("question", title, width: :fixed(width), gap: 1, () => {
    ui.text(consequence)
    if ui.is_pressed(:char('y'), help: "yes") { app.confirm(Clock.now()) }
    if ui.is_pressed(:char('n'), help: "no") or ui.is_pressed(:escape) { app.cancel() }
    ui.key_help()
  })
}

// The seconds show that the board hasn't frozen.
fn heading(app: App) {
  production = app.room.board.production
  needs = production.copies.with_noun("verified copy", "verified copies on separate drives")
  ui.row(gap: 2, () => {
    ui.label("{production.name} · {needs}", style: Style { bold: true }, width: :fill)
    ui.label(app.local_zone.format("%H:%M:%S", app.now))
  })
}

fn page_tabs(edit app: App) {
  titles = Page.all.map(page => "{Int(page) + 1} {page.title}")
  var selected: Size = Int(app.page)
  ui.tabs("pages", titles.map(title => title[..]), edit selected, takes_focus: false)
  for position, digit in "123456789".char_list().first_items(titles.size) {
    if ui.is_pressed(:char(digit)) { selected = position }
  }

  app.page = Page.all[selected]
}

// Bad news is on every page, and stays until its cause has gone.
fn banners(app: App) {
  banner("DO NOT WIPE, clearance withdrawn", app.labels_with(:withdrawn))
  banner("AT RISK, wiped and short of copies", app.labels_with(:at_risk))
  if not app.problems.is_empty() {
    count = app.problems.size.with_noun("problem", "problems")
    ui.label(" Wipe nothing until you have dealt with {count}.", style: wording.caution)
  }
}

fn banner(message: Str, labels: [Text]) {
  if not labels.is_empty() {
    ui.label(" {message}: {labels.join(", ")}", style: wording.alarm)
  }
}
