// The pages behind the list of cards.
import extra/term_ui as ui
import ./app { App }
import ./board { Board }
import ./jobs { Job }
import ./path_keys { standard_spelling }
import ./wording

const drive_columns = [
  ui.TableColumn { title: "Drive", width: :fit },
  ui.TableColumn { title: "State", width: :fixed(7) },
  ui.TableColumn { title: "Folders, which count as one copy" },
]

fn job_columns(board: Board) -> List<ui.TableColumn> {
  work = board.queue.jobs.map(job => describe_work(job))
  drive_names = board.production.drives.map(drive => drive.name[..])
  [
    ui.TableColumn { title: "Job", width: :fit },
    ui.TableColumn {
      title: "Work",
      width: wording.column_width("Work", work.map(text => text[..])),
    },
    ui.TableColumn { title: "Drive", width: wording.column_width("Drive", drive_names) },
    ui.TableColumn { title: "Folder" },
    ui.TableColumn { title: "State", width: :fixed(10) },
    ui.TableColumn { title: "Ends", width: :fixed(17) },
  ]
}

fn describe_work(job: Job) -> Text { "{wording.job_kind(job.kind)} {job.card}" }

pub fn job_queue(edit app: App) {
  count = app.room.board.queue.jobs.size
  if count == 0 {
    ui.label("No jobs are queued or running.")
    return ui.spacer()
  }

  app.selected_job = ui.table_list(
    "jobs",
    job_columns(app.room.board),
    count,
    app.selected_job,
    (position, column) => job_cell(app, position, column),
  )
}

fn job_cell(app: App, position: Size, column: Size) {
  board = app.room.board
  job = board.queue.jobs[position]
  match column {
    0 => ui.label(job.id)
    1 => ui.label(describe_work(job))
    2 => ui.label(board.production.drives[job.place.drive].name)
    3 => ui.label(standard_spelling(job.folder) else job.folder)
    4 if board.ledger.is_lost(job.place.drive) => ui.label("drive lost", style: wording.alarm)
    4 => ui.label(if job.is_running { "running" } else { "queued" })
    else =>
      ui.label(app.forecast.slots[position].map(slot => app.describe_time(slot.end)) else "unknown")
  }
}

pub fn drives(edit app: App) {
  count = app.room.board.production.drives.size
  app.selected_drive = ui.table_list(
    "drives",
    drive_columns,
    count,
    app.selected_drive,
    (position, column) => drive_cell(app, position, column),
  )

  drive = app.room.board.production.drives.get(app.selected_drive) else return
  if app.room.board.ledger.is_lost(app.selected_drive) {
    if ui.is_pressed(:char('f'), help: "found") { app.mark_found(drive.name, Clock.now()) }
  } else if ui.is_pressed(:char('l'), help: "lost") {
    app.ask_if_lost(drive.name)
  }
}

fn drive_cell(app: App, position: Size, column: Size) {
  drive = app.room.board.production.drives[position]
  match column {
    0 => ui.label(drive.name)
    1 if app.room.board.ledger.is_lost(position) => ui.label("LOST", style: wording.alarm)
    1 => ui.label("here")
    else => ui.label(drive.folders.join(", "))
  }
}

pub fn problems(edit app: App) {
  if app.problems.is_empty() {
    ui.label("Every line of every log makes sense.")
    return ui.spacer()
  }

  app.selected_problem = ui.list("problems", app.problems.size, app.selected_problem, position => {
    problem = app.problems[position]
    ui.text("{problem.source}: {problem.reason}")
    if not problem.excerpt.is_empty() {
      ui.column(padding: (2, 0), () => ui.text(problem.excerpt, style: wording.muted))
    }
  })

  if ui.is_pressed(:char('d'), help: "dismiss") { app.ask_to_dismiss() }
}
