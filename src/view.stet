// What the screen shows, and what each key does.
import extra/term_ui as ui
import ./app { App }

const drive_columns = [
  ui.TableColumn { title: "Drive", width: :at_most(20) },
  ui.TableColumn { title: "Folders" },
]

// This runs again after every key or timer, so change the state only inside a handler.
pub fn show(edit app: App) {
  drives = app.production.drives
  ui.label("{app.production.name} · {app.production.copies.with_noun("copy", "copies")} needed")
  app.selected_drive = ui.table_list(
    "drives",
    drive_columns,
    drives.size,
    app.selected_drive,
    (row, column) => {
      drive = drives[row]
      if column == 0 { ui.label(drive.name) } else { ui.label(drive.folders.join(", ")) }
    },
  )
  if ui.is_pressed(:char('q'), help: "quit") { ui.quit() }
  ui.key_help()
}
