// A room whose one card, A1, was backed up at 09:00, and a way to work whole boards in it.
import io
import system { FakeDisk }
import zone { Zone }
import extra/term_ui as ui
import ./app { App }
import ./room { Room }
import ./samples { checked, dated, inventory }
import ./view
import ./wording

pub const production_json = """
  \{"name": "Night Ferry", "copies": 2, "drives": [
    \{"name": "RAID", "folders": ["/raid"], "mb_per_second": 100},
    \{"name": "S1", "folders": ["/s1"], "mb_per_second": 100},
    \{"name": "S2", "folders": ["/s2"], "mb_per_second": 100}
  ]}
  """

pub const ten = samples.start
pub const nine = ten - 1h

pub fn disk_with_empty_room() -> FakeDisk {
  var disk = FakeDisk.new()
  disk.files["room/production.json"] = copy production_json.bytes
  disk
}

pub fn disk_with_safe_card() -> FakeDisk {
  var disk = disk_with_empty_room()
  disk.files["room/a.jsonl"] = concat([
    dated([inventory("A1", ["a1"])], nine),
    dated([checked("a1", "/raid/d")], nine + 10s),
    dated([checked("a1", "/s1/d")], nine + 50s),
  ])
  disk
}

pub fn log(name: Str, at: Moment, lines: [Text]) {
  io.append_lines("room/{name}.jsonl", dated(lines, at))
}

// A board that's dropped has been killed, since it had no chance to save.
pub type Desk { pub app: App }

pub fn Desk.start(now: Moment = ten) -> Desk {
  Desk { app: App.new(Room.open("room", now), Zone.new_utc(), now) }
}

// Refreshes the board, and returns each card's label and status.
pub fn Desk.look(edit self, now: Moment = ten) -> Text {
  @app.refresh(now)
  @cards()
}

pub fn Desk.cards(self) -> Text {
  @app.rows.map(row => "{@app.card_in(row).label} {wording.status_label(row.status).0}").join(", ")
}

pub fn Desk.problems(self) -> List<Text> { @app.problems.map(problem => copy problem.source) }

pub fn Desk.dismiss_all(edit self) {
  for position in reverse 0..@app.problems.size {
    @app.selected_problem = position
    @app.ask_to_dismiss()
    @app.confirm(@app.now)
  }
}

pub fn Desk.screen(edit self) -> Text {
  var session = ui.Session.new((80, 24))
  frame = session.render((edit provider) => with ui.View = edit provider { view.show(edit @app) })
  frame.text().lines().map(line => line.words().list().join(" ")).join("\n")
}

// Refreshes the board, and returns each card's label, status, clips done and what remains.
pub fn Desk.progress(edit self) -> Text {
  @app.refresh(ten)
  rows = @app.rows.map(row => {
    card = @app.card_in(row)
    status = wording.status_label(row.status).0
    "{card.label} {status} {row.progress.done}/{card.clips.size} {wording.remaining(row.progress)}"
  })

  rows.map(row => copy row.trim()).join("; ")
}
