// Ways to work whole boards in the tests' room, with no terminal, and to ask about a card.
import system { FakeStdout }
import zone { Zone }
import extra/term_ui as ui
import ./app { App }
import ./inquiries
import ./room { Room }
import ./samples { ten }
import ./view
import ./wording

// A board that's dropped has been killed, since it had no chance to save.
pub type Desk { pub app: App, pub session: ui.Session }

pub fn Desk.start(now: Moment = ten, size: (Int, Int) = (80, 24)) -> Desk {
  Desk { app: App.new(Room.open("room", now), Zone.new_utc(), now), session: ui.Session.new(size) }
}

// Refreshes the board, and returns each card's label and status.
pub fn Desk.look(edit self, now: Moment = ten) -> Text {
  @app.refresh(now)
  @cards()
}

pub fn Desk.cards(self) -> Text {
  @app.rows.map(row => "{@app.card_in(row).label} {wording.status_label(row.status).0}").join(", ")
}

pub fn Desk.problems(self) -> List<Text> { @app.problems.map(problem => copy problem.source) }

pub fn Desk.dismiss_all(edit self) {
  for position in reverse 0..@app.problems.size {
    @app.selected_problem = position
    @app.ask_to_dismiss()
    @app.confirm(@app.now)
  }
}

// Returns the text on the screen, with each run of spaces as one.
pub fn Desk.screen(edit self) -> Text {
  frame = @session.render((edit provider) => with ui.View = edit provider { view.show(edit @app) })
  frame.text().lines().map(line => line.words().list().join(" ")).join("\n")
}

pub fn Desk.press(edit self, keys: Str) -> Text {
  @session.send_keys(keys)
  @screen()
}

// Returns the first line on the screen that begins with this.
pub fn Desk.row(edit self, start: Str) -> Text {
  @screen().lines().first_where(line => line.starts_with(start)) else ""
}

// Refreshes the board, and returns each card's label, status, clips done and what remains.
pub fn Desk.progress(edit self) -> Text {
  @app.refresh(ten)
  rows = @app.rows.map(row => {
    card = @app.card_in(row)
    status = wording.status_label(row.status).0
    "{card.label} {status} {row.progress.done}/{card.clips.size} {wording.remaining(row.progress)}"
  })

  rows.map(row => copy row.trim()).join("; ")
}

// Runs --status, and returns its exit code and its record on one line, without each clip's name,
// size and fingerprint.
pub fn status(label: Str) -> Text {
  var output = FakeStdout.new()
  exit_code = with Stdout = edit output { inquiries.run("room", label, ten) }
  lines = output.out.utf8_lossy().lines().map(line => copy (line.cut_last('\t').1 else line))
  "{exit_code} {lines.join(" | ")}"
}
