// wipeboard FOLDER
// wipeboard FOLDER --card LABEL MANIFEST
// wipeboard FOLDER --copy LABEL MANIFEST
// wipeboard FOLDER --status LABEL
//
// Shows which camera cards can be wiped, from the production and the logs in FOLDER, or adds a copy
// tool's manifest to those logs, or answers for one card.
import cli
import io
import screen_io { ScreenIo }
import system
import terminal
import zone
import extra/term_ui as ui
import ./app { App }
import ./imports { ImportKind }
import ./inquiries
import ./production { Name }
import ./room { Room }
import ./view

// Shows which camera cards can be wiped, imports an ASC MHL manifest, or answers for one card.
// FOLDER holds production.json and the *.jsonl logs.
data Options {
  folder: cli.File,
  card: Name?,     // import MANIFEST as this card's inventory
  copy_of: Name?,  // import MANIFEST as news of a copy of this card
  status: Text?,   // print this card's record, and exit with 0 if it's safe to wipe
  manifest: cli.File?,
}
  where status is none or (card is none and copy_of is none and manifest is none),
    "--status doesn't go with --card, --copy or a MANIFEST",
    card is none or copy_of is none, "give --card or --copy, and not both",
    (manifest is none) == (card is none and copy_of is none),
    "--card or --copy goes with a MANIFEST"

Options is cli.Cli {
  folder as "FOLDER"
  card as "--card LABEL"
  copy_of as "--copy LABEL"
  status as "--status LABEL"
  manifest as "MANIFEST"
}

// A file is only ever added to or made anew, and package.stet limits that to the room's folder.
claim never uses files except [files.read, io.append_lines, io.save_new, io.sync_parent]

// The only file that's added to is the board's own log.
claim before io.append_lines(path, _, _) { room.is_own_log(path) }

// How long the program has to finish after a signal such as SIGTERM.
const time_to_stop = 5s

// Takes over the terminal, runs the view until it ends, and then puts the terminal back.
fn run_on_screen(edit app: App) -> ui.Ending {
  (ending, received) = terminal.full_screen(time_to_stop, screen => with ScreenIo = screen.io() {
    // A panic ends the program, since a board that carried on might show an old clearance.
    ui.run_without_undo((edit provider) => with ui.View = edit provider { view.show(edit app) })
  })

  // If a signal stopped the program, it exits by that signal once main has returned.
  if received is some(signal) { Signals.exit_with_signal(signal) }
  ending
}

pub fn main() -> u8 {
  options = cli.read<Options>("wipeboard", reject_repeats: true) catch e { return cli.report(e) }
  if options.status is some(asked) {
    return inquiries.run(options.folder.path(), asked, Clock.now())
  }

  manifest = options.manifest else return run_board(options.folder.path())
  kind: ImportKind = if options.card is none { :copy_of_card } else { :card }
  label = options.card else options.copy_of else panic("a manifest comes with a label")
  imports.run(options.folder.path(), kind, label, manifest.path())
}

fn run_board(folder: Path) -> u8 {
  // The only way in which the board changes a file is by adding lines.
  claim never uses files except [files.read, io.append_lines]

  local_zone = zone.local(system.time_zone()) catch e { return io.report(1, "wipeboard: {e}") }
  room = Room.open(folder, Clock.now()) catch e {
    return io.report(1, "wipeboard: production.json: {system.unquoted_line(e.reason)}")
  }

  var app = App.new(room, local_zone, Clock.now())
  ending = run_on_screen(edit app) catch e {
    return io.report(1, "wipeboard: can't use the terminal: {e}")
  }

  app.save() catch e {
    Console.print(app.room.unsaved.trim_end())
    return io.report(1, "wipeboard: the lines above weren't saved: {e}")
  }

  match ending {
    :quit => 0
    :interrupted => 130  // as a shell reports Ctrl-C
  }
}
