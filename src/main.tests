// These tests run the real main on a fake terminal. Time is simulated, so waiting takes no time.
import sockets { FakeSignals }
import system { FakeEnv, FakeLog, FakeStdin, FakeStdout }
import unix { FakeTerminal }
import ./offloads
import ./samples { disk_with_empty_room }

with Env = FakeEnv { vars: Map(), arguments: ["room"] },
  Fs, Disk, FileInfo, FileControl = disk_with_empty_room(),
  Log = FakeLog.new(),
  Signals = FakeSignals.new(),
  Stdin = FakeStdin { input: [], stays_open: true },
  Stdout, Console = FakeStdout.new(),
  Terminal = FakeTerminal.new()

test "q quits, and the terminal is put back" {
  // If the q were lost, the program would rightly keep running.
  run_as_written()
  Stdin.after(2s, "q")
  expect main() == 0 and Terminal.mode is :normal
  expect Stdout.out.contains("Night Ferry")
}

test "Ctrl-C isn't a success" {
  run_as_written()
  Stdin.after(1s, "\x03")
  expect main() == 130
}

test "the terminal is put back after SIGTERM" {
  run_as_written()  // If the signal were lost, the program would rightly keep running.
  Signals.after(1s, :term)
  _ = main()
  expect Terminal.mode is :normal and Signals.exit_signal == :term
}

test "it says so if there's no terminal" {
  Terminal.attached = false
  expect main() == 1 and Log.lines.any(line => line.contains("can't use the terminal"))
}

test "it says so if there's no production" {
  Fs.files.swap_remove("room/production.json")
  expect main() == 1
  expect Log.lines.any(line => line.contains("production.json: can't be read: no such file"))
}

test "what couldn't be saved is printed at the end" {
  run_as_written()
  Fs.free_bytes = 0
  Stdin.after(1s, "3lyq")
  expect main() == 1
    and Stdout.out.contains(`{"type":"lost",`)
    and Stdout.out.ends_with(`"drive":"RAID"}` + "\n")
}

test "an import needs no terminal, and takes one label and one manifest" {
  Terminal.attached = false
  Fs.files["A1/ascmhl/1.mhl"] = copy offloads.card_manifest.bytes
  (arguments, exit_code, line_type) = each(
    ("room --card A1 A1/ascmhl/1.mhl", 0, "card"),
    ("room --copy A1 A1/ascmhl/1.mhl", 0, "checked"),
    ("room --card A1 --copy A1 A1/ascmhl/1.mhl", 2, ""),
    ("room --card A1", 2, ""),
    ("room A1/ascmhl/1.mhl", 2, ""),
  )
  Env.arguments = arguments.words().map(word => copy word)
  expect main() == exit_code
  [(_, log), _] = offloads.room_files() else {
    expect exit_code == 2
    return
  }

  expect log.contains("\"type\":\"{line_type}\"")
}

test "--status exits with its answer even if the record is lost, and says so" {
  Fs.files["room/day.jsonl"] = samples.dated(samples.safe_card(), Moment.epoch()).into_bytes()
  Env.arguments = ["room", "--status", "A001"]
  run_as_written()
  Stdout.write_unbuffered.answer_next(:failed(:full))
  expect main() == 0 and Log.lines.any(line => line.contains("record was lost"))
}

test "an option that's given twice is a usage error, and changes nothing" {
  Fs.files["room/day.jsonl"] = samples.dated(samples.safe_card(), Moment.epoch()).into_bytes()
  Fs.files["A1/ascmhl/1.mhl"] = copy offloads.card_manifest.bytes
  arguments = each(
    "room --status B1 --status A001",
    "room --status=A001 --status A001",
    "room --card B1 --card A1 A1/ascmhl/1.mhl",
    "room --copy B1 --copy A1 A1/ascmhl/1.mhl",
  )
  Env.arguments = arguments.words().map(word => copy word)
  before = offloads.room_files()
  expect main() == 2 and Stdout.out.is_empty() and offloads.room_files() == before
}
