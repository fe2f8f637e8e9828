// Lines that boards have already saved in board.jsonl have to keep their meaning, so these tests
// spell them out.
import io
import system { FakeLog, FakeStdout }
import ./desk { status }
import ./offloads { Mhl, a1, back_up_a1, scan }
import ./samples { disk_with_empty_room, dismissed, give_s1_to, log, lost, nine, wiped }

with Fs, Disk, FileInfo, FileControl = disk_with_empty_room(),
  Log = FakeLog.new(),
  Stdout, Console = FakeStdout.new()

fn save_note(line: Str) { io.append_lines("room/board.jsonl", "{line}\n") }

test "a saved listing lets a loss reach a folder that its drive no longer has" {
  back_up_a1()
  log("drives", nine + 20m, [lost("S1")])
  give_s1_to("S3")
  save_note(
    `{"at":"2026-03-14T09:15:00Z","type":"listed","drive":"S1","folder":"/s1/","except":[]}`
  )
  expect status("A1") == "3 A1: WITHDRAWN, 0/1 | RAID"
}

test "a saved clearance withdraws a card that would otherwise be waiting" {
  scan("A1", 0, [a1])
  Mhl { minute: 5 }.import_from("/raid/day1")
  save_note(
    `{"at":"2026-03-14T09:15:00Z","type":"cleared","card":"A1","scanned":"2026-03-14T09:00:00Z",`
      + `"clip":"A1/Clips/C0001.mov","fingerprint":"aa11"}`
  )
  expect status("A1") == "3 A1: WITHDRAWN, 0/1 | RAID"
}

test "saved dismissals cover early lines and a manifest that was refused" {
  back_up_a1()
  save_note(
    `{"at":"2026-03-14T09:30:00Z","type":"early","log":"fast.jsonl","edition":0,"line":1,`
      + `"dated":"2026-03-14T09:35:00Z","until":"2026-03-14T09:40:00Z"}`
  )
  refusal =
    `{"at":"2026-03-14T09:30:00Z","type":"refused","manifest":"/m.mhl","card":"B1","reason":"odd"}`
  io.save("room/refused.jsonl", refusal)
  expect status("A1") == "3 A1: ON HOLD, 1/1 | RAID, S1 | Problems: 2"
  log("board", nine + 50m, [
    dismissed("d55dc9f64e9146bad891b022"),
    dismissed("77f6f37b17c75711efa38a4e"),
  ])
  expect status("A1") == "0 A1: SAFE TO WIPE, 1/1 | RAID, S1"
}

test "saved dismissals cover a stray loss, a stray wipe, an unreadable line and a removed log" {
  back_up_a1()
  log("crew", nine + 20m, [lost("S9")])
  log("crew", nine + 25m, [wiped("Z1")])
  io.append_lines("room/crew.jsonl", "oops\n")
  save_note(
    `{"at":"2026-03-14T09:30:00Z","type":"vanished","log":"old.jsonl","edition":1,"was_removed":true}`
  )
  expect status("A1") == "3 A1: ON HOLD, 1/1 | RAID, S1 | Problems: 4"

  ids = [
    "91074ceff82eb0e814e58899",
    "7a42b7149aec8414a4c3c285",
    "b2537a847160c354f2677d1b",
    "a97398f2e9fd17b4f0c80579",
  ]
  log("board", nine + 50m, ids.map(id => dismissed(id)))
  expect status("A1") == "0 A1: SAFE TO WIPE, 1/1 | RAID, S1"
}
