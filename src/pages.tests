// What the pages say of cards, jobs and problems that the keys can do nothing about.
import io
import system { FakeLog, FakeStdout }
import ./desk { Desk }
import ./offloads { back_up_a1 }
import ./samples { disk_with_empty_room, inventory, log, lost, nine, queued, wiped }

with Fs, Disk, FileInfo, FileControl = disk_with_empty_room(),
  Log = FakeLog.new(),
  Stdout, Console = FakeStdout.new()

test "a wiped card is being repaired by its jobs, and a job on a lost drive has no end" {
  back_up_a1()
  log("crew", nine + 15m, [wiped("A1")])
  log("crew", nine + 20m, [lost("S1")])
  log("jobs", nine + 25m, [
    queued("j1", "verify", "A1", "/s1/day1"),
    queued("j2", "copy", "A1", "/s2/day1"),
    queued("j3", "verify", "A1", "/s2/day1"),
  ])

  var desk = Desk.start()
  expect desk.row("A1 AT RISK").ends_with("0/1 1 to copy being repaired")
  expect desk.press("w").contains("A1 has already been wiped.") and desk.app.question is none
  expect desk.press("2").contains("""
    j1 verify A1 S1 /s1/day1/ drive lost unknown
    j2 copy A1 S2 /s2/day1/ queued 10:01, in 1 min
    j3 verify A1 S2 /s2/day1/ queued 10:01, in 1 min
    """)
}

test "an empty card needs a scan, and an invalid production can't be dismissed" {
  back_up_a1()
  log("cards", nine + 15m, [inventory("E1", [])])
  var desk = Desk.start()
  expect desk.row("E1 no clips").ends_with("needs a scan")

  io.save("room/production.json", `{`)
  _ = desk.look()
  expect desk.row("A1 ON HOLD").ends_with("see Problems")
  expect desk.press("4d").contains("This one can't be dismissed. It goes when its cause is mended.")
  expect desk.app.question is none
}
