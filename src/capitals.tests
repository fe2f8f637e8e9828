// The room's disks ignore case, and how an accent is encoded.
import io
import ./morning { Desk, disk_with_safe_card, log, nine, production_json }
import ./production
import ./samples { checked, copied, failed }

with Fs, Disk, FileInfo, FileControl = disk_with_safe_card()

test "a copy under another spelling overwrites the verified one" {
  run_as_written()
  var desk = Desk.start()
  log("b", nine + 2m, [copied("a1", "/s1/D")])
  expect desk.look() == "A1 WITHDRAWN" and desk.problems() == []
  expect desk.screen().contains("0/1 1 to check")
  log("b", nine + 3m, [checked("a1", "/s1/d")])
  expect desk.look() == "A1 SAFE TO WIPE"
}

test "a pass doesn't count after a failure under another spelling" {
  log("b", nine + 30s, [failed("a1", "/s1/D")])
  var desk = Desk.start()
  expect desk.cards() == "A1 waiting" and desk.screen().contains("0/1 1 to copy")
}

test "two drives can't list one folder in two spellings" {
  io.save("room/production.json", production_json.replace("/s2", "/S1"))
  expect Desk.start() fails production.Invalid { reason: "the folder /S1 is listed twice" }
}

test "a folder is on no drive if its nearest listed folder is spelled differently" {
  io.save("room/production.json", production_json.replace(`"/s1"`, `"/s1", "/raid/mnt"`))
  log("b", nine + 2m, [checked("a1", "/raid/MNT/d")])
  desk = Desk.start()
  expect desk.cards() == "A1 ON HOLD"
  expect desk.app.problems.map(problem => copy problem.reason)
    == ["the folder /raid/MNT/d isn't on any drive in production.json"]
}
