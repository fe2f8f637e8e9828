// The room's disks ignore case, and how an accent is encoded.
import io
import ./board { Board }
import ./desk { Desk }
import ./forecast
import ./production
import ./rows
import ./samples {
  board_of, checked, copied, disk_with_safe_card, failed, inventory, log, mismatched, nine,
  production_json, queued, ten,
}

with Fs, Disk, FileInfo, FileControl = disk_with_safe_card()

test "a copy under another spelling overwrites the verified one" {
  run_as_written()
  var desk = Desk.start()
  log("b", nine + 2m, [copied("a1", "/s1/D")])
  expect desk.look() == "A1 WITHDRAWN" and desk.problems() == []
  expect desk.screen().contains("0/1 1 to check")
  log("b", nine + 3m, [checked("a1", "/s1/d")])
  expect desk.look() == "A1 SAFE TO WIPE"
}

test "a pass doesn't count after a failure under another spelling" {
  log("b", nine + 30s, [failed("a1", "/s1/D")])
  var desk = Desk.start()
  expect desk.cards() == "A1 waiting" and desk.screen().contains("0/1 1 to copy")
}

test "two drives can't list one folder in two spellings" {
  io.save("room/production.json", production_json.replace("/s2", "/S1"))
  expect Desk.start() fails production.Invalid { reason: "the folder /S1 is listed twice" }
}

test "a folder is on no drive if its nearest listed folder is spelled differently" {
  io.save("room/production.json", production_json.replace(`"/s1"`, `"/s1", "/raid/mnt"`))
  log("b", nine + 2m, [checked("a1", "/raid/MNT/d")])
  desk = Desk.start()
  expect desk.cards() == "A1 ON HOLD"
  expect desk.app.problems.map(problem => copy problem.reason)
    == ["the folder /raid/MNT/d isn't on any drive in production.json"]
}

table Spelling | text: Str {
  plain        | "caf\u{e9}"
  capitals     | "CAF\u{c9}"
  split_accent | "Cafe\u{301}"
}

type Drive = raid | s1
type Fact = write | pass | failure | mismatch | copy_job | verify_job
data Written { fact: Fact, drive: Drive, spelling: Spelling }

fn board_after(lines: [Written]) -> Board {
  var texts: List<Text> = [inventory("A001", ["a1"])]
  for number, line in lines {
    folder = "/{line.drive.name}/{line.spelling.text}"
    texts.push(match line.fact {
      :write => copied("a1", folder)
      :pass => checked("a1", folder)
      :failure => failed("a1", folder)
      :mismatch => mismatched("a1", folder)
      :copy_job => queued("j{number}", "copy", "A001", folder)
      :verify_job => queued("j{number}", "verify", "A001", folder)
    })
  }

  board_of(texts)
}

test "how a folder is spelled changes no row, problem or estimate" (lines: List<Written>) {
  mixed = board_after(lines)
  plain = board_after(lines.map(line => Written { ..line, spelling: :plain }))
  expect rows.list_cards(mixed, false) == rows.list_cards(plain, false)
  expect mixed.open_problems() == []
  expect forecast.predict(mixed, mixed.queue.jobs, ten)
    == forecast.predict(plain, plain.queue.jobs, ten)
}

test "folders that differ in an accent or a space are still different" {
  run_as_written()
  var desk = Desk.start()
  log("b", nine + 2m, [copied("a1", each("/s1/d\u{301}", "/s1/d ", "/s1/ d"))])
  expect desk.look() == "A1 SAFE TO WIPE"
}

test "a job's folder is shown as its log spells it" {
  log("b", nine, [queued("j", "copy", "A1", "/s2//Day1")])
  var desk = Desk.start()
  desk.app.page = :jobs
  expect desk.screen().contains("j copy A1 S2 /s2/Day1/ queued")
}
