// A drive that takes over a lost one's folder doesn't inherit its copies.
import io
import system { FakeLog, FakeStdout }
import ./desk { Desk, status }
import ./offloads { Mhl, a1, back_up_a1 }
import ./samples {
  checked_as, disk_with_empty_room, found, give_s1_to, log, lost, nine, production_json, wiped,
}

with Fs, Disk, FileInfo, FileControl = disk_with_empty_room(),
  Log = FakeLog.new(),
  Stdout, Console = FakeStdout.new()

const withdrawn = "3 A1: WITHDRAWN, 0/1 | RAID"
const safe_on_s3 = "0 A1: SAFE TO WIPE, 1/1 | RAID, S3"

fn call_a1_safe() {
  back_up_a1()
  expect status("A1") == "0 A1: SAFE TO WIPE, 1/1 | RAID, S1"
}

fn rename_s1() {
  io.save("room/production.json", production_json.replace("S1", "S3"))
}

fn lose_s1() { log("drives", nine + 20m, [lost("S1")]) }

test "a new drive in a lost one's place has no copies until they're checked" {
  call_a1_safe()
  var desk = Desk.start()
  for step in each("le", "el").chars {
    if step == 'l' { lose_s1() } else { give_s1_to("S3") }
    _ = desk.look()
  }

  expect desk.cards() == "A1 WITHDRAWN" and status("A1") == withdrawn
  Mhl { minute: 40 }.import_from("/s1/day1")
  expect desk.look() == "A1 SAFE TO WIPE" and status("A1") == safe_on_s3
}

test "taking the lost drive out of production.json doesn't bring its copies back" {
  call_a1_safe()
  lose_s1()
  rename_s1()
  var desk = Desk.start()
  desk.dismiss_all()
  expect desk.cards() == "A1 WITHDRAWN" and status("A1") == withdrawn
}

test "with no loss, a drive that's renamed keeps its copies" {
  call_a1_safe()
  if each(true, false) { rename_s1() } else { give_s1_to("S3") }
  expect status("A1") == safe_on_s3
}

test "the new drive is shown to need a copy, and not just a check" {
  call_a1_safe()
  lose_s1()
  give_s1_to("S3")
  expect Desk.start().progress() == "A1 WITHDRAWN 0/1 1 to copy"
}

test "a check that isn't dated after the loss doesn't count, wherever its log puts it" {
  call_a1_safe()
  lose_s1()
  give_s1_to("S3")
  delay = each(-10s, 0s, 1us)
  log("jobs", nine + 20m + 10s, [found("S2")])
  log("jobs", nine + 20m + delay, [checked_as("A1/{a1.path}", "/s1/day1", a1.content)])
  expect status("A1") == if delay > 0s { safe_on_s3 } else { withdrawn }
}

test "a listing is remembered once a board has shown it, even if it then had no logs" {
  _ = Desk.start()
  Disk.restart(0)
  back_up_a1()
  lose_s1()
  give_s1_to("S3")
  expect status("A1") == withdrawn
}

test "a wiped card is at risk until it's copied to the new drive, even if the old one is found" {
  call_a1_safe()
  log("crew", nine + 15m, [wiped("A1")])
  lose_s1()
  give_s1_to("S3")
  expect status("A1") == "3 A1: AT RISK, 0/1 | RAID"
  log("drives", nine + 30m, [found("S1")])
  expect status("A1") == "3 A1: AT RISK, 0/1 | RAID"
  Mhl { minute: 40 }.import_from("/s1/day1")
  expect status("A1") == "3 A1: wiped, 1/1 | RAID, S3"
}

test "a check that's dated after a loss counts for the folder's next drive, until that's lost" {
  call_a1_safe()
  lose_s1()
  Mhl { minute: 25, process: "in-place" }.import_from("/s1/day1")
  expect status("A1") == withdrawn
  give_s1_to("S3")
  expect status("A1") == safe_on_s3
  log("drives", nine + 45m, [lost("S3")])
  give_s1_to("S4")
  expect status("A1") == withdrawn
}
