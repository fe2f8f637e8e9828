// A hash's date may have been carried over from the source, so it mustn't make bad news look old.
import system { FakeLog, FakeStdout }
import ./morning { Desk, disk_with_empty_room, nine }
import ./offloads { import_copy }
import ./singles { Single, back_up_a1 }

with Fs, Disk, FileInfo, FileControl = disk_with_empty_room(),
  Log = FakeLog.new(),
  Stdout, Console = FakeStdout.new()

test "case 5: an unchecked transfer with its source's date still ends the last check" {
  back_up_a1()
  transfer = Single { minute: 25, action: "original" }.to_xml()
  expect import_copy("/s1/day1", transfer.replace("<xxh64", "<xxh64 hashdate='{nine}'")) == 0
  expect Desk.start().progress() == "A1 WITHDRAWN 0/1 1 to check"
  Single { minute: 30, process: "in-place" }.import_from("/s1/day1")
  expect Desk.start().progress() == "A1 SAFE TO WIPE 1/1"
}

test "case 5: a failure with no date doesn't take an older hash's" {
  back_up_a1()
  (date, shown) = each(
    (Text(""), "A1 WITHDRAWN 0/1 1 to copy"),
    ("hashdate='{nine + 2m}'", "A1 SAFE TO WIPE 1/1"),
  )
  check = Single { minute: 25, process: "in-place", action: "failed" }.to_xml()
    .replace("<xxh64", "<md5 action='original' hashdate='{nine}'>0</md5><xxh64 {date}")
  expect import_copy("/s1/day1", check) == 0 and Desk.start().progress() == shown
}
