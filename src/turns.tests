// Jobs that different logs queue at the same time.
import ./morning { Desk, disk_with_empty_room, log, nine }
import ./samples { clip_size, inventory, queued }

with Fs, Disk, FileInfo, FileControl = disk_with_empty_room()

test "case 7: each copy goes ahead of its check, whatever their logs are called" {
  log("cards", nine, [inventory("A1", ["a1"]).replace("{clip_size}", "60000000000")])
  for (name, kind) in [("copies", "copy"), (each("checks", "verifies"), "verify")] {
    jobs = ["raid", "s1"].map(drive => queued("{kind}-{drive}", kind, "A1", "/{drive}/A1"))
    log(name, nine + 1m, jobs)
  }

  var desk = Desk.start()
  expect desk.screen().contains("10:20, in 20 min")
  desk.app.page = :jobs
  ids = desk.screen()
    .lines()
    .filter(line => line.contains("queued"))
    .map(line => copy line.cut(' ').0)
  expect ids == ["copy-raid", "copy-s1", "verify-raid", "verify-s1"]
}
