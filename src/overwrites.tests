// What a manifest says of a file holds for every clip whose copy is that file.
import system { FakeLog, FakeStdout }
import ./desk { Desk, status }
import ./offloads { Mhl, MhlFile, a1, b1, back_up_a1, dead, scan }
import ./production { Name }
import ./samples { checked_as, copied, disk_with_empty_room, found, log, nine, wiped }

with Fs, Disk, FileInfo, FileControl = disk_with_empty_room(),
  Log = FakeLog.new(),
  Stdout, Console = FakeStdout.new()

const a1_safe = "0 A1: SAFE TO WIPE, 1/1 | RAID, S1"
const b1_safe = "0 B1: SAFE TO WIPE, 1/1 | RAID, S1"

fn write_b1_over_a1() {
  Mhl { minute: 25, files: [b1] }.import_from("/raid/day1", "B1")
  Mhl { minute: 30, files: [b1] }.import_from("/s1/day1", "B1")
}

test "another card's transfers into a card's folders withdraw it" {
  back_up_a1()
  scan("B1", 20, [b1])
  var desk = Desk.start()
  expect status("A1") == a1_safe and desk.cards() == "A1 SAFE TO WIPE, B1 waiting"
  expect desk.app.rows[1].tallies == []

  write_b1_over_a1()
  expect status("B1") == b1_safe and status("A1") == "3 A1: WITHDRAWN, 0/1 | none"
  expect desk.progress() == "A1 WITHDRAWN 0/1 1 to copy; B1 SAFE TO WIPE 1/1"

  for folder in ["/raid/A1", "/s1/A1"] { Mhl { minute: 40 }.import_from(folder) }
  expect status("A1") == a1_safe and status("B1") == b1_safe
}

test "an overwrite withdraws a card in any order of import, even with no inventory for the other" (
  turns: [u8; 6],
  has_b1: Bool,
) {
  run_as_written()
  for step in List.filled_by(6, at => at).sorted_by(at => turns[at]) {
    match step {
      0 => scan("A1", 0, [a1])
      1 => Mhl { minute: 5 }.import_from("/raid/day1")
      2 => Mhl { minute: 10 }.import_from("/s1/day1")
      3 => if has_b1 { scan("B1", 20, [b1]) }
      4 => Mhl { minute: 25, files: [b1] }.import_from("/raid/day1", "B1")
      else => Mhl { minute: 30, files: [b1] }.import_from("/s1/day1", "B1")
    }
  }

  expect status("A1") == "3 A1: WITHDRAWN, 0/1 | none"
}

test "a wiped card whose files are written over is at risk" {
  back_up_a1()
  log("crew", nine + 15m, [wiped("A1")])
  scan("B1", 20, [b1])
  write_b1_over_a1()
  expect status("A1") == "3 A1: AT RISK, 0/1 | none"
}

test "a file is the same under any split, label or case" {
  back_up_a1()
  (label, folder, process, path) = each(
    ("A1", "/raid", "in-place", "day1/Clips/C0001.mov"),
    ("A1", "/raid/day1/Clips", "in-place", "C0001.mov"),
    ("A01", "/raid/day1", "in-place", "Clips/C0001.mov"),
    ("A1", "/raid/day1", "transfer", "CLIPS/C0001.MOV"),
  )
  files: List<MhlFile> = [MhlFile { ..dead, path }]
  Mhl { minute: 25, process, action: "original", files }.import_from(folder, label)
  expect status("A1") == "3 A1: WITHDRAWN, 0/1 | S1"
}

test "good news under another name, and files nearby, change nothing" {
  back_up_a1()
  files: List<MhlFile> = [MhlFile { ..a1, path: "day1/Clips/C0001.mov" }]
  Mhl { minute: 25, process: "in-place", files }.import_from("/raid")
  Mhl { minute: 35, files }.import_from("/s2")
  scan("B1", 20, [b1])
  Mhl { minute: 25, files: [b1] }.import_from("/raid/day1/B1", "B1")
  Mhl { minute: 30, files: [b1] }.import_from("/s1/day10", "B1")
  expect status("A1") == a1_safe and status("B1") == b1_safe
}

test "a label with a slash, which gives a clip's identity another path, hides no overwrite" {
  back_up_a1()
  files: List<MhlFile> = [MhlFile { ..a1, path: "C0001.mov" }]
  Mhl { minute: 15, files }.import_from(each("/raid/day1/Clips", "/s2"), "A1/Clips")
  scan("B1", 20, [b1])
  write_b1_over_a1()
  expect not status("A1").contains("RAID") and status("B1") == b1_safe
}

test "a job's repair that's out of order doesn't overtake a manifest, under any label" {
  back_up_a1()
  (process, action, file, is_held) = each(
    ("transfer", "original", b1, true),
    ("in-place", "verified", b1, true),
    ("in-place", "failed", a1, true),
    ("in-place", "verified", a1, false),
  )
  label = each("A1", "B1")
  scan("B1", 20, [file])
  Mhl { minute: 25, process, action, files: [file] }.import_from("/s1/day1", Name(label))

  (clip, folder) = ("A1/{a1.path}", "/s1/day1")
  log("jobs", nine + 25m + 10s, [found("S2")])
  log("jobs", nine + 25m - 10s, [copied(clip, folder), checked_as(clip, folder, a1.content)])
  expect status("A1") == if is_held { "3 A1: WITHDRAWN, 0/1 | RAID | Problems: 1" } else { a1_safe }
}

test "another card's files that are only checked in place count for neither card" {
  back_up_a1()
  scan("B1", 20, [b1])
  Mhl { minute: 25, process: "in-place", files: [b1] }.import_from("/raid/day1", "B1")
  Mhl { minute: 30, process: "in-place", files: [b1] }.import_from("/s1/day1", "B1")
  expect status("A1") == "3 A1: WITHDRAWN, 0/1 | none"
  expect status("B1") == "3 B1: waiting, 0/1 | none"
}
