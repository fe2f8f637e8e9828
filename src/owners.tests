import system { FakeLog, FakeStdout }
import ./desk { Desk }
import ./offloads { Mhl, MhlFile, back_up_a1, c1, c2, scan, two_clips }
import ./samples {
  board_of, checked, copied, disk_with_empty_room, failed, inventory, log, nine, queued, wiped,
}
import ./wording

with Fs, Disk, FileInfo, FileControl = disk_with_empty_room(),
  Log = FakeLog.new(),
  Stdout, Console = FakeStdout.new()

// The label's second card has the same paths as its first, and other hashes.
const next_clips: List<MhlFile> = [c1.hashed_as("1111"), c2.hashed_as("2222")]

fn label_comes_back() -> Desk {
  back_up_a1(two_clips)
  log("crew", nine + 20m, [wiped("A1")])
  scan("A1", 30, next_clips)
  Desk.start()
}

// Returns what each drive is shown to have of the old card, and of the new one.
fn Desk.drives(edit self) -> List<Text> {
  _ = @look()
  names = @app.room.board.production.drives.map(drive => copy drive.name)
  @app.rows.sorted_by(row => row.position).map(row => {
    row.tallies.map(tally => "{names[tally.drive]} {wording.tally(tally)}").join(", ")
  })
}

const both = "RAID 2 verified, S1 2 verified"

test "a new card doesn't show the old one's copies, and writing over them spoils them" {
  var desk = label_comes_back()
  expect desk.progress() == "A1 waiting 0/2 2 to copy; A1 wiped 2/2" and desk.drives() == [both, ""]
  expect desk.screen().contains("Nothing has been copied yet.")
  desk.app.selected_clip = 0
  expect desk.screen().contains("Clips/C1.mov") and not desk.screen().contains("BAD")

  Mhl { minute: 35, files: next_clips }.import_from("/raid/day2/A1")
  expect desk.drives() == [both, "RAID 2 verified"]
  Mhl { minute: 40, files: next_clips }.import_from("/s1/day1")
  expect desk.progress() == "A1 AT RISK 0/2 2 to copy; A1 SAFE TO WIPE 2/2"
  expect desk.drives() == ["RAID 2 verified", both] and desk.problems() == []
}

test "an unchecked or failed copy is shown for the card that its manifest names, whenever it's made" {
  var desk = label_comes_back()
  (action, shown) = each(("original", "S2 2 unchecked"), ("failed", "S2 2 BAD"))
  minute = each(15, 25, 35)
  if each(true, false) {
    Mhl { minute, action, files: two_clips }.import_from("/s2/A1")
    expect desk.drives() == ["{both}, {shown}", ""]
  } else {
    Mhl { minute, action, files: next_clips }.import_from("/s2/A1")
    expect desk.drives() == [both, shown]
  }
}

test "a line that names neither card's content is about the last one listed" {
  var desk = label_comes_back()
  clip = "A1/Clips/C1.mov"
  (news, shown) = each(
    (copied(clip, "/s2"), "S2 1 unchecked, 1 missing"),
    (failed(clip, "/s2"), "S2 1 BAD, 1 missing"),
    (checked(clip, "/s2"), "S2 1 BAD, 1 missing"),
  )
  minute = each(-5, 25, 35)
  log("jobs", nine + 1m * minute, [news])
  expect desk.drives() == if minute < 30 { ["{both}, {shown}", ""] } else { [both, shown] }
}

test "the old card's copy is still its own when it fails, or is found to have changed" {
  var desk = label_comes_back()
  (action, files) = each(("failed", two_clips), ("verified", next_clips))
  Mhl { minute: 40, process: "in-place", action, files }.import_from("/s1/day1")
  expect desk.look() == "A1 AT RISK, A1 waiting"
  expect desk.drives() == ["RAID 2 verified, S1 2 BAD", ""]
}

test "new footage in the old card's folder only counts with a transfer manifest" {
  var desk = label_comes_back()
  Mhl { minute: 35, files: next_clips }.import_from("/raid/day2/A1")
  Mhl { minute: 40, process: "in-place", files: next_clips }.import_from("/s1/day1")
  expect desk.look() == "A1 AT RISK, A1 waiting"
  Mhl { minute: 45, files: next_clips }.import_from("/s1/day1")
  expect desk.look() == "A1 AT RISK, A1 SAFE TO WIPE"
}

test "the old card's unchecked copies don't shorten what remains of the new one, or its jobs" {
  var desk = label_comes_back()
  for minute, folder in ["/raid/old", "/s2/A1"] {
    Mhl { minute: 11 + minute, action: "original", files: two_clips }.import_from(folder)
  }

  log("jobs", nine + 40m, [queued("j", "copy", "A1", "/s2/A1")])
  expect desk.progress().starts_with("A1 waiting 0/2 2 to copy;")
  expect desk.app.forecast.slots[0]?.end == 30us
}

test "a check that fits a clip of the same card, or of another label, is still BAD for this one" {
  twin = inventory(each("A1", "B1"), ["c"]).replace("hash", "other")
  board = board_of([inventory("A1", ["c"]), twin, checked("c", "/raid").replace("hash", "other")])
  expect board.stage_on_drive(board.cards[0].clips[0], 0) is :bad
}

test "a copy that's written under another label is then the card's that a check finds in it" {
  var desk = label_comes_back()
  Mhl { minute: 35, files: next_clips }.import_from("/raid/day2/A1")
  Mhl { minute: 40, files: next_clips }.import_from("/s1/day1", "A01")
  Mhl { minute: 45, process: "in-place", files: next_clips }.import_from("/s1/day1")
  expect desk.drives() == ["RAID 2 verified", both]
    and desk.cards() == "A1 AT RISK, A1 SAFE TO WIPE"
}
