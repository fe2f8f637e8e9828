// Draws edits to production.json among checks, losses and restarts, and compares each board with a
// search of what happened. The model follows README.md and NOTES.md, and calls none of the
// board's code.
import io
import ./desk { Desk }
import ./samples { checked, disk_with_empty_room, found, inventory, log, lost, nine }

with Fs, Disk, FileInfo, FileControl = disk_with_empty_room()

type Drive = first | second | third

table Folder | listed: Str {
  outer      | "/a"
  inner      | "/a/mnt"
  other      | "/b"
}

// The drive that lists each folder. A drive with no folder may be left out of the file.
data Listing { outer: Drive, inner: Drive?, other: Drive, has_all_drives: Bool }

fn Listing.lister(self, folder: Folder) -> Drive? {
  match folder {
    :outer => @outer
    :inner => @inner
    :other => @other
  }
}

fn Listing.drive_of(self, folder: Folder) -> Drive { @lister(folder) else @outer }

fn Listing.save(self) {
  drives = Drive.all.filter_map(drive => {
    folders = Folder.all.filter(folder => @lister(folder) == drive)
    if folders.is_empty() and not @has_all_drives { return none }
    quoted = folders.map(folder => "\"{folder.listed}\"").join(",")
    some("\{\"name\":\"{drive.name}\",\"folders\":[{quoted}],\"mb_per_second\":1}")
  })

  io.save("room/production.json", `{"name":"P","copies":2,"drives":[` + drives.join(",") + "]}")
}

type Fact = pass(Folder) | lose(Drive) | find(Drive)
type Step = log(Fact) | list(Listing) | look | restart | lose_own_log
type Steps = List<Step> where it.size <= 12

type Day { listing: Listing, seen: Set<Listing> = Set(), facts: List<Fact> = [] }

fn Day.counts(self, folder: Folder) -> Bool {
  drive = @listing.drive_of(folder)
  var is_present = true, has_passed = false
  for fact in @facts {
    if fact == :lose(drive) { is_present = false }
    if fact == :find(drive) { is_present = true }
    if fact == :pass(folder) { has_passed = is_present }
    if fact is :lose(gone) and @seen.any(listing => listing.drive_of(folder) == gone) {
      has_passed = false
    }
  }

  has_passed
}

fn Day.log(edit self, fact: Fact) {
  @facts.push(fact)
  line = match fact {
    :pass(folder) => checked("a1", "{folder.listed}/Day1")
    :lose(drive) => lost(drive.name)
    :find(drive) => found(drive.name)
  }

  log("day", nine + 1s * @facts.size, [line])
}

fn Day.look(edit self, edit desk: Desk) {
  _ = @seen.add(@listing)
  _ = desk.look()
  board = desk.app.room.board
  names = board.ledger.drives_holding(board.cards[0].clips[0])
    .map(drive => copy board.production.drives[drive].name)
  expected = Drive.all.filter(drive => {
    Folder.all.any(folder => @listing.drive_of(folder) == drive and @counts(folder))
  })

  expect names == expected.map(drive => copy drive.name)
}

test "a copy counts exactly if it was checked after each loss of a drive that it was seen on" (
  first: Listing,
  steps: Steps,
) {
  run_as_written()
  first.save()
  log("day", nine, [inventory("A1", ["a1"])])
  var day = Day { listing: first }, desk = Desk.start()
  for folder in Folder.all { day.log(:pass(folder)) }
  for step in [Step.look] + steps + [Step.look, :restart] {
    match step {
      :log(fact) => day.log(fact)
      :list(listing) => {
        listing.save()
        day.listing = listing
      }
      :look => {}
      :restart => desk = Desk.start()
      :lose_own_log => io.remove("room/board.jsonl")
    }

    if step is :look | :restart | :lose_own_log { day.look(edit desk) }
  }
}
