// Draws news of a few files under many names, from manifests and from a job's log, and compares the
// board with a search of that news. The model follows README.md and NOTES.md, and calls none of the
// board's code.
import system { FakeLog, FakeStdout }
import ./desk { Desk }
import ./offloads { Mhl, MhlFile, a1, b1, dead, scan }
import ./production { Name }
import ./samples { checked_as, copied, disk_with_empty_room, failed, log, nine }

with Fs, Disk, FileInfo, FileControl = disk_with_empty_room(),
  Log = FakeLog.new(),
  Stdout, Console = FakeStdout.new()

table File    | drive: Str {
  on_raid     | "RAID"
  beside_that | "RAID"
  on_s1       | "S1"
}

// Each card has the one clip é/c. `is_own` says whether that is the path.
table Address | folder: Str      | path: Str          | file: File   | is_own: Bool {
  raid        | "/raid/d"        | "\u{e9}/c"         | :on_raid     | true
  s1          | "/s1/d"          | "\u{e9}/c"         | :on_s1       | true
  nearby      | "/raid/d2"       | "\u{e9}/c"         | :beside_that | true
  above       | "/raid"          | "d/\u{e9}/c"       | :on_raid     | false
  below       | "/raid/d/\u{e9}" | "c"                | :on_raid     | false
  capitals    | "/raid/D"        | "E\u{301}/C"       | :on_raid     | false
  roundabout  | "/raid/d2"       | "../d//./\u{e9}/c" | :on_raid     | false
  on_no_drive | "/"              | "s1/d/\u{e9}/c"    | :on_s1       | false
}

type Footage = first | second | damaged

table file_of(footage: Footage) -> MhlFile {
  :first   => a1
  :second  => b1
  :damaged => dead
}

// The twin's file is the same as the first card's, and the last label is no card's.
table Label | footage: Footage {
  first     | :first
  second    | :second
  twin      | :first
  mistyped  | :damaged
}

const cards = [Label.first, :second, :twin]

// A check with no footage finds its own label's.
type Fact = write | check(Footage?) | transfer | failure

data News { label: Label, address: Address, fact: Fact, is_from_job: Bool }

fn News.found(self) -> Footage? {
  match @fact {
    :check(footage) => footage else @label.footage
    :transfer => @label.footage
    :write | :failure => none
  }
}

fn News.deliver(self, minute: Int) {
  file = MhlFile { ..file_of(@found() else @label.footage), path: @address.path }
  if not @is_from_job {
    process = if @fact is :write | :transfer { "transfer" } else { "in-place" }
    action = match @fact {
      :write => "original"
      :failure => "failed"
      :check(_) | :transfer => "verified"
    }

    manifest = Mhl { minute, process, action, files: [file] }
    return manifest.import_from(@address.folder, Name(@label.name))
  }

  (clip, folder) = ("{@label.name}/{@address.path}", @address.folder)
  var lines = List<Text>()
  if @fact is :write | :transfer { lines.push(copied(clip, folder)) }
  if @fact is :failure { lines.push(failed(clip, folder)) }
  if @found() is not none { lines.push(checked_as(clip, folder, file.content)) }
  log("job{minute}", nine + 1m * minute, lines)
}

fn counts(history: [News], label: Label, file: File) -> Bool {
  var has_passed = false
  for news in reverse history {
    is_named = news.label == label and news.address.is_own
    if news.address.file != file or (news.is_from_job and not is_named) { continue }
    if news.fact is :failure or (news.found() is some(found) and found != label.footage) {
      return false
    }

    if is_named and news.found() is not none { has_passed = true }
    if news.fact is :write | :transfer { break }
  }

  has_passed
}

fn drives_with(history: [News], label: Label) -> List<Text> {
  names: List<Text> = ["RAID", "S1"]
  names.filter(drive => File.all.any(file => file.drive == drive and counts(history, label, file)))
}

fn expected_status(history: [News], label: Label) -> Text {
  if drives_with(history, label).size == 2 { return "safe" }
  for size in 0..history.size {
    if drives_with(history[..size], label).size == 2 { return "withdrawn" }
  }

  "waiting"
}

type Drawn = List<News> where it.size <= 7

test "in any order of import, a copy counts exactly if its file is still as its clip's check found it" (
  drawn: Drawn,
  starter: Label,
  turns: [u8; 9],
) {
  run_as_written()
  for label in cards {
    scan(Name(label.name), 0, [MhlFile { ..file_of(label.footage), path: Address.raid.path }])
  }

  // One card begins with its copies, so that most runs have a clearance to lose.
  history = [Address.raid, :s1].map(address => {
    News { label: starter, address, fact: :transfer, is_from_job: false }
  }) + drawn

  for at in List.filled_by(history.size, at => at).sorted_by(at => turns[at]) {
    history[at].deliver(at + 1)
  }

  var desk = Desk.start()
  desk.dismiss_all()
  for row in desk.app.rows {
    label = Label.from_name(desk.app.card_in(row).label) else panic("it's one of the cards")
    drives = desk.app.room.board.production.drives
    verified = row.tallies.filter(tally => tally.verified > 0)
    expect verified.map(tally => copy drives[tally.drive].name) == drives_with(history, label)
    expect row.status.name == expected_status(history, label)
  }

  expect desk.app.rows.size == cards.size
}
