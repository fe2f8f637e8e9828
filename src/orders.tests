// Imports generated manifests in any order, with a board running, and compares the result with a
// search of those manifests. The model follows README.md and NOTES.md, and calls none of the
// board's code.
import system { FakeLog, FakeStdout }
import ./desk { Desk }
import ./ledger { Content }
import ./offloads { Mhl, MhlFile, OtherHash, import_card, import_copy }
import ./samples { disk_with_empty_room, found, log, lost, nine, wiped }

with Fs, Disk, FileInfo, FileControl = disk_with_empty_room(),
  Log = FakeLog.new(),
  Stdout, Console = FakeStdout.new()

// The hash of a file of the label's first card, of its second, or of neither.
type Hash = first | second | damaged
type Action = original | verified | failed

// Few enough that many are ties. S1 is lost at 2 and found at 3.
type Minute = Int where 0 <= it <= 5

table Folder | path: Str       | drive: Int {
  raid       | "/raid/A1"      | 0
  raid_again | "/raid/day2/A1" | 0
  s1         | "/s1/A1"        | 1
  s2         | "/s2/A1"        | 2
}

data Entry { hash: Hash, action: Action, minute: Minute?, has_failed_md5: Bool }

// There's a place in `entries` for each of the cards' two files.
data Offload { folder: Folder, is_transfer: Bool, minute: Minute, entries: [Entry?; 2] }

fn time_of(minute: Minute) -> Moment { nine + 5m * minute }

fn Offload.to_xml(self, serial: Int) -> Text {
  var files = List<MhlFile>()
  for number, listed in @entries {
    entry = listed else continue
    files.push(MhlFile {
      path: "C{number}",
      content: Content { size: 1, fingerprint: entry.hash.name },
      action: entry.action.name,
      minute: entry.minute.map(minute => 5 * minute),
      md5: if entry.has_failed_md5 { OtherHash { action: "failed" } } else { none },
    })
  }

  process = if @is_transfer { "transfer" } else { "in-place" }
  Mhl { minute: 5 * @minute, process, files }.to_xml("{serial}")
}

fn sound(folder: Folder, minute: Minute, hash: Hash) -> Offload {
  entry = Entry { hash, action: :verified, minute: none, has_failed_md5: false }
  Offload { folder, is_transfer: true, minute, entries: [entry, entry] }
}

fn counts(offloads: [Offload], file: Size, hash: Hash, folder: Folder) -> Bool {
  news = offloads.filter(offload => offload.folder == folder).filter_map(offload => {
    entry = try offload.entries[file]
    hashed = entry.minute else offload.minute
    may_be_later = entry.has_failed_md5 or (offload.is_transfer and entry.action is :original)
    (if may_be_later { max(hashed, offload.minute) } else { hashed }, offload.is_transfer, entry)
  })

  written = news.filter(((_, is_transfer, _)) => is_transfer).map(item => item.0).max() else 0
  var has_passed = false
  for (minute, is_transfer, entry) in news {
    if minute < written { continue }
    if entry.action is :failed or entry.has_failed_md5 { return false }
    if is_transfer and entry.action is :original { continue }
    if entry.hash != hash { return false }
    if folder != :s1 or minute >= 3 { has_passed = true }
  }

  has_passed
}

fn is_backed_up(offloads: [Offload], hash: Hash) -> Bool {
  [0, 1].all(file => {
    good = Folder.all.filter(folder => counts(offloads, file, hash, folder))
    Set.of(good.map(folder => folder.drive)).size >= 2
  })
}

type Offloads = List<Offload> where it.size <= 5

test "in any order of import, each card is backed up exactly if its manifests say so" (
  drawn: Offloads,
  turns: [u8; 11],
) {
  run_as_written()
  log("crew", time_of(2), [wiped("A1"), lost("S1")])
  log("crew", time_of(3), [found("S1")])

  // Both cards begin with their copies, so that most runs have a clearance to lose.
  offloads = drawn + [
    sound(:raid, 0, :first),
    sound(:s2, 1, :first),
    sound(:raid_again, 3, :second),
    sound(:s1, 4, :second),
  ]
  cards = [sound(:raid, 0, :first), sound(:raid, 3, :second)]

  var desk = Desk.start()
  for serial in List.filled_by(offloads.size + 2, at => at).sorted_by(at => turns[at]) {
    expect 0
      == if serial < 2 {
        import_card(cards[serial].to_xml(serial))
      } else {
        import_copy(offloads[serial - 2].folder.path, offloads[serial - 2].to_xml(serial))
      }

    _ = desk.look()
  }

  // Bad news for a folder that had no copy is in doubt, as in any log.
  expect desk.app.problems.all(problem => problem.reason.ends_with("logged in another folder"))
  expect desk.app.problems == Desk.start().app.problems
  desk.dismiss_all()

  [older, newer] = desk.app.rows.sorted_by(row => row.position) else panic("there are two cards")
  expect older.status == if is_backed_up(offloads, :first) { :wiped } else { :at_risk }
  expect (newer.status is :safe) == is_backed_up(offloads, :second)

  // Hiding the other card's copies never hides one that counts.
  for row in [older, newer] {
    (clips, ledger) = (desk.app.card_in(row).clips[..], desk.app.room.board.ledger)
    expect row.tallies.sum(tally => Int(tally.verified))
      == clips.sum(clip => ledger.verified_copies(clip))
  }
}
