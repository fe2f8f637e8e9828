// A hash's date may have been carried over from the source, so it mustn't make bad news look old.
import system { FakeLog, FakeStdout }
import ./desk { Desk }
import ./manifests { Action, Manifest }
import ./offloads { import_copy }
import ./samples { disk_with_empty_room, nine }
import ./singles { Single, back_up_a1 }

with Fs, Disk, FileInfo, FileControl = disk_with_empty_room(),
  Log = FakeLog.new(),
  Stdout, Console = FakeStdout.new()

test "case 5: an unchecked transfer with its source's date still ends the last check" {
  back_up_a1()
  transfer = Single { minute: 25, action: "original" }.to_xml()
  expect import_copy("/s1/day1", transfer.replace("<xxh64", "<xxh64 hashdate='{nine}'")) == 0
  expect Desk.start().progress() == "A1 WITHDRAWN 0/1 1 to check"
  Single { minute: 30, process: "in-place" }.import_from("/s1/day1")
  expect Desk.start().progress() == "A1 SAFE TO WIPE 1/1"
}

test "case 5: a failure with no date doesn't take an older hash's" {
  back_up_a1()
  (date, shown) = each(
    (Text(""), "A1 WITHDRAWN 0/1 1 to copy"),
    ("hashdate='{nine + 2m}'", "A1 SAFE TO WIPE 1/1"),
  )
  check = Single { minute: 25, process: "in-place", action: "failed" }.to_xml()
    .replace("<xxh64", "<md5 action='original' hashdate='{nine}'>0</md5><xxh64 {date}")
  expect import_copy("/s1/day1", check) == 0 and Desk.start().progress() == shown
}

// Minutes from the manifest's creation.
type Offset = Int where -2 <= it <= 2
data Hash { action: Action, offset: Offset? }

fn Hash.to_xml(self, kind: Str) -> Text {
  date = @offset.map(offset => "hashdate='{nine + 1m * offset}'") else ""
  "<{kind} action='{@action.name}' {date}>0</{kind}>"
}

test "a file is dated by its hashes, and later only if they don't say when its bad news came" (
  is_transfer: Bool,
  chosen: Hash,
  md5: Hash?,
  c4: Hash?,
) {
  hashes = [some(chosen), md5, c4]
  xml = List.filled_by(3, at => hashes[at].map(hash => hash.to_xml(["xxh64", "md5", "c4"][at])))
  source = Single { minute: 0, process: if is_transfer { "transfer" } else { "in-place" } }.to_xml()
    .replace(`<xxh64 action="verified">aa11</xxh64>`, xml.filter_map(text => text).join(""))

  present = hashes.filter_map(hash => hash)
  failures = present.filter(hash => hash.action is :failed)
  latest = present.filter_map(hash => hash.offset).max() else 0
  var times: List<Int> = [if failures.is_empty() { chosen.offset else latest } else { latest }]
  for failure in failures { times.push(failure.offset else 0) }
  if is_transfer and failures.is_empty() and chosen.action is :original { times.push(0) }
  expect Manifest.parse(source, :xxh64).files[0].at == times.max().map(time => nine + 1m * time)
}
