// A hash's date may have been carried over from the source, so it mustn't make bad news look old.
import system { FakeLog, FakeStdout }
import ./desk { Desk }
import ./manifests { Action, Manifest }
import ./offloads { Mhl, MhlFile, OtherHash, a1, back_up_a1 }
import ./samples { disk_with_empty_room, nine }

with Fs, Disk, FileInfo, FileControl = disk_with_empty_room(),
  Log = FakeLog.new(),
  Stdout, Console = FakeStdout.new()

test "an unchecked transfer with its source's date still ends the last check" {
  back_up_a1()
  Mhl { minute: 25, action: "original", files: [MhlFile { ..a1, minute: 0 }] }.import_from(
    "/s1/day1"
  )
  expect Desk.start().progress() == "A1 WITHDRAWN 0/1 1 to check"
  Mhl { minute: 30, process: "in-place" }.import_from("/s1/day1")
  expect Desk.start().progress() == "A1 SAFE TO WIPE 1/1"
}

test "a failure with no date doesn't take an older hash's" {
  back_up_a1()
  (minute, shown) = each((none, "A1 WITHDRAWN 0/1 1 to copy"), (some(2), "A1 SAFE TO WIPE 1/1"))
  file = MhlFile { ..a1, minute, md5: OtherHash { action: "original", minute: 0 } }
  Mhl { minute: 25, process: "in-place", action: "failed", files: [file] }.import_from("/s1/day1")
  expect Desk.start().progress() == shown
}

// Minutes from the manifest's creation.
type Offset = Int where -2 <= it <= 2
data Hash { action: Action, offset: Offset? }

fn Hash.to_other(self) -> OtherHash { OtherHash { action: @action.name, minute: @offset } }

test "a file is dated by its hashes, and later only if they don't say when its bad news came" (
  is_transfer: Bool,
  chosen: Hash,
  md5: Hash?,
  c4: Hash?,
) {
  file = MhlFile { ..a1, minute: chosen.offset, md5: md5?.to_other(), c4: c4?.to_other() }
  process = if is_transfer { "transfer" } else { "in-place" }
  source = Mhl { minute: 0, process, action: chosen.action.name, files: [file] }.to_xml()

  present = [some(chosen), md5, c4].filter_map(hash => hash)
  failures = present.filter(hash => hash.action is :failed)
  latest = present.filter_map(hash => hash.offset).max() else 0
  var times: List<Int> = [if failures.is_empty() { chosen.offset else latest } else { latest }]
  for failure in failures { times.push(failure.offset else 0) }
  if is_transfer and failures.is_empty() and chosen.action is :original { times.push(0) }
  expect Manifest.parse(source, :xxh64).files[0].at == times.max().map(time => nine + 1m * time)
}
