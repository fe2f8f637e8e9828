import file_details
import system { FakeLog, FakeStdout }
import ./desk { Desk }
import ./offloads {
  Mhl, MhlFile, OtherHash, back_up_a1, c1, c1_hash, c2, c2_hash, card_manifest, import_card,
  import_copy, room_files, two_clips,
}
import ./samples { disk_with_empty_room, failed, found, log, lost, nine, production_json }

with Fs, Disk, FileInfo, FileControl = disk_with_empty_room(),
  Log = FakeLog.new(),
  Stdout, Console = FakeStdout.new()

// The verified transfers of the card that `import_card` imports.
const raid_manifest = Mhl { minute: 5, files: two_clips }.to_xml()
const s1_manifest = Mhl { minute: 10, files: two_clips }.to_xml()

fn import_raid_copy() -> u8 { import_copy("/raid/day1", raid_manifest) }
fn import_s1_copy() -> u8 { import_copy("/s1/day1", s1_manifest) }

fn choose_hash(kind: Str) {
  io.save(
    "room/production.json",
    production_json.replace(`"copies"`, "\"hash\":\"{kind}\",\"copies\""),
  )
}

test "an import adds one log, and prints its name and the number of files" {
  expect import_card() == 0
  [name, "production.json"] = io.list_names("room") else panic("it's one new file")
  expect Stdout.out == "Imported 2 files as {name}\n" and Log.lines.is_empty()
}

test "a card and two verified transfers are safe, until another log has a failure" {
  var desk = Desk.start()
  expect import_card() == 0
    and import_raid_copy() == 0
    and desk.progress() == "A1 waiting 0/2 2 to copy"
  expect import_s1_copy() == 0 and desk.progress() == "A1 SAFE TO WIPE 2/2"
  log("checks", nine + 20m, [failed("A1/Clips/C2.mov", "/s1/day1")])
  expect desk.look() == "A1 WITHDRAWN" and desk.problems() == []
}

test "a card and its two transfers can be imported in any order" {
  var desk = Desk.start()
  for step in each("crs", "csr", "rcs", "rsc", "scr", "src").chars {
    expect desk.look() != "A1 SAFE TO WIPE"
    expect 0 == match step {
      'c' => import_card()
      'r' => import_raid_copy()
      else => import_s1_copy()
    }
  }

  expect desk.progress() == "A1 SAFE TO WIPE 2/2"
}

test "an original hash is a check in place, but not in a transfer" {
  var desk = Desk.start()
  expect import_card() == 0 and import_raid_copy() == 0
  Mhl { minute: 10, action: "original", files: two_clips }.import_from("/s1/day1")
  expect desk.progress() == "A1 waiting 0/2 2 to check"

  (first, shown) = each(
    (c1.hashed_as(Name(c1_hash.upper_ascii())), "A1 SAFE TO WIPE 2/2"),
    (
      MhlFile { ..c1.hashed_as("1111111111111111"), action: "verified" },
      "A1 waiting 1/2 1 to copy",
    ),
  )
  files: List<MhlFile> = [first, c2.hashed_as(Name(c2_hash.upper_ascii()))]
  Mhl { minute: 20, process: "in-place", action: "original", files }.import_from("/s1/day1")
  expect desk.progress() == shown and desk.problems() == []
}

test "any hash that fails spoils a copy, until it's written again" {
  back_up_a1(two_clips)
  var desk = Desk.start()
  for (minute, second) in [(20, MhlFile { ..c2, md5: OtherHash { action: "failed" } }), (30, c2)] {
    Mhl { minute, process: "in-place", files: [c1, second] }.import_from("/s1/day1")
    expect desk.progress() == "A1 WITHDRAWN 1/2 1 to copy"
  }

  Mhl { minute: 40, files: [c2] }.import_from("/s1/day1")
  expect Stdout.out.contains("Imported 1 file as") and desk.progress() == "A1 SAFE TO WIPE 2/2"
}

test "each file is dated by its own hash" {
  log("drives", nine + 20m, [lost("S1")])
  log("drives", nine + 30m, [found("S1")])
  back_up_a1(two_clips)
  var desk = Desk.start()
  expect desk.progress() == "A1 WITHDRAWN 0/2 2 to check"

  (minute, shown) = each((40, "A1 SAFE TO WIPE 2/2"), (25, "A1 WITHDRAWN 1/2 1 to check"))
  files: List<MhlFile> = [MhlFile { ..c1, minute: 44 }, MhlFile { ..c2, minute }]
  Mhl { minute: 45, process: "in-place", files }.import_from("/s1/day1")
  expect desk.progress() == shown and desk.problems() == []
}

test "a manifest is only used once" {
  expect import_card() == 0 and import_raid_copy() == 0
  before = room_files()
  expect run("room", :copy_of_card, "A1", "../raid/day1/ascmhl/0001.mhl") == 0
  expect import_copy("/s1/day1", raid_manifest) == 1
  expect import_copy("/s1/day1", card_manifest) == 1
  expect run("room", :copy_of_card, "A1", "/s1/day1/ascmhl/missing.mhl") == 1
  expect room_files() == before and Log.lines.size == 3
  expect Log.lines[0].contains("already has it as the copy in /raid/day1, for A1")

  var desk = Desk.start()
  expect desk.progress() == "A1 waiting 0/2 2 to copy" and desk.problems() == []
}

test "a manifest isn't used again under another label or command, or outside an ascmhl folder" {
  expect import_card() == 0 and import_raid_copy() == 0
  before = room_files()
  expect import_card(label: "B1") == 1 and run("room", :copy_of_card, "A1", "card.mhl") == 1
  expect import_copy("/raid/day1", raid_manifest, "B1") == 1
  expect run("room", :card, "A1", "/raid/day1/ascmhl/0001.mhl") == 1
  expect import_card() == 0 and import_copy("/raid/Day1", raid_manifest) == 0
  expect room_files() == before
}

test "a change of hash leaves earlier imports as they are, even if they're repeated" {
  back_up_a1(two_clips)
  choose_hash("md5")
  before = room_files()
  back_up_a1(two_clips)
  expect room_files() == before and Desk.start().cards() == "A1 SAFE TO WIPE"
}

test "a link doesn't put a copy on another drive" {
  expect import_card() == 0 and import_raid_copy() == 0
  io.make_folders("/s1")
  file_details.make_symlink("/raid/day1", "/s1/day1")
  expect import_s1_copy() == 0 and Desk.start().cards() == "A1 waiting"
}

test "removing its log undoes an import, and is a problem" {
  expect import_card() == 0 and import_raid_copy() == 0
  before = io.list_names("room")
  expect import_s1_copy() == 0
  [added] = io.list_names("room").filter(name => not before.has(name)) else panic("it's one log")
  var desk = Desk.start()
  io.remove("room/{added}")
  expect desk.look() == "A1 WITHDRAWN" and desk.problems() == [added]
  expect import_copy("/s2/A1", s1_manifest) == 0 and desk.look() == "A1 ON HOLD"
}

test "a repeat is refused if its log has been emptied" {
  expect import_card() == 0
  others = io.list_names("room")
  expect import_raid_copy() == 0
  [added] = io.list_names("room").filter(name => not others.has(name)) else panic("it's one log")
  io.save("room/{added}", "")
  before = room_files()
  expect import_raid_copy() == 1 and room_files() == before
  expect Log.lines[0].contains("has been changed since")
}

test "an invalid production changes nothing" {
  choose_hash("crc32")
  before = room_files()
  expect import_card(each(card_manifest, "<hashlist")) == 1 and room_files() == before
  expect Log.lines[0].contains("production.json")
}

fn cut_short() -> Text { s1_manifest.cut_text("</hash>").0 + "</hash>" }

test "a manifest that can't be understood holds the board until it's dismissed" {
  back_up_a1(two_clips)
  var desk = Desk.start()
  nested =
    card_manifest.replace("</hashes>", "</hashes><references><hashlistreference/></references>")
  name = each("0001.mhl", "card.mhl")
  expect 1
    == if name == "card.mhl" {
      import_card(nested, "B1")
    } else {
      import_copy("/s1/day1", cut_short())
    }

  expect desk.look() == "A1 ON HOLD" and desk.problems() == [name]

  desk = Desk.start()
  expect desk.look() == "A1 ON HOLD" and desk.problems() == [name]
  desk.dismiss_all()
  expect desk.look() == "A1 SAFE TO WIPE" and Desk.start().cards() == "A1 SAFE TO WIPE"
}

test "the problem says where the manifest is and what's wrong, and a dismissal covers just one" {
  back_up_a1(two_clips)
  var desk = Desk.start()
  desk.app.page = :problems
  for _ in 0..2 {
    expect import_copy("/s1/day1", cut_short()) == 1 and desk.look() == "A1 ON HOLD"
    expect desk.screen().contains("0001.mhl: wasn't imported for A1: it's cut short")
    expect desk.screen().contains("/s1/day1/ascmhl/0001.mhl")
    desk.dismiss_all()
  }
}

test "a manifest that was refused can be imported later" {
  choose_hash("md5")
  var desk = Desk.start()
  expect import_card() == 1 and desk.look() == "" and desk.problems() == ["card.mhl"]
  io.save("room/production.json", production_json)
  expect import_card() == 0 and desk.progress() == "A1 waiting 0/2 2 to copy"
  expect desk.problems() == ["card.mhl"]
  desk.dismiss_all()
  expect desk.problems() == []
}

test "a copy's manifest has to be directly in an ascmhl folder" {
  expect import_card() == 0 and import_raid_copy() == 0
  folder = system.any_path(each("/s1/day1", "/s1/day1/ascmhl/old", "/s1/day1/my_ascmhl"))
  io.make_folders(folder)
  io.save("{folder}/S.mhl", s1_manifest)
  expect run("room", :copy_of_card, "A1", "{folder}/S.mhl") == 1
  var desk = Desk.start()
  expect desk.look() == "A1 waiting" and desk.problems() == ["S.mhl"]
  expect import_s1_copy() == 0 and desk.look() == "A1 ON HOLD"
}

test "a refusal says so if it couldn't leave its problem" {
  io.save("card.mhl", cut_short())
  Fs.free_bytes = 0
  expect run("room", :card, "A1", "card.mhl") == 1
  expect Log.lines[0].contains("cut short") and Log.lines[0].contains("couldn't be told")
}
