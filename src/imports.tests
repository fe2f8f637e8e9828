import file_details
import system { FakeLog, FakeStdout }
import ./desk { Desk }
import ./offloads {
  c1_hash, c2_hash, card_manifest, import_card, import_copy, import_r, import_s, import_safe_card,
  manifest, room_files,
}
import ./samples { disk_with_empty_room, failed, found, log, lost, nine, production_json }

with Fs, Disk, FileInfo, FileControl = disk_with_empty_room(),
  Log = FakeLog.new(),
  Stdout, Console = FakeStdout.new()

fn choose_hash(kind: Str) {
  io.save(
    "room/production.json",
    production_json.replace(`"copies"`, "\"hash\":\"{kind}\",\"copies\""),
  )
}

test "an import adds one log, and prints its name and the number of files" {
  expect import_card() == 0
  [name, "production.json"] = io.list_names("room") else panic("it's one new file")
  expect Stdout.out == "Imported 2 files as {name}\n" and Log.lines.is_empty()
}

test "case 1: a card and two verified transfers are safe, until another log has a failure" {
  var desk = Desk.start()
  expect import_card() == 0 and import_r() == 0 and desk.progress() == "A1 waiting 0/2 2 to copy"
  expect import_s() == 0 and desk.progress() == "A1 SAFE TO WIPE 2/2"
  log("checks", nine + 20m, [failed("A1/Clips/C2.mov", "/s1/A1")])
  expect desk.look() == "A1 WITHDRAWN" and desk.problems() == []
}

test "case 1: the order of the imports doesn't matter" {
  var desk = Desk.start()
  for step in each("crs", "csr", "rcs", "rsc", "scr", "src").chars {
    expect desk.look() != "A1 SAFE TO WIPE"
    expect 0 == match step {
      'c' => import_card()
      'r' => import_r()
      else => import_s()
    }
  }

  expect desk.progress() == "A1 SAFE TO WIPE 2/2"
}

test "case 2: an original hash is a check in place, but not in a transfer" {
  var desk = Desk.start()
  expect import_card() == 0 and import_r() == 0
  expect import_copy("/s1/A1", manifest("transfer", 10, "original")) == 0
  expect desk.progress() == "A1 waiting 0/2 2 to check"

  capitals = manifest("in-place", 20, "original")
    .replace(c1_hash, c1_hash.upper_ascii())
    .replace(c2_hash, c2_hash.upper_ascii())
  mismatch = capitals
    .replace(`"original" hashdate`, `"verified" hashdate`)
    .replace(c1_hash.upper_ascii(), "1111111111111111")
  (check, shown) = each((capitals, "A1 SAFE TO WIPE 2/2"), (mismatch, "A1 waiting 1/2 1 to copy"))
  expect import_copy("/s1/A1", check) == 0 and desk.progress() == shown and desk.problems() == []
}

test "case 3: any hash that fails spoils a copy, until it's written again" {
  import_safe_card()
  var desk = Desk.start()
  failure = manifest("in-place", 20).replace(`md5 action="verified"`, `md5 action="failed"`)
  for check in [failure, manifest("in-place", 30)] {
    expect import_copy("/s1/A1", check) == 0 and desk.progress() == "A1 WITHDRAWN 1/2 1 to copy"
  }

  both = manifest("transfer", 40)
  after_c1 = both.cut_text("</hash>").1 else panic("it has C1")
  expect import_copy("/s1/A1", both.cut_text("<hash>").0 + after_c1) == 0
  expect Stdout.out.contains("Imported 1 file as") and desk.progress() == "A1 SAFE TO WIPE 2/2"
}

test "case 4: each file is dated by its own hash" {
  log("drives", nine + 20m, [lost("S1")])
  log("drives", nine + 30m, [found("S1")])
  import_safe_card()
  var desk = Desk.start()
  expect desk.progress() == "A1 WITHDRAWN 0/2 2 to check"

  (minute, shown) = each((40, "A1 SAFE TO WIPE 2/2"), (25, "A1 WITHDRAWN 1/2 1 to check"))
  check = manifest("in-place", 45)
    .replace("hashdate=\"{nine + 45m}", "hashdate=\"{nine + 44m}")
    .replace(">{c2_hash}", " hashdate=\"{nine + 1m * minute}\">{c2_hash}")
  expect import_copy("/s1/A1", check) == 0 and desk.progress() == shown and desk.problems() == []
}

test "case 5: a manifest is only used once" {
  expect import_card() == 0 and import_r() == 0
  before = room_files()
  expect run("room", :copy_of_card, "A1", "../raid/A1/ascmhl/0001.mhl") == 0
  expect import_copy("/s1/A1", manifest("transfer", 5)) == 1
  expect import_copy("/s1/A1", card_manifest) == 1
  expect run("room", :copy_of_card, "A1", "/s1/A1/ascmhl/missing.mhl") == 1
  expect room_files() == before and Log.lines.size == 3
  expect Log.lines[0].contains("already has it as the copy in /raid/A1, for A1")

  var desk = Desk.start()
  expect desk.progress() == "A1 waiting 0/2 2 to copy" and desk.problems() == []
}

test "a manifest isn't used again under another label or command, or outside an ascmhl folder" {
  expect import_card() == 0 and import_r() == 0
  before = room_files()
  expect import_card(label: "B1") == 1 and run("room", :copy_of_card, "A1", "card.mhl") == 1
  expect import_copy("/raid/A1", manifest("transfer", 5), "B1") == 1
  expect run("room", :card, "A1", "/raid/A1/ascmhl/0001.mhl") == 1
  expect import_card() == 0 and import_copy("/raid/a1", manifest("transfer", 5)) == 0
  expect room_files() == before
}

test "a change of hash leaves earlier imports as they are, even if they're repeated" {
  import_safe_card()
  choose_hash("md5")
  before = room_files()
  import_safe_card()
  expect room_files() == before and Desk.start().cards() == "A1 SAFE TO WIPE"
}

test "a link doesn't put a copy on another drive" {
  expect import_card() == 0 and import_r() == 0
  io.make_folders("/s1")
  file_details.make_symlink("/raid/A1", "/s1/A1")
  expect import_s() == 0 and Desk.start().cards() == "A1 waiting"
}

test "removing its log undoes an import, and is a problem" {
  expect import_card() == 0 and import_r() == 0
  before = io.list_names("room")
  expect import_s() == 0
  [added] = io.list_names("room").filter(name => not before.has(name)) else panic("it's one log")
  var desk = Desk.start()
  io.remove("room/{added}")
  expect desk.look() == "A1 WITHDRAWN" and desk.problems() == [added]
  expect import_copy("/s2/A1", manifest("transfer", 10)) == 0 and desk.look() == "A1 ON HOLD"
}

test "case 7: an invalid production changes nothing" {
  choose_hash("crc32")
  before = room_files()
  expect import_card(each(card_manifest, "<hashlist")) == 1 and room_files() == before
  expect Log.lines[0].contains("production.json")
}

fn cut_short() -> Text { manifest("in-place", 20).cut_text("</hash>").0 + "</hash>" }

test "case 6: a manifest that can't be understood holds the board until it's dismissed" {
  import_safe_card()
  var desk = Desk.start()
  nested =
    card_manifest.replace("</hashes>", "</hashes><references><hashlistreference/></references>")
  name = each("0001.mhl", "card.mhl")
  expect 1
    == if name == "card.mhl" {
      import_card(nested, "B1")
    } else {
      import_copy("/s1/A1", cut_short())
    }

  expect desk.look() == "A1 ON HOLD" and desk.problems() == [name]

  desk = Desk.start()
  expect desk.look() == "A1 ON HOLD" and desk.problems() == [name]
  desk.dismiss_all()
  expect desk.look() == "A1 SAFE TO WIPE" and Desk.start().cards() == "A1 SAFE TO WIPE"
}

test "the problem says where the manifest is and what's wrong, and a dismissal covers just one" {
  import_safe_card()
  var desk = Desk.start()
  desk.app.page = :problems
  for _ in 0..2 {
    expect import_copy("/s1/A1", cut_short()) == 1 and desk.look() == "A1 ON HOLD"
    expect desk.screen().contains("0001.mhl: wasn't imported for A1: it's cut short")
    expect desk.screen().contains("/s1/A1/ascmhl/0001.mhl")
    desk.dismiss_all()
  }
}

test "case 7: a manifest that was refused can be imported later" {
  choose_hash("md5")
  var desk = Desk.start()
  expect import_card() == 1 and desk.look() == "" and desk.problems() == ["card.mhl"]
  io.save("room/production.json", production_json)
  expect import_card() == 0 and desk.progress() == "A1 waiting 0/2 2 to copy"
  expect desk.problems() == ["card.mhl"]
  desk.dismiss_all()
  expect desk.problems() == []
}

test "a copy's manifest has to be directly in an ascmhl folder" {
  expect import_card() == 0 and import_r() == 0
  folder = system.any_path(each("/s1/A1", "/s1/A1/ascmhl/old", "/s1/A1/my_ascmhl"))
  io.make_folders(folder)
  io.save("{folder}/S.mhl", manifest("transfer", 10))
  expect run("room", :copy_of_card, "A1", "{folder}/S.mhl") == 1
  var desk = Desk.start()
  expect desk.look() == "A1 waiting" and desk.problems() == ["S.mhl"]
  expect import_s() == 0 and desk.look() == "A1 ON HOLD"
}

test "a refusal says so if it couldn't leave its problem" {
  io.save("card.mhl", cut_short())
  Fs.free_bytes = 0
  expect run("room", :card, "A1", "card.mhl") == 1
  expect Log.lines[0].contains("cut short") and Log.lines[0].contains("couldn't be told")
}
