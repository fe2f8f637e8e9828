import ./samples { night_ferry, production_json }

fn refusal(before: Str, after: Str) -> Text {
  _ = Production.parse(production_json.replace(before, after)) catch e { return e.reason }
  "accepted"
}

test "folders that share a drive are found on it, however they're spelled" {
  folder = each("/raid/day1", "/raid//day1/", "/raid/./day1")
  expect night_ferry().locate(folder) == Place { drive: 0, folder: "/raid/day1/" }
  expect night_ferry().locate("/edit")?.drive == 0
  expect night_ferry().locate("/s1/day1")?.drive == 1
}

test "a folder that only looks like a listed one is on no drive" {
  expect night_ferry().locate(each("/raid2", "raid", "/", "", "/raid/../s1")) is none
}

test "a drive that's mounted inside another's folder keeps its own folders" {
  nested = Production.parse(production_json.replace("/tape", "/raid/tape"))
  expect nested.locate("/raid/tape/day1")?.drive == 3
  expect nested.locate("/raid/tapes")?.drive == 0
}

test "one device can't be listed as two" {
  expect refusal("Tape", "raid") == "the drive raid is listed twice"
  expect refusal("/tape", "/raid/") == "the folder /raid/ is listed twice"
  expect refusal("/tape", "/tape/../raid") == "/tape/../raid has .. in it"
}

test "a production needs at least one copy, and a misspelled field is refused" {
  expect refusal(`"copies": 2`, `"copies": 0`).contains("copies")
  expect refusal(`"copies"`, `"copys"`) == "line 1: the name at column 25 isn't allowed here"
  expect refusal(": 50", ": 0").contains("mb_per_second")
}

test "the kind of hash is xxh64, unless the production names another that the board knows" {
  kind = each("xxh64", "xxh3", "xxh128", "md5", "sha1")
  chosen = production_json.replace(`"copies"`, "\"hash\": \"{kind}\", \"copies\"")
  expect night_ferry().hash is :xxh64 and Production.parse(chosen).hash.name == kind
  expect refusal(`"copies"`, `"hash": "crc32", "copies"`).contains("hash")
}

// These names begin alike, and few enough that generated folders overlap.
// Two are one name to a disk if they have the same `key`.
table Word     | text: Str     | key: Int {
  raid         | "raid"        | 1
  raid2        | "raid2"       | 2
  capital      | "Raid"        | 1
  dots         | "..raid"      | 3
  accent       | "ra\u{ef}d"   | 4
  split_accent | "RAI\u{308}D" | 4
}

table Gap | text: Str {
  slash   | "/"
  doubled | "//"
  dot     | "/./"
}

type Words = List<Word> where it.size <= 3
data Folder { is_relative: Bool, words: Words }

fn Folder.spelled(self, gap: Gap, has_ending: Bool) -> Text {
  var text: Text = if @is_relative { "." } else { "/" }
  for word in @words { text.add("{gap.text}{word.text}") }
  if has_ending { text + gap.text } else { text }
}

fn Folder.is_within(self, top: Folder) -> Bool {
  @is_relative == top.is_relative and @words.first_items(top.words.size) == top.words
}

fn Folder.key(self) -> (Bool, List<Int>) { (@is_relative, @words.map(word => word.key)) }

fn Folder.is_loosely_within(self, top: Folder) -> Bool {
  Folder { ..self, words: copy @words.first_items(top.words.size) }.key() == top.key()
}

type Listing = List<(Folder, Gap, Bool)> where it.size <= 3
type Listings = List<Listing> where it.size <= 3

test "drives are found as a comparison of whole names would find them" (
  listings: Listings,
  gap: Gap,
  has_ending: Bool,
  below: Word,
  is_relative: Bool,
) {
  var drives = List<DriveSetup>(), owners = List<(Folder, Size)>()
  for drive, listing in listings {
    folders =
      listing.map(((folder, its_gap, its_ending)) => Name(folder.spelled(its_gap, its_ending)))
    drives.push(DriveSetup { name: "drive {drive}", folders, mb_per_second: 1 })
    for (folder, _, _) in listing { owners.push((folder, drive)) }
  }

  source = json.encode(Production { name: "P", copies: 2, drives })
  is_shared = owners.any(a => owners.any(b => a.1 != b.1 and a.0.key() == b.0.key()))
  if is_shared or Set.of(owners.map(owner => owner.0)).size < owners.size {
    expect Production.parse(source) fails Invalid { .. }
    return
  }

  production = Production.parse(source)
  for (listed, _) in owners {
    top = listed.words.first_items(2)
    for words in [
      copy listed.words[..],
      copy top,
      top + [below],
      top.first_items(1) + [below],
      copy top.first_items(1),
    ] {
      folder = Folder { is_relative, words }
      parents = owners.filter(owner => folder.is_loosely_within(owner.0))
      depth = parents.map(owner => owner.0.words.size).max()
      nearest = parents.filter(owner => owner.0.words.size == depth and folder.is_within(owner.0))
      place = production.locate(folder.spelled(gap, has_ending))
      expect place?.drive == nearest.first()?.1
      expect place == production.locate(folder.spelled(:slash, false))
    }
  }
}
