// What the production requires, and which folders share a physical drive.
import json { Json }
import unicode
import ./path_keys { climbs, key_of, spelling, standard_spelling }

pub type Name = Text where not it.is_blank(), "can't be blank"
pub type CopyCount = Int where it >= 1
pub type Speed = Int where it >= 1

// The kinds of hash in a manifest that can serve as fingerprints.
pub type HashKind = xxh64 | xxh3 | xxh128 | md5 | sha1

pub data DriveSetup { name: Name, folders: List<Name>, mb_per_second: Speed }

pub data Production {
  name: Name,
  copies: CopyCount,
  drives: List<DriveSetup>,
  hash: HashKind = :xxh64,
}

Production is Json

// A folder's key, and the position of its drive in the production's list.
pub data Place { drive: Size, folder: Text }

// The folders that a listing puts on a drive: those at or below `folder`, and not at or below any
// in `except`, which other drives list. These are keys.
pub data Holding { drive: Name, folder: Text, except: List<Text> }

pub data Invalid { reason: Text }

spec fn is_parent(listed: Str, standard: [u8]) -> Bool {
  not climbs(listed) and spelling(listed).is_prefix_of(standard)
}

// Whether the drive lists a folder at or above this one, whose spelling has this size.
spec fn DriveSetup.has_parent(self, standard: [u8], size: Int) -> Bool {
  any listed in @folders {
    is_parent(listed, standard) and spelling(listed).size == size
  }
}

spec fn DriveSetup.is_no_closer(self, standard: [u8], size: Int) -> Bool {
  every listed in @folders {
    if is_parent(listed, standard) { spelling(listed).size <= size }
  }
}

// Whether this listed folder is above the other or the same, on a disk that ignores case, and is
// nearer than any that matches exactly.
spec fn Production.is_nearer_in_other_spelling(self, listed: Str, folder: Str) -> Bool {
  key_of(folder).starts_with(key_of(listed)) and every drive in @drives {
    every exact in drive.folders {
      if is_parent(exact, spelling(folder)) { key_of(exact).size < key_of(listed).size }
    }
  }
}

spec fn Production.misspells_nearest(self, folder: Str) -> Bool {
  any drive in @drives {
    any listed in drive.folders { @is_nearer_in_other_spelling(listed, folder) }
  }
}

spec fn shares_no_folder(drives: [DriveSetup]) -> Bool {
  every later in 0..drives.size {
    every earlier in 0..later {
      every a in drives[earlier].folders {
        every b in drives[later].folders { key_of(a) != key_of(b) }
      }
    }
  }
}

// Refuses a list of drives by which one device could count as two.
pub fn Production.parse(source: [u8]) -> Production {
  claim if succeeds { shares_no_folder(result.drives) }

  production = json.decode_strict<Production>(source) catch e { fail Invalid { reason: "{e}" } }
  var names = Set<Text>(), keys = Set<Text>()
  for position, drive in production.drives {
    invariant every earlier in 0..position {
      every listed in production.drives[earlier].folders { keys.has(key_of(listed)) }
    }

    if not names.add(unicode.name_key(drive.name)) {
      fail Invalid { reason: "the drive {drive.name} is listed twice" }
    }

    // One drive may list a folder in several spellings, so that logs can use any of them.
    var spellings = Set<Text>()
    for at, folder in drive.folders {
      invariant every done in 0..at { not keys.has(key_of(drive.folders[done])) }

      standard = standard_spelling(folder) else fail Invalid { reason: "{folder} has .. in it" }
      if not spellings.add(standard) or keys.has(key_of(folder)) {
        fail Invalid { reason: "the folder {folder} is listed twice" }
      }
    }

    spec before = keys
    for at, folder in drive.folders {
      invariant every known in before { keys.has(known) }
      invariant every done in 0..at { keys.has(key_of(drive.folders[done])) }

      _ = keys.add(key_of(folder))
    }
  }

  production
}

pub fn Production.find_drive(self, name: Str) -> Size? {
  claim if result is some(found) { found < @drives.size and @drives[found].name == name }
  claim (result is none) == every drive in @drives { drive.name != name }

  @drives.find_where(drive => drive.name == name)
}

pub fn Production.holdings(self) -> List<Holding> {
  listed = @drives.flat_map(drive => drive.folders.map(folder => (copy drive.name, key_of(folder))))
  listed.map(((drive, top)) => {
    below = listed.filter(((other, key)) => key.starts_with(top) and other != drive)
    Holding { drive, folder: top, except: below.map(((_, key)) => copy key) }
  })
}

pub fn Holding.covers(self, key: Str) -> Bool {
  key.starts_with(@folder) and not @except.any(other => key.starts_with(other))
}

// A folder is on the drive of the nearest listed folder at or above it, which it has to spell
// exactly.
pub fn Production.locate(self, folder: Str) -> Place? {
  claim (result is not none)
    == (not climbs(folder) and not @misspells_nearest(folder) and any drive in @drives {
      any listed in drive.folders { is_parent(listed, spelling(folder)) }
    })

  claim if result is some(place) {
    place.folder == key_of(folder)
      and place.drive < @drives.size
      and any listed in @drives[place.drive].folders {
        is_parent(listed, spelling(folder))
          and every other in @drives { other.is_no_closer(spelling(folder), spelling(listed).size) }
      }
  }

  standard = try standard_spelling(folder)
  var nearest: Size? = none, nearest_size = 0
  for position, drive in @drives {
    invariant (nearest is none) == (nearest_size == 0) and nearest_size >= 0
    invariant every earlier in 0..position { @drives[earlier].is_no_closer(standard, nearest_size) }
    invariant if nearest is some(found) {
      found < position and @drives[found].has_parent(standard, nearest_size)
    }

    size = drive.closest_parent(standard)
    if size > nearest_size { (nearest, nearest_size) = (position, size) }
  }

  if @is_misspelled(folder, standard) { return none }
  Place { drive: try nearest, folder: key_of(folder) }
}

// `standard` is the folder's standard spelling.
fn Production.is_misspelled(self, folder: Str, standard: Str) -> Bool {
  proved require standard == spelling(folder)
  claim result == @misspells_nearest(folder)

  key = key_of(folder)
  @drives.any(drive => drive.folders.any(listed => {
    top = key_of(listed)
    key.starts_with(top) and @drives.all(other => other.folders.all(exact => {
      not (standard_spelling(exact) is some(start) and standard.starts_with(start))
        or key_of(exact).size < top.size
    }))
  }))
}

// Returns the size of the longest listed folder at or above this one, or 0 if there's none.
fn DriveSetup.closest_parent(self, standard: Str) -> Size {
  claim @is_no_closer(standard, result)
  claim result == 0 or @has_parent(standard, result)

  var closest: Size = 0
  for listed in @folders {
    top = standard_spelling(listed) else continue
    if standard.starts_with(top) { closest = max(closest, top.size) }
  }

  closest
}
