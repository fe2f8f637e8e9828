// What the production requires, and which folders share a physical drive.
import json { Json }
import unicode

pub type Name = Text where not it.is_blank(), "can't be blank"
pub type CopyCount = Int where it >= 1
pub type Speed = Int where it >= 1

pub data DriveSetup { name: Name, folders: List<Name>, mb_per_second: Speed }
pub data Production { name: Name, copies: CopyCount, drives: List<DriveSetup> }
Production is Json

// A folder in its standard spelling, and the position of its drive in the production's list.
pub data Place { drive: Size, folder: Text }

pub data Invalid { reason: Text }

// Refuses a list of drives by which one device could count as two.
pub fn Production.parse(source: [u8]) -> Production {
  production = json.decode_strict<Production>(source) catch e { fail Invalid { reason: "{e}" } }
  var names = Set<Text>(), folders = Set<Text>()
  for drive in production.drives {
    if not names.add(unicode.name_key(drive.name)) {
      fail Invalid { reason: "the drive {drive.name} is listed twice" }
    }

    for folder in drive.folders {
      standard = standard_spelling(folder) else fail Invalid { reason: "{folder} has .. in it" }
      if not folders.add(standard) {
        fail Invalid { reason: "the folder {folder} is listed twice" }
      }
    }
  }

  production
}

pub fn Production.find_drive(self, name: Str) -> Size? {
  @drives.find_where(drive => drive.name == name)
}

// A folder is on the drive of the nearest listed folder at or above it.
pub fn Production.locate(self, folder: Str) -> Place? {
  standard = try standard_spelling(folder)
  var nearest: Size? = none, nearest_size = 0
  for position, drive in @drives {
    for listed in drive.folders {
      top = standard_spelling(listed) else continue
      if standard.starts_with(top) and top.size > nearest_size {
        (nearest, nearest_size) = (position, top.size)
      }
    }
  }

  Place { drive: try nearest, folder: standard }
}

// Ends each name with one slash, so that /raid isn't a prefix of /raid2. A path with .. has no
// standard spelling, since a link could make it lead to any drive.
fn standard_spelling(folder: Str) -> Text? {
  var standard: Text = if folder.starts_with("/") { "/" } else { "./" }
  for name in folder.split('/') {
    if name == ".." { return none }
    if name != "" and name != "." { standard.add("{name}/") }
  }

  standard
}
