// Says when two folders, or two files, are one. They are if they have the same key.
//
// Every key has one shape, as in "/raid/day1/clips/c1.mov/". It's the path's standard spelling,
// with case and the encoding of accents folded away, since the disks ignore those.
import unicode

// A folder's names, without "." or extra slashes, and each followed by one slash. So one folder is
// at or above another exactly when its spelling begins the other's.
pub spec fn spelling(folder: Str) -> [u8] {
  opaque

  claim result.size > 0

  root = if folder.starts_with("/") { "/".bytes } else { "./".bytes }
  root + folder.parts('/')
    .flat_map(name => if name == "" or name == "." { [] } else { name + "/".bytes })
}

pub spec fn climbs(folder: Str) -> Bool {
  any name in folder.parts('/') { name == ".." }
}

// Ends each name with one slash, so that /raid isn't a prefix of /raid2. A path with .. has no
// standard spelling, since a link could make it lead to any drive.
pub fn standard_spelling(folder: Str) -> Text? {
  claim (result is none) == climbs(folder)
  claim if result is some(text) { text == spelling(folder) }

  var standard: Text = if folder.starts_with("/") { "/" } else { "./" }
  for name in folder.split('/') {
    if name == ".." { return none }
    if name != "" and name != "." { standard.add("{name}/") }
  }

  standard
}

// Returns the key of a folder that production.json or a log names.
pub fn key_of(folder: Str) -> Text { unicode.name_key(standard_spelling(folder) else folder) }

// Returns the key of what a manifest's path leads to from the root. A manifest's folder has no
// links in it, so here .. leads to the folder above. For any other path that begins at the root,
// this is the same as `key_of`.
pub fn key_from_root(path: Str) -> Text {
  var standard: Text = "/"
  for name in path.split('/') {
    if name == ".." {
      standard.truncate((standard[..standard.size - 1].find_last('/') else 0) + 1)
    } else if name != "" and name != "." {
      standard.add("{name}/")
    }
  }

  unicode.name_key(standard)
}

// Returns the key of a path when it begins in this folder, and not at the root.
pub fn key_below(folder_key: Str, path_key: Str) -> Text {
  "{folder_key}{path_key.trim_prefix("/")}"
}
