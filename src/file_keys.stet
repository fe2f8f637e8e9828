// Says which file an imported clip's copy is, whatever label or folder a manifest names it by.
import unicode
import ./logs { EventLog }

// `size` is that of the path as it was written. A label with a slash can give one identity another
// path, so `others` has that one's key, by the key of each folder in which a manifest did so.
data ClipPath { key: Text, size: Size, others: Map<Text, Text> = Map() }

// Each imported clip's path, by the clip's identity. Other logs' lines give no path.
pub type Paths { by_id: Map<Text, ClipPath> = Map() }

pub fn Paths.new() -> Paths { Paths {} }

// Takes all of the logs at once, since a job may tell of a copy before its card is imported.
pub fn Paths.of(all_logs: [EventLog]) -> Paths {
  var by_id = Map<Text, ClipPath>()
  for log in all_logs {
    if not log.is_import() { continue }
    for entry in log.entries {
      :card(inventory) = entry.event else continue
      for listed in inventory.clips { _ = path_in(edit by_id, listed.clip, listed.name) }
    }
  }

  for log in all_logs {
    for entry in log.entries {
      (id, folder) = entry.event.copy_named() else continue
      path = log.path_of(id) else continue
      edit known = path_in(edit by_id, id, path)
      if known.size != path.size { known.others["/{key_of(folder)}"] = key_of(path) }
    }
  }

  Paths { by_id }
}

fn path_in(edit by_id: Map<Text, ClipPath>, id: Str, path: Str) -> edit ClipPath {
  by_id.get_or_insert_by(id, () => ClipPath { key: key_of(path), size: path.size })
}

// Returns the key of the file that's this clip's copy in the folder with this key.
pub fn Paths.file_of(self, id: Str, folder: Str) -> Text? {
  path = try @by_id.get(id)
  "{folder}{path.others.get(folder) else path.key}"
}

// The same, for a folder as a log spells it.
pub fn Paths.file_in(self, id: Str, folder: Str) -> Text? {
  if @by_id.has(id) { @file_of(id, "/{key_of(folder)}") } else { none }
}

pub spec fn Paths.is_copy_in(self, file: Str, id: Str, folder: Str) -> Bool {
  opaque

  @file_of(id, folder) == file
}

// Returns the key of the file that has this path in a manifest from this folder.
pub fn file_at(folder: Str, path: Str) -> Text { "/{key_of("{folder}/{path}")}" }

// As in a folder's key, each name ends with a slash, and case and the encoding of accents are
// ignored. A manifest's folder has no links in it, so .. leads to the one above.
fn key_of(path: Str) -> Text {
  var key: Text = "/"  // This keeps a space at the start from being trimmed.
  for name in path.split('/') {
    if name == ".." {
      key.truncate((key[..key.size - 1].find_last('/') else 0) + 1)
    } else if name != "" and name != "." {
      key.add("{name}/")
    }
  }

  unicode.name_key(key)[1..]
}
