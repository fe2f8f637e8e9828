// Says which file an imported clip's copy is, whatever label or folder a manifest names it by.
import ./logs { EventLog }
import ./path_keys { key_below, key_from_root }

// `size` is that of the path as it was written. A label with a slash can give one identity another
// path, so `others` has that one's key, by the key of each folder in which a manifest did so.
data ClipPath { key: Text, size: Size, others: Map<Text, Text> = Map() }

// Each imported clip's path, by the clip's identity. Other logs' lines give no path.
pub type Paths { by_id: Map<Text, ClipPath> = Map() }

pub fn Paths.new() -> Paths { Paths {} }

// Takes all of the logs at once, since a job may tell of a copy before its card is imported.
pub fn Paths.of(all_logs: [EventLog]) -> Paths {
  var by_id = Map<Text, ClipPath>()
  for log in all_logs {
    if not log.is_import() { continue }
    for entry in log.entries {
      :card(inventory) = entry.event else continue
      for listed in inventory.clips { _ = path_in(edit by_id, listed.clip, listed.name) }
    }
  }

  for log in all_logs {
    for entry in log.entries {
      (id, folder) = entry.event.copy_named() else continue
      path = log.path_of(id) else continue
      edit known = path_in(edit by_id, id, path)

      // An identity is a label and then a path, so two of its paths that have one size are the
      // same.
      if known.size != path.size { known.others[key_from_root(folder)] = key_from_root(path) }
    }
  }

  Paths { by_id }
}

fn path_in(edit by_id: Map<Text, ClipPath>, id: Str, path: Str) -> edit ClipPath {
  by_id.get_or_insert_by(id, () => ClipPath { key: key_from_root(path), size: path.size })
}

// Returns the key of the file that's this clip's copy in the folder with this key.
pub fn Paths.file_of(self, id: Str, folder: Str) -> Text? {
  path = try @by_id.get(id)
  key_below(folder, path.others.get(folder) else path.key)
}

// The same, for a folder as a log spells it.
pub fn Paths.file_in(self, id: Str, folder: Str) -> Text? {
  if @by_id.has(id) { @file_of(id, key_from_root(folder)) } else { none }
}

pub spec fn Paths.is_copy_in(self, file: Str, id: Str, folder: Str) -> Bool {
  opaque

  @file_of(id, folder) == file
}
