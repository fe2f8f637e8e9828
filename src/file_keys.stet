// Says which file an imported clip's copy is, whatever label or folder a manifest names it by.
import unicode
import ./logs { EventLog }

// The key of each imported clip's path, by the clip's identity. Other logs' lines give no path.
pub type Paths { by_id: Map<Text, Text> = Map() }

pub fn Paths.new() -> Paths { Paths {} }

// Takes all of the logs at once, since a job may tell of a copy before its card is imported.
pub fn Paths.of(all_logs: [EventLog]) -> Paths {
  var by_id = Map<Text, Text>()
  for log in all_logs {
    if not log.is_import() { continue }
    for entry in log.entries {
      if entry.event is :card(inventory) {
        // A label with a slash can give another path this identity, so the card has the last word.
        for listed in inventory.clips { by_id[listed.clip] = key_of(listed.name) }
      } else if entry.event.copy_named() is some((id, _)) and not by_id.has(id) {
        if log.path_of(id) is some(path) { by_id[id] = key_of(path) }
      }
    }
  }

  Paths { by_id }
}

// Returns the key of the file that's this clip's copy in the folder with this key.
pub fn Paths.file_of(self, id: Str, folder: Str) -> Text? { "{folder}{try @by_id.get(id)}" }

// The same, for a folder as a log spells it.
pub fn Paths.file_in(self, id: Str, folder: Str) -> Text? { file_at(folder, try @by_id.get(id)) }

// Returns the key of the file that has this path in a manifest from this folder.
pub fn file_at(folder: Str, path: Str) -> Text { "/{key_of("{folder}/{path}")}" }

// As in a folder's key, each name ends with a slash, and case and the encoding of accents are
// ignored. A manifest's folder has no links in it, so .. leads to the one above.
fn key_of(path: Str) -> Text {
  var key: Text = "/"  // This keeps a space at the start from being trimmed.
  for name in path.split('/') {
    if name == ".." {
      key.truncate((key[..key.size - 1].find_last('/') else 0) + 1)
    } else if name != "" and name != "." {
      key.add("{name}/")
    }
  }

  unicode.name_key(key)[1..]
}
