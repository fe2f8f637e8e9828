// The lines in which a board or an import writes down what it has seen. README.md describes them.
//
// A note isn't an event. Its time is only for people to read, so a board whose clock is wrong can't
// disturb the order of the keys that share its log.
import format
import json { Json }
import ./production { Holding, Name }

data NoteLine { at: Moment, note: format.Flat<Note> }
NoteLine is Json { is_saved = true }

pub type Note =
  | seen(Sighting)
  | vanished(VanishedLog)
  | early(EarlyLine)
  | cleared(Clearance)
  | imported(Receipt)
  | refused(Rejection)
  | listed(Holding)

pub Note is Json { tag = :member("type") }

// A log's edition is the number of times that it has been found removed or rewritten. Two boards
// that find the same change give it the same number, so one dismissal does for both.
pub data Sighting { log: Text, edition: Int, size: Size, sha256: Text }

// A log that was removed or rewritten. `edition` is the one that begins then.
pub data VanishedLog { log: Text, edition: Int, was_removed: Bool }

// The first of a log's lines that were too far in the future, and the time of the last.
pub data EarlyLine { log: Text, edition: Int, line: Size, dated: Moment, until: Moment }

// A card that was called safe, with the time of its last scan, and one of its clips.
pub data Clearance { card: Name, scanned: Moment, clip: Name, fingerprint: Name }

// What a manifest was imported as. It has no folder if it's the card's own.
pub data Receipt { card: Name, folder: Name? = none, files: Size }

// A manifest that couldn't be understood, by its path.
pub data Rejection { manifest: Text, card: Name, reason: Text }

pub fn Note.parse(source: [u8]) -> Note? {
  line = json.decode_strict<NoteLine>(source) catch _ { return none }
  line.note.value
}

pub fn Note.to_json(self, at: Moment) -> Text {
  json.encode(NoteLine { at, note: format.Flat(self) })
}
