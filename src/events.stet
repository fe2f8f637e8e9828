// The lines of a log. Each is one JSON object, and README.md describes them.
import format
import json { Json }
import ./jobs
import ./ledger { Clip, Content, Report }
import ./production { Name }

pub data Line { at: Moment, event: format.Flat<Event> }
Line is Json { is_saved = true }

pub type Event =
  | card(Inventory)
  | wiped(CardLabel)
  | copied(Copy)
  | checked(Check)
  | failed(Copy)
  | lost(DriveName)
  | found(DriveName)
  | queued(NewJob)
  | started(JobId)
  | ended(JobId)
  | moved_up(JobIds)
  | dismissed(ProblemId)

pub Event is Json { tag = :member("type") }

// An inventory is one line, so that half of one can never clear a card.
pub data Inventory { card: Name, clips: List<ListedClip> }
pub data ListedClip { clip: Name, name: Name, size: Size, fingerprint: Name }
pub data CardLabel { card: Name }
pub data Copy { clip: Name, folder: Name, claimed: Content? = none }  // a claim proves nothing
pub data Check { clip: Name, folder: Name, size: Size, fingerprint: Name }
pub data DriveName { drive: Name }
pub data NewJob { job: Name, kind: jobs.Kind, card: Name, folder: Name }
pub data JobId { job: Name }
pub data JobIds { jobs: List<Text> }
pub data ProblemId { problem: Text }

// An unknown field is refused, since it might be a tool's way of saying that a check failed.
pub fn Line.parse(source: [u8]) -> Line { json.decode_strict<Line>(source) }

pub fn Line.to_json(self) -> Text { json.encode(self) }

pub fn ListedClip.to_clip(self) -> Clip {
  Clip { id: @clip, name: @name, content: Content { size: @size, fingerprint: @fingerprint } }
}

pub fn Check.content(self) -> Content { Content { size: @size, fingerprint: @fingerprint } }

// Returns the identity and the folder of the copy that this is about.
pub fn Event.copy_named(self) -> (Str, Str)? {
  match self {
    :copied(file) | :failed(file) => (file.clip[..], file.folder[..])
    :checked(file) => (file.clip[..], file.folder[..])
    else => none
  }
}

pub fn Event.report(self) -> Report? {
  match self {
    :copied(_) => some(:copied)
    :checked(file) => some(:checked(file.content()))
    :failed(_) => some(:failed)
    else => none
  }
}

// Orders lines of different logs that have the same time. A step comes before the one that follows
// from it, and bad news has the last word.
pub fn Event.rank(self) -> Int {
  match self {
    :wiped(_) | :found(_) | :dismissed(_) => 0
    :card(_) | :queued(_) => 1
    :started(_) | :moved_up(_) => 2
    :copied(_) => 3
    :checked(_) => 4
    :ended(_) => 5
    :failed(_) | :lost(_) => 6
  }
}
