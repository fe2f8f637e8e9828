// What is known about each copy on each drive, and the rule that clears a card.
import ./production { CopyCount, Name, Place }

pub data Content { size: Size, fingerprint: Name }

// `id` is the identity that the camera gave the clip. `name` is only for people to read.
pub data Clip { id: Name, name: Name, content: Content }

// What a job has said about the copy of a clip in one folder.
pub type Report = copied | checked(Content) | failed

// What has been learned about a copy since it was last written. A check isn't current if its drive
// was missing then, or has been since.
type Evidence = unchecked | checked(Content, is_current: Bool) | failed

// How far a clip's copy has come, from worst to best.
pub type Stage = missing | bad | unchecked | verified

// `copies` is keyed by a clip's id, and then by folder.
type Drive { is_lost: Bool = false, copies: Map<Text, Map<Text, Evidence>> = Map() }

// There's one entry in `drives` for each physical drive, in the production's order.
pub type Ledger { pub readonly required: CopyCount, drives: List<Drive> }

pub fn Ledger.new(required: CopyCount, drive_count: Size) -> Ledger {
  Ledger { required, drives: List.filled(drive_count, Drive {}) }
}

pub fn Ledger.drive_count(self) -> Size { @drives.size }

pub fn Ledger.is_lost(self, drive: Size) -> Bool { @drives[drive].is_lost }

pub fn Ledger.is_cleared(self, clips: [Clip]) -> Bool {
  not clips.is_empty() and clips.all(clip => @verified_copies(clip) >= @required)
}

// Copies that share a drive count as one.
pub fn Ledger.verified_copies(self, clip: Clip) -> Int {
  @drives.count(drive => drive.has_verified(clip))
}

fn Drive.has_verified(self, clip: Clip) -> Bool {
  folders = @copies.get(clip.id) else return false
  folders.any((_, evidence) => evidence.stage(clip.content) is :verified)
}

pub fn Ledger.stage(self, clip: Clip, place: Place) -> Stage {
  evidence = @drives[place.drive].evidence(clip.id, place.folder) else return :missing
  evidence.stage(clip.content)
}

// Returns the stage of the clip's best copy on the drive.
pub fn Ledger.stage_on_drive(self, clip: Clip, drive: Size) -> Stage {
  folders = @drives[drive].copies.get(clip.id) else return :missing
  stages = folders.map((_, evidence) => evidence.stage(clip.content))
  stages.max_by(stage => Int(stage)) else :missing
}

fn Drive.evidence(self, id: Str, folder: Str) -> Evidence? {
  folders = try @copies.get(id)
  folders.get(folder)
}

fn Evidence.stage(self, expected: Content) -> Stage {
  match self {
    :unchecked => :unchecked
    :checked(found, _) if found != expected => :bad
    :checked(_, is_current) => if is_current { :verified } else { :unchecked }
    :failed => :bad
  }
}

pub fn Ledger.record(edit self, id: Str, place: Place, report: Report) {
  edit drive = @drives[place.drive]
  next = evidence_after(drive.evidence(id, place.folder) else :unchecked, report, drive.is_lost)
  drive.copies.get_or_insert(id, Map())[place.folder] = next
}

// A copy that has failed, or has read differently in two checks, has to be written again. So the
// order of the checks doesn't matter, and a lucky pass can't hide a failure.
fn evidence_after(known: Evidence, report: Report, is_drive_lost: Bool) -> Evidence {
  match report {
    :copied => :unchecked
    :failed => :failed
    :checked(found) => match known {
      :failed => :failed
      :checked(earlier, _) if earlier != found => :failed
      :checked(_, _) | :unchecked => :checked(found, not is_drive_lost)
    }
  }
}

// Nobody knows what happens to a drive while it's missing, so its checks never count again.
pub fn Ledger.lose(edit self, drive: Size) {
  edit lost = @drives[drive]
  lost.is_lost = true
  for _, edit folders in lost.copies {
    for _, edit evidence in folders {
      if evidence is :checked(found, _) { evidence = :checked(found, false) }
    }
  }
}

pub fn Ledger.find(edit self, drive: Size) { @drives[drive].is_lost = false }
