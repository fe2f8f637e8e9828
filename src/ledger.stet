// What is known about each copy on each drive, and the rule that clears a card.
import ./production { CopyCount, Name, Place }

pub data Content { size: Size, fingerprint: Name }

// `id` is the identity that the camera gave the clip. `name` is only for people to read.
pub data Clip { id: Name, name: Name, content: Content }

// What a job has said about the copy of a clip in one folder.
pub type Report = copied | checked(Content) | failed

// What has been learned about a copy since it was last written. A check isn't current if its drive
// was missing then, or has been since.
type Evidence = unchecked | checked(Content, is_current: Bool) | failed

// How far a clip's copy has come, from worst to best.
pub type Stage = missing | bad | unchecked | verified

// `copies` is keyed by a clip's id, and then by folder.
type Drive { is_lost: Bool = false, copies: Map<Text, Map<Text, Evidence>> = Map() }
  // A lost drive has no current checks, so finding it again can't bring any back.
  claim if @is_lost {
    every _, folders in @copies {
      every _, evidence in folders { evidence is not :checked(_, true) }
    }
  }

// There's one entry in `drives` for each physical drive, in the production's order.
pub type Ledger { pub readonly required: CopyCount, drives: List<Drive> }

// Whether the copy in this folder counts: a check that's still current found the clip's own
// identity, size and fingerprint there, and the drive isn't lost.
spec fn is_verified(drive: Drive, clip: Clip, folder: Text) -> Bool {
  not drive.is_lost
    and drive.copies.get(clip.id) is some(folders)
    and folders.get(folder) is some(:checked(found, true))
    and found.size == clip.content.size
    and found.fingerprint == clip.content.fingerprint
}

spec fn holds(drive: Drive, clip: Clip) -> Bool {
  drive.copies.get(clip.id) is some(folders)
    and any folder, _ in folders { is_verified(drive, clip, folder) }
}

// Whether nothing has been said about this copy since it was last written.
spec fn is_new(drive: Drive, id: Str, folder: Str) -> Bool {
  folders = drive.copies.get(id) else return true
  folders.get(folder) is none | some(:unchecked)
}

// Whether this copy has failed a check, or was found to be something else, since it was written.
spec fn has_failed(drive: Drive, clip: Clip, folder: Text) -> Bool {
  folders = drive.copies.get(clip.id) else return false
  match folders.get(folder) {
    some(:failed) => true
    some(:checked(found, _)) => found != clip.content
    some(:unchecked) | none => false
  }
}

pub spec fn Ledger.counts(self, clip: Clip, place: Place) -> Bool {
  place.drive < @drives.size and is_verified(@drives[place.drive], clip, place.folder)
}

pub spec fn Ledger.has_failed(self, clip: Clip, place: Place) -> Bool {
  place.drive < @drives.size and has_failed(@drives[place.drive], clip, place.folder)
}

pub spec fn Ledger.has_lost(self, drive: Size) -> Bool {
  drive < @drives.size and @drives[drive].is_lost
}

pub spec fn Ledger.has_copy(self, clip: Clip, drive: Int) -> Bool {
  any place: Place { place.drive == drive and @counts(clip, place) }
}

pub spec fn Ledger.copy_count(self, clip: Clip) -> Int {
  @drives.count(drive => holds(drive, clip))
}

pub proof fn Ledger.counts_drives(self, clip: Clip) {
  claim @copy_count(clip) == range_list(0, @drives.size).count(drive => @has_copy(clip, drive))

  prove every drive in 0..@drives.size {
    holds(@drives[drive], clip) == @has_copy(clip, drive)
  } by {
    prove every folder: Text {
      is_verified(@drives[drive], clip, folder) == @counts(clip, Place { drive, folder })
    }
  }
}

pub spec fn Ledger.has_required_copies(self, clips: [Clip]) -> Bool {
  every clip in clips { @drives.count(drive => holds(drive, clip)) >= @required }
}

pub fn Ledger.new(required: CopyCount, drive_count: Size) -> Ledger {
  claim result.required == required and result.drives.size == drive_count
  claim every drive in result.drives {
    every clip: Clip {
      every folder: Text { not is_verified(drive, clip, folder) }
    }
  }

  claim every clip: Clip {
    every place: Place {
      not result.counts(clip, place) and not result.has_failed(clip, place)
    }
  }

  claim every drive: Size { not result.has_lost(drive) }

  Ledger { required, drives: List.filled(drive_count, Drive {}) }
}

pub fn Ledger.drive_count(self) -> Size { @drives.size }

pub fn Ledger.is_lost(self, drive: Size) -> Bool { @drives[drive].is_lost }

pub fn Ledger.is_cleared(self, clips: [Clip]) -> Bool {
  claim result == (clips.size > 0 and @has_required_copies(clips))

  // Where two copies are required, no one drive's death can take a cleared clip with it.
  claim if result and @required >= 2 {
    every clip in clips {
      every dead in 0..@drives.size {
        any other in 0..@drives.size { other != dead and holds(@drives[other], clip) }
      }
    }
  }

  not clips.is_empty() and clips.all(clip => @verified_copies(clip) >= @required)
}

// Copies that share a drive count as one.
pub fn Ledger.verified_copies(self, clip: Clip) -> Int {
  claim result == @drives.count(drive => holds(drive, clip))

  @drives.count(drive => drive.has_verified(clip))
}

// Lists the drives on which the clip has a copy that counts, in the production's order.
pub fn Ledger.drives_holding(self, clip: Clip) -> List<Size> {
  claim every drive: Size { result.has(drive) == @has_copy(clip, drive) }
  claim every later in 1..result.size { result[later - 1] < result[later] }

  var holders = List<Size>()
  for position, drive in @drives {
    invariant every earlier: Size {
      holders.has(earlier) == (earlier < position and @has_copy(clip, earlier))
    }

    prove every folder: Text {
      is_verified(drive, clip, folder) == @counts(clip, Place { drive: position, folder })
    }

    if drive.has_verified(clip) { holders.push(position) }
  }

  holders
}

fn Drive.has_verified(self, clip: Clip) -> Bool {
  claim result == holds(self, clip)

  folders = @copies.get(clip.id) else return false
  folders.any((_, evidence) => evidence.stage(clip.content) is :verified)
}

pub fn Ledger.stage(self, clip: Clip, place: Place) -> Stage {
  evidence = @drives[place.drive].evidence(clip.id, place.folder) else return :missing
  evidence.stage(clip.content)
}

// Returns the stage of the clip's best copy on the drive.
pub fn Ledger.stage_on_drive(self, clip: Clip, drive: Size) -> Stage {
  folders = @drives[drive].copies.get(clip.id) else return :missing
  stages = folders.map((_, evidence) => evidence.stage(clip.content))
  stages.max_by(stage => Int(stage)) else :missing
}

fn Drive.evidence(self, id: Str, folder: Str) -> Evidence? {
  folders = try @copies.get(id)
  folders.get(folder)
}

fn Evidence.stage(self, expected: Content) -> Stage {
  match self {
    :unchecked => :unchecked
    :checked(found, _) if found != expected => :bad
    :checked(_, is_current) => if is_current { :verified } else { :unchecked }
    :failed => :bad
  }
}

// Lists the folders of this drive in which anything has been recorded about the clip.
pub fn Ledger.folders_on_drive(self, id: Str, drive: Size) -> List<Text> {
  folders = @drives[drive].copies.get(id) else return []
  folders.keys()
}

pub fn Ledger.record(edit self, id: Str, place: Place, report: Report) {
  require place.drive < @drives.size
  claim @required == old @required and @drives.size == (old @drives).size

  // This copy counts afterward only if the report is a check that found exactly this clip. So it
  // doesn't after a failure, a mismatch or a write.
  claim every clip: Clip {
    if clip.id == id and is_verified(@drives[place.drive], clip, place.folder) {
      report is :checked(found) and found == clip.content
    }
  }

  // A good check of a new copy does count.
  claim every clip: Clip {
    if clip.id == id
        and report is :checked(found)
        and found == clip.content
        and not (old @drives)[place.drive].is_lost
        and is_new((old @drives)[place.drive], id, place.folder) {
      is_verified(@drives[place.drive], clip, place.folder)
    }
  }

  // It says nothing about any other clip, folder or drive.
  claim every clip: Clip {
    every folder: Text {
      if clip.id != id or folder != place.folder {
        is_verified(@drives[place.drive], clip, folder)
          == is_verified((old @drives)[place.drive], clip, folder)
      }
    }
  }

  claim every other in 0..@drives.size {
    other == place.drive or identical(@drives[other], (old @drives)[other])
  }

  claim every drive: Size { @has_lost(drive) == (old self).has_lost(drive) }

  // A failure or a mismatch stands until the copy is written again, and no pass counts until then.
  claim every clip: Clip {
    every at: Place {
      @has_failed(clip, at)
        == if clip.id != id or at != place {
          (old self).has_failed(clip, at)
        } else {
          match report {
            :copied => false
            :failed => true
            :checked(found) => found != clip.content or (old self).has_failed(clip, at)
          }
        }
    }
  }

  claim every clip: Clip {
    every at: Place {
      @counts(clip, at)
        == if clip.id != id or at != place {
          (old self).counts(clip, at)
        } else {
          report == :checked(clip.content)
            and not (old self).has_failed(clip, at)
            and not @has_lost(at.drive)
        }
    }
  }

  edit drive = @drives[place.drive]
  next = evidence_after(drive.evidence(id, place.folder) else :unchecked, report, drive.is_lost)
  drive.copies.get_or_insert(id, Map())[place.folder] = next
}

// A copy that has failed, or has read differently in two checks, has to be written again. So the
// order of the checks doesn't matter, and a lucky pass can't hide a failure.
fn evidence_after(known: Evidence, report: Report, is_drive_lost: Bool) -> Evidence {
  match report {
    :copied => :unchecked
    :failed => :failed
    :checked(found) => match known {
      :failed => :failed
      :checked(earlier, _) if earlier != found => :failed
      :checked(_, _) | :unchecked => :checked(found, not is_drive_lost)
    }
  }
}

// Nobody knows what happens to a drive while it's missing, so its checks never count again.
pub fn Ledger.lose(edit self, drive: Size) {
  require drive < @drives.size
  claim @required == old @required and @drives.size == (old @drives).size
  claim every clip: Clip { not holds(@drives[drive], clip) }
  claim every other in 0..@drives.size {
    other == drive or identical(@drives[other], (old @drives)[other])
  }

  claim every each: Size {
    @has_lost(each) == (each == drive or (old self).has_lost(each))
  }

  claim every clip: Clip {
    every at: Place {
      @counts(clip, at) == (at.drive != drive and (old self).counts(clip, at))
        and @has_failed(clip, at) == (old self).has_failed(clip, at)
    }
  }

  edit lost = @drives[drive]
  var copies = replace(edit lost.copies, Map())
  for _, edit folders in copies { expire_checks(edit folders) }
  lost = Drive { is_lost: true, copies }
}

spec fn expired(evidence: Evidence?) -> Evidence? {
  if evidence is some(:checked(found, _)) { some(:checked(found, false)) } else { evidence }
}

fn expire_checks(edit folders: Map<Text, Evidence>) {
  claim every _, evidence in folders { evidence is not :checked(_, true) }

  claim every folder: Text { folders.get(folder) == expired((old folders).get(folder)) }

  for _, edit evidence in folders {
    if evidence is :checked(found, _) { evidence = :checked(found, false) }
  }
}

pub fn Ledger.find(edit self, drive: Size) {
  require drive < @drives.size
  claim @required == old @required and @drives.size == (old @drives).size

  // Finding a drive makes no copy count, on it or on any other.
  claim every each in 0..@drives.size {
    every clip: Clip {
      every folder: Text {
        is_verified(@drives[each], clip, folder) == is_verified((old @drives)[each], clip, folder)
      }
    }
  }

  claim every each: Size {
    @has_lost(each) == (each != drive and (old self).has_lost(each))
  }

  claim every clip: Clip {
    every at: Place {
      @counts(clip, at) == (old self).counts(clip, at)
        and @has_failed(clip, at) == (old self).has_failed(clip, at)
    }
  }

  @drives[drive].is_lost = false
}
