// What is known about each copy on each drive, and the rule that clears a card.
part ledger_endings, ledger_files

import ./clip_paths { Paths }
import ./production { CopyCount, Holding, Name, Place }

pub data Content { size: Size, fingerprint: Name }

// `id` is the identity that the camera gave the clip. `name` is only for people to read.
pub data Clip { id: Name, name: Name, content: Content }

// What a line says about the copy of a clip in one folder.
pub type Report = copied | checked(Content) | failed

// Whether a report comes from a job's own log, or from an imported manifest.
pub type Reporter = job | manifest

// What has been learned about a copy since it was last written. A check isn't current if its drive
// was missing then, or has been since.
type Evidence = unchecked | checked(Content, is_current: Bool) | failed

data Record {
  evidence: Evidence = :unchecked,
  heard: Size = 0,  // the number of the last report of a file that `evidence` takes into account
  is_gone: Bool = false,  // whether a drive that used to have this folder has been lost since
}

// How far a clip's copy has come, from worst to best.
pub type Stage = missing | bad | unchecked | verified

// `copies` is keyed by a clip's id, and then by folder.
type Drive { is_lost: Bool = false, copies: Map<Text, Map<Text, Record>> = Map() }
  // A lost drive has no current checks, so finding it again can't bring any back.
  claim if @is_lost {
    every _, folders in @copies {
      every _, record in folders { record.evidence is not :checked(_, true) }
    }
  }

// There's one entry in `drives` for each physical drive, in the production's order.
pub type Ledger {
  pub readonly required: CopyCount,
  drives: List<Drive>,
  files: Files,
  endings: List<Ending> = [],
}
  claim every drive in @drives {
    every id: Text {
      every folder: Text { drive.record_of(id, folder).heard <= @files.reports }
    }
  }

spec fn Drive.lookup(self, id: Str, folder: Str) -> Record? { (try @copies.get(id)).get(folder) }

spec fn Drive.record_of(self, id: Str, folder: Str) -> Record { @lookup(id, folder) else Record {} }

// Whether the copy in this folder counts: a check that's still current found the clip's own
// identity, size and fingerprint there, and the drive isn't lost.
spec fn is_verified(files: Files, drive: Drive, clip: Clip, folder: Text) -> Bool {
  not drive.is_lost
    and drive.copies.get(clip.id) is some(folders)
    and folders.get(folder) is some(record)
    and files.catch_up(files.paths.file_of(clip.id, folder), record) is :checked(found, true)
    and found.size == clip.content.size
    and found.fingerprint == clip.content.fingerprint
}

spec fn holds(files: Files, drive: Drive, clip: Clip) -> Bool {
  opaque

  drive.copies.get(clip.id) is some(folders)
    and any folder, _ in folders { is_verified(files, drive, clip, folder) }
}

// Whether this copy has failed a check, or was found to be something else, since it was written.
spec fn has_failed(files: Files, drive: Drive, clip: Clip, folder: Text) -> Bool {
  match files.catch_up(files.paths.file_of(clip.id, folder), drive.record_of(clip.id, folder)) {
    :failed => true
    :checked(found, _) => found != clip.content
    :unchecked => false
  }
}

pub spec fn Ledger.paths(self) -> Paths { @files.paths }

pub spec fn Ledger.counts(self, clip: Clip, place: Place) -> Bool {
  opaque

  place.drive < @drives.size and is_verified(@files, @drives[place.drive], clip, place.folder)
}

pub spec fn Ledger.has_failed(self, clip: Clip, place: Place) -> Bool {
  opaque

  place.drive < @drives.size and has_failed(@files, @drives[place.drive], clip, place.folder)
}

pub spec fn Ledger.has_lost(self, drive: Size) -> Bool {
  drive < @drives.size and @drives[drive].is_lost
}

pub spec fn Ledger.has_copy(self, clip: Clip, drive: Int) -> Bool {
  opaque

  any place: Place { place.drive == drive and @counts(clip, place) }
}

pub spec fn Ledger.copy_count(self, clip: Clip) -> Int {
  @drives.count(drive => holds(@files, drive, clip))
}

pub proof fn Ledger.counts_drives(self, clip: Clip) {
  claim @copy_count(clip) == range_list(0, @drives.size).count(drive => @has_copy(clip, drive))

  prove every drive in 0..@drives.size {
    holds(@files, @drives[drive], clip) == @has_copy(clip, drive)
  } by {
    prove every folder: Text {
      is_verified(@files, @drives[drive], clip, folder) == @counts(clip, Place { drive, folder })
    }
  }
}

pub spec fn Ledger.has_required_copies(self, clips: [Clip]) -> Bool {
  every clip in clips {
    @drives.count(drive => holds(@files, drive, clip)) >= @required
  }
}

pub fn Ledger.new(
  required: CopyCount,
  drive_count: Size,
  take paths: Paths = Paths.new(),
) -> Ledger {
  claim identical(result.paths(), paths) and result.endings.is_empty()
  claim result.required == required and result.drives.size == drive_count
  claim every clip: Clip {
    every place: Place {
      not result.counts(clip, place)
        and not result.has_failed(clip, place)
        and every at: Moment { not result.supersedes(clip, place, at) }
    }
  }

  claim every drive: Size { not result.has_lost(drive) }

  Ledger { required, drives: List.filled(drive_count, Drive {}), files: Files { paths } }
}

pub fn Ledger.drive_count(self) -> Size { @drives.size }

pub fn Ledger.is_lost(self, drive: Size) -> Bool { @drives[drive].is_lost }

pub fn Ledger.is_cleared(self, clips: [Clip]) -> Bool {
  claim result == (clips.size > 0 and @has_required_copies(clips))

  // Where two copies are required, no one drive's death can take a cleared clip with it.
  claim if result and @required >= 2 {
    every clip in clips {
      every dead in 0..@drives.size {
        any other in 0..@drives.size { other != dead and holds(@files, @drives[other], clip) }
      }
    }
  }

  not clips.is_empty() and clips.all(clip => @verified_copies(clip) >= @required)
}

// Copies that share a drive count as one.
pub fn Ledger.verified_copies(self, clip: Clip) -> Int {
  claim result == @drives.count(drive => holds(@files, drive, clip))

  @drives.count(drive => drive.has_verified(@files, clip))
}

// Lists the drives on which the clip has a copy that counts, in the production's order.
pub fn Ledger.drives_holding(self, clip: Clip) -> List<Size> {
  claim every drive: Size { result.has(drive) == @has_copy(clip, drive) }
  claim every later in 1..result.size { result[later - 1] < result[later] }

  var holders = List<Size>()
  for position, drive in @drives {
    invariant every earlier: Size {
      holders.has(earlier) == (earlier < position and @has_copy(clip, earlier))
    }

    prove every folder: Text {
      is_verified(@files, drive, clip, folder) == @counts(clip, Place { drive: position, folder })
    }

    if drive.has_verified(@files, clip) { holders.push(position) }
  }

  holders
}

fn Drive.has_verified(self, files: Files, clip: Clip) -> Bool {
  claim result == holds(files, self, clip)

  folders = @copies.get(clip.id) else return false

  // The first test is much quicker, and later news of a file never makes a copy count.
  folders.any((folder, record) => {
    record.evidence.stage(clip.content) is :verified
      and files.evidence(clip.id, folder, record).stage(clip.content) is :verified
  })
}

pub fn Ledger.stage(self, clip: Clip, place: Place) -> Stage {
  evidence = @evidence(clip.id, place) else return :missing
  evidence.stage(clip.content)
}

// Returns the stage of the clip's best copy on the drive.
pub fn Ledger.stage_on_drive(self, clip: Clip, drive: Size) -> Stage {
  folders = @drives[drive].copies.get(clip.id) else return :missing
  stages = folders.map((folder, record) => {
    if record.is_gone { return Stage.missing }
    @files.evidence(clip.id, folder, record).stage(clip.content)
  })

  stages.max_by(stage => Int(stage)) else :missing
}

// Returns what the checks have found in this copy since it was written, if they agree.
pub fn Ledger.content_found(self, id: Str, place: Place) -> Content? {
  if @evidence(id, place) is some(:checked(found, _)) { found } else { none }
}

// Returns none if no line has named this copy, or it went with a lost drive.
fn Ledger.evidence(self, id: Str, place: Place) -> Evidence? {
  folders = try @drives[place.drive].copies.get(id)
  record = try folders.get(place.folder)
  if record.is_gone { none } else { @files.evidence(id, place.folder, record) }
}

fn Evidence.stage(self, expected: Content) -> Stage {
  match self {
    :unchecked => :unchecked
    :checked(found, _) if found != expected => :bad
    :checked(_, is_current) => if is_current { :verified } else { :unchecked }
    :failed => :bad
  }
}

// Lists the folders of this drive in which anything has been recorded about the clip.
pub fn Ledger.folders_on_drive(self, id: Str, drive: Size) -> List<Text> {
  folders = @drives[drive].copies.get(id) else return []
  folders.keys()
}

// Records a report that names this clip and place.
pub fn Ledger.record(
  edit self,
  id: Str,
  place: Place,
  report: Report,
  date: Moment,
  reporter: Reporter,
) {
  require place.drive < @drives.size
  claim @required == old @required and @drives.size == (old @drives).size
  claim identical(@files, old @files) and identical(@endings, old @endings)

  // This copy counts afterward only if the report is a check that found exactly this clip. So it
  // doesn't after a failure, a mismatch or a write.
  claim every clip: Clip {
    if clip.id == id and @counts(clip, place) {
      report is :checked(found) and found == clip.content
    }
  }

  claim every other in 0..@drives.size {
    other == place.drive or identical(@drives[other], (old @drives)[other])
  }

  claim every drive: Size { @has_lost(drive) == (old self).has_lost(drive) }

  // A failure or a mismatch stands until the copy is written again, and no pass counts until then.
  claim every clip: Clip {
    every at: Place {
      @has_failed(clip, at)
        == if clip.id != id or at != place {
          (old self).has_failed(clip, at)
        } else {
          match report {
            :copied => false
            :failed => true
            :checked(found) => found != clip.content or (old self).has_failed(clip, at)
          }
        }
    }
  }

  // A good check of a sound copy counts, unless it's too old. No other copy is affected.
  claim every clip: Clip {
    every at: Place {
      is_outdated = (old self).is_outdated(place, date)
      is_superseded = reporter is :job and (old self).supersedes(clip, place, date)
      @counts(clip, at)
        == if clip.id != id or at != place {
          (old self).counts(clip, at)
        } else if is_outdated or is_superseded {
          report == :checked(clip.content) and (old self).counts(clip, at)
        } else {
          report == :checked(clip.content)
            and not (old self).has_failed(clip, at)
            and not @has_lost(at.drive)
        }
    }
  }

  is_too_old = @is_too_old(id, place, report, date, reporter)
  edit drive = @drives[place.drive]
  is_present = not drive.is_lost
  edit record = drive.copies.get_or_insert(id, Map()).get_or_insert(place.folder, Record {})
  known = @files.evidence(id, place.folder, record)
  next = if is_too_old {
    overheard(known, report)
  } else {
    evidence_after(known, report, is_present)
  }

  record = Record { evidence: next, heard: @files.reports }
}

// Whether a check with this date can't make its copy count, wherever its log puts it. Either it's
// outdated, by the loss of a drive that used to have its folder, or a later manifest supersedes it.
// Only a job's can be superseded, since an import's log is in order of time.
fn Ledger.is_too_old(
  self,
  id: Str,
  place: Place,
  report: Report,
  date: Moment,
  reporter: Reporter,
) -> Bool {
  @is_outdated(place, date)
    or (reporter is :job
      and @files.contradicts(@files.paths.file_of(id, place.folder), report, date))
}

// Records what a manifest says of a file, for every clip whose copy that is.
pub fn Ledger.record_for_file(edit self, file: Str, report: Report, date: Moment) {
  claim @required == old @required and identical(@drives, old @drives)
  claim identical(@paths(), (old self).paths()) and identical(@endings, old @endings)

  // It makes no copy count, and otherwise does just what it would under each clip's own name.
  claim every clip: Clip {
    every at: Place {
      had_failed = (old self).has_failed(clip, at)
      if at.drive < @drives.size and @paths().is_copy_in(file, clip.id, at.folder) {
        @counts(clip, at) == ((old self).counts(clip, at) and report == :checked(clip.content))
          and @has_failed(clip, at) == match report {
            :copied => false
            :failed => true
            :checked(found) => found != clip.content or had_failed
          }
      } else {
        @counts(clip, at) == (old self).counts(clip, at) and @has_failed(clip, at) == had_failed
      }
    }
  }

  claim every clip: Clip {
    every at: Place {
      every checked: Moment {
        @supersedes(clip, at, checked)
          == ((old self).supersedes(clip, at, checked)
            or (at.drive < @drives.size
              and @paths().is_copy_in(file, clip.id, at.folder)
              and report != :checked(clip.content)
              and checked < date))
      }
    }
  }

  @files.add(file, report, date)
}

// Whether a manifest says that this copy's file was written, or wasn't this clip, after that date.
pub spec fn Ledger.supersedes(self, clip: Clip, place: Place, at: Moment) -> Bool {
  opaque

  place.drive < @drives.size
    and @files.contradicts(@files.paths.file_of(clip.id, place.folder), :checked(clip.content), at)
}

// A copy that has failed, or has read differently in two checks, has to be written again. So the
// order of the checks doesn't matter, and a lucky pass can't hide a failure.
fn evidence_after(known: Evidence, report: Report, can_count: Bool) -> Evidence {
  match report {
    :copied => :unchecked
    :failed => :failed
    :checked(found) => match known {
      :failed => :failed
      :checked(earlier, _) if earlier != found => :failed
      :checked(_, _) | :unchecked => :checked(found, can_count)
    }
  }
}

// Nobody knows what happens to a drive while it's missing, so its checks never count again.
pub fn Ledger.mark_lost(edit self, drive: Size) {
  require drive < @drives.size
  claim @required == old @required and @drives.size == (old @drives).size
  claim identical(@files, old @files) and identical(@endings, old @endings)
  claim every clip: Clip { not holds(@files, @drives[drive], clip) }
  claim every other in 0..@drives.size {
    other == drive or identical(@drives[other], (old @drives)[other])
  }

  claim every each: Size {
    @has_lost(each) == (each == drive or (old self).has_lost(each))
  }

  claim every clip: Clip {
    every at: Place {
      @counts(clip, at) == (at.drive != drive and (old self).counts(clip, at))
        and @has_failed(clip, at) == (old self).has_failed(clip, at)
    }
  }

  edit lost = @drives[drive]
  var copies = replace(edit lost.copies, Map())
  for _, edit folders in copies { expire_checks(edit folders) }
  lost = Drive { is_lost: true, copies }
}

spec fn expired(record: Record?) -> Record? {
  if record is some(was) and was.evidence is :checked(found, _) {
    some(Record { ..was, evidence: :checked(found, false) })
  } else {
    record
  }
}

// The check no longer counts, but what it found still has to agree with the next one.
fn Record.expire_check(edit self) {
  if @evidence is :checked(found, _) { @evidence = :checked(found, false) }
}

fn expire_checks(edit folders: Map<Text, Record>) {
  claim every _, record in folders { record.evidence is not :checked(_, true) }

  claim every folder: Text { folders.get(folder) == expired((old folders).get(folder)) }

  for _, edit record in folders { record.expire_check() }
}

pub fn Ledger.mark_found(edit self, drive: Size) {
  require drive < @drives.size
  claim @required == old @required and @drives.size == (old @drives).size
  claim identical(@files, old @files) and identical(@endings, old @endings)

  claim every each: Size {
    @has_lost(each) == (each != drive and (old self).has_lost(each))
  }

  // Finding a drive makes no copy count, on it or on any other.
  claim every clip: Clip {
    every at: Place {
      @counts(clip, at) == (old self).counts(clip, at)
        and @has_failed(clip, at) == (old self).has_failed(clip, at)
    }
  }

  @drives[drive].is_lost = false
}
