// What a history of events says about each copy and card. Only claims use this, and it shares no
// code with the ledger. Finding a folder's drive has its own claims, and finding a copy's file is
// only tested.
import ./clip_paths { Paths }
import ./events { Check, Event }
import ./ledger { Clip, Ledger }
import ./logs { Entry }
import ./production { Holding, Place, Production }

// What the lines are read against: the list of drives, the other folders that boards have seen on
// each, and the imported clips' paths.
pub spec data Site { production: Production, former: List<Holding>, paths: Paths }

// Whether this is the loss of a drive that used to have the folder.
spec fn Site.is_former_loss(self, entry: Entry, place: Place) -> Bool {
  entry.event is :lost(named)
    and @production.find_drive(named.drive) != place.drive
    and any holding in @former {
      holding.drive == named.drive and holding.covers(place.folder)
    }
}

// Whether a check with this date isn't after every such loss.
spec fn Site.is_outdated(self, place: Place, at: Moment, history: [Entry]) -> Bool {
  last = history.last() else return false
  (@is_former_loss(last, place) and at <= last.at)
    or @is_outdated(place, at, history[..history.size - 1])
}

// One clip in one folder.
pub spec data Subject { site: Site, clip: Clip, place: Place }

spec fn Subject.is_named(self, id: Str, folder: Str) -> Bool {
  id == @clip.id and @site.production.locate(folder) == @place
}

// Whether this is a manifest's line about the copy's file, under any label or folder.
spec fn Subject.is_file_of(self, entry: Entry) -> Bool {
  @place.drive < @site.production.drives.size
    and entry.file is some(file)
    and @site.paths.is_copy_in(file, @clip.id, @place.folder)
}

pub spec fn Subject.is_written_by(self, entry: Entry) -> Bool {
  entry.event is :copied(file) and (@is_named(file.clip, file.folder) or @is_file_of(entry))
}

spec fn Subject.matches(self, check: Check) -> Bool {
  check.size == @clip.content.size and check.fingerprint == @clip.content.fingerprint
}

// A check found the clip's own identity, size and fingerprint in this folder.
pub spec fn Subject.is_passed_by(self, entry: Entry) -> Bool {
  entry.event is :checked(file) and @is_named(file.clip, file.folder) and @matches(file)
}

pub spec fn Subject.is_failed_by(self, entry: Entry) -> Bool {
  match entry.event {
    :failed(file) => @is_named(file.clip, file.folder) or @is_file_of(entry)
    :checked(file) =>
      (@is_named(file.clip, file.folder) or @is_file_of(entry)) and not @matches(file)
    else => false
  }
}

pub spec fn Subject.is_undone_by(self, entry: Entry) -> Bool {
  @is_written_by(entry)
    or @is_failed_by(entry)
    or (entry.event is :lost(named) and @site.production.find_drive(named.drive) == @place.drive)
    or @site.is_former_loss(entry, @place)
}

// Whether the drive has been lost, and not found since.
pub spec fn is_lost(production: Production, drive: Size, history: [Entry]) -> Bool {
  last = history.last() else return false
  if last.event is :lost(named) and production.find_drive(named.drive) == drive { return true }
  if last.event is :found(named) and production.find_drive(named.drive) == drive { return false }
  is_lost(production, drive, history[..history.size - 1])
}

// Whether the copy has failed a check since it was last written.
pub spec fn Subject.has_failed(self, history: [Entry]) -> Bool {
  last = history.last() else return false
  @is_failed_by(last) or (not @is_written_by(last) and @has_failed(history[..history.size - 1]))
}

spec fn Subject.is_changed_by_manifest(self, entry: Entry) -> Bool {
  @is_file_of(entry) and (@is_written_by(entry) or @is_failed_by(entry))
}

// Whether a manifest wrote the copy's file, or found it bad, after this date.
spec fn Subject.is_superseded(self, at: Moment, history: [Entry]) -> Bool {
  last = history.last() else return false
  (@is_changed_by_manifest(last) and at < last.at)
    or @is_superseded(at, history[..history.size - 1])
}

pub spec fn Subject.counts(self, history: [Entry]) -> Bool {
  last = history.last() else return false
  before = history[..history.size - 1]
  if @is_passed_by(last)
      and not @site.is_outdated(@place, last.at, before)
      and not (last.file is none and @is_superseded(last.at, before)) {
    return not @has_failed(before) and not is_lost(@site.production, @place.drive, before)
  }

  not @is_undone_by(last) and @counts(before)
}

// Whether `now` is the ledger `was`, with this one event recorded in it.
pub spec fn is_step(was: Ledger, now: Ledger, site: Site, entry: Entry) -> Bool {
  opaque

  (every drive: Size {
    now.has_lost(drive) == match entry.event {
      :lost(named) => was.has_lost(drive) or site.production.find_drive(named.drive) == drive
      :found(named) => was.has_lost(drive) and site.production.find_drive(named.drive) != drive
      else => was.has_lost(drive)
    }
  })
    and (every place: Place {
      every at: Moment {
        now.is_outdated(place, at)
          == (was.is_outdated(place, at) or (site.is_former_loss(entry, place) and at <= entry.at))
      }
    })
    and every clip: Clip {
      every place: Place {
        subject = Subject { site, clip, place }
        now.has_failed(clip, place)
            == (subject.is_failed_by(entry)
              or (was.has_failed(clip, place) and not subject.is_written_by(entry)))
          and (every at: Moment {
            now.supersedes(clip, place, at)
              == (was.supersedes(clip, place, at)
                or (subject.is_changed_by_manifest(entry) and at < entry.at))
          })
          and now.counts(clip, place)
            == if subject.is_passed_by(entry)
                and not was.is_outdated(place, entry.at)
                and not (entry.file is none and was.supersedes(clip, place, entry.at)) {
                  not was.has_failed(clip, place) and not was.has_lost(place.drive)
                } else {
                  was.counts(clip, place) and not subject.is_undone_by(entry)
                }
      }
    }
}

pub proof fn step_is_recorded(
  was: Ledger,
  now: Ledger,
  site: Site,
  history: [Entry],
  entry: Entry,
) {
  require is_recorded_in(was, site, history), is_step(was, now, site, entry)
  claim is_recorded_in(now, site, history + [entry])
}

pub spec fn is_recorded_in(ledger: Ledger, site: Site, history: [Entry]) -> Bool {
  opaque

  (every drive: Size {
    ledger.has_lost(drive) == is_lost(site.production, drive, history)
  })
    and (every place: Place {
      every at: Moment {
        ledger.is_outdated(place, at) == site.is_outdated(place, at, history)
      }
    })
    and every clip: Clip {
      every place: Place {
        subject = Subject { site, clip, place }
        ledger.counts(clip, place) == subject.counts(history)
          and ledger.has_failed(clip, place) == subject.has_failed(history)
          and every at: Moment {
            ledger.supersedes(clip, place, at) == subject.is_superseded(at, history)
          }
      }
    }
}

// Rule 1: every clip has a copy that counts on the required number of different drives.
pub spec fn is_backed_up(site: Site, clips: [Clip], history: [Entry]) -> Bool {
  every clip in clips {
    range_list(0, site.production.drives.size)
        .count(drive => is_on_drive(site, clip, drive, history))
      >= site.production.copies
  }
}

pub spec fn is_on_drive(site: Site, clip: Clip, drive: Int, history: [Entry]) -> Bool {
  any place: Place {
    place.drive == drive and Subject { site, clip, place }.counts(history)
  }
}

pub proof fn ledger_clears_what_is_backed_up(
  ledger: Ledger,
  site: Site,
  clips: [Clip],
  history: [Entry],
) {
  require is_recorded_in(ledger, site, history)
  require ledger.required == site.production.copies,
    ledger.drive_count() == site.production.drives.size
  claim ledger.has_required_copies(clips) == is_backed_up(site, clips, history)

  prove every clip in clips {
    ledger.copy_count(clip) == range_list(0, site.production.drives.size)
      .count(drive => is_on_drive(site, clip, drive, history))
  } by {
    prove every drive in 0..site.production.drives.size {
      ledger.has_copy(clip, drive) == is_on_drive(site, clip, drive, history)
    }

    ledger.counts_drives(clip)
  }
}

// A copy only counts if it has passed a check, and no failure, mismatch, overwrite or loss of a
// drive that has had its folder has come since.
pub proof fn only_a_pass_that_stands_counts(subject: Subject, history: [Entry]) {
  claim if subject.counts(history) {
    any pass in 0..history.size {
      subject.is_passed_by(history[pass])
        and every later in pass + 1..history.size { not subject.is_undone_by(history[later]) }
    }
  }

  if history.size > 0 {
    only_a_pass_that_stands_counts(subject, history[..history.size - 1])
  }
}

pub spec fn lists(event: Event, label: Str, clip: Clip) -> Bool {
  event is :card(inventory) and inventory.card == label and any listed in inventory.clips {
    listed.clip == clip.id
      and listed.name == clip.name
      and listed.size == clip.content.size
      and listed.fingerprint == clip.content.fingerprint
  }
}

pub spec fn wipes(event: Event, label: Str) -> Bool {
  event is :wiped(named) and named.card == label
}

// Rule 4: a clip is on a card from any inventory that lists it until the card's next wipe.
pub spec fn is_on_card(label: Str, clip: Clip, history: [Entry]) -> Bool {
  last = history.last() else return false
  lists(last.event, label, clip)
    or (not wipes(last.event, label) and is_on_card(label, clip, history[..history.size - 1]))
}

pub spec fn was_ever_listed(label: Str, clip: Clip, history: [Entry]) -> Bool {
  last = history.last() else return false
  lists(last.event, label, clip) or was_ever_listed(label, clip, history[..history.size - 1])
}

// Whether this line names a folder or a drive that the production doesn't have.
pub spec fn is_misplaced(production: Production, event: Event) -> Bool {
  match event {
    :copied(file) | :failed(file) => production.locate(file.folder) is none
    :checked(file) => production.locate(file.folder) is none
    :lost(named) | :found(named) => production.find_drive(named.drive) is none
    else => false
  }
}
