// What a history of events says about each copy and card. Only claims use this, and it shares no
// code with the ledger. Finding a folder's drive has its own claims.
import ./events { Event }
import ./ledger { Clip, Ledger }
import ./production { Place, Production }

// One clip in one folder, under a production's list of drives.
pub spec data Subject { production: Production, clip: Clip, place: Place }

spec fn Subject.is_named(self, id: Str, folder: Str) -> Bool {
  id == @clip.id and @production.locate(folder) == @place
}

pub spec fn Subject.is_written_by(self, event: Event) -> Bool {
  event is :copied(file) and @is_named(file.clip, file.folder)
}

// A check found the clip's own identity, size and fingerprint in this folder.
pub spec fn Subject.is_passed_by(self, event: Event) -> Bool {
  event is :checked(file)
    and @is_named(file.clip, file.folder)
    and file.size == @clip.content.size
    and file.fingerprint == @clip.content.fingerprint
}

pub spec fn Subject.is_failed_by(self, event: Event) -> Bool {
  match event {
    :failed(file) => @is_named(file.clip, file.folder)
    :checked(file) => @is_named(file.clip, file.folder) and not @is_passed_by(event)
    else => false
  }
}

pub spec fn Subject.is_undone_by(self, event: Event) -> Bool {
  @is_written_by(event)
    or @is_failed_by(event)
    or (event is :lost(named) and @production.find_drive(named.drive) == @place.drive)
}

// Whether the drive has been lost, and not found since.
pub spec fn is_lost(production: Production, drive: Size, history: [Event]) -> Bool {
  last = history.last() else return false
  if last is :lost(named) and production.find_drive(named.drive) == drive { return true }
  if last is :found(named) and production.find_drive(named.drive) == drive { return false }
  is_lost(production, drive, history[..history.size - 1])
}

// Whether the copy has failed a check since it was last written.
pub spec fn Subject.has_failed(self, history: [Event]) -> Bool {
  last = history.last() else return false
  @is_failed_by(last) or (not @is_written_by(last) and @has_failed(history[..history.size - 1]))
}

pub spec fn Subject.counts(self, history: [Event]) -> Bool {
  last = history.last() else return false
  before = history[..history.size - 1]
  if @is_passed_by(last) {
    return not @has_failed(before) and not is_lost(@production, @place.drive, before)
  }

  not @is_undone_by(last) and @counts(before)
}

// Whether `now` is the ledger `was`, with this one event recorded in it.
pub spec fn is_step(was: Ledger, now: Ledger, production: Production, event: Event) -> Bool {
  (every drive: Size {
    now.has_lost(drive) == match event {
      :lost(named) => was.has_lost(drive) or production.find_drive(named.drive) == drive
      :found(named) => was.has_lost(drive) and production.find_drive(named.drive) != drive
      else => was.has_lost(drive)
    }
  })
    and every clip: Clip {
      every place: Place {
        subject = Subject { production, clip, place }
        now.has_failed(clip, place)
            == (subject.is_failed_by(event)
              or (was.has_failed(clip, place) and not subject.is_written_by(event)))
          and now.counts(clip, place)
            == if subject.is_passed_by(event) {
              not was.has_failed(clip, place) and not was.has_lost(place.drive)
            } else {
              was.counts(clip, place) and not subject.is_undone_by(event)
            }
      }
    }
}

pub proof fn step_is_recorded(
  was: Ledger,
  now: Ledger,
  production: Production,
  history: [Event],
  event: Event,
) {
  require is_recorded_in(was, production, history), is_step(was, now, production, event)
  claim is_recorded_in(now, production, history + [event])
}

pub spec fn is_recorded_in(ledger: Ledger, production: Production, history: [Event]) -> Bool {
  opaque

  (every drive: Size {
    ledger.has_lost(drive) == is_lost(production, drive, history)
  })
    and every clip: Clip {
      every place: Place {
        subject = Subject { production, clip, place }
        ledger.counts(clip, place) == subject.counts(history)
          and ledger.has_failed(clip, place) == subject.has_failed(history)
      }
    }
}

// Rule 1: every clip has a copy that counts on the required number of different drives.
pub spec fn is_backed_up(production: Production, clips: [Clip], history: [Event]) -> Bool {
  every clip in clips {
    range_list(0, production.drives.size)
        .count(drive => is_on_drive(production, clip, drive, history))
      >= production.copies
  }
}

pub spec fn is_on_drive(production: Production, clip: Clip, drive: Int, history: [Event]) -> Bool {
  any place: Place {
    place.drive == drive and Subject { production, clip, place }.counts(history)
  }
}

pub proof fn ledger_clears_what_is_backed_up(
  ledger: Ledger,
  production: Production,
  clips: [Clip],
  history: [Event],
) {
  require is_recorded_in(ledger, production, history)
  require ledger.required == production.copies, ledger.drive_count() == production.drives.size
  claim ledger.has_required_copies(clips) == is_backed_up(production, clips, history)

  prove every clip in clips {
    ledger.copy_count(clip) == range_list(0, production.drives.size)
      .count(drive => is_on_drive(production, clip, drive, history))
  } by {
    prove every drive in 0..production.drives.size {
      ledger.has_copy(clip, drive) == is_on_drive(production, clip, drive, history)
    }

    ledger.counts_drives(clip)
  }
}

// A copy only counts if it has passed a check, and no failure, mismatch, overwrite or loss of its
// drive has come since.
pub proof fn only_a_pass_that_stands_counts(subject: Subject, history: [Event]) {
  claim if subject.counts(history) {
    any pass in 0..history.size {
      subject.is_passed_by(history[pass])
        and every later in pass + 1..history.size { not subject.is_undone_by(history[later]) }
    }
  }

  if history.size > 0 {
    only_a_pass_that_stands_counts(subject, history[..history.size - 1])
  }
}

pub spec fn lists(event: Event, label: Str, clip: Clip) -> Bool {
  event is :card(inventory) and inventory.card == label and any listed in inventory.clips {
    listed.clip == clip.id
      and listed.name == clip.name
      and listed.size == clip.content.size
      and listed.fingerprint == clip.content.fingerprint
  }
}

pub spec fn wipes(event: Event, label: Str) -> Bool {
  event is :wiped(named) and named.card == label
}

// Rule 4: a clip is on a card from any inventory that lists it until the card's next wipe.
pub spec fn is_on_card(label: Str, clip: Clip, history: [Event]) -> Bool {
  last = history.last() else return false
  lists(last, label, clip)
    or (not wipes(last, label) and is_on_card(label, clip, history[..history.size - 1]))
}

pub spec fn was_ever_listed(label: Str, clip: Clip, history: [Event]) -> Bool {
  last = history.last() else return false
  lists(last, label, clip) or was_ever_listed(label, clip, history[..history.size - 1])
}

// Whether this line names a folder or a drive that the production doesn't have.
pub spec fn is_misplaced(production: Production, event: Event) -> Bool {
  match event {
    :copied(file) | :failed(file) => production.locate(file.folder) is none
    :checked(file) => production.locate(file.folder) is none
    :lost(named) | :found(named) => production.find_drive(named.drive) is none
    else => false
  }
}
