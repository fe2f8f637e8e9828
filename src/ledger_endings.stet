// What a loss does to the folders that its drive used to have, and that are now on other drives.
part of ledger

// `drive` is the lost drive's position, if it's still listed.
pub data Ending { drive: Size?, holdings: List<Holding>, at: Moment }

pub fn Ending.covers(self, drive: Size, folder: Str) -> Bool {
  drive != @drive and @holdings.any(holding => holding.covers(folder))
}

// Whether a check with this date may have been of a drive that's lost, and not of the one there
// now.
pub fn Ledger.is_outdated(self, place: Place, at: Moment) -> Bool {
  @endings.any(ending => at <= ending.at and ending.covers(place.drive, place.folder))
}

pub fn Ledger.end_copies(edit self, take ending: Ending) {
  claim @required == old @required and @drives.size == (old @drives).size
  claim identical(@files, old @files) and @endings == old @endings + [ending]
  claim every drive: Size { @has_lost(drive) == (old self).has_lost(drive) }
  claim every clip: Clip {
    every at: Place {
      @counts(clip, at) == ((old self).counts(clip, at) and not ending.covers(at.drive, at.folder))
        and @has_failed(clip, at) == (old self).has_failed(clip, at)
    }
  }

  for position, edit drive in @drives { drive.end_copies(position, ending) }
  @endings.push(ending)
}

spec fn ended(record: Record?, is_covered: Bool) -> Record? {
  if is_covered and expired(record) is some(was) {
    some(Record { ..was, is_gone: true })
  } else {
    record
  }
}

fn Drive.end_copies(edit self, position: Size, ending: Ending) {
  claim @is_lost == old @is_lost
  claim every id: Text {
    every folder: Text {
      @lookup(id, folder) == ended((old self).lookup(id, folder), ending.covers(position, folder))
    }
  }

  var copies = replace(edit @copies, Map())
  for _, edit folders in copies { end_in_folders(edit folders, position, ending) }
  @copies = copies
}

fn end_in_folders(edit folders: Map<Text, Record>, position: Size, ending: Ending) {
  claim every folder: Text {
    folders.get(folder) == ended((old folders).get(folder), ending.covers(position, folder))
  }

  for folder, edit record in folders {
    if not ending.covers(position, folder) { continue }
    record.is_gone = true
    record.expire_check()
  }
}
