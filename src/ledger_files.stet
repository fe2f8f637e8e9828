// What manifests have said of each file, which holds for every clip whose copy is that file.
//
// Hundreds of cards may have been written to one file, so a report isn't passed on to each of their
// copies. Reports are numbered, and a copy catches up on the later ones whenever it's looked at.
part of ledger

// The numbers of the reports that still matter, or 0.
data Trail {
  written: Size = 0,
  spoiled: Size = 0,  // since that write, the last failure, or check that a later one contradicts
  checked: (Size, Content)? = none,  // since that write, the last check
}

type Files { paths: Paths, trails: Map<Text, Trail> = Map(), reports: Size = 0 }

fn Files.add(edit self, file: Str, report: Report) {
  claim identical(@paths, old @paths) and @reports == old @reports + 1

  // It's just as if each copy had been told at once.
  claim every id: Text {
    every folder: Text {
      every record: Record {
        known = (old self).evidence(id, folder, record)
        record.heard > old @reports
          or @evidence(id, folder, record)
            == if @paths.file_of(id, folder) == file { overheard(known, report) } else { known }
      }
    }
  }

  @reports += 1
  edit trail = @trails.get_or_insert(file, Trail {})
  match report {
    :copied => trail = Trail { written: @reports }
    :failed => trail.spoiled = @reports
    :checked(found) => {
      if trail.checked is some((number, earlier)) and earlier != found {
        trail.spoiled = max(trail.spoiled, number)
      }

      trail.checked = (@reports, found)
    }
  }
}

// Returns all that's known of the copy that has this record.
fn Files.evidence(self, id: Str, folder: Str, record: Record) -> Evidence {
  if record.heard == @reports { return record.evidence }
  file = @paths.file_of(id, folder) else return record.evidence
  trail = @trails.get(file) else return record.evidence
  if trail.spoiled > record.heard { return :failed }
  known: Evidence = if trail.written > record.heard { :unchecked } else { record.evidence }
  if trail.checked is some((number, found)) and number > record.heard {
    return overheard(known, :checked(found))
  }

  known
}

// A check that doesn't name the clip, or is outdated, can spoil its copy, and can't make it count.
fn overheard(known: Evidence, report: Report) -> Evidence {
  evidence_after(known, report, can_count: known is :checked(_, true))
}
