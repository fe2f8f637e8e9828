// What manifests have said of each file, which holds for every clip whose copy is that file.
//
// Hundreds of cards may have been written to one file, so a report isn't passed on to each of their
// copies. Reports are numbered, and a copy catches up on the later ones whenever it's looked at.
part of ledger

// The numbers of the reports that still matter, or 0.
data Trail {
  written: Size = 0,
  spoiled: Size = 0,  // since that write, the last failure, or check that a later one contradicts
  checked: (Size, Content)? = none,  // since that write, the last check
}

type Files { paths: Paths, trails: Map<Text, Trail> = Map(), reports: Size = 0 }
  claim every _, trail in @trails {
    trail.written <= @reports
      and trail.spoiled <= @reports
      and (trail.checked?.0 else 0) <= @reports
  }

fn Files.add(edit self, file: Str, report: Report) {
  claim identical(@paths, old @paths) and @reports == old @reports + 1

  // It's just as if each copy had been told at once.
  claim every own: Text? {
    every record: Record {
      known = (old self).catch_up(own, record)
      record.heard > old @reports
        or @catch_up(own, record) == if own == file { overheard(known, report) } else { known }
    }
  }

  @reports += 1
  edit trail = @trails.get_or_insert(file, Trail {})
  match report {
    :copied => trail = Trail { written: @reports }
    :failed => trail.spoiled = @reports
    :checked(found) => {
      if trail.checked is some((number, earlier)) and earlier != found {
        trail.spoiled = max(trail.spoiled, number)
      }

      trail.checked = (@reports, found)
    }
  }
}

fn Files.evidence(self, id: Str, folder: Str, record: Record) -> Evidence {
  @catch_up(@paths.file_of(id, folder), record)
}

// Returns all that's known of the copy that has this record. It has a file if its clip was
// imported.
fn Files.catch_up(self, file: Text?, record: Record) -> Evidence {
  claim if result is :checked(_, true) { result == record.evidence }

  trail = @trails.get(file else return record.evidence) else return record.evidence
  if trail.spoiled > record.heard { return :failed }
  known: Evidence = if trail.written > record.heard { :unchecked } else { record.evidence }
  if trail.checked is some((number, found)) and number > record.heard {
    return overheard(known, :checked(found))
  }

  known
}

// A check that doesn't name the clip, or is outdated, can spoil its copy, and can't make it count.
fn overheard(known: Evidence, report: Report) -> Evidence {
  evidence_after(known, report, can_count: known is :checked(_, true))
}
