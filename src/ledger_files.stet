// What manifests have said of each file, which holds for every clip whose copy is that file.
//
// Hundreds of cards may have been written to one file, so a report isn't passed on to each of their
// copies. Reports are numbered, and a copy catches up on the later ones whenever it's looked at.
part of ledger

// `written` and `spoiled` are the numbers of reports, or 0.
data FileHistory {
  written: Size = 0,
  spoiled: Size = 0,  // since that write, the last failure, or check that a later one contradicts
  checked: (Size, Content)? = none,  // since that write, the last check
  newest: Newest,
}

// The report with the latest date, and the latest date of any other report.
data Newest { report: Report, at: Moment, other_at: Moment? = none }

fn Newest.add(edit self, report: Report, at: Moment) {
  if report == @report {
    @at = max(@at, at)
  } else if at >= @at {
    self = Newest { report, at, other_at: @at }
  } else {
    @other_at = max(@other_at else at, at)
  }
}

type Files { paths: Paths, histories: Map<Text, FileHistory> = Map(), reports: Size = 0 }
  claim every _, history in @histories {
    history.written <= @reports
      and history.spoiled <= @reports
      and (history.checked?.0 else 0) <= @reports
      and (history.newest.other_at else history.newest.at) <= history.newest.at
  }

// Whether a report that's dated after this one says something else of the file.
fn Files.contradicts(self, file: Text?, report: Report, at: Moment) -> Bool {
  history = @histories.get(file else return false) else return false
  newest = history.newest
  (report != newest.report and at < newest.at) or at < (newest.other_at else at)
}

fn Files.add(edit self, file: Str, report: Report, at: Moment) {
  claim identical(@paths, old @paths) and @reports == old @reports + 1

  // It's just as if each copy had been told at once.
  claim every own: Text? {
    every record: Record {
      known = (old self).catch_up(own, record)
      record.heard > old @reports
        or @catch_up(own, record) == if own == file { overheard(known, report) } else { known }
    }
  }

  claim every own: Text? {
    every other: Report {
      every date: Moment {
        @contradicts(own, other, date)
          == ((old self).contradicts(own, other, date)
            or (own == file and other != report and date < at))
      }
    }
  }

  @reports += 1
  edit history =
    @histories.get_or_insert_by(file, () => FileHistory { newest: Newest { report, at } })
  history.newest.add(report, at)
  match report {
    :copied => (history.written, history.spoiled, history.checked) = (@reports, 0, none)
    :failed => history.spoiled = @reports
    :checked(found) => {
      if history.checked is some((number, earlier)) and earlier != found {
        history.spoiled = max(history.spoiled, number)
      }

      history.checked = (@reports, found)
    }
  }
}

fn Files.evidence(self, id: Str, folder: Str, record: Record) -> Evidence {
  @catch_up(@paths.file_of(id, folder), record)
}

// Returns all that's known of the copy that has this record. It has a file if its clip was
// imported.
fn Files.catch_up(self, file: Text?, record: Record) -> Evidence {
  claim if result is :checked(_, true) { result == record.evidence }

  history = @histories.get(file else return record.evidence) else return record.evidence
  if history.spoiled > record.heard { return :failed }
  known: Evidence = if history.written > record.heard { :unchecked } else { record.evidence }
  if history.checked is some((number, found)) and number > record.heard {
    return overheard(known, :checked(found))
  }

  known
}

// A check that doesn't name the clip, or is too old, can spoil its copy, and can't make it count.
fn overheard(known: Evidence, report: Report) -> Evidence {
  evidence_after(known, report, can_count: known is :checked(_, true))
}
