// Decides which of the logs' events are problems, as the board plays them. An event is one if:
// - it's bad news that may have missed the copy that it's about;
// - its place in time could be hiding bad news, which overtaking.stet works out; or
// - it names a folder, a drive or a card that the board hasn't heard of.
//
// A line that doesn't parse, or whose clock was set back, is already one of its log's faults.
// problems.stet says what a dismissal covers.
import ./catalog { Catalog }
import ./clip_paths { Paths }
import ./events { Event }
import ./ledger { Ledger }
import ./logs { Entry, EventLog }
import ./overtaking { Overtaking }
import ./problems { ProblemList }
import ./production { Place, Production }

// The name of something that an event is about, and that the board hasn't heard of.
pub type Unknown = folder(Text) | drive(Text) | card(Text)

pub type Audit {
  pub readonly catalog: Catalog,
  pub readonly problems: ProblemList,
  overtaking: Overtaking,
  strays: Map<Text, Set<Place>> = Map(),  // by a clip's id, the places that only bad news has named
}

pub spec fn reports_faults(problems: ProblemList, all_logs: [EventLog]) -> Bool {
  every log in all_logs {
    every fault in log.faults { problems.listed.has(fault.1) }
  }
}

pub spec fn reports(problems: ProblemList, log: EventLog, entry: Entry) -> Bool {
  any problem in problems.listed { log.is_source(entry, problem.source) }
}

// Whether every problem is still listed, and the catalog has the same clips.
spec fn Audit.has_kept(self, was: Audit) -> Bool {
  (every problem in was.problems.listed { @problems.listed.has(problem) })
    and every id: Text { @catalog.lists(id) == was.catalog.lists(id) }
}

pub fn Audit.new(all_logs: [EventLog], paths: Paths) -> Audit {
  claim reports_faults(result.problems, all_logs) and result.problems.dismissed.is_empty()
  claim every id: Text {
    if result.catalog.lists(id) { catalog.is_listed(all_logs, id) }
  }

  var problems = ProblemList.new(dismissal_times(all_logs))
  for done, log in all_logs {
    invariant reports_faults(problems, all_logs[..done])

    problems.append(log.problems())
  }

  Audit { catalog: Catalog.of(all_logs), problems, overtaking: Overtaking.new(all_logs, paths) }
}

fn dismissal_times(all_logs: [EventLog]) -> Map<Text, Moment> {
  var times = Map<Text, Moment>()
  for log in all_logs {
    for entry in log.entries {
      if entry.event is :dismissed(named) { times[named.problem] = entry.at }
    }
  }

  times
}

// Takes each entry in order, before the ledger does. `place` is that of the copy that it's about.
pub fn Audit.review(
  edit self,
  log: EventLog,
  log_position: Size,
  entry: Entry,
  place: Place?,
  ledger: Ledger,
  production: Production,
) {
  claim @has_kept(old self)
  claim if entry.event is :failed(file) and not @catalog.lists(file.clip) {
    place is none or reports(@problems, log, entry)
  }

  claim every id in @problems.dismissed {
    (old @problems).dismissed.has(id) or (entry.event is :dismissed(named) and named.problem == id)
  }

  if entry.event is :dismissed(named) { return @problems.dismiss(named.problem) }

  is_bad_news = @catalog.is_bad_news(entry.event)
  if @why_misaddressed(entry.event, is_bad_news, place, ledger) is some(reason) {
    @problems.add_line(log.source_of(entry), reason)
  }

  @overtaking.overhear(entry, log_position, @catalog)
  if @overtaking.review(entry, log_position, is_bad_news, place, production) is some(reason) {
    @problems.add_line(log.source_of(entry), reason)
  }
}

// Returns why this bad news may have missed its copy, and so left that copy counting.
fn Audit.why_misaddressed(
  edit self,
  event: Event,
  is_bad_news: Bool,
  located: Place?,
  ledger: Ledger,
) -> Text? {
  claim if is_bad_news and event is :failed(file) and not @catalog.lists(file.clip) {
    result is not none or located is none
  }

  (id, folder) = try event.copy_named()
  if not is_bad_news {
    edit strays = @strays.get(id) else return none
    _ = strays.swap_remove(try located)
    return none
  }

  place = try located  // A folder that's on no drive is reported as unknown.
  if not @catalog.lists(id) {
    return "{id} failed in {folder}, but no inventory lists that clip"
  }

  logged = ledger.folders_on_drive(id, place.drive)
  edit strays = @strays.get_or_insert(id, Set())
  if not logged.has(place.folder) { _ = strays.add(place) }
  if not strays.has(place) or logged.all(other => other == place.folder) { return none }
  "{id} failed in {folder}, but that drive's copy was logged in another folder"
}

// Takes an entry that the board couldn't apply. Bad news and wipes are listed every time, so that
// an earlier dismissal can't hide them.
pub fn Audit.report_unknown(edit self, log: EventLog, entry: Entry, unknown: Unknown) {
  claim @has_kept(old self)
  claim if entry.event is :failed(_) | :lost(_) { reports(@problems, log, entry) }
  claim every id in @problems.dismissed { (old @problems).dismissed.has(id) }

  source = log.source_of(entry)
  if @catalog.is_bad_news(entry.event) {
    @problems.add_line(source, unknown.reason())
  } else if unknown is :card(_) {
    @problems.add_wipe(source, unknown.reason(), entry.at)
  } else {
    @problems.add_name(source, unknown.reason())
  }
}

fn Unknown.reason(self) -> Text {
  match self {
    :folder(folder) => "the folder {folder} isn't on any drive in production.json"
    :drive(drive) => "the drive {drive} isn't in production.json"
    :card(label) => "the card {label} has no inventory"
  }
}

pub fn Audit.finish(take self) -> ProblemList { take @problems }
