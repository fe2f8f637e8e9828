// Each log keeps its own order, so the lines above a repair or a pass can carry it past a line of
// another log that should have had the last word. Nobody can tell which of the two came last.
// The same goes for bad news from a clock that was set back.
import ./catalog { Catalog }
import ./clip_paths { Paths }
import ./events { Check, Event }
import ./logs { Entry, EventLog }
import ./production { Place, Production }

// A line about a clip's copy in a folder, or with no folder, about a drive.
data Mention { log: Size, time: Moment, folder: Text? }

// The lines that have been played so far, by the clip or drive that they name.
type Mentions = Map<Text, List<Mention>>

// A repair is a `copied` or a `found`. It undoes bad news, and calls for a new check.
pub type Overtaking {
  bad_news: Mentions = Map(),
  repairs: Mentions = Map(),
  carried: Map<Text, Set<(Text, Text)>>,  // by file, the identity and folder of each carried line
}

pub fn Overtaking.new(all_logs: [EventLog], paths: Paths) -> Overtaking {
  var carried = Map<Text, Set<(Text, Text)>>()
  for log in all_logs {
    for entry in log.entries {
      if entry.order == (entry.at, entry.event.rank()) { continue }
      (id, folder) = entry.event.copy_named() else continue
      file = paths.file_in(id, folder) else continue
      _ = carried.get_or_insert(file, Set()).add((id, folder))
    }
  }

  Overtaking { carried }
}

// Takes a manifest's line as if it had the name by which each carried line knows its file.
pub fn Overtaking.overhear(edit self, entry: Entry, log: Size, listed: Catalog) {
  names = @carried.get(entry.file else return) else return
  for (id, folder) in names {
    mention = Mention { log, time: entry.order.0, folder }
    if entry.event is :copied(_) {
      @repairs.get_or_insert(id, []).push(mention)
    } else if entry.event is :failed(_)
        or (entry.event is :checked(check) and listed.rules_out(id, check.content())) {
      @bad_news.get_or_insert(id, []).push(mention)
    }
  }
}

// Takes each entry in order, and returns why it's in doubt, if its place could be hiding
// bad news.
pub fn Overtaking.review(
  edit self,
  entry: Entry,
  log: Size,
  is_bad_news: Bool,
  located: Place?,
  production: Production,
) -> Text? {
  (name, folder) = try name_and_folder(entry.event)
  if not is_bad_news and entry.event is :checked(file) {
    if not @is_stale_check(entry, file, log, try located, production) { return none }
    return "is a check that may be older than another log's copy or find"
  }

  mention = Mention { log, time: entry.order.0, folder }
  if is_bad_news {
    @bad_news.get_or_insert(name, []).push(mention)
    if entry.at >= entry.order.0 - logs.clock_tolerance { return none }

    // Each is reported, so that dismissing the clock can't hide it. The date tells this line from
    // any that had its number in an older log.
    return "is bad news dated {entry.at} by a clock that was set back, so it may be later"
  }

  @repairs.get_or_insert(name, []).push(mention)
  time = try last_rival(@bad_news, name, Mention { log, time: entry.at, folder }, production)
  if time == entry.order.0 { return "undoes another log's bad news of the same time" }
  "undoes another log's bad news, which may be later"
}

// Returns the clip and the folder that the line is about, or else its drive.
fn name_and_folder(event: Event) -> (Str, Str?)? {
  if event is :lost(named) | :found(named) { return (named.drive[..], none) }
  (id, folder) = try event.copy_named()
  (id, some(folder))
}

// Whether the check has been carried past a repair of its copy or its drive.
fn Overtaking.is_stale_check(
  self,
  entry: Entry,
  check: Check,
  log: Size,
  place: Place,
  production: Production,
) -> Bool {
  if entry.at == entry.order.0 { return false }
  drive = production.drives[place.drive].name
  time = entry.at + 1us  // It may tie with the repair that it follows.
  last_rival(@repairs, check.clip, Mention { log, time, folder: check.folder }, production)
      is not none
    or last_rival(@repairs, drive, Mention { log, time, folder: none }, production) is not none
}

// Returns the time of another log's last line about the same copy or drive, if it's no earlier.
fn last_rival(played: Mentions, name: Str, own: Mention, production: Production) -> Moment? {
  for other in reverse try played.get(name) {
    if other.time < own.time { break }
    if other.log != own.log and is_same_place(other.folder, own.folder, production) {
      return other.time
    }
  }

  none
}

fn is_same_place(a: Text?, b: Text?, production: Production) -> Bool {
  (some(first), some(second)) = (a, b) else return a == b
  production.locate(first) == production.locate(second)
}
