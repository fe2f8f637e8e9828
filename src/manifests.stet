// Reads the ASC MHL 2.0 manifests that copy tools write.
import time
import ./elements { Element }
import ./ledger { Content }
import ./production { HashKind, Name }

const namespace = "urn:ASC:MHL:v2.0"

// The deepest elements that matter are those in hashlist/hashes/hash.
const depth = 4

pub type Process = transfer | in_place
pub type Action = original | verified | failed

// `action` is `failed` if any of the file's hashes is, and is otherwise the chosen hash's.
pub data File { path: Name, content: Content, action: Action, at: Moment }

pub data Manifest { created: Moment, process: Process, files: List<File> }

// Why a manifest can't be understood. It might hide bad news, so none of it counts.
pub data Unclear { reason: Text }

pub fn Manifest.parse(source: [u8], kind: HashKind) -> Manifest {
  root = elements.parse(source, depth) catch e { fail Unclear { reason: e.reason } }
  if not is_named(root, "hashlist") or attribute(root, "version") != "2.0" {
    fail Unclear { reason: "it isn't ASC MHL 2.0" }
  }

  if root.children.any(child => child.name == "references") {
    fail Unclear { reason: "it has references to nested manifests" }
  }

  created = parse_date(only(only(root, "creatorinfo"), "creationdate").text)
  process: Process = match only(only(root, "processinfo"), "process").text.trim() {
    "transfer" => :transfer
    "in-place" => :in_place
    else => fail Unclear { reason: "its process isn't transfer or in-place" }
  }

  var files = List<File>(), paths = Set<Text>()
  for entry in only(root, "hashes").children {
    if is_named(entry, "directoryhash") { continue }
    if not is_named(entry, "hash") {
      fail Unclear { reason: "it has <{entry.name}> among its hashes" }
    }

    path = Name.of(only(entry, "path").text) else fail Unclear { reason: "it has a blank path" }
    if not paths.add(path) { fail Unclear { reason: "it lists {path} twice" } }
    files.push(read_file(entry, path, kind, process, created) catch e {
      fail Unclear { reason: "for {path}, {e.reason}" }
    })
  }

  Manifest { created, process, files }
}

fn read_file(
  entry: Element,
  path: Name,
  kind: HashKind,
  process: Process,
  created: Moment,
) -> File {
  size = size_of(only(entry, "path")) else fail Unclear { reason: "it has no size" }
  chosen = only(entry, kind.name)
  fingerprint = Name.of(chosen.text.trim().lower_ascii())
    else fail Unclear { reason: "its {kind.name} is blank" }

  var action = action_of(chosen), dates = List<Moment>()
  for hash in entry.children {
    if not is_hash(hash) { continue }
    if action_of(hash) is :failed { action = :failed }
    if date_of(hash) is some(date) {
      dates.push(date)
    } else if action_of(hash) is :failed {
      dates.push(created)
    }
  }

  // A failure takes the latest date, so that it's never mistaken for one that has been repaired.
  date = if action is :failed { dates.max() } else { date_of(chosen) else dates.max() }
  var at = date else created

  // A transfer's `original` hash may be the source's, and so may be older than the write.
  if process is :transfer and action is :original { at = max(at, created) }
  File { path, content: Content { size, fingerprint }, action, at }
}

fn parse_date(text: Str) -> Moment {
  time.parse(text.trim()) else fail Unclear { reason: "it has a date that can't be read: {text}" }
}

fn is_named(element: Element, name: Str) -> Bool {
  element.name == name and element.namespace == namespace
}

// A second one is refused, since it could say something else.
fn only(parent: Element, name: Str) -> read Element {
  if parent.children.count(child => is_named(child, name)) > 1 {
    fail Unclear { reason: "it has more than one {name}" }
  }

  parent.children.first_where(child => is_named(child, name))
    else fail Unclear { reason: "it has no {name}" }
}

fn attribute(element: Element, name: Str) -> Str? { (try element.attributes.get(name)).trim() }

fn size_of(path: Element) -> Size? { Size.of(try (try attribute(path, "size")).to_int()) }

// A kind that can't be chosen, such as c4, can still fail.
fn is_hash(element: Element) -> Bool {
  HashKind.from_name(element.name) is not none
    or (element.name != "metadata" and element.attributes.has("action"))
}

fn action_of(hash: Element) -> Action {
  word = attribute(hash, "action") else fail Unclear { reason: "its {hash.name} has no action" }
  Action.from_name(word)
    else fail Unclear { reason: "its {hash.name} has an unknown action: {word}" }
}

fn date_of(hash: Element) -> Moment? { parse_date(try attribute(hash, "hashdate")) }
