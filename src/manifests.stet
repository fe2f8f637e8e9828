// Reads the ASC MHL 2.0 manifests that copy tools write.
import time
import xml
import ./ledger { Content }
import ./production { HashKind, Name }

const namespace = "urn:ASC:MHL:v2.0"

pub type Process = transfer | in_place
pub type Action = original | verified | failed

// `action` is `failed` if any of the file's hashes is, and is otherwise the chosen hash's.
pub data File { path: Name, content: Content, action: Action, at: Moment }

pub data Manifest { created: Moment, process: Process, files: List<File> }

// Why a manifest can't be understood. It might hide bad news, so none of it counts.
pub data Unclear { reason: Text }

pub fn Manifest.parse(source: [u8], kind: HashKind) -> Manifest {
  root = read_root(source)
  if root.name != "hashlist" or root.attribute("version") != "2.0" {
    fail Unclear { reason: "it isn't ASC MHL 2.0" }
  }

  if root.children.any(child => child.name == "references") {
    fail Unclear { reason: "it has references to nested manifests" }
  }

  created = parse_date(root.only("creatorinfo").only("creationdate").text)
  process: Process = match root.only("processinfo").only("process").text.trim() {
    "transfer" => :transfer
    "in-place" => :in_place
    else => fail Unclear { reason: "its process isn't transfer or in-place" }
  }

  var files = List<File>(), paths = Set<Text>()
  for entry in root.only("hashes").children {
    if entry.name == "directoryhash" { continue }
    if entry.name != "hash" {
      fail Unclear { reason: "it has <{entry.name}> among its hashes" }
    }

    path = Name.of(entry.only("path").text) else fail Unclear { reason: "it has a blank path" }
    if not paths.add(path) { fail Unclear { reason: "it lists {path} twice" } }
    files.push(read_file(entry, path, kind, created) catch e {
      fail Unclear { reason: "for {path}, {e.reason}" }
    })
  }

  Manifest { created, process, files }
}

fn read_file(entry: Element, path: Name, kind: HashKind, created: Moment) -> File {
  size = entry.only("path").size() else fail Unclear { reason: "it has no size" }
  chosen = entry.only(kind.name)
  fingerprint = Name.of(chosen.text.trim().lower_ascii())
    else fail Unclear { reason: "its {kind.name} is blank" }

  var action = chosen.action(), dates = List<Moment>()
  for hash in entry.children {
    if not hash.is_hash() { continue }
    if hash.action() is :failed { action = :failed }
    if hash.date() is some(date) { dates.push(date) }
  }

  // A failure takes the latest date, so that it's never mistaken for one that has been repaired.
  date = if action is :failed { dates.max() } else { chosen.date() else dates.max() }
  File { path, content: Content { size, fingerprint }, action, at: date else created }
}

fn parse_date(text: Str) -> Moment {
  time.parse(text.trim()) else fail Unclear { reason: "it has a date that can't be read: {text}" }
}

// The name of an element from another namespace begins with that, so it's never taken for ours.
type Element {
  name: Text,
  attributes: List<xml.Attribute>,
  text: Text = "",
  children: List<Element> = [],
}

fn read_root(source: [u8]) -> Element {
  document = source.utf8() else fail Unclear { reason: "it isn't UTF-8" }
  parts = xml.read_all(document, xml.Limits {}) catch e { fail Unclear { reason: "{e}" } }
  var open = List<Element>()
  for part in take parts {
    match take part {
      :open(tag) => {
        name = if tag.uri == namespace { copy tag.name } else { "\{{tag.uri}}{tag.name}" }
        open.push(Element { name, attributes: tag.attributes })
      }
      :text(text) => open[open.size - 1].text.add(text)
      :close => {
        element = open.pop() else panic("only an open element is closed")
        if open.is_empty() { return element }
        open[open.size - 1].children.push(element)
      }
    }
  }

  panic("a whole document closes its root")
}

// A second one is refused, since it could say something else.
fn Element.only(self, name: Str) -> read Element {
  if @children.count(child => child.name == name) > 1 {
    fail Unclear { reason: "it has more than one {name}" }
  }

  @children.first_where(child => child.name == name)
    else fail Unclear { reason: "it has no {name}" }
}

fn Element.attribute(self, name: Str) -> Str? {
  found = try @attributes.first_where(each => each.uri.is_empty() and each.name == name)
  found.value.trim()
}

fn Element.size(self) -> Size? { Size.of(try (try @attribute("size")).to_int()) }

// A kind that can't be chosen, such as c4, can still fail.
fn Element.is_hash(self) -> Bool {
  HashKind.from_name(@name) is not none
    or (@name != "metadata" and @attribute("action") is not none)
}

fn Element.action(self) -> Action {
  word = @attribute("action") else fail Unclear { reason: "its {@name} has no action" }
  Action.from_name(word) else fail Unclear { reason: "its {@name} has an unknown action: {word}" }
}

fn Element.date(self) -> Moment? { parse_date(try @attribute("hashdate")) }
