// Says in a log's lines what a manifest tells of a card or of a copy.
import format
import ./events { Check, Copy, Event, Inventory, Line, ListedClip }
import ./manifests { File, Manifest, Process, Unclear }
import ./production { Name }

pub fn of_card(manifest: Manifest, label: Name) -> Line {
  if manifest.files.first_where(file => file.action is :failed) is some(file) {
    fail Unclear { reason: "it's a card's, and {file.path} failed" }
  }

  clips = manifest.files.map(file => ListedClip {
    clip: identity(label, file),
    name: file.path,
    size: file.content.size,
    fingerprint: file.content.fingerprint,
  })

  line(manifest.created, :card(Inventory { card: label, clips }))
}

pub fn of_copy(manifest: Manifest, label: Name, folder: Name) -> List<Line> {
  var lines = manifest.files.flat_map(file => of_file(file, manifest.process, label, folder))

  // A log keeps its own order, so a line that came too soon would carry those below it past other
  // logs' lines. This is the order in which the board merges logs.
  lines.sort_by(each => (each.at, each.event.value.rank()))
  lines
}

fn of_file(file: File, process: Process, label: Name, folder: Name) -> List<Line> {
  clip = identity(label, file)
  named = Copy { clip, folder, claimed: file.content }
  var lines = List<Line>()
  if process is :transfer { lines.push(line(file.at, :copied(named))) }
  if file.action is :failed {
    lines.push(line(file.at, :failed(named)))
  } else if file.action is :verified or process is :in_place {
    // A transfer's `original` hash may be the source's, so that one is no check.
    found = file.content
    check = Check { clip, folder, size: found.size, fingerprint: found.fingerprint }
    lines.push(line(file.at, :checked(check)))
  }

  lines
}

fn identity(label: Name, file: File) -> Name { "{label}/{file.path}" }

fn line(at: Moment, take event: Event) -> Line { Line { at, event: format.Flat(event) } }
