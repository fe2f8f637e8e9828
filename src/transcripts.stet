// Says in a log's lines what a manifest tells of a card or of a copy.
import format
import ./events { Check, Copy, Event, Inventory, Line, ListedClip }
import ./manifests { File, Manifest, Process, Unclear }
import ./production { Name }

pub fn of_card(manifest: Manifest, label: Name) -> Line {
  claim fails == any file in manifest.files { file.action is :failed }

  // The inventory has each of the manifest's files, and nothing else.
  claim if succeeds {
    result.at == manifest.created
      and result.event.value is :card(inventory)
      and inventory.card == label
      and inventory.clips.size == manifest.files.size
      and every at, file in manifest.files {
        inventory.clips[at].clip == "{label}/{file.path}"
          and inventory.clips[at].size == file.content.size
          and inventory.clips[at].fingerprint == file.content.fingerprint
      }
  }

  if manifest.files.first_where(file => file.action is :failed) is some(file) {
    fail Unclear { reason: "it's a card's, and {file.path} failed" }
  }

  clips = manifest.files.map(file => ListedClip {
    clip: identity(label, file),
    name: file.path,
    size: file.content.size,
    fingerprint: file.content.fingerprint,
  })

  line(manifest.created, :card(Inventory { card: label, clips }))
}

// Whether the manifest's entry for this file says what the line does.
spec fn says(file: File, process: Process, label: Name, folder: Name, told: Line) -> Bool {
  clip = "{label}/{file.path}"
  told.at == file.at and match told.event.value {
    :copied(named) => process is :transfer and named == Copy { clip, folder, claimed: file.content }
    :failed(named) => file.action is :failed
      and named == Copy { clip, folder, claimed: file.content }
    :checked(check) => (process, file.action) is (_, :verified) | (:in_place, :original)
      and check.clip == clip
      and check.folder == folder
      and check.size == file.content.size
      and check.fingerprint == file.content.fingerprint
    else => false
  }
}

pub fn of_copy(manifest: Manifest, label: Name, folder: Name) -> List<Line> {
  // No news is made up, and none is left out.
  claim every told: Line {
    result.has(told)
      == any file in manifest.files { says(file, manifest.process, label, folder, told) }
  }

  var lines = manifest.files.flat_map(file => of_file(file, manifest.process, label, folder))

  // A log keeps its own order, so a line that came too soon would carry those below it past other
  // logs' lines. This is the order in which the board merges logs.
  lines.sort_by(each => (each.at, each.event.value.rank()))
  lines
}

fn of_file(file: File, process: Process, label: Name, folder: Name) -> List<Line> {
  claim every told: Line { result.has(told) == says(file, process, label, folder, told) }

  clip = identity(label, file)
  named = Copy { clip, folder, claimed: file.content }
  var lines = List<Line>()
  if process is :transfer { lines.push(line(file.at, :copied(named))) }
  if file.action is :failed {
    lines.push(line(file.at, :failed(named)))
  } else if file.action is :verified or process is :in_place {
    // A transfer's `original` hash may be the source's, so that one is no check.
    found = file.content
    check = Check { clip, folder, size: found.size, fingerprint: found.fingerprint }
    lines.push(line(file.at, :checked(check)))
  }

  lines
}

fn identity(label: Name, file: File) -> Name { "{label}/{file.path}" }

fn line(at: Moment, take event: Event) -> Line { Line { at, event: format.Flat(event) } }
