// Says whose each copy is, once a label has come back with the same file names. This is only for
// showing copies and estimating jobs. Whether one counts goes by the ledger alone.
import ./cards { Card }
import ./events { Event }
import ./ledger { Clip, Content, Ledger }
import ./logs { EventLog }
import ./production { Place }

// For each identity that several cards with one label list, the places of each content's copies.
pub type Owners { places: Map<Text, Map<Content, List<Place>>> = Map() }

// What a copy is taken to be a copy of, and whether a check found that since it was written.
data Owner { content: Content, is_found: Bool }

// The clips that share an identity. `latest` is the last one listed so far, or else the first.
type Namesakes { listed: Set<Content> = Set(), latest: Content, owners: Map<Place, Owner> = Map() }

pub fn Owners.new() -> Owners { Owners {} }

// `order` is that of the logs' entries, and `located` has each folder that they name.
pub fn Owners.of(
  cards: [Card],
  all_logs: [EventLog],
  order: [(Size, Size)],
  located: Map<Text, Place?>,
  ledger: Ledger,
) -> Owners {
  var reused = find_namesakes(cards)
  if reused.is_empty() { return Owners {} }

  for (log, position) in order {
    event = all_logs[log].entries[position].event
    if event is :card(inventory) {
      for listed in inventory.clips {
        if edit reused.get(listed.clip) is some(namesakes) {
          namesakes.latest = listed.to_clip().content
        }
      }
    } else if event.copy_named() is some((id, folder)) and edit reused.get(id) is some(namesakes) {
      if located[folder] is some(place) { namesakes.follow(event, place) }
    }
  }

  Owners {
    places: Map.of_pairs(reused.map((id, namesakes) => (copy id, namesakes.places(id, ledger)))),
  }
}

fn find_namesakes(cards: [Card]) -> Map<Text, Namesakes> {
  var reused = Map<Text, Namesakes>()
  var first_cards = Map<(Str, Str), (Size, Content)>(), loads = Map<Str, Int>()
  for card in cards { loads.increment(card.label) }
  for position, card in cards {
    if loads[card.label] == 1 { continue }
    for clip in card.clips {
      (first, latest) = first_cards.get_or_insert((card.label, clip.id), (position, clip.content))
      if first != position and not reused.has(clip.id) { reused[clip.id] = Namesakes { latest } }
    }
  }

  for card in cards {
    for clip in card.clips {
      if edit reused.get(clip.id) is some(namesakes) { _ = namesakes.listed.add(clip.content) }
    }
  }

  reused
}

// A write begins a new copy. After that, only the first check that fits a clip changes its owner.
fn Namesakes.follow(edit self, event: Event, place: Place) {
  known = if event is :copied(_) { none } else { @owners.get(place)?.is_found }
  if known == true { return }
  if event is :checked(check) and @listed.has(check.content()) {
    @owners[place] = Owner { content: check.content(), is_found: true }
  } else if known is none {
    content = if event is :copied(file) | :failed(file)
        and file.claimed is some(claimed)
        and @listed.has(claimed) {
      claimed
    } else {
      @latest
    }

    @owners[place] = Owner { content, is_found: false }
  }
}

// A manifest may have written or checked the file under another name, which only the ledger knows.
fn Namesakes.places(self, id: Str, ledger: Ledger) -> Map<Content, List<Place>> {
  var places = Map.of(@listed.keys(), content => (copy content, List<Place>()))
  for place, owner in @owners {
    if ledger.content_found(id, place) is some(found) and @listed.has(found) {
      places[found].push(place)
    } else {
      places[owner.content].push(place)
    }
  }

  places
}

// Returns the places of this clip's own copies, or none if it shares its identity with no earlier
// or later card, and so owns them all.
pub fn Owners.places_of(self, clip: Clip) -> read List<Place>? {
  by_content = try @places.get(clip.id)
  by_content.get(clip.content)
}
