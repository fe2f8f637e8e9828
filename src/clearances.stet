// Matches a note that a card was called safe with the card that it's about. A label is used again,
// and a late log can change when a card arrived, or how many came before it. So the note names the
// card's last scan, and stands until the label is wiped after that.
import ./cards { Card }
import ./logs { Entry }
import ./notes { Clearance }

// The place in time of each label's last scan and last wipe.
pub type Timeline { scans: Map<Text, Moment> = Map(), wipes: Map<Text, Moment> = Map() }

pub fn Timeline.new() -> Timeline { Timeline {} }

// Takes each entry in order.
pub fn Timeline.add(edit self, entry: Entry) {
  match entry.event {
    :card(inventory) => @scans[inventory.card] = entry.order.0
    :wiped(named) => @wipes[named.card] = entry.order.0
    else => {}
  }
}

// Returns the note that would call this card safe, or none if it has no clips or has been wiped.
pub fn Timeline.clearance_of(self, card: Card) -> Clearance? {
  if card.is_wiped { return none }
  clip = try card.clips.last()
  Clearance {
    card: card.label,
    scanned: @scans[card.label],
    clip: clip.id,
    fingerprint: clip.content.fingerprint,
  }
}

// Whether the card has yet to be wiped. `latest` is the last card that has its label.
pub fn Timeline.stands(self, clearance: Clearance, latest: read Card?) -> Bool {
  wiped = @wipes.get(clearance.card) else return true
  if wiped != clearance.scanned { return wiped < clearance.scanned }

  // The scan and the wipe have the same time, so the clip tells which card it was.
  latest is some(card) and not card.is_wiped and card.clips.any(clip => {
    clip.id == clearance.clip and clip.content.fingerprint == clearance.fingerprint
  })
}
