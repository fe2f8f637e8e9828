// A camera card, and what the board says about it.
import ./ledger { Clip, Content, Ledger }
import ./production { Name }

// One load of a card, from its first inventory until it's wiped. The label is then used again.
pub type Card {
  pub readonly label: Name,
  pub readonly arrived: Moment,
  pub readonly clips: List<Clip> = [],
  pub readonly is_wiped: Bool = false,
  wiped_at: Moment? = none,
  known: Set<Clip> = Set(),  // the same as `clips`, so that a long card is quick to add to
  was_cleared: Bool = false,
  short_clip: Size = 0,  // the position of the clip that was last found to be short of copies
}
  claim every clip: Clip { @known.has(clip) == @clips.has(clip) }

// The most urgent comes first.
pub type Status =
  | withdrawn  // It was cleared, and no longer is.
  | at_risk    // It has been wiped, and its backups fall short.
  | safe
  | on_hold  // It would be safe, but the logs have a problem.
  | waiting
  | no_clips
  | wiped

pub fn Card.new(label: Name, arrived: Moment) -> Card { Card { label, arrived } }

// Late lines can change a load's position, its clips and even when it arrived, and there are two
// ways to recognize it afterward. A wipe can't be undone, so its question uses this exact test, and
// is called off at any change. The cursor has to follow those changes, so it uses a Bookmark.
pub fn Card.is_unchanged_from(self, earlier: Card) -> Bool {
  @label == earlier.label and @arrived == earlier.arrived and @clips == earlier.clips
}

// What it takes to find the load that's most like one that was seen before. `clip` is its first.
pub data Bookmark { label: Text, arrived: Moment, is_wiped: Bool, clip: Clip? }

pub fn Card.bookmark(self) -> Bookmark {
  Bookmark { label: @label, arrived: @arrived, is_wiped: @is_wiped, clip: @clips.first() }
}

// Returns the position of the label's likeliest load, or none if the label has gone.
pub fn Bookmark.find_in(self, cards: [Card]) -> Size? {
  positions = List.filled_by(cards.size, at => Size(at)).filter(at => cards[at].label == @label)
  positions.max_by(at => {
    card = cards[at]
    is_same_time = card.arrived == @arrived

    // Each part only breaks a tie in those above it.
    (
      // Several loads can have one time. The clip tells them apart best, since it survives a wipe.
      is_same_time and @clip is some(clip) and card.known.has(clip),
      // If they have the same clip, whether they've been wiped may still differ.
      is_same_time and card.is_wiped == @is_wiped,
      // Even with neither in common, a load that arrived at that time is likelier than any other.
      is_same_time,
      // Otherwise a late line has changed its time. A load that was wiped before then is older.
      (card.wiped_at else @arrived) >= @arrived,
      // Of the loads that are left, all but the first are newer.
      -at,
    )
  })
}

pub spec fn Card.is_same_load(self, other: Card) -> Bool {
  @label == other.label and @is_wiped == other.is_wiped and identical(@clips, other.clips)
}

// A second inventory can only add clips, since a scan that was cut short would list too few.
pub fn Card.add_clips(edit self, clips: [Clip]) {
  claim every clip: Clip {
    @clips.has(clip) == ((old @clips).has(clip) or clips.has(clip))
  }

  for clip in clips {
    if @known.add(clip) { @clips.push(clip) }
  }
}

pub fn Card.mark_wiped(edit self, at: Moment) { (@is_wiped, @wiped_at) = (true, @wiped_at else at) }

pub fn Card.mark_cleared(edit self) { @was_cleared = true }

// Call this after anything that could clear the card, so that it shows as withdrawn if it falls
// short. If it has yet to be cleared, this returns the content of a clip that it's waiting for.
pub fn Card.remember_clearance(edit self, ledger: Ledger) -> Content? {
  if @was_cleared or @is_wiped or @clips.is_empty() { return none }

  // Clips are usually checked in order, so the search goes backward, from where it last ended.
  for _ in 0..@clips.size {
    clip = @clips[@short_clip]
    if ledger.verified_copies(clip) < ledger.required { return clip.content }
    @short_clip = (@short_clip + @clips.size - 1) % @clips.size
  }

  @was_cleared = true
  none
}

pub fn Card.status(self, ledger: Ledger, has_problems: Bool) -> Status {
  claim (result is :safe)
    == (@clips.size > 0
      and ledger.has_required_copies(@clips)
      and not @is_wiped
      and not has_problems)
  claim (result is :at_risk) == (@is_wiped and not ledger.has_required_copies(@clips))

  is_cleared = ledger.is_cleared(@clips)
  if @is_wiped {
    return if is_cleared or @clips.is_empty() { :wiped } else { :at_risk }
  }

  if is_cleared {
    return if has_problems { :on_hold } else { :safe }
  }

  if @was_cleared { return :withdrawn }
  if @clips.is_empty() { :no_clips } else { :waiting }
}
