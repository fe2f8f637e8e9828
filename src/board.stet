// Plays the logs' events in order, to find the state of the room.
part board_terms

import ./audit { Audit, Unknown, reports, reports_faults }
import ./cards { Card }
import ./catalog
import ./clearances { Timeline }
import ./clip_paths { Paths }
import ./events { Event, Inventory }
import ./jobs { Job, Queue }
import ./ledger { Clip, Content, Ending, Ledger, Stage }
import ./logs { Entry, EventLog }
import ./meaning
import ./notes { Clearance }
import ./owners { Owners }
import ./problems { Problem, ProblemList }
import ./production { Holding, Place, Production }
import ./turns

pub type Board {
  pub readonly production: Production,
  former: List<Holding>,  // what boards have seen on each drive, and the production no longer lists
  pub readonly ledger: Ledger,
  pub readonly cards: List<Card> = [],  // in order of arrival
  pub readonly queue: Queue = Queue.new(),
  pub readonly timeline: Timeline = Timeline.new(),
  owners: Owners = Owners.new(),
  latest_cards: Map<Text, Size> = Map(),  // the position in `cards` of each label's last load
  waiting_for: Map<Content, Set<Size>> = Map(),  // uncleared cards, by a clip that each lacks
  places: Map<Text, Place?> = Map(),  // remembers what `production.locate` has said
  last_activity: Map<Size, Moment> = Map(),  // when each drive last started a job or ended a clip
  problems: ProblemList = ProblemList.new(),
  pub readonly history: ProofOnly<List<Entry>> = proof_only([]),  // the lines that were played
}
  claim @ledger.required == @production.copies and @ledger.drive_count() == @production.drives.size
  claim every folder, place in @places { place == @production.locate(folder) }
  claim every label, position in @latest_cards {
    position < @cards.size and @cards[position].label == label
  }

  // So a label has at most one card that hasn't been wiped.
  claim every position, card in @cards {
    card.is_wiped or @latest_cards.get(card.label) == position
  }

// Logs arrive late and in any order, so the board is always built again from all of them.
pub fn Board.replay(
  take production: Production,
  all_logs: [EventLog],
  called_safe: [Clearance] = [],
  take former: List<Holding> = [],
) -> Board {
  claim result.production == production and result.former == former
  claim if Paths.of(all_logs) returns imported { identical(result.ledger.paths(), imported) }
  claim result.is_built_from(all_logs)

  // The copies that count are exactly those that the logs vouch for.
  claim meaning.is_recorded_in(result.ledger, result.site(), result.history)

  // A card has exactly the clips that were listed since its last wipe, and no clip is forgotten.
  claim result.has_cards_of(result.history)
  claim every card in result.cards {
    every clip: Clip {
      card.is_wiped or card.clips.has(clip) == meaning.is_on_card(card.label, clip, result.history)
    }
  }

  // Rule 5: each stray failure or loss is a problem.
  claim every at in logs.in_order(all_logs) {
    reports_if_stray(result.problems, production, all_logs, at)
  }

  // Only a line can dismiss a problem.
  claim every id in result.problems.dismissed {
    any told in result.history { told.event is :dismissed(named) and named.problem == id }
  }

  paths = Paths.of(all_logs)
  var audit = Audit.new(all_logs, paths)
  var board = Board {
    ledger: Ledger.new(production.copies, production.drives.size, paths),
    production,
    former,
  }

  order = logs.in_order(all_logs)
  job_turns = turns.of(all_logs, order)
  for played, (log_position, position) in order {
    invariant logs.is_played(all_logs, order[..played], board.history)

    // After each line, the ledger and the cards are what the history so far means.
    invariant meaning.is_recorded_in(board.ledger, board.site(), board.history)
    invariant board.has_cards_of(board.history)
    invariant reports_faults(audit.problems, all_logs)
    invariant every at in order[..played] {
      reports_if_stray(audit.problems, board.production, all_logs, at)
    }

    invariant every id in audit.problems.dismissed {
      any told in board.history { told.event is :dismissed(named) and named.problem == id }
    }

    spec was = board
    log = all_logs[log_position]
    entry = log.entries[position]
    board.timeline.add(entry)
    place = board.place_of_copy(entry.event)
    audit.review(log, log_position, entry, place, board.ledger, board.production)
    board.apply(entry, job_turns.get((log_position, position))) catch unknown {
      audit.report_unknown(log, entry, unknown)
    }

    proof meaning.step_is_recorded(was.ledger, board.ledger, board.site(), board.history, entry)
    prove board.has_cards_of(board.history + [entry])
    board.history = proof_only(board.history + [entry])
  }

  board.problems = audit.finish()
  for clearance in called_safe { board.recall(clearance) }
  board.owners = Owners.of(board.cards, all_logs, order, board.places, board.ledger)

  prove every card in board.cards {
    board.ledger.has_required_copies(card.clips)
      == meaning.is_backed_up(board.site(), card.clips, board.history)
  } by {
    meaning.ledger_clears_what_is_backed_up(board.ledger, board.site(), card.clips, board.history)
  }

  board
}

// A card whose inventories have gone from the logs still needs its banner, so it's listed with no
// clips.
fn Board.recall(edit self, clearance: Clearance) {
  claim every history: List<Entry> {
    if (old self).has_cards_of(history) { @has_cards_of(history) }
  }

  latest = @find_card(clearance.card)
  if not @timeline.stands(clearance, if latest is some(at) { @cards[at] } else { none }) { return }
  @add_inventory(Inventory { card: clearance.card, clips: [] }, clearance.scanned)
  @cards[@latest_cards[clearance.card]].mark_cleared()
}

// `turn` is that of the job that the line queues.
fn Board.apply(edit self, entry: Entry, turn: Size?) {
  claim identical(@site(), (old self).site())
  claim meaning.is_step(old @ledger, @ledger, @site(), entry)
  claim @has_cards_after(old self, entry.event)
  claim if meaning.is_misplaced(@production, entry.event) { fails }

  at = entry.at
  match entry.event {
    :card(inventory) => @add_inventory(inventory, at)
    :wiped(named) => {
      position = @find_card(named.card) else fail Unknown.card(named.card)
      @cards[position].mark_wiped(at)
    }
    :copied(_) | :checked(_) | :failed(_) => @record(entry)
    :lost(_) => @record_loss(entry)
    :found(named) => @ledger.mark_found(@drive_named(named.drive))
    :queued(job) => @queue.add(Job {
      id: job.job,
      kind: job.kind,
      card: job.card,
      folder: job.folder,
      place: @place_of(job.folder),
      turn: turn else panic("each queued job has a turn"),
    })

    // Jobs only affect estimates, so one that was never queued is no reason to hold the board.
    :started(named) => if @queue.start(named.job) is some(drive) { @last_activity[drive] = at }
    :ended(named) => @queue.end(named.job)
    :moved_up(named) => @queue.move_up(named.jobs)
    :dismissed(_) => {}  // The audit keeps these.
  }
}

fn Board.add_inventory(edit self, inventory: Inventory, at: Moment) {
  claim @has_cards_after(old self, :card(inventory))

  if not (@find_card(inventory.card) is some(position) and not @cards[position].is_wiped) {
    @latest_cards[inventory.card] = @cards.size
    @cards.push(Card.new(inventory.card, at))
  }

  position = @latest_cards[inventory.card]
  @cards[position].add_clips(inventory.clips.map(listed => listed.to_clip()))
  @remember_clearance(position)
}

fn Board.record(edit self, entry: Entry) {
  proved require entry.event is :copied(_) | :checked(_) | :failed(_)
  claim identical(@site(), (old self).site())
  claim meaning.is_step(old @ledger, @ledger, @site(), entry)
  claim if meaning.is_misplaced(@production, entry.event) { fails }
  claim @cards.size == (old @cards).size
  claim every at, card in @cards { card.is_same_load((old @cards)[at]) }

  (some((id, folder)), some(report)) =
    (entry.event.copy_named(), entry.event.report()) else panic("it's about a copy")

  // This comes first, since the file may be on a drive even if the manifest's folder isn't.
  if entry.file is some(file) { @ledger.record_for_file(file, report, entry.at) }

  place = @place_of(folder)
  @last_activity[place.drive] = entry.at
  @ledger.record(id, place, report, entry.at, if entry.file is none { :job } else { :manifest })
  if report is :checked(found) and @waiting_for.swap_remove(found) is some(positions) {
    for position in positions { @remember_clearance(position) }
  }
}

fn Board.record_loss(edit self, entry: Entry) {
  proved require entry.event is :lost(_)
  claim identical(@site(), (old self).site())
  claim meaning.is_step(old @ledger, @ledger, @site(), entry)
  claim if meaning.is_misplaced(@production, entry.event) { fails }

  :lost(named) = entry.event else panic("it's a loss")
  drive = @production.find_drive(named.drive)
  holdings = @former.filter(holding => holding.drive == named.drive)
  if not holdings.is_empty() { @ledger.end_copies(Ending { drive, holdings, at: entry.at }) }
  @ledger.mark_lost(drive else fail Unknown.drive(named.drive))
}

// A card that's short of a clip can't be cleared until a check finds that clip's content.
fn Board.remember_clearance(edit self, position: Size) {
  claim @cards.size == (old @cards).size
  claim every at, card in @cards { card.is_same_load((old @cards)[at]) }

  lacking = @cards[position].remember_clearance(@ledger) else return
  _ = @waiting_for.get_or_insert(lacking, Set()).add(position)
}

fn Board.place_of(edit self, folder: Str) -> Place {
  claim fails == (@production.locate(folder) is none)
  claim if succeeds { @production.locate(folder) == result }

  @locate(folder) else fail Unknown.folder(folder)
}

fn Board.place_of_copy(edit self, event: Event) -> Place? {
  claim if event is :failed(file) { result == @production.locate(file.folder) }

  (_, folder) = try event.copy_named()
  @locate(folder)
}

fn Board.locate(edit self, folder: Str) -> Place? {
  claim result == @production.locate(folder)

  @places.get_or_insert_by(folder, () => @production.locate(folder))
}

fn Board.drive_named(self, name: Str) -> Size {
  @production.find_drive(name) else fail Unknown.drive(name)
}

// Returns the position of the last load of the card with this label.
pub fn Board.find_card(self, label: Str) -> Size? { @latest_cards.get(label) }

// As the ledger's, but a copy that belongs to an earlier or later card is missing for this one.
pub fn Board.stage(self, clip: Clip, place: Place) -> Stage {
  if @owners.places_of(clip) is some(own) and not own.has(place) { return :missing }
  @ledger.stage(clip, place)
}

// Returns the stage of the best of the clip's own copies on the drive.
pub fn Board.stage_on_drive(self, clip: Clip, drive: Size) -> Stage {
  own = @owners.places_of(clip) else return @ledger.stage_on_drive(clip, drive)
  stages = own.filter_map(place => if place.drive == drive {
    some(@ledger.stage(clip, place))
  } else {
    none
  })

  stages.max_by(stage => Int(stage)) else :missing
}

pub fn Board.quiet_time(self, drive: Size, now: Moment) -> Duration {
  now - (@last_activity.get(drive) else now)
}

pub spec fn Board.has_no_open_problems(self) -> Bool {
  every problem in @problems.listed { problem.id is some(id) and @problems.dismissed.has(id) }
}

pub fn Board.open_problems(self) -> List<Problem> {
  claim result.is_empty() == @has_no_open_problems()

  @problems.listed.filter(problem => not @has_dismissed(problem))
}

pub fn Board.has_dismissed(self, problem: Problem) -> Bool { @problems.has_dismissed(problem) }
