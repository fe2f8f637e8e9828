// Checks estimates and suggestions against a crew that works through the queue, tick by tick. The
// crew keeps its own queue and its own copies, and calls none of the board's code.
import ./advice { Advice }
import ./board { Board }
import ./forecast
import ./ledger { Content }
import ./samples {
  checked_as, copied, dated, failed, inventory_of, log_of, night_ferry, queued, ten,
}

const tick = 10s

type Label = big | medium | small

// A clip's size is given as the ticks that it takes at 100 MB a second.
table Clip | card: Label | ticks: Int {
  b1       | :big        | 12
  b2       | :big        | 3
  b3       | :big        | 9
  m1       | :medium     | 5
  m2       | :medium     | 7
  s1       | :small      | 4
}

table Drive | text: Str | slowness: Int {
  raid      | "RAID"    | 1
  s1        | "S1"      | 1
  tape      | "Tape"    | 2
}

table Folder | path: Str | drive: Drive {
  raid       | "/raid"   | :raid
  edit_room  | "/edit"   | :raid
  s1         | "/s1"     | :s1
  tape       | "/tape"   | :tape
}

data Task { card: Label, folder: Folder, is_check: Bool }

fn Task.id(self) -> Text { "{@kind()} {@card.name} {@folder.name}" }

fn Task.kind(self) -> Str {
  if @is_check { "verify" } else { "copy" }
}

fn Clip.content(self) -> Content { Content { size: @ticks * 1_000_000_000, fingerprint: @name } }

// `written` has the copies that are sound, and says whether each has been checked.
type Crew {
  log: Text = "",
  clock: Int = 0,
  running: List<Task> = [],
  waiting: List<Task> = [],
  written: Map<(Clip, Folder), Bool> = Map(),
  broken: Set<(Clip, Folder)> = Set(),
  lost: Set<Drive> = Set(),
  wiped: Set<Label> = Set(),
  last_heard: Map<Drive, Int> = Map(),
}

type Step =
  | queue(Task)
  | back_up(Label, Folder)
  | begin(u8)
  | finish(u8)
  | move_up(u8, u8)
  | write(Clip, Folder)
  | pass(Clip, Folder)
  | failure(Clip, Folder)
  | lose(Drive)
  | find(Drive)
  | wipe(Label)
  | idle

fn Crew.new() -> Crew {
  var crew = Crew {}
  for card in Label.all {
    clips = Clip.all.filter(clip => clip.card == card).map(clip => {
      ledger.Clip { id: clip.name, name: "C1.mov", content: clip.content() }
    })

    crew.say(inventory_of(card.name, clips))
  }

  crew
}

fn Crew.now(self) -> Moment { ten + tick * @clock }
fn Crew.say(edit self, text: Text) { @log.add(dated([text], @now())) }

fn Crew.take_step(edit self, step: Step) {
  match step {
    :queue(task) => {
      @drop(task)
      @waiting.push(task)
      @say(queued(task.id(), task.kind(), task.card.name, task.folder.path))
    }
    :back_up(card, folder) => for is_check in [false, true] {
      @take_step(:queue(Task { card, folder, is_check }))
    }
    :begin(choice) => if pick(@waiting, choice) is some(task) {
      @drop(task)
      @running.push(task)
      @last_heard[task.folder.drive] = @clock
      @say(samples.started(task.id()))
    }
    :finish(choice) => if pick(@running + @waiting, choice) is some(task) {
      @drop(task)
      @say(samples.ended(task.id()))
    }
    :move_up(a, b) => @move_up([a, b].filter_map(n => pick(@running + @waiting, n)?.id()))
    :write(clip, folder) => {
      _ = @broken.swap_remove((clip, folder))
      @written[(clip, folder)] = false
      @report(folder, copied(clip.name, folder.path))
    }
    :pass(clip, folder) => {
      if not @broken.has((clip, folder)) { @written[(clip, folder)] = not @lost.has(folder.drive) }
      @report(folder, checked_as(clip.name, folder.path, clip.content()))
    }
    :failure(clip, folder) => {
      _ = @broken.add((clip, folder))
      _ = @written.swap_remove((clip, folder))
      @report(folder, failed(clip.name, folder.path))
    }
    :lose(drive) => {
      _ = @lost.add(drive)
      for (_, folder), edit is_checked in @written {
        if folder.drive == drive { is_checked = false }
      }

      @say(samples.lost(drive.text))
    }
    :find(drive) => {
      _ = @lost.swap_remove(drive)
      @say(samples.found(drive.text))
    }
    :wipe(card) => {
      _ = @wiped.add(card)
      @say(samples.wiped(card.name))
    }
    :idle => @clock += 2
  }
}

fn pick(tasks: [Task], choice: u8) -> Task? {
  if tasks.is_empty() { none } else { tasks[choice % tasks.size] }
}

fn Crew.report(edit self, folder: Folder, text: Text) {
  @last_heard[folder.drive] = @clock
  @say(text)
}

fn Crew.drop(edit self, task: Task) {
  @running.retain(other => other != task)
  @waiting.retain(other => other != task)
}

fn Crew.move_up(edit self, ids: [Text]) {
  var front = List<Task>()
  for id in ids {
    if @waiting.first_where(task => task.id() == id) is some(task) { front.push_unique(task) }
  }

  @waiting = front + @waiting.filter(task => not front.has(task))
  @say(samples.moved_up(ids))
}

fn Crew.is_backed_up(self, card: Label) -> Bool {
  Clip.all.filter(clip => clip.card == card).all(clip => {
    good = Folder.all.filter(folder => @written.get((clip, folder)) == true)
    Set.of(good.map(folder => folder.drive)).size >= 2
  })
}

fn Crew.clips_for(self, task: Task) -> List<Clip> {
  needed: Bool? = if task.is_check { false } else { none }
  Clip.all.filter(clip => clip.card == task.card and @written.get((clip, task.folder)) == needed)
}

// When each job ends, and when each card that isn't backed up yet comes to be.
data Outcome { ends: Map<Task, Duration>, releases: Map<Label, Duration> }

fn Crew.work(self) -> Outcome {
  var crew = copy self, outcome = Outcome { ends: Map(), releases: Map() }
  var left = (@running + @waiting).filter(task => not @lost.has(task.folder.drive))

  // The ticks that each drive has spent on its job, which may have begun its first clip.
  var spent = Map.of(Drive.all, drive => {
    task = @running.first_where(task => task.folder.drive == drive) else return (drive, 0)
    clip = @clips_for(task).first() else return (drive, 0)
    (drive, min(@clock - @last_heard[drive], clip.ticks * drive.slowness))
  })

  var elapsed = 0s
  while not left.is_empty() {
    for drive in Drive.all {
      while left.find_where(task => task.folder.drive == drive) is some(position) {
        task = left[position]
        clips = crew.clips_for(task)
        if spent[drive] < clips.sum(clip => clip.ticks) * drive.slowness { break }
        for clip in clips { crew.written[(clip, task.folder)] = task.is_check }
        outcome.ends[left.remove(position)] = elapsed
        spent[drive] = 0
      }

      spent[drive] += 1
    }

    for card in Label.all {
      if crew.is_backed_up(card) and not @is_backed_up(card) {
        _ = outcome.releases.get_or_insert(card, elapsed)
      }
    }

    elapsed += tick
  }

  outcome
}

fn Crew.board(self) -> Board { Board.replay(night_ferry(), [log_of("day.jsonl", @log)]) }

type Steps = List<Step> where it.size <= 24

// Most cards have enough jobs at first, so that there's an estimate to change.
fn crew_after(order: List<(Label, Folder)>, steps: Steps) -> Crew {
  var crew = Crew.new()
  for card in Label.all {
    for folder in [Folder.raid, :s1] { crew.take_step(:back_up(card, folder)) }
  }

  for (card, folder) in order { crew.take_step(:back_up(card, folder)) }
  for step in steps { crew.take_step(step) }
  crew
}

test "each estimate is when the crew would really finish" (
  order: List<(Label, Folder)>,
  steps: Steps,
) {
  crew = crew_after(order, steps)
  (board, outcome) = (crew.board(), crew.work())
  tasks = crew.running + crew.waiting
  expect board.queue.jobs.map(job => copy job.id) == tasks.map(task => task.id())

  estimate = forecast.predict(board, board.queue.jobs, crew.now())
  expect estimate.slots.map(slot => slot?.end) == tasks.map(task => outcome.ends.get(task))
  for card in Label.all {
    expect estimate.releases.get(Int(card)) == outcome.releases.get(card)
  }
}

fn Crew.advice(self) -> Advice {
  board = @board()
  advice.advise(board, forecast.predict(board, board.queue.jobs, @now()), @now())
}

fn Crew.work_after(self, ids: [Text]) -> Outcome {
  var moved = copy self
  moved.move_up(ids)
  moved.work()
}

test "the crew bears out all that a suggestion or a rush promises" (
  order: List<(Label, Folder)>,
  steps: Steps,
) {
  crew = crew_after(order, steps)
  (offered, before) = (crew.advice(), crew.work())
  for shortcut in offered.shortcuts {
    rushed = crew.work_after(shortcut.jobs.map(job => copy job.id))
    expect rushed.releases[Label.all[shortcut.card]] <= shortcut.release
  }

  suggestion = offered.suggestion else return
  (card, after) = (Label.all[suggestion.card], crew.work_after(suggestion.order))
  expect after.releases[card] == suggestion.release and not crew.wiped.has(card)
  expect before.releases[card] - suggestion.release == suggestion.gain and suggestion.gain >= 1m
  delays = before.releases.map((other, due) => after.releases[other] - due)
  expect suggestion.delays.sorted() == delays.filter(delay => delay > 0s).sorted()
  for other, due in before.releases {
    if due <= suggestion.release or crew.wiped.has(other) { expect after.releases[other] <= due }
  }

  // Nothing that's running ends later, and nor does a repair that only gets part of the way.
  for task, end in before.ends {
    is_short = not crew.is_backed_up(task.card) and not before.releases.has(task.card)
    if crew.running.has(task) or (crew.wiped.has(task.card) and is_short) {
      expect after.ends[task] <= end
    }
  }
}

test "a card that would gain can be rushed, and is suggested if it's the quickest" (
  order: List<(Label, Folder)>,
  steps: Steps,
) {
  crew = crew_after(order, steps.filter(step => step is not :wipe(_)))
  (offered, before) = (crew.advice(), crew.work())
  for card, due in before.releases {
    own = crew.waiting.filter(task => task.card == card).map(task => task.id())
    release = crew.work_after(own).releases[card]
    if due - release >= 1m {
      expect offered.shortcuts.any(rush => rush.card == Int(card) and rush.release <= release)
    }
  }

  // A card that has no rush on offer may still be up to a minute quicker than it's due.
  quickest = offered.shortcuts.min_by(rush => rush.release) else return
  if before.releases.any((_, due) => due - 1m < quickest.release) { return }
  expect offered.suggestion?.card == quickest.card
}
