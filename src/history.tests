// Plays generated days on a whole board, and compares it after each step with a search of the
// history. The model follows README.md and NOTES.md, and calls none of the board's code.
import io
import system { FakeLog, FakeStdout }
import zone { Zone }
import ./app { App }
import ./cards { Status }
import ./inquiries
import ./ledger { Content }
import ./room { Room }
import ./samples {
  checked_as, copied, dated, disk_with_empty_room, failed, inventory_of, line, production_json, ten,
}

with Fs, Disk, FileInfo, FileControl = disk_with_empty_room(),
  Log = FakeLog.new(),
  Stdout, Console = FakeStdout.new()

type Label = first | second
type Take = original | other  // stands for a size and a fingerprint

table Id     | text: Str {
  a          | "a"
  b          | "b"
  misspelled | "A"
}

table Clip | id: Id | content: Take {
  a        | :a     | :original
  twin     | :a     | :other
  b        | :b     | :original
}

table Drive | text: Str {
  raid      | "RAID"
  s1        | "S1"
  tape      | "Tape"
  unlisted  | "USB"
}

table Folder | path: Str | drive: Drive {
  raid       | "/raid/d" | :raid
  capital    | "/raid/D" | :raid
  edit_room  | "/edit"   | :raid
  s1         | "/s1"     | :s1
  tape       | "/tape"   | :tape
  unlisted   | "/usb"    | :unlisted
}

type Fact =
  | scan(Label, Set<Clip>)
  | wipe(Label)
  | write(Id, Folder)
  | check(Id, Folder, Take)
  | failure(Id, Folder)
  | lose(Drive)
  | find(Drive)
  | nonsense

fn Take.to_content(self) -> Content { Content { size: 1, fingerprint: @name } }

fn Fact.to_line(self) -> Text {
  match self {
    :scan(label, clips) => inventory_of(label.name, clips.keys().map(clip => {
      ledger.Clip { id: clip.id.text, name: "C1.mov", content: clip.content.to_content() }
    }))
    :wipe(label) => samples.wiped(label.name)
    :write(id, folder) => copied(id.text, folder.path)
    :check(id, folder, found) => checked_as(id.text, folder.path, found.to_content())
    :failure(id, folder) => failed(id.text, folder.path)
    :lose(drive) => samples.lost(drive.text)
    :find(drive) => samples.found(drive.text)
    :nonsense => line("exploded", [])
  }
}

// The disks ignore case.
fn Fact.on_disk(self) -> Fact {
  match self {
    :write(id, :capital) => :write(id, :raid)
    :check(id, :capital, found) => :check(id, :raid, found)
    :failure(id, :capital) => :failure(id, :raid)
    else => self
  }
}

fn counts(history: [Fact], clip: Clip, folder: Folder) -> Bool {
  written = history.find_last_where(fact => fact == :write(clip.id, folder)) else 0
  for fact in history[written..] {
    if fact == :failure(clip.id, folder) { return false }
    if fact is :check(id, at, found) and id == clip.id and at == folder and found != clip.content {
      return false
    }
  }

  var present_since = 0
  if history.find_last_where(fact => fact == :lose(folder.drive)) is some(loss) {
    present_since = loss + (history[loss..].find(:find(folder.drive)) else return false)
  }

  history[max(written, present_since)..].has(:check(clip.id, folder, clip.content))
}

fn is_backed_up(history: [Fact], clips: Set<Clip>, required: Int) -> Bool {
  clips.all(clip => {
    good = Folder.all.filter(folder => folder != :unlisted and counts(history, clip, folder))
    Set.of(good.map(folder => folder.drive)).size >= required
  })
}

// The clips of the load that's first scanned at `arrival`, and whether it has been wiped.
fn load_at(history: [Fact], arrival: Size, label: Label) -> (Set<Clip>, Bool) {
  var clips = Set<Clip>()
  for fact in history[arrival..] {
    if fact == :wipe(label) { return (clips, true) }
    if fact is :scan(scanned, listed) and scanned == label { clips.add_all(listed) }
  }

  (clips, false)
}

fn Day.status_of(self, arrival: Size, label: Label, is_held: Bool) -> Status {
  (history, required) = (@history(), @required)
  (clips, is_wiped) = load_at(history, arrival, label)
  is_enough = is_backed_up(history, clips, required)
  if is_wiped {
    return if is_enough { :wiped } else { :at_risk }
  }

  if is_enough and not clips.is_empty() {
    return if is_held { :on_hold } else { :safe }
  }

  for serial in @serials()[arrival..] {
    if @called_safe.has((label, serial)) { return :withdrawn }
  }

  if clips.is_empty() { return :no_clips }
  for size in arrival + 1..history.size {
    (then, _) = load_at(history[..size], arrival, label)
    if not then.is_empty() and is_backed_up(history[..size], then, required) { return :withdrawn }
  }

  :waiting
}

data Row { label: Text, status: Status, clips: Size }

fn Day.expected_rows(self, is_held: Bool) -> List<Row> {
  history = @history()
  var rows = List<Row>(), in_use = Set<Label>()
  for position, fact in history {
    if fact is :wipe(label) { _ = in_use.swap_remove(label) }
    if fact is :scan(label, _) and in_use.add(label) {
      status = @status_of(position, label, is_held)
      rows.push(Row { label: label.name, status, clips: load_at(history, position, label).0.size })
    }
  }

  order: List<Status> = [:withdrawn, :at_risk, :safe, :on_hold, :waiting, :no_clips, :wiped]
  order.flat_map(status => rows.filter(row => row.status == status))
}

table status_word(status: Status) -> Str {
  :withdrawn => "WITHDRAWN"
  :at_risk   => "AT RISK"
  :safe      => "SAFE TO WIPE"
  :on_hold   => "ON HOLD"
  :waiting   => "waiting"
  :no_clips  => "no clips"
  :wiped     => "wiped"
}

// The exit code of --status, and what it prints.
fn Day.expected_answer(self, label: Label, problems: Size) -> (u8, Text) {
  history = @history()
  var latest: Size? = none
  for position, fact in history {
    if fact is :scan(scanned, _) and scanned == label {
      if latest is none or (latest is some(at) and history[at..position].has(:wipe(label))) {
        latest = position
      }
    }
  }

  arrival = latest else return (1, "")
  status = @status_of(arrival, label, problems > 0)
  clips = load_at(history, arrival, label).0.keys()
  done = clips.count(clip => is_backed_up(history, Set.of([clip]), @required))
  var text = "{label.name}: {status_word(status)}, {done}/{clips.size}\n"
  for clip in clips {
    holders = [Drive.raid, :s1, :tape].filter(drive => {
      Folder.all.any(folder => folder.drive == drive and counts(history, clip, folder))
    })

    names = holders.map(drive => drive.text).join(", ")
    text.add("C1.mov\t1\t{clip.content.name}\t{if holders.is_empty() { "none" } else { names }}\n")
  }

  if problems > 0 { text.add("Problems: {problems}\n") }
  (if status is :safe { 0 } else { 3 }, text)
}

fn listed_as(history: [Fact], id: Id) -> List<Clip> {
  Clip.all.filter(clip => {
    clip.id == id and history.any(fact => fact is :scan(_, clips) and clips.has(clip))
  })
}

fn is_bad_news(history: [Fact], fact: Fact) -> Bool {
  :check(id, _, found) = fact else return fact is :failure(_, _) | :lose(_)
  meant = listed_as(history, if id == :misspelled { :a } else { id })
  not meant.is_empty() and meant.all(clip => clip.content != found)
}

fn Fact.file(self) -> (Id, Folder)? {
  match self {
    :write(id, folder) | :check(id, folder, _) | :failure(id, folder) => (id, folder)
    else => none
  }
}

// Names the problem with one fact. One dismissal covers all that have the same name.
fn problem_with(history: [Fact], position: Size, serial: Size) -> Text? {
  fact = history[position]
  before = history[..position]
  is_bad = is_bad_news(history, fact)
  if fact is :nonsense | :lose(:unlisted) { return "line {serial}" }
  if fact is :find(:unlisted) { return "unlisted drive" }
  if fact is :wipe(label) and not before.any(f => f is :scan(scanned, _) and scanned == label) {
    return "line {serial}"
  }

  (id, folder) = try fact.file()
  if folder == :unlisted {
    return if is_bad { "line {serial}" } else { "unlisted folder" }
  }

  if not is_bad { return none }
  if listed_as(history, id).is_empty() { return "unlisted clip {serial}" }

  is_real = before.any(f => f.file() == (id, folder) and not is_bad_news(history, f))
  is_in_doubt = not is_real and Folder.all.any(other => {
    other != folder and other.drive == folder.drive and before.any(f => f.file() == (id, other))
  })

  if is_in_doubt { "other folder {serial}" } else { none }
}

// Nothing in the late log can be read until a `deliver`.
type Writer = copier | verifier | late

type Step =
  | log(Fact, Writer)
  | back_up(Clip, Folder, Writer)
  | scan(Label, Clip)
  | deliver
  | dismiss
  | ask_for(Required)
  | restart

type Steps = List<Step> where it.size <= 24
type Required = Int where 1 <= it <= 3

// A fact's serial number is its position in `facts`, and its time in seconds.
type Day {
  required: Int = 1,
  facts: List<Fact> = [],
  held_back: List<Size> = [],
  dismissed: Set<Text> = Set(),
  called_safe: Set<(Label, Size)> = Set(),  // the last scan of each card, whenever it was safe
}

fn Day.ask_for(edit self, required: Required) {
  io.save("room/production.json", production_json.replace(`"copies": 2`, "\"copies\": {required}"))
  @required = required
}

fn Day.note_safe_cards(edit self, rows: [Row]) {
  for label in Label.all {
    if not rows.any(row => row.label == label.name and row.status is :safe) { continue }
    scans = @serials().filter(at => @facts[at] is :scan(scanned, _) and scanned == label)
    _ = @called_safe.add((label, scans.last() else panic("it has a row")))
  }
}

fn Day.log(edit self, fact: Fact, writer: Writer) {
  @facts.push(fact)
  if writer == :late { @held_back.push(@facts.size - 1) } else { @write(@facts.size - 1, writer) }
}

fn Day.write(self, serial: Size, writer: Writer) {
  text = dated([@facts[serial].to_line()], ten + 1s * serial)
  io.append_lines("room/{writer.name}.jsonl", text)
}

fn Day.serials(self) -> List<Size> {
  List.filled_by(@facts.size, at => Size(at)).filter(serial => not @held_back.has(serial))
}

fn Day.history(self) -> List<Fact> { @serials().map(serial => @facts[serial].on_disk()) }

fn Day.open_problems(self) -> Set<Text> {
  history = @history()
  var names = Set<Text>()
  for position, serial in @serials() {
    if problem_with(history, position, serial) is some(name) { _ = names.add(name) }
  }

  names.difference(@dismissed)
}

const evening = ten + 8h

fn Day.take_step(edit self, step: Step, edit app: App) {
  match step {
    :log(fact, writer) => @log(fact, writer)
    :scan(label, clip) => @log(:scan(label, Set.of([clip])), :copier)
    :back_up(clip, folder, writer) => {
      @log(:write(clip.id, folder), :copier)
      @log(:check(clip.id, folder, clip.content), writer)
    }
    :deliver => for serial in replace(edit @held_back, []) { @write(serial, :late) }
    :dismiss => {
      @dismissed.add_all(@open_problems())
      for _ in 0..app.problems.size {
        app.ask_to_dismiss()
        app.confirm(evening)
      }
    }
    :ask_for(required) => @ask_for(required)
    :restart => app = App.new(Room.open("room", evening), Zone.new_utc(), evening)
  }
}

// The day begins with a safe card, so that most runs have a clearance to lose.
fn Day.begin(required: Required) -> Day {
  var day = Day {}
  day.ask_for(required)
  day.log(:scan(:first, Set.of([Clip.a])), :copier)
  for folder in [Folder.raid, :s1, :tape].first_items(required) {
    day.log(:check(:a, folder, :original), :verifier)
  }

  day
}

test "a whole board agrees with a search of the day's history" (required: Required, steps: Steps) {
  run_as_written()
  var day = Day.begin(required)
  var app = App.new(Room.open("room", evening), Zone.new_utc(), evening)
  for step in [Step.deliver] + steps {
    day.take_step(step, edit app)
    app.refresh(evening)
    problems = day.open_problems()
    expect app.problems.size == problems.size
    rows = app.rows.map(row => {
      card = app.card_in(row)
      Row { label: card.label, status: row.status, clips: card.clips.size }
    })

    expect rows == day.expected_rows(not problems.is_empty())
    day.note_safe_cards(rows)
  }
}

test "--status agrees with a search of the day's history, even while no board is looking" (
  required: Required,
  steps: Steps,
) {
  run_as_written()
  var day = Day.begin(required)
  var app = App.new(Room.open("room", evening), Zone.new_utc(), evening)
  for step in [Step.deliver] + steps {
    if step is :dismiss { app.refresh(evening) }
    day.take_step(step, edit app)
    problems = day.open_problems().size
    for label in Label.all {
      Stdout.out.clear()
      exit_code = inquiries.run("room", label.name, evening)
      expect (exit_code, copy Stdout.out.utf8_lossy()) == day.expected_answer(label, problems)
    }

    day.note_safe_cards(day.expected_rows(problems > 0))
  }
}
