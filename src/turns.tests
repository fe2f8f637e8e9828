// Jobs that different logs queue at the same time.
import ./board { Board }
import ./desk { Desk }
import ./samples {
  clip_size, dated, disk_with_empty_room, ended, inventory, log, log_of, night_ferry, nine, queued,
}

with Fs, Disk, FileInfo, FileControl = disk_with_empty_room()

test "each copy goes ahead of its check, whatever their logs are called" {
  log("cards", nine, [inventory("A1", ["a1"]).replace("{clip_size}", "60000000000")])
  for (name, kind) in [("copies", "copy"), (each("checks", "verifies"), "verify")] {
    jobs = ["raid", "s1"].map(drive => queued("{kind}-{drive}", kind, "A1", "/{drive}/A1"))
    log(name, nine + 1m, jobs)
  }

  var desk = Desk.start()
  expect desk.screen().contains("10:20, in 20 min")
  desk.app.page = :jobs
  ids = desk.screen()
    .lines()
    .filter(line => line.contains("queued"))
    .map(line => copy line.cut(' ').0)
  expect ids == ["copy-raid", "copy-s1", "verify-raid", "verify-s1"]
}

type Writer = a | b | c
type Label = first | second

table Folder | path: Str   | is_raid: Bool {
  raid       | "/raid/d"   | true
  respelled  | "/raid//D/" | true
  s1         | "/s1/d"     | false
}

// A job's id is its position. Its log may have just ended another job, or be out of order.
data Queued {
  writer: Writer,
  is_copy: Bool,
  card: Label,
  folder: Folder,
  is_later: Bool,
  follows_an_end: Bool,
}

type Lines = List<Queued> where it.size <= 8

fn queue_after(lines: [Queued]) -> List<Int> {
  var texts = Writer.all.map(_ => Text(""))
  for id, line in lines {
    at = if line.is_later { nine + 1s } else { nine }
    kind = if line.is_copy { "copy" } else { "verify" }
    edit text = texts[Int(line.writer)]
    if line.follows_an_end { text.add(dated([ended("old")], at)) }
    text.add(dated([queued("{id}", kind, line.card.name, line.folder.path)], at))
  }

  all_logs = Writer.all.map(writer => log_of("{writer.name}.jsonl", texts[Int(writer)]))
  Board.replay(night_ferry(), all_logs).queue.jobs
    .map(job => job.id.to_int() else panic("it's an id"))
}

fn is_copy_for(first: Queued, second: Queued) -> Bool {
  first.is_copy
    and not second.is_copy
    and (first.card, first.folder.is_raid, first.is_later)
      == (second.card, second.folder.is_raid, second.is_later)
}

// Whether the logs' own orders, and the copies that go before their checks, put one job ahead.
fn leads_to(lines: [Queued], from: Int, to: Int) -> Bool {
  var reached = Set.of([from])
  for _ in lines {
    for next, line in lines {
      is_reached = reached.any(at => {
        if lines[at].writer == line.writer { at < next } else { is_copy_for(lines[at], line) }
      })

      if is_reached { _ = reached.add(next) }
    }
  }

  reached.has(to)
}

test "a check is only ahead of its copy if the logs' own orders leave no choice" (lines: Lines) {
  queue = queue_after(lines)
  expect queue.sorted() == List.filled_by(lines.size, id => id)
  for turn, ahead in queue {
    for behind in queue[turn + 1..] {
      if lines[ahead].writer == lines[behind].writer { expect ahead < behind }
      if is_copy_for(lines[behind], lines[ahead]) { expect leads_to(lines, ahead, behind) }
    }
  }
}

test "a copy doesn't pass a check of another card or folder, or one that was queued earlier" {
  check = Queued {
    writer: :a,
    is_copy: false,
    card: :first,
    folder: :raid,
    is_later: false,
    follows_an_end: false,
  }

  own = Queued { ..check, writer: :b, is_copy: true }
  other = each(
    Queued { ..own, card: :second },
    Queued { ..own, folder: :s1 },
    Queued { ..own, is_later: true },
  )
  expect queue_after([check, other]) == [0, 1]
}
