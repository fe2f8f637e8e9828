import ./samples {
  backup_jobs, board_of, checked, inventory, moved_up, queued, started, ten, wiped,
}

fn forecast_of(board: Board) -> Forecast { forecast.predict(board, board.queue.jobs, ten) }

fn advice_for(lines: [Text]) -> Advice {
  board = board_of(lines)
  advise(board, forecast_of(board), ten)
}

// BIG takes 6 minutes by itself, and SMALL, which is queued behind it, takes 2.
fn big_then_small() -> List<Text> {
  [inventory("BIG", ["b1", "b2", "b3"]), inventory("SMALL", ["s1"])]
    + backup_jobs("BIG", ["/raid", "/s1"])
    + backup_jobs("SMALL", ["/tape", "/raid", "/s1"])
}

fn without_tape() -> List<Text> { big_then_small().filter(text => not text.contains("/tape")) }

test "a small card overtakes a big one, with only the jobs that it needs" {
  suggestion = advice_for(big_then_small()).suggestion else panic("there's no suggestion")
  expect suggestion.card == 1 and suggestion.release == 2m and suggestion.gain == 6m
  expect suggestion.delays == [2m]
  expect suggestion.order
    == ["copy SMALL /raid", "verify SMALL /raid", "copy SMALL /s1", "verify SMALL /s1"]

  // The big card could take its place back, but that isn't suggested.
  after = advice_for(big_then_small() + [moved_up(suggestion.order)])
  expect after.suggestion is none and after.shortcuts.map(shortcut => shortcut.card) == [0]
}

test "a job that's running isn't overtaken" {
  lines = without_tape() + [started("copy BIG /raid")]
  expect advice_for(lines).suggestion?.release == 5m
}

test "nothing is suggested ahead of the repair of a wiped card's backups" {
  expect advice_for(without_tape() + [wiped("BIG")]).suggestion is none
}

test "nor is anything suggested ahead of a repair that would only make one copy" {
  lines = [inventory("GONE", ["g1", "g2"]), wiped("GONE"), inventory("SMALL", ["s1"])]
    + backup_jobs("GONE", ["/raid"])
    + backup_jobs("SMALL", ["/raid", "/s1"])
  expect advice_for(lines).suggestion is none
  expect advice_for(lines.filter(text => text != wiped("GONE"))).suggestion?.gain == 4m
}

test "one card that's already first doesn't hide the next suggestion" {
  lines = [inventory("TINY", ["t1"]), checked("t1", "/tape")]
    + backup_jobs("TINY", ["/raid"])
    + without_tape()
  suggestion = advice_for(lines).suggestion else panic("there's no suggestion")
  expect suggestion.card == 2 and suggestion.release == 4m
  expect suggestion.order[..2] == ["copy TINY /raid", "verify TINY /raid"]
}

type Label = a | b | c

table Folder | path: Str {
  raid       | "/raid"
  edit_room  | "/edit"
  s1         | "/s1"
  tape       | "/tape"
}

type Step =
  | back_up(Label, Folder)
  | copy_only(Label, Folder)
  | verify_only(Label, Folder)
  | run(Label, Folder)

// Whatever the steps are, each card ends up with enough jobs.
fn room_after(steps: [Step]) -> List<Text> {
  var lines: List<Text> = [
    inventory("a", ["a1", "a2", "a3"]),
    inventory("b", ["b1", "b2"]),
    inventory("c", ["c1"]),
  ]
  for number, step in steps {
    match step {
      :back_up(card, folder) => lines.append(backup_jobs(card.name, [folder.path]))
      :copy_only(card, folder) => lines.push(queued("{number}", "copy", card.name, folder.path))
      :verify_only(card, folder) => lines.push(queued("{number}", "verify", card.name, folder.path))
      :run(card, folder) => lines.push(started("copy {card.name} {folder.path}"))
    }
  }

  for card in Label.all {
    lines.append(backup_jobs(card.name, ["/raid/last", "/tape/last"]))
  }

  lines
}

test "every suggestion keeps its promise, and following them comes to an end" (steps: List<Step>) {
  var lines = room_after(steps.first_items(30))
  for _ in 0..20 {
    suggestion = advice_for(lines).suggestion else return
    before = forecast_of(board_of(lines)).releases
    lines.push(moved_up(suggestion.order))
    after = forecast_of(board_of(lines)).releases
    expect after[suggestion.card] == suggestion.release and suggestion.gain >= 1m
    expect before[suggestion.card] == suggestion.release + suggestion.gain
    expect before.count((card, due) => after[card] > due) == suggestion.delays.size
    expect before.all((card, due) => after[card] <= due or due > suggestion.release)
  }

  panic("the suggestions go round in circles")
}

test "every shortcut is at least as quick as it says" (steps: List<Step>) {
  lines = room_after(steps.first_items(30))
  for shortcut in advice_for(lines).shortcuts {
    moved = board_of(lines + [moved_up(shortcut.jobs.map(job => copy job.id))])
    expect forecast_of(moved).releases[shortcut.card] <= shortcut.release
  }
}
