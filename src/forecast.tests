import ./samples {
  backup_jobs, board_of, checked, copied, failed, inventory, lost, queued, safe_card, started, ten,
}

// The first card has two clips, each of which takes a minute on RAID or S1, and two on Tape.
fn release_after(lines: List<Text>, elapsed: Duration = 0s) -> Duration? {
  board = board_of([inventory("A001", ["a1", "a2"])] + lines)
  predict(board, board.queue.jobs, ten + elapsed).releases.get(0)
}

test "drives work side by side, and a spare copy isn't waited for" {
  expect release_after(backup_jobs("A001", ["/raid", "/s1"])) == 4m
  expect release_after(backup_jobs("A001", ["/raid", "/tape"])) == 8m
  expect release_after(backup_jobs("A001", ["/tape", "/raid", "/s1"])) == 4m
}

test "a card waits for the jobs ahead of it on its drives" {
  ahead = [inventory("B001", ["b1"])] + backup_jobs("B001", ["/edit"])
  expect release_after(ahead + backup_jobs("A001", ["/raid", "/s1"])) == 6m
}

test "there's no estimate if the jobs wouldn't clear the card" {
  on_raid = backup_jobs("A001", ["/raid"])
  expect release_after(on_raid + backup_jobs("A001", ["/edit"])) is none
  expect release_after(on_raid + backup_jobs("A001", ["/tape"]) + [lost("Tape")]) is none
  expect release_after(on_raid + [queued("j", "copy", "A001", "/tape")]) is none
  expect release_after(on_raid + backup_jobs("A001", ["/tape"]).reversed()) is none
}

test "work that's done is skipped, and a bad copy is made again" {
  done: List<Text> = [checked("a1", "/raid"), checked("a2", "/raid"), checked("a1", "/s1")]
  jobs = backup_jobs("A001", ["/s1"])
  expect release_after(done + [copied("a2", "/s1")] + jobs) == 1m
  expect release_after(done + [failed("a2", "/s1")] + jobs) == 2m
}

test "a running job counts down through one clip, and then waits for its log" {
  lines = [checked("a1", "/raid"), checked("a2", "/raid")] + backup_jobs("A001", ["/s1"])
  running = lines + [started("copy A001 /s1")]
  expect release_after(lines, 40s) == 4m
  expect release_after(running, 40s) == 200s
  expect release_after(running, 1h) == 3m
  expect release_after(running, -1h) == 4m
}

test "a cleared card and an unknown one have no release time" {
  board = board_of(safe_card() + backup_jobs("A001", ["/tape"]) + backup_jobs("Z", ["/raid"]))
  forecast = predict(board, board.queue.jobs, ten)
  expect forecast.releases.is_empty()
  expect forecast.slots.map(slot => slot?.end) == [2m, 4m, none, none]
}

test "the largest sizes give a distant estimate, and don't overflow" {
  ids = List.filled_by(2000, number => "c{number}")
  huge = inventory("A001", ids.map(id => id[..])).replace("{samples.clip_size}", "{Size.largest()}")
  expect release_after([huge] + backup_jobs("A001", ["/raid", "/tape"])) is some(time)
    and time > 100_000h
}
