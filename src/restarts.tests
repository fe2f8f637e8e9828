// A warning has to last until it's dismissed, whichever boards stop and start in the meantime.
import io
import ./morning { Desk, disk_with_safe_card, log, nine, ten }
import ./samples { checked, copied, failed, found }

with Fs, Disk, FileInfo, FileControl = disk_with_safe_card()

fn board_after_failure() -> Desk {
  run_as_written()
  log("b", nine + 2m, [failed("a1", "/s1/d")])
  desk = Desk.start()
  expect desk.cards() == "A1 WITHDRAWN"
  desk
}

test "a removed log holds the card through a restart, and its dismissal lasts too" {
  var desk = board_after_failure()
  io.remove("room/b.jsonl")
  expect desk.look() == "A1 ON HOLD"
  desk = Desk.start()
  expect desk.cards() == "A1 ON HOLD" and desk.problems() == ["b.jsonl"]
  desk.dismiss_all()
  expect desk.cards() == "A1 SAFE TO WIPE" and Desk.start().cards() == "A1 SAFE TO WIPE"
}

test "a log that's removed or emptied while no board runs is a problem" {
  _ = board_after_failure()
  if each(true, false) { io.remove("room/b.jsonl") } else { io.save("room/b.jsonl", "") }
  desk = Desk.start()
  expect desk.cards() == "A1 ON HOLD" and desk.problems() == ["b.jsonl"]
}

test "a log that only grows while no board runs is no problem" {
  _ = board_after_failure()
  log("b", nine + 3m, [found("S2")])
  desk = Desk.start()
  expect desk.cards() == "A1 WITHDRAWN" and desk.problems() == []
}

test "a line that was read early holds the card after a restart, until it's dismissed" {
  log("b", ten + 5m, [copied("a1", "/s1/d")])
  log("b", ten + 5m + 1s, [checked("a1", "/s1/d")])
  log("c", ten, [failed("a1", "/s1/d")])
  expect Desk.start().cards() == "A1 ON HOLD"
  var desk = Desk.start(ten + 6m)
  expect desk.cards() == "A1 ON HOLD" and desk.problems() == ["b.jsonl:1"]
  desk.dismiss_all()
  expect desk.cards() == "A1 SAFE TO WIPE" and Desk.start(ten + 7m).cards() == "A1 SAFE TO WIPE"
}
