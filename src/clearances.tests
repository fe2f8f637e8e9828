// Somebody may be carrying a card to a camera from the moment that any board has called it safe.
import io
import ./desk { Desk }
import ./samples {
  checked, copied, disk_with_safe_card, failed, inventory, log, nine, production_json, ten, wiped,
}

with Fs, Disk, FileInfo, FileControl = disk_with_safe_card()

fn board_with_safe_card() -> Desk {
  run_as_written()
  desk = Desk.start()
  expect desk.cards().starts_with("A1 SAFE TO WIPE")
  desk
}

fn require_copies(count: Int) {
  io.save("room/production.json", production_json.replace(`"copies": 2`, "\"copies\": {count}"))
}

const banner = "DO NOT WIPE, clearance withdrawn: A1"

test "a late failure that's dated before the last pass withdraws the card, until it's repaired" {
  var desk = board_with_safe_card()
  log("b", nine + 30s, [failed("a1", "/s1/d")])
  expect desk.look() == "A1 WITHDRAWN" and desk.screen().lines().has(banner)
  desk = Desk.start()
  expect desk.cards() == "A1 WITHDRAWN" and desk.screen().lines().has(banner)
  log("b", ten, [copied("a1", "/s1/d"), checked("a1", "/s1/d")])
  expect desk.look() == "A1 SAFE TO WIPE"
}

test "asking for more copies withdraws just the safe card, and its label's next starts afresh" {
  log("b", nine + 1m, [inventory("B1", ["b1"])])
  var desk = board_with_safe_card()
  require_copies(3)
  expect desk.look() == "A1 WITHDRAWN, B1 waiting" and desk.screen().lines().has(banner)
  log("b", each(nine + 30m, ten), [wiped("A1"), inventory("A1", ["a2"])])
  expect desk.look() == "A1 AT RISK, B1 waiting, A1 waiting"
  expect Desk.start().cards() == desk.cards()
}

type Writer = a | b
type Minute = Int where -3 <= it <= 3  // from the first scan, at 09:00

// Whatever could leave A1 short, or change which of its lines comes first.
type Step =
  | failure(Writer, Minute)
  | scan(Writer, Minute, has_clip: Bool)
  | earlier_load
  | back_up(Writer)
  | remove(Writer)
  | ask_for_three
  | unlist_folder
  | lose_own_log
  | dismiss
  | restart

type Steps = List<Step> where it.size <= 10

fn take_step(step: Step, edit desk: Desk) {
  match step {
    :failure(writer, minute) => log(writer.name, nine + 1m * minute, [failed("a1", "/s1/d")])
    :scan(writer, minute, has_clip) =>
      log(writer.name, nine + 1m * minute, [inventory("A1", if has_clip { ["a1"] } else { [] })])
    :earlier_load => log("c", nine - 1h, [inventory("A1", []), wiped("A1")])
    :back_up(writer) => for folder in ["/raid/d", "/s1/d"] {
      log(writer.name, nine + 5m, [copied("a1", folder), checked("a1", folder)])
    }
    :remove(writer) => io.remove("room/{writer.name}.jsonl")
    :ask_for_three => require_copies(3)
    :unlist_folder => io.save("room/production.json", production_json.replace("/s1", "/s3"))
    :lose_own_log => io.remove("room/board.jsonl")
    :dismiss => desk.dismiss_all()
    :restart => desk = Desk.start()
  }
}

test "a card that has been called safe has its copies or the banner, until it's wiped" (
  steps: Steps,
  has_same_clip: Bool,
) {
  var desk = board_with_safe_card()
  for step in steps {
    take_step(step, edit desk)
    shown = desk.look().trim_suffix(", A1 wiped".repeat(desk.app.labels_with(:wiped).size))
    expect shown is "A1 SAFE TO WIPE" | "A1 ON HOLD" | "A1 WITHDRAWN"
    expect desk.screen().lines().has(banner) == (shown == "A1 WITHDRAWN")
  }

  require_copies(3)
  log("d", nine + 10m, [wiped("A1"), inventory("A1", [if has_same_clip { "a1" } else { "a2" }])])
  expect desk.look().contains("A1 waiting") and not desk.screen().contains("DO NOT WIPE")
}

test "a card is told from its label's others even if all of their lines have one time" {
  log("b", ten, [inventory("B1", ["b0"]), wiped("B1"), inventory("B1", ["b1"])])
  log("b", ten, [checked("b1", "/raid"), checked("b1", "/s1")])
  var desk = Desk.start()
  require_copies(3)
  expect desk.look() == "A1 WITHDRAWN, B1 WITHDRAWN, B1 AT RISK"
  log("b", ten, [wiped("B1"), inventory("B1", ["b2"])])
  expect desk.look() == "A1 WITHDRAWN, B1 AT RISK, B1 AT RISK, B1 waiting"
}

test "a card that was only ever on hold hasn't been called safe" {
  log("b", ten, ["garbage"])
  var desk = Desk.start()
  require_copies(3)
  expect desk.look() == "A1 waiting"
}

test "a card isn't called safe until that has been saved" {
  require_copies(3)
  var desk = Desk.start()
  require_copies(2)
  Fs.free_bytes = 0
  expect desk.look() == "A1 ON HOLD" and desk.problems() == ["board.jsonl"]
  Fs.free_bytes = 1_000_000
  expect desk.look() == "A1 SAFE TO WIPE"
}

test "a board that never saw the card safe still withdraws it" {
  require_copies(3)
  var other = Desk.start()
  require_copies(2)
  _ = board_with_safe_card()
  require_copies(3)
  expect other.look() == "A1 WITHDRAWN"
}
