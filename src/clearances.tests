// Somebody may be carrying a card to a camera from the moment that any board has called it safe.
import io
import ./morning { Desk, disk_with_safe_card, log, nine, production_json, ten }
import ./samples { checked, copied, failed, inventory, wiped }

with Fs, Disk, FileInfo, FileControl = disk_with_safe_card()

fn board_with_safe_card() -> Desk {
  run_as_written()
  desk = Desk.start()
  expect desk.cards().starts_with("A1 SAFE TO WIPE")
  desk
}

fn require_copies(count: Int) {
  io.save("room/production.json", production_json.replace(`"copies": 2`, "\"copies\": {count}"))
}

const banner = "DO NOT WIPE, clearance withdrawn: A1"

test "a late failure that's dated before the last pass withdraws the card, until it's repaired" {
  var desk = board_with_safe_card()
  log("b", nine + 30s, [failed("a1", "/s1/d")])
  expect desk.look() == "A1 WITHDRAWN" and desk.screen().lines().has(banner)
  desk = Desk.start()
  expect desk.cards() == "A1 WITHDRAWN" and desk.screen().lines().has(banner)
  log("b", ten, [copied("a1", "/s1/d"), checked("a1", "/s1/d")])
  expect desk.look() == "A1 SAFE TO WIPE"
}

test "asking for more copies withdraws just the safe card, and its label's next starts afresh" {
  log("b", nine + 1m, [inventory("B1", ["b1"])])
  var desk = board_with_safe_card()
  require_copies(3)
  expect desk.look() == "A1 WITHDRAWN, B1 waiting" and desk.screen().lines().has(banner)
  log("b", each(nine + 30m, ten), [wiped("A1"), inventory("A1", ["a2"])])
  expect desk.look() == "A1 AT RISK, B1 waiting, A1 waiting"
  expect Desk.start().cards() == desk.cards()
}
