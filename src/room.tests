import ./cards { Status }
import ./samples {
  checked, copied, dated, disk_with_empty_room, failed, found, production_json, safe_card, ten,
}

with Fs, Disk, FileInfo, FileControl = disk_with_empty_room()

fn write(name: Str, text: Str) { io.save("room/{name}", text) }

fn room_with_safe_card() -> Room {
  write("day.jsonl", dated(safe_card()))
  Room.open("room", ten)
}

fn Room.refreshed_status(edit self, now: Moment = ten) -> Status {
  _ = @refresh(now)
  @board.cards[0].status(@board.ledger, not @problems(now).is_empty())
}

fn Room.complaints(self) -> List<Text> { @problems(ten).map(p => "{p.source} {p.reason}") }

test "a new log and a longer log are both noticed, and other files aren't" {
  var room = room_with_safe_card()
  _ = room.refresh(ten)  // This reads the board's own note that the card is safe.
  write("notes.txt", "lunch")
  write("._day.jsonl", "\x00")
  expect not room.refresh(ten) and room.refreshed_status() is :safe
  io.append_lines("room/{each("day.jsonl", "a.jsonl")}", dated([failed("a1", "/raid")]))
  expect room.refreshed_status() is :withdrawn and room.complaints() == []
}

test "a change to the production applies to cards that were already safe" {
  var room = room_with_safe_card()
  write("production.json", production_json.replace(`"copies": 2`, `"copies": 3`))
  expect room.refreshed_status() is :withdrawn

  // The two folders turn out to be on one drive.
  write("production.json", production_json.replace("/s1", "/x").replace("/edit", "/s1"))
  expect room.refreshed_status() is :withdrawn
}

test "a damaged production holds the board until it's mended" {
  var room = room_with_safe_card()
  write("production.json", "[")
  expect room.refreshed_status() is :on_hold
  write("production.json", production_json)
  expect room.refreshed_status() is :safe
}

test "a log that can't be read holds the board" {
  var room = room_with_safe_card()
  io.make_folders("room/checks.jsonl")
  expect room.refreshed_status() is :on_hold
  io.remove("room/checks.jsonl")
  expect room.refreshed_status() is :safe
}

test "a line from the future holds the board" {
  var room = room_with_safe_card()
  write("fast.jsonl", dated(safe_card(), ten + 1h))
  expect room.refreshed_status() is :on_hold
}

test "a repair from the future doesn't hide the next failure once its time has come" {
  var room = room_with_safe_card()
  write("fast.jsonl", dated([copied("a1", "/raid"), checked("a1", "/raid")], ten + 5m))
  _ = room.refresh(ten)
  write("checks.jsonl", dated([failed("a1", "/raid")], ten + 2m))
  expect room.refreshed_status(ten + each(2m, 4m, 5m, 1h)) is :on_hold
}

test "a key's line comes after every line that isn't too far ahead to be believed" {
  var room = room_with_safe_card()
  ahead = ten + each(0s, 59s, logs.clock_tolerance)
  write("fast.jsonl", dated([found("RAID"), checked("a1", "/raid")], ahead))
  expect room.refreshed_status() is :safe
  room.record(:lost(events.DriveName { drive: "RAID" }), ten)
  expect room.refreshed_status() is :withdrawn
}

test "removing or emptying the log of a failure doesn't make the card safe" {
  write("checks.jsonl", dated([failed("a1", "/raid")]))
  var room = room_with_safe_card()
  if each(true, false) { io.remove("room/checks.jsonl") } else { write("checks.jsonl", "") }
  expect room.refreshed_status() is :on_hold and room.complaints().size == 1
}

test "whatever reads fail, a card isn't safe once its failure is in the folder" {
  var room = room_with_safe_card()
  io.append_lines("room/day.jsonl", dated([failed("a1", "/raid")]))
  simulate(
    () => for _ in 0..3 {
      _ = room.refresh(ten)
      has_problems = not room.problems(ten).is_empty()
      expect room.board.cards.all(card => card.status(room.board.ledger, has_problems) is not :safe)
    }
  )
}
