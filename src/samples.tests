// The room that the tests share, and lines for its logs.
import io
import json
import system { FakeDisk }
import ./board { Board }
import ./ledger { Clip, Content }
import ./logs { EventLog }
import ./notes { Note }
import ./production { Production }

pub const production_json = """
  \{"name": "Night Ferry", "copies": 2, "drives": [
    \{"name": "RAID", "folders": ["/raid", "/edit"], "mb_per_second": 100},
    \{"name": "S1", "folders": ["/s1"], "mb_per_second": 100},
    \{"name": "S2", "folders": ["/s2"], "mb_per_second": 100},
    \{"name": "Tape", "folders": ["/tape"], "mb_per_second": 50}
  ]}
  """

pub const ten = Moment.from_seconds(1_773_482_400)  // 2026-03-14T10:00:00Z
pub const nine = ten - 1h

pub fn disk_with_empty_room() -> FakeDisk {
  var disk = FakeDisk.new()
  disk.files["room/production.json"] = copy production_json.bytes
  disk
}

// The room's one card, A1, was backed up at 09:00.
pub fn disk_with_safe_card() -> FakeDisk {
  var disk = disk_with_empty_room()
  disk.files["room/a.jsonl"] = concat([
    dated([inventory("A1", ["a1"])], nine),
    dated([checked("a1", "/raid/d")], nine + 10s),
    dated([checked("a1", "/s1/d")], nine + 50s),
  ])
  disk
}

// Adds the drive to production.json with /s1 as its folder, and leaves the last one with none.
pub fn give_s1_to(drive: Str) {
  moved = `[], "mb_per_second": 100}, {"name": "` + drive + `", "folders": ["/s1"]`
  io.save("room/production.json", io.read_text("room/production.json").replace(`["/s1"]`, moved))
}

pub fn night_ferry() -> Production {
  Production.parse(production_json) catch e { panic("the sample is invalid: {e.reason}") }
}

// At 100 MB a second, a clip of this size takes a minute.
pub const clip_size = 6_000_000_000

// What a clip holds, unless a test says otherwise.
fn usual_content(id: Str) -> Content { Content { size: clip_size, fingerprint: "hash-{id}" } }

fn fields_of(content: Content) -> Text {
  "\"size\":{content.size},\"fingerprint\":\"{content.fingerprint}\""
}

// Each of these returns a line without its time, which `dated` adds. Nothing in it is escaped.
pub fn inventory(card: Str, ids: [Str]) -> Text {
  inventory_of(card, ids.map(id => Clip { id, name: "{id}.mov", content: usual_content(id) }))
}

pub fn inventory_of(card: Str, clips: [Clip]) -> Text {
  listed = clips.map(clip => {
    "\{\"clip\":\"{clip.id}\",\"name\":\"{clip.name}\",{fields_of(clip.content)}}"
  })

  line("card", [("card", card)]) + `,"clips":[` + listed.join(",") + "]"
}

pub fn copied(clip: Str, folder: Str) -> Text {
  line("copied", [("clip", clip), ("folder", folder)])
}

pub fn failed(clip: Str, folder: Str) -> Text {
  line("failed", [("clip", clip), ("folder", folder)])
}

pub fn lost(drive: Str) -> Text { line("lost", [("drive", drive)]) }
pub fn found(drive: Str) -> Text { line("found", [("drive", drive)]) }
pub fn wiped(card: Str) -> Text { line("wiped", [("card", card)]) }
pub fn dismissed(problem: Str) -> Text { line("dismissed", [("problem", problem)]) }

pub fn started(job: Str) -> Text { line("started", [("job", job)]) }
pub fn ended(job: Str) -> Text { line("ended", [("job", job)]) }

pub fn queued(job: Str, kind: Str, card: Str, folder: Str) -> Text {
  line("queued", [("job", job), ("kind", kind), ("card", card), ("folder", folder)])
}

pub fn moved_up(jobs: [Text]) -> Text { line("moved_up", []) + `,"jobs":` + json.encode(copy jobs) }

// Queues a copy and then a check for each folder, with ids such as "copy A001 /raid".
pub fn backup_jobs(card: Str, folders: [Str]) -> List<Text> {
  folders.flat_map(folder => {
    ["copy", "verify"].map(kind => queued("{kind} {card} {folder}", kind, card, folder))
  })
}

pub fn checked(clip: Str, folder: Str) -> Text { checked_as(clip, folder, usual_content(clip)) }

pub fn checked_as(clip: Str, folder: Str, content: Content) -> Text {
  "{line("checked", [("clip", clip), ("folder", folder)])},{fields_of(content)}"
}

pub fn mismatched(clip: Str, folder: Str) -> Text { checked(clip, folder).replace("hash", "other") }

pub fn line(type_name: Str, fields: [(Str, Str)]) -> Text {
  var text = "\"type\":\"{type_name}\""
  for (name, value) in fields { text.add(",\"{name}\":\"{value}\"") }
  text
}

// The card A001 has one clip, a1, which is verified on RAID and S1.
pub fn safe_card() -> List<Text> {
  [inventory("A001", ["a1"]), checked("a1", "/raid"), checked("a1", "/s1")]
}

pub fn dated(lines: [Text], at: Moment = ten) -> Text {
  lines.map(fields => "\{\"at\":\"{at}\",{fields}}\n").join("")
}

// Adds the lines to the room's log with this name.
pub fn log(name: Str, at: Moment, lines: [Text]) {
  io.append_lines("room/{name}.jsonl", dated(lines, at))
}

// Counts the lines of board.jsonl that aren't notes.
pub fn count_keys(text: Str) -> Int { text.lines().count(each => Note.parse(each) is none) }

pub fn log_of(name: Str, text: Str) -> EventLog {
  var parsed = EventLog.new(name)
  _ = parsed.update(copy text.bytes)
  parsed
}

pub fn board_of(lines: [Text]) -> Board {
  Board.replay(night_ferry(), [log_of("day.jsonl", dated(lines))])
}
