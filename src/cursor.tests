// The keys act on the card under the cursor, so late lines mustn't move it to another.
import io
import system { FakeLog, FakeStdout }
import ./desk { Desk }
import ./offloads { Mhl, b1, back_up_a1, scan }
import ./samples { disk_with_empty_room, inventory, log, nine, wiped }

with Fs, Disk, FileInfo, FileControl = disk_with_empty_room(),
  Log = FakeLog.new(),
  Stdout, Console = FakeStdout.new()

test "the cursor and an open list stay with a card that gets an earlier inventory" {
  back_up_a1()
  scan("B1", 20, [b1])
  Mhl { minute: 25, files: [b1] }.import_from("/raid/B1", "B1")
  Mhl { minute: 30, files: [b1] }.import_from("/s1/B1", "B1")
  var desk = Desk.start()
  desk.app.selected_card = 1
  is_open = each(false, true)
  if is_open { desk.app.selected_clip = 0 }
  scan("B1", 15, [b1])
  _ = desk.look()
  if is_open {
    expect desk.screen().lines().has("B1 SAFE TO WIPE") and desk.screen().contains("2.0 kB")
  } else {
    desk.app.ask_if_wiped()
    expect desk.screen().contains("Mark B1 as wiped?")
  }
}

type Label = first | second

// Each label has a card that's wiped at 09:20, and then another.
table Load | minute: Int {
  earlier  | 10
  later    | 30
}

type Offset = Int where -9 <= it <= 9

type Step =
  | rescan(Label, Load, Offset, is_empty: Bool)
  | older_load(Label)
  | wipe(Label)
  | remove_rescans
  | point_at(u8)

type Steps = List<Step> where it.size <= 8

fn Desk.selected(self) -> (Text, Int) {
  card = @app.card_in(@app.selected_row() else panic("there are cards"))
  (card.label, (card.arrived - nine + 10h) / 20m)
}

test "whatever lines come late, the cursor stays with its load of its card" (
  start: u8,
  steps: Steps,
  has_same_clip: Bool,
) {
  run_as_written()
  clips = Load.all.map(load => if has_same_clip { "c" } else { load.name })
  for label in Label.all {
    for load in Load.all {
      log(label.name, nine + 1m * load.minute, [inventory(label.name, [clips[Int(load)]])])
      if load is :earlier { log(label.name, nine + 20m, [wiped(label.name)]) }
    }
  }

  var desk = Desk.start()
  for number, step in [Step.point_at(start)] + steps {
    if step is :point_at(row) { desk.app.selected_card = row % desk.app.rows.size }
    before = desk.selected()
    match step {
      :rescan(label, load, offset, is_empty) => {
        listed: List<Str> = if is_empty { [] } else { [clips[Int(load)]] }
        log("rescan{number}", nine + 1m * (load.minute + offset), [inventory(label.name, listed)])
      }
      :older_load(label) => {
        lines: List<Text> = [inventory(label.name, ["c"]), wiped(label.name)]
        log("old{number}", nine - 1h * number, lines)
      }
      :wipe(label) => log(label.name, nine + 40m, [wiped(label.name)])
      :remove_rescans => for name in io.list_names("room") {
        if name.starts_with("rescan") { io.remove("room/{name}") }
      }
      :point_at(_) => {}
    }

    _ = desk.look()
    expect desk.selected() == before
  }
}

test "an open list of clips closes if its card has gone, and doesn't become another's" {
  for label in Label.all { log(label.name, nine, [inventory(label.name, ["c"])]) }
  var desk = Desk.start()
  (desk.app.selected_card, desk.app.selected_clip) = (1, 0)
  io.remove("room/second.jsonl")
  expect desk.look() == "first waiting" and desk.app.selected_clip is none
}

test "the cursor tells a label's loads apart even if all of their lines have one time" {
  log("a", nine, [inventory("A1", ["a"]), wiped("A1"), inventory("A1", [each("a", "b")])])
  var desk = Desk.start()
  row = each(0, 1)
  desk.app.selected_card = row
  log("b", nine, [inventory("B1", [])])
  expect desk.look() == "A1 AT RISK, A1 waiting, B1 no clips" and desk.app.selected_card == row
}
