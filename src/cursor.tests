// The keys act on the card under the cursor, so late lines mustn't move it to another.
import system { FakeLog, FakeStdout }
import ./morning { Desk, disk_with_empty_room }
import ./singles { Single, b1, back_up_a1, scan }

with Fs, Disk, FileInfo, FileControl = disk_with_empty_room(),
  Log = FakeLog.new(),
  Stdout, Console = FakeStdout.new()

test "case 6: the cursor and an open list stay with a card that gets an earlier inventory" {
  back_up_a1()
  scan("B1", 20, b1)
  Single { minute: 25, content: b1 }.import_from("/raid/B1", "B1")
  Single { minute: 30, content: b1 }.import_from("/s1/B1", "B1")
  var desk = Desk.start()
  desk.app.selected_card = 1
  is_open = each(false, true)
  if is_open { desk.app.selected_clip = 0 }
  scan("B1", 15, b1)
  _ = desk.look()
  if is_open {
    expect desk.screen().lines().has("B1 SAFE TO WIPE") and desk.screen().contains("2.0 kB")
  } else {
    desk.app.ask_if_wiped()
    expect desk.screen().contains("Mark B1 as wiped?")
  }
}
