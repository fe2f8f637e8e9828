// A wipe of an unknown card may be of a safe one, which could be back on set with new footage.
import ./morning { Desk, disk_with_safe_card, log, nine }
import ./samples { wiped }

with Fs, Disk, FileInfo, FileControl = disk_with_safe_card()

test "dismissing one misspelled wipe doesn't hide the next" {
  run_as_written()
  log("b", nine + 2m, [wiped("a1")])
  var desk = Desk.start()
  expect desk.cards() == "A1 ON HOLD"
  desk.dismiss_all()
  expect desk.cards() == "A1 SAFE TO WIPE"
  log("b", nine + each(2m, 3m, 1h), [wiped("a1")])
  expect desk.look() == "A1 ON HOLD" and desk.problems() == ["b.jsonl:2"]
}
