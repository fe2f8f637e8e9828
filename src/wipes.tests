// A wipe of an unknown card may be of a safe one, which could be back on set with new footage.
import io
import ./desk { Desk }
import ./samples { dated, disk_with_safe_card, dismissed, line, log, nine, wiped }

with Fs, Disk, FileInfo, FileControl = disk_with_safe_card()

test "dismissing one misspelled wipe doesn't hide the next" {
  run_as_written()
  log("b", nine + 2m, [wiped("a1")])
  var desk = Desk.start()
  expect desk.cards() == "A1 ON HOLD"
  desk.dismiss_all()
  expect desk.cards() == "A1 SAFE TO WIPE"
  log("b", nine + each(2m, 3m, 1h), [wiped("a1")])
  expect desk.look() == "A1 ON HOLD" and desk.problems() == ["b.jsonl:2"]
}

test "an older board's dismissal still covers the wipe that it listed, and no other" {
  run_as_written()
  log("b", nine + 2m, [wiped("a1")])
  log("board", nine + 10m, [dismissed("82b9156dbe0cfaf7486a2215")])
  var desk = Desk.start()
  expect desk.cards() == "A1 SAFE TO WIPE"
  log("b", nine + each(3m, 20m), [wiped("a1")])
  expect desk.look() == "A1 ON HOLD" and desk.problems() == ["b.jsonl:2"]

  io.save("room/b.jsonl", dated([wiped("a1")], nine + 30m))
  expect Desk.start().problems() == ["b.jsonl", "b.jsonl:1"]
}

type Writer = b | c
type Spelling = a1 | a_1

// A wipe may be dated before those that have been dismissed, as if its log were late.
type Step = wipe(Writer, Spelling, is_late: Bool) | replace(Writer) | dismiss | restart
type Steps = List<Step> where it.size <= 12

test "each wipe of an unknown card is listed, until that very line is dismissed" (steps: Steps) {
  run_as_written()
  var desk = Desk.start(), owed = List<Text>(), sizes = Map<Writer, Int>()
  for number, step in steps {
    match step {
      :wipe(writer, card, is_late) => {
        log(writer.name, nine + 5m + 1s * (if is_late { -number } else { number }), [
          wiped(card.name),
        ])
        sizes.increment(writer)
        owed.push("{writer.name}.jsonl:{sizes[writer]}")
      }
      :replace(writer) => if sizes.swap_remove(writer) is not none {
        name = "{writer.name}.jsonl"
        io.save("room/{name}", "")
        owed = owed.filter(source => not source.starts_with(name)) + [name]
      }
      :dismiss => {
        desk.dismiss_all()
        owed.clear()
      }
      :restart => desk = Desk.start()
    }

    expect desk.look() == if owed.is_empty() { "A1 SAFE TO WIPE" } else { "A1 ON HOLD" }
    expect desk.problems().sorted() == owed.sorted()
  }
}
