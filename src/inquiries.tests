// These tests run the real main, with no terminal.
import json
import server/scenarios {
  CommandResult, main_host, read_file, remove_file, run_command, start_command, write_file,
}
import ./ledger { Clip, Content }
import ./main
import ./production { Name }
import ./samples { checked_as, dated, inventory, inventory_of, lost, production_json, wiped }

// The names are as JSON spells them.
fn clip_of(id: Name, name: Name, size: Size, fingerprint: Name) -> Clip {
  Clip { id, name, content: Content { size, fingerprint } }
}

const c1 = clip_of("c1", "C1.mov", 1000, "aa11")
const c2 = clip_of("c2", "C2.mov", 2000, "bb22")

fn Clip.passed(self, folder: Str) -> Text { checked_as(@id, folder, @content) }

fn backed_up() -> List<Text> {
  [inventory_of("A1", [c2, c1])]
    + ["/s1/A1", "/raid/A1", "/raid/spare"].flat_map(at => [c2.passed(at), c1.passed(at)])
}

fn in_room(lines: [Text], scene: fn()) {
  day = dated(lines, Moment.epoch())
  files: [(Str, [u8])] = [("room/production.json", production_json), ("room/day.jsonl", day)]
  scenarios.run(main.main, autostart: false, files: files, scene)
}

fn ask(label: Str = "A1") -> CommandResult { run_command("room --status {label}") }

fn answer(exit_code: Int, lines: [Str]) -> CommandResult {
  CommandResult { exit_code, stdout: lines.join("\n").replace("→", "\t") + "\n" }
}

const c2_backed_up = "C2.mov→2000→bb22→RAID, S1"
const c1_backed_up = "C1.mov→1000→aa11→RAID, S1"

test "a card that's backed up is safe, and each clip's drives are named" with scenarios {
  in_room(backed_up(), () => {
    expect ask() == answer(0, ["A1: SAFE TO WIPE, 2/2", c2_backed_up, c1_backed_up])
  })
}

test "a copy that hasn't been checked doesn't count" with scenarios {
  in_room(
    [inventory_of("A1", [c2, c1]), c1.passed("/raid/A1"), samples.copied("c2", "/s1/A1")],
    () => {
      expect ask()
        == answer(3, ["A1: waiting, 0/2", "C2.mov→2000→bb22→none", "C1.mov→1000→aa11→RAID"])
    },
  )
}

test "a lost drive withdraws the card" with scenarios {
  in_room(backed_up() + [lost("S1")], () => {
    expect ask()
      == answer(3, ["A1: WITHDRAWN, 0/2", "C2.mov→2000→bb22→RAID", "C1.mov→1000→aa11→RAID"])
  })
}

test "a problem holds the card, and is counted" with scenarios {
  in_room(backed_up(), () => {
    write_file("room/other.jsonl", "oops\n")
    expect ask() == answer(3, ["A1: ON HOLD, 2/2", c2_backed_up, c1_backed_up, "Problems: 1"])
  })
}

test "a card that has been wiped isn't safe to wipe again" with scenarios {
  in_room(backed_up() + [wiped("A1")], () => {
    expect ask() == answer(3, ["A1: wiped, 2/2", c2_backed_up, c1_backed_up])
  })
}

test "the answer is for the label's latest card" with scenarios {
  c3 = clip_of("c3", `C3\ttake\n2.mov`, 5, "cc33")
  in_room(backed_up() + [wiped("A1"), inventory_of("A1", [c3])], () => {
    expect ask() == answer(3, ["A1: waiting, 0/1", "C3 take 2.mov→5→cc33→none"])
  })
}

test "an empty card isn't safe" with scenarios {
  in_room([inventory("B1", [])], () => { expect ask("B1") == answer(3, ["B1: no clips, 0/0"]) })
}

test "the label has to be exactly a card's" with scenarios {
  (label, shown) =
    each(("a1", "a1"), ("A", "A"), ("'A1 '", `"A1 "`), ("'A\t1'", `"A 1"`), ("''", `""`))
  in_room(backed_up(), () => {
    stderr = "wipeboard: no card has the label {shown}\n"
    expect ask(label) == CommandResult { exit_code: 1, stderr }
  })
}

test "there's no answer without a valid production" with scenarios {
  is_removed = each(true, false)
  in_room(backed_up(), () => {
    if is_removed {
      remove_file("room/production.json")
    } else {
      write_file("room/production.json", "[")
    }

    refusal = ask()
    expect refusal.exit_code == 1 and refusal.stdout == ""
    expect refusal.stderr.starts_with("wipeboard: production.json: ")
  })
}

test "--status doesn't go with an import" with scenarios {
  others = each("--card A1 card.mhl", "--copy A1 card.mhl", "--card A1", "--copy A1", "card.mhl")
  in_room(backed_up(), () => {
    refusal = run_command("room --status A1 {others}")
    expect refusal.exit_code == 2 and refusal.stdout == ""
    expect refusal.stderr.contains("--status doesn't go with")
    expect read_file("room/board.jsonl") is none
  })
}

test "a control character in a label, a name or a fingerprint is one space" with scenarios {
  code = each("0001", "0009", "000a", "000d", "001b", "007f", "0085", "009b", "2028", "202e")
  odd = `\u` + code
  clip = clip_of("c", "{odd}é{odd}{odd}映", 0, "f{odd}")
  in_room([inventory_of("A{odd}1", [clip]), clip.passed("/s1")], () => {
    write_file("room/production.json", production_json.replace("S1", "S{odd}1"))
    label = json.decode<Text>("\"A{odd}1\"")
    expect ask("'{label}'") == answer(3, ["A 1: waiting, 0/1", " é  映→0→f →S 1"])
  })
}

test "a second inventory adds its new clips at the end, each with its own drives" with scenarios {
  c0 = clip_of("c0", "C0.mov", 7, "dd44")
  longer = clip_of("c0", "C0.mov", 8, "dd44")
  news = [inventory_of("A1", [c0, c1, c2]), c0.passed("/s2"), longer.passed("/s1")]
  in_room(backed_up() + news, () => {
    expect ask()
      == answer(3, ["A1: WITHDRAWN, 2/3", c2_backed_up, c1_backed_up, "C0.mov→7→dd44→S2"])
  })
}

test "a new card isn't given the drives of the old one's clip with its identity" with scenarios {
  retake = clip_of("c1", "C1.mov", 1000, "ee55")
  in_room(
    backed_up() + [wiped("A1"), inventory_of("A1", [retake, c2]), retake.passed("/s2")],
    () => {
      expect ask() == answer(3, ["A1: waiting, 1/2", "C1.mov→1000→ee55→S2", c2_backed_up])
    },
  )
}

const safe_answer = ["A1: SAFE TO WIPE, 2/2", c2_backed_up, c1_backed_up]
const held_answer = ["A1: ON HOLD, 2/2", c2_backed_up, c1_backed_up, "Problems: 1"]

test "a card that was called safe is withdrawn when it falls short, even after a power cut"
    with scenarios {
  in_room(backed_up(), () => {
    expect ask() == answer(0, safe_answer)
    scenarios.power_loss()
    write_file("room/production.json", production_json.replace(`"copies": 2`, `"copies": 3`))
    expect ask() == answer(3, ["A1: WITHDRAWN, 0/2", c2_backed_up, c1_backed_up])
  })
}

test "a card isn't called safe until that has been saved" with scenarios {
  in_room(backed_up(), () => {
    main_host().edit_disk(disk => { disk.free_bytes = 0 })
    expect ask() == answer(3, held_answer)
    main_host().edit_disk(disk => { disk.free_bytes = 1_000_000 })
    expect ask() == answer(0, safe_answer)
  })
}

test "removing the log of a failure that was reported doesn't make the card safe" with scenarios {
  in_room(backed_up(), () => {
    write_file("room/checks.jsonl", dated([samples.failed("c1", "/s1/A1")], Moment.epoch()))
    expect ask().stdout.starts_with("A1: WITHDRAWN, 1/2\n")
    remove_file("room/checks.jsonl")
    expect ask() == answer(3, held_answer)
  })
}

test "a safe card whose inventory has gone is withdrawn, and not unknown" with scenarios {
  in_room(backed_up(), () => {
    expect ask().exit_code == 0
    remove_file("room/day.jsonl")
    expect ask() == answer(3, ["A1: WITHDRAWN, 0/0", "Problems: 1"])
  })
}

test "several can ask at once, and asking again writes nothing" with scenarios {
  in_room(backed_up(), () => {
    for asker in List.filled_by(3, _ => start_command("room --status A1")) {
      expect asker.wait_for_exit(5s) == 0 and asker.stdout() == answer(0, safe_answer).stdout
    }

    notes = read_file("room/board.jsonl")
    expect ask() == answer(0, safe_answer) and read_file("room/board.jsonl") == notes
  })
}
