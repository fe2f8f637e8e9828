import ./ledger
import ./offloads { Mhl, c1_hash, card_manifest, two_clips }
import ./samples { log_of, nine }

fn kinds(process: Str, action: Str) -> List<Text> {
  source = Mhl { minute: 5, process, action, files: two_clips }.to_xml()
  of_copy(Manifest.parse(source, :xxh64), "A1", "/s1/A1").map(each => copy each.event.value.name)
}

test "a card's manifest is its inventory, dated by its creation" {
  source = card_manifest.replace(`hashdate="2026-03-14T09`, `hashdate="2026-03-14T08`)
  inventory = of_card(Manifest.parse(source, :xxh64), "A1")
  :card(listed) = inventory.event.value else panic("it's an inventory")
  expect inventory.at == nine and listed.card == "A1" and listed.clips.size == 2
  expect listed.clips[0] == ListedClip {
    clip: "A1/Clips/C1.mov",
    name: "Clips/C1.mov",
    size: 1000,
    fingerprint: c1_hash,
  }
}

test "a card's manifest can't have a failure" {
  source = card_manifest.replace(`<md5 action="original">`, `<md5 action="failed">`)
  expect of_card(Manifest.parse(source, :xxh64), "A1") fails Unclear {
    reason: "it's a card's, and Clips/C2.mov failed",
  }
}

test "the process and the action say what was written, and what was checked" {
  expect kinds("transfer", "verified") == ["copied", "copied", "checked", "checked"]
  expect kinds("transfer", "original") == ["copied", "copied"]
  expect kinds("transfer", "failed") == ["copied", "copied", "failed", "failed"]
  expect kinds("in-place", each("verified", "original")) == ["checked", "checked"]
  expect kinds("in-place", "failed") == ["failed", "failed"]
}

test "each line is played at its own time and rank, whatever the order of the entries" (
  process: Process,
  entries: List<(manifests.Action, u8)>,
) {
  files = List.filled_by(entries.size, at => File {
    path: "C{at}.mov",
    content: ledger.Content { size: 1, fingerprint: "f" },
    action: entries[at].0,
    at: nine + 90s * Int(entries[at].1 % 4),
  })

  lines = of_copy(Manifest { created: nine, process, files }, "A1", "/s1/A1")
  log = log_of("import.jsonl", lines.map(each => each.to_json()).join("\n"))
  expect log.entries.size == lines.size and log.problems() == []
  expect log.entries.all(entry => entry.order == (entry.at, entry.event.rank()))
}
