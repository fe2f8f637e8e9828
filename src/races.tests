// Runs imports as processes that share a disk, and pauses or stops them at each file operation.
import server/scenarios { check_all_or_nothing, check_concurrent }
import ./main
import ./offloads { Mhl, card_manifest, two_clips }
import ./samples

// Runs commands on a machine where one manifest has been copied along with the footage.
fn with_copied_manifest(scene: fn()) {
  transfer = Mhl { minute: 5, files: two_clips }.to_xml()
  files: [(Str, [u8])] = [
    ("room/production.json", samples.production_json),
    ("card.mhl", card_manifest),
    ("/raid/A1/ascmhl/R.mhl", transfer),
    ("/s1/A1/ascmhl/R.mhl", transfer),
  ]
  scenarios.run(main.main, autostart: false, files: files, scene)
}

table Import  | arguments: Str {
  card        | "room --card A1 card.mhl"
  from_raid   | "room --copy A1 /raid/A1/ascmhl/R.mhl"
  from_s1     | "room --copy A1 /s1/A1/ascmhl/R.mhl"
  other_label | "room --copy B1 /raid/A1/ascmhl/R.mhl"
  as_card     | "room --card A1 /raid/A1/ascmhl/R.mhl"
}

test "two imports at once act as if one ran after the other" with scenarios {
  with_copied_manifest(
    () => check_concurrent(Import.from_raid.arguments, each(Import.all).arguments)
  )
}

test "an import is whole or absent after a kill, a power cut or a failing disk" with scenarios {
  with_copied_manifest(() => check_all_or_nothing(each(Import.card, Import.from_raid).arguments))
}
