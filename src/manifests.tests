import ./offloads { c1_hash, c2_hash, card_manifest }
import ./samples { nine }

const md5 = `<md5 action="original">`
const xxh64 = `<xxh64 action="original">`

fn changed(before: Str, after: Str) -> Manifest {
  Manifest.parse(card_manifest.replace(before, after), :xxh64)
}

fn refusal(before: Str, after: Str) -> Text {
  _ = changed(before, after) catch e { return e.reason }
  "accepted"
}

fn as_written(path: Name, size: Size, fingerprint: Name) -> File {
  File { path, content: Content { size, fingerprint }, action: :original, at: nine }
}

test "each hash entry is a file, and a folder's hash isn't" {
  expect Manifest.parse(card_manifest, :xxh64) == Manifest {
    created: nine,
    process: :in_place,
    files: [as_written("Clips/C1.mov", 1000, c1_hash), as_written("Clips/C2.mov", 2000, c2_hash)],
  }
}

test "other details, and other ways to write the same XML, change nothing" {
  (before, after) = each(
    ("<?xml", "\u{feff}<?xml"),
    ("\n", "\r\n"),
    (`"`, "'"),
    (c1_hash[..], "\n  0EA03B369A463D9D\n"),
    ("Clips/C1.mov", "Clips&#47;<![CDATA[C1]]><!-- take 2 -->.mov"),
    ("<hashes>", "<hashes><!-- <hash><path>old</path></hash> -->"),
    ("09:00:00+00:00", "10:30:00.000+01:30"),
    ("<content><xxh64>", `<content><xxh64 action="failed">`),
    ("</hash>", `<previousPath>a</previousPath><metadata action="x"><path/></metadata></hash>`),
    ("</hash>", `<path xmlns="urn:other">a</path></hash>`),
  )
  expect changed(before, after) == Manifest.parse(card_manifest, :xxh64)
}

test "the namespace may have a prefix" {
  prefixed = card_manifest.replace("<", "<m:").replace("<m:/", "</m:").replace("<m:?", "<?")
  expect Manifest.parse(prefixed.replace("xmlns", "xmlns:m"), :xxh64)
    == Manifest.parse(card_manifest, :xxh64)
}

test "a path keeps its spaces and its case" {
  expect changed("Clips/C1.mov", " R&amp;D/É.MOV ").files[0].path == " R&D/É.MOV "
}

test "the fingerprint is the chosen kind of hash" {
  kind = each(HashKind.all.filter(kind => kind != :md5))
  expect Manifest.parse(
    card_manifest.replace("xxh64", kind.name),
    kind,
  ).files[1].content.fingerprint == c2_hash
  expect Manifest.parse(card_manifest, :md5) fails Unclear {
    reason: "for Clips/C1.mov, it has no md5",
  }
}

test "a file has the chosen hash's action, unless any hash has failed" {
  expect changed(md5, `<md5 action="verified">`).files[1].action is :original
  expect changed(xxh64, `<xxh64 action="verified">`).files[1].action is :verified
  (before, after) = each(
    (md5, `<md5 action="failed">`),
    (xxh64, `<xxh64 action="failed">`),
    (md5, `<c4 action="failed">c4a</c4><md5 action="verified">`),
  )
  expect changed(before, after).files.map(file => file.action) == [:original, :failed]
}

test "a file has the chosen hash's date, or else another's, and a failure has the latest" {
  later = `hashdate="2026-03-14T09:30:00Z"`
  expect changed(md5, "<md5 action='original' {later}>").files[1].at == nine + 30m
  expect changed("</xxh64>\n", "</xxh64><c4 action='verified' {later}/>").files[0].at == nine
  expect changed("</xxh64>\n", "</xxh64><c4 action='failed' {later}/>").files[0].at == nine + 30m
}

test "a manifest that can't be understood is refused, with the reason" {
  (before, after, reason) = each(
    (`version="2.0"`, `version="1.1"`, "it isn't ASC MHL 2.0"),
    (` xmlns="urn:ASC:MHL:v2.0"`, "", "it isn't ASC MHL 2.0"),
    ("hashlist", "ascmhldirectory", "it isn't ASC MHL 2.0"),
    ("creationdate", "comment", "it has no creationdate"),
    ("+00:00</", "</", "it has a date that can't be read: 2026-03-14T09:00:00"),
    (`hashdate="2026`, `hashdate="x`, "for Clips/C1.mov, it has a date that can't be read"),
    ("in-place", "flatten", "its process isn't transfer or in-place"),
    ("<ignore>", "<process>transfer</process><ignore>", "it has more than one process"),
    (md5, `<md5 action="new">`, "for Clips/C2.mov, its md5 has an unknown action: new"),
    (xxh64, "<xxh64>", "for Clips/C2.mov, its xxh64 has no action"),
    ("</hashes>", "</hashes><references><hashlistreference/></references>", "it has references"),
    ("</hashes>", "</hashes><hashes/>", "it has more than one hashes"),
    ("directoryhash", "Hash", "it has <Hash> among its hashes"),
    ("C2.mov", "C1.mov", "it lists Clips/C1.mov twice"),
    ("Clips/C2.mov", " ", "it has a blank path"),
    (` size="2000"`, "", "for Clips/C2.mov, it has no size"),
    ("2000", "-1", "for Clips/C2.mov, it has no size"),
    ("2000", "99999999999999999999", "for Clips/C2.mov, it has no size"),
    (c2_hash[..], "", "for Clips/C2.mov, its xxh64 is blank"),
    ("md5", "xxh64", "for Clips/C2.mov, it has more than one xxh64"),
    ("</hashlist>", "</hashlist><hashlist/>", "its XML has more after its end"),
    ("<hashes>", "<hashes>\x00\x00", "it has a control character"),
  )
  expect refusal(before, after).starts_with(reason)
}

test "a manifest that's cut short anywhere is refused" {
  for size in 0..card_manifest.size {
    expect Manifest.parse(card_manifest.bytes[..size], :xxh64) fails Unclear { .. }
  }
}

test "one damaged byte never drops a file" (position: u16, byte: u8) {
  var source = copy card_manifest.bytes
  source[Int(position) % source.size] = byte
  manifest = Manifest.parse(source, :xxh64) catch _ { return }
  expect manifest.files.size == 2
}
