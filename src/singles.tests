// Cards with one file each, whose names are the same, and ways to import and ask about them.
import ./ledger { Content }
import ./offloads { import_card, import_copy }
import ./production { Name }
import ./samples { nine }

pub const a1 = Content { size: 1000, fingerprint: "aa11" }
pub const b1 = Content { size: 2000, fingerprint: "bb22" }
pub const dead = Content { size: 1000, fingerprint: "dead" }

pub const clip_path = "Clips/C0001.mov"

// A manifest of one file, made this many minutes after nine.
pub data Single {
  minute: Int,
  process: Str = "transfer",
  action: Str = "verified",
  path: Str = clip_path,
  content: Content = a1,
}

// A manifest is only used once, so `remark` tells apart those that would have the same bytes.
pub fn Single.to_xml(self, remark: Str = "") -> Text {
  """
    <hashlist version="2.0" xmlns="urn:ASC:MHL:v2.0"><!-- {remark} -->
    <creatorinfo><creationdate>{nine + 1m * @minute}</creationdate></creatorinfo>
    <processinfo><process>{@process}</process></processinfo>
    <hashes><hash><path size="{@content.size}">{@path}</path>
    <xxh64 action="{@action}">{@content.fingerprint}</xxh64></hash></hashes></hashlist>
    """
}

pub fn Single.import_from(self, folder: Str, label: Name = "A1") {
  expect import_copy(folder, @to_xml("{label} {folder}"), label) == 0
}

pub fn scan(label: Name, minute: Int, content: Content) {
  manifest = Single { minute, process: "in-place", action: "original", content }
  expect import_card(manifest.to_xml(label), label) == 0
}

pub fn back_up_a1() {
  scan("A1", 0, a1)
  Single { minute: 5 }.import_from("/raid/day1")
  Single { minute: 10 }.import_from("/s1/day1")
}
