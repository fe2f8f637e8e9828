// Manifests for the tests' room, and ways to import them.
import io
import system
import ./imports
import ./ledger { Content }
import ./production { Name }
import ./samples { nine }

// Each `minute` here counts from 09:00.
pub data Mhl {
  minute: Int,
  process: Text = "transfer",
  action: Text = "verified",
  files: List<MhlFile> = [a1],
}

// `action` and `minute` are those of its xxh64. Without its own action, it has the manifest's.
pub data MhlFile {
  path: Text = "Clips/C0001.mov",
  content: Content,
  action: Text? = none,
  minute: Int? = none,
  md5: OtherHash? = none,
  c4: OtherHash? = none,
}

pub data OtherHash { action: Text, minute: Int? = none }

// The one file of card A1, the one of card B1, and a damaged copy. All have the same path.
pub const a1 = MhlFile { content: Content { size: 1000, fingerprint: "aa11" } }
pub const b1 = MhlFile { content: Content { size: 2000, fingerprint: "bb22" } }
pub const dead = MhlFile { content: Content { size: 1000, fingerprint: "dead" } }

pub const c1_hash = "0ea03b369a463d9d"
pub const c2_hash = "7680e5f98f4a80fd"

pub const c1 = MhlFile {
  path: "Clips/C1.mov",
  content: Content { size: 1000, fingerprint: c1_hash },
}

pub const c2 = MhlFile {
  path: "Clips/C2.mov",
  content: Content { size: 2000, fingerprint: c2_hash },
}

pub const two_clips: List<MhlFile> = [c1, c2]

// A manifest with all of the details that a copy tool writes. It lists `two_clips`.
pub const card_manifest = """
  <?xml version="1.0" encoding="UTF-8"?>
  <hashlist version="2.0" xmlns="urn:ASC:MHL:v2.0">
    <creatorinfo>
      <creationdate>2026-03-14T09:00:00+00:00</creationdate>
      <hostname>cart</hostname>
      <tool version="1.0">offload</tool>
    </creatorinfo>
    <processinfo>
      <process>in-place</process>
      <ignore><pattern>.DS_Store</pattern></ignore>
    </processinfo>
    <hashes>
      <hash>
        <path size="1000" lastmodificationdate="2026-03-14T08:10:00+00:00">Clips/C1.mov</path>
        <xxh64 action="original" hashdate="2026-03-14T09:00:00+00:00">0ea03b369a463d9d</xxh64>
      </hash>
      <hash>
        <path size="2000">Clips/C2.mov</path>
        <md5 action="original">9db3a1f0c2e84b7d8a5566f1e0d4c3b2</md5>
        <xxh64 action="original">7680e5f98f4a80fd</xxh64>
      </hash>
      <directoryhash>
        <path>Clips</path>
        <content><xxh64>4c226b42e27d7af3</xxh64></content>
        <structure><xxh64>906faa843d591a9f</xxh64></structure>
      </directoryhash>
    </hashes>
  </hashlist>
  """

pub fn MhlFile.hashed_as(self, fingerprint: Name) -> MhlFile {
  MhlFile { ..self, content: Content { size: @content.size, fingerprint } }
}

// A manifest is only used once, so `remark` tells apart those that would have the same bytes.
pub fn Mhl.to_xml(self, remark: Str = "") -> Text {
  """
    <hashlist version="2.0" xmlns="urn:ASC:MHL:v2.0"><!-- {remark} -->
    <creatorinfo><creationdate>{nine + 1m * @minute}</creationdate></creatorinfo>
    <processinfo><process>{@process}</process></processinfo>
    <hashes>{@files.map(file => file.to_xml(@action)).join("")}</hashes></hashlist>
    """
}

fn MhlFile.to_xml(self, usual_action: Str) -> Text {
  var xml = "<hash><path size='{@content.size}'>{@path}</path>"
  if @md5 is some(hash) { xml.add(hash_xml("md5", hash.action, hash.minute, "0")) }
  xml.add(hash_xml("xxh64", @action else usual_action, @minute, @content.fingerprint))
  if @c4 is some(hash) { xml.add(hash_xml("c4", hash.action, hash.minute, "0")) }
  xml + "</hash>"
}

fn hash_xml(kind: Str, action: Str, minute: Int?, value: Str) -> Text {
  date = minute.map(count => " hashdate='{nine + 1m * count}'") else ""
  "<{kind} action='{action}'{date}>{value}</{kind}>"
}

// These two return the exit code.
pub fn import_card(source: Str = card_manifest, label: Name = "A1") -> u8 {
  io.save("card.mhl", source)
  imports.run("room", :card, label, "card.mhl")
}

pub fn import_copy(folder: Str, source: Str, label: Name = "A1") -> u8 {
  io.make_folders(system.any_path("{folder}/ascmhl"))
  path = system.any_path("{folder}/ascmhl/0001.mhl")
  io.save(path, source)
  imports.run("room", :copy_of_card, label, path)
}

// These three expect their imports to succeed.
pub fn Mhl.import_from(self, folder: Str, label: Name = "A1") {
  expect import_copy(folder, @to_xml("{label} {folder}"), label) == 0
}

pub fn scan(label: Name, minute: Int, files: List<MhlFile>) {
  manifest = Mhl { minute, process: "in-place", action: "original", files }
  expect import_card(manifest.to_xml(label), label) == 0
}

pub fn back_up_a1(files: List<MhlFile> = [a1]) {
  scan("A1", 0, files)
  Mhl { minute: 5, files }.import_from("/raid/day1")
  Mhl { minute: 10, files }.import_from("/s1/day1")
}

pub fn room_files() -> List<(Text, List<u8>)> {
  io.list_names("room").map(name => (copy name, io.read("room/{name}")))
}
