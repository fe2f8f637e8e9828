// The manifests of a morning's offloads, and ways to import them.
import io
import system
import ./imports
import ./production { Name }
import ./samples { nine }

pub const c1_hash = "0ea03b369a463d9d"
pub const c2_hash = "7680e5f98f4a80fd"

pub const card_manifest = """
  <?xml version="1.0" encoding="UTF-8"?>
  <hashlist version="2.0" xmlns="urn:ASC:MHL:v2.0">
    <creatorinfo>
      <creationdate>2026-03-14T09:00:00+00:00</creationdate>
      <hostname>cart</hostname>
      <tool version="1.0">offload</tool>
    </creatorinfo>
    <processinfo>
      <process>in-place</process>
      <ignore><pattern>.DS_Store</pattern></ignore>
    </processinfo>
    <hashes>
      <hash>
        <path size="1000" lastmodificationdate="2026-03-14T08:10:00+00:00">Clips/C1.mov</path>
        <xxh64 action="original" hashdate="2026-03-14T09:00:00+00:00">0ea03b369a463d9d</xxh64>
      </hash>
      <hash>
        <path size="2000">Clips/C2.mov</path>
        <md5 action="original">9db3a1f0c2e84b7d8a5566f1e0d4c3b2</md5>
        <xxh64 action="original">7680e5f98f4a80fd</xxh64>
      </hash>
      <directoryhash>
        <path>Clips</path>
        <content><xxh64>4c226b42e27d7af3</xxh64></content>
        <structure><xxh64>906faa843d591a9f</xxh64></structure>
      </directoryhash>
    </hashes>
  </hashlist>
  """

// Like the card's manifest, with all of its dates this many minutes after nine.
pub fn manifest(process: Str, minute: Int, action: Str = "verified") -> Text {
  card_manifest
    .replace("in-place", process)
    .replace("2026-03-14T09:00:00+00:00", "{nine + 1m * minute}")
    .replace("original", action)
}

// These two return the exit code.
pub fn import_card(source: Str = card_manifest, label: Name = "A1") -> u8 {
  io.save("card.mhl", source)
  imports.run("room", :card, label, "card.mhl")
}

pub fn import_copy(folder: Str, source: Str, label: Name = "A1") -> u8 {
  io.make_folders(system.any_path("{folder}/ascmhl"))
  path = system.any_path("{folder}/ascmhl/0001.mhl")
  io.save(path, source)
  imports.run("room", :copy_of_card, label, path)
}

pub fn import_r() -> u8 { import_copy("/raid/A1", manifest("transfer", 5)) }
pub fn import_s() -> u8 { import_copy("/s1/A1", manifest("transfer", 10)) }

pub fn import_safe_card() { expect [import_card(), import_r(), import_s()] == [0, 0, 0] }

pub fn room_files() -> List<(Text, List<u8>)> {
  io.list_names("room").map(name => (copy name, io.read("room/{name}")))
}
