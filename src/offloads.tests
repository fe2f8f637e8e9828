// The manifests of a morning's offloads, for tests to share.
import ./morning { nine }

pub const c1_hash = "0ea03b369a463d9d"
pub const c2_hash = "7680e5f98f4a80fd"

pub const card_manifest = """
  <?xml version="1.0" encoding="UTF-8"?>
  <hashlist version="2.0" xmlns="urn:ASC:MHL:v2.0">
    <creatorinfo>
      <creationdate>2026-03-14T09:00:00+00:00</creationdate>
      <hostname>cart</hostname>
      <tool version="1.0">offload</tool>
    </creatorinfo>
    <processinfo>
      <process>in-place</process>
      <ignore><pattern>.DS_Store</pattern></ignore>
    </processinfo>
    <hashes>
      <hash>
        <path size="1000" lastmodificationdate="2026-03-14T08:10:00+00:00">Clips/C1.mov</path>
        <xxh64 action="original" hashdate="2026-03-14T09:00:00+00:00">0ea03b369a463d9d</xxh64>
      </hash>
      <hash>
        <path size="2000">Clips/C2.mov</path>
        <md5 action="original">9db3a1f0c2e84b7d8a5566f1e0d4c3b2</md5>
        <xxh64 action="original">7680e5f98f4a80fd</xxh64>
      </hash>
      <directoryhash>
        <path>Clips</path>
        <content><xxh64>4c226b42e27d7af3</xxh64></content>
        <structure><xxh64>906faa843d591a9f</xxh64></structure>
      </directoryhash>
    </hashes>
  </hashlist>
  """

// Like the card's manifest, with all of its dates this many minutes after nine.
pub fn manifest(process: Str, minute: Int, action: Str = "verified") -> Text {
  card_manifest
    .replace("in-place", process)
    .replace("2026-03-14T09:00:00+00:00", "{nine + 1m * minute}")
    .replace("original", action)
}
