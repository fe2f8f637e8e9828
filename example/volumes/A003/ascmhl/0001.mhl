<?xml version="1.0" encoding="UTF-8"?>
<hashlist version="2.0" xmlns="urn:ASC:MHL:v2.0">
  <creatorinfo>
    <creationdate>2026-03-14T09:00:00+00:00</creationdate>
    <hostname>cart</hostname>
    <tool version="1.0">offload</tool>
  </creatorinfo>
  <processinfo>
    <process>in-place</process>
  </processinfo>
  <hashes>
    <hash>
      <path size="12400000000">Clips/C0001.mov</path>
      <xxh64 action="original">0ea03b369a463d9d</xxh64>
    </hash>
    <hash>
      <path size="8100000000">Clips/C0002.mov</path>
      <xxh64 action="original">7680e5f98f4a80fd</xxh64>
    </hash>
  </hashes>
</hashlist>
