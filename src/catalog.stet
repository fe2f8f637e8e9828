// Every clip that the logs' inventories list, which says whether a check found what it should.
import unicode
import ./events { Event }
import ./ledger { Clip, Content }
import ./logs { EventLog }

// A camera may use an identity again, so each key can have several clips.
pub type Catalog {
  by_id: Map<Text, List<Clip>>,
  by_nickname: Map<Text, Set<Content>>? = none,  // made when it's first needed, which is seldom
}

pub spec fn is_listed(all_logs: [EventLog], id: Text) -> Bool {
  any log in all_logs {
    any entry in log.entries {
      entry.event is :card(inventory) and any listed in inventory.clips { listed.clip == id }
    }
  }
}

// Takes all of the logs at once, since a check may come before its inventory.
pub fn Catalog.of(all_logs: [EventLog]) -> Catalog {
  claim every id: Text {
    if result.lists(id) { is_listed(all_logs, id) }
  }

  var by_id = Map<Text, List<Clip>>()
  for log in all_logs {
    for entry in log.entries {
      :card(inventory) = entry.event else continue
      for listed in inventory.clips { by_id.get_or_insert(listed.clip, []).push(listed.to_clip()) }
    }
  }

  Catalog { by_id }
}

pub fn Catalog.lists(self, id: Str) -> Bool { @by_id.has(id) }

// Whether this identity is listed, and only ever with other content.
pub fn Catalog.rules_out(self, id: Str, found: Content) -> Bool {
  @by_id.get(id) is some(clips) and not clips.any(clip => clip.content == found)
}

// Bad news is a failure, a loss, or a check that fits none of the clips that it could mean.
pub fn Catalog.is_bad_news(edit self, event: Event) -> Bool {
  claim if event is :failed(_) | :lost(_) { result }

  :checked(check) = event else return event is :failed(_) | :lost(_)
  found = check.content()
  if @lists(check.clip) { return @rules_out(check.clip, found) }

  if @by_nickname is none { @by_nickname = nicknames(@by_id) }
  @by_nickname is some(known)
    and known.get(unicode.name_key(check.clip)) is some(meant)
    and not meant.has(found)
}

// A tool may call a clip by its file name, or write its identity in another case.
fn nicknames(by_id: Map<Text, List<Clip>>) -> Map<Text, Set<Content>> {
  var contents = Map<Text, Set<Content>>()
  for _, clips in by_id {
    for clip in clips {
      for name in [clip.id[..], clip.name[..]] {
        _ = contents.get_or_insert(unicode.name_key(name), Set()).add(clip.content)
      }
    }
  }

  contents
}
