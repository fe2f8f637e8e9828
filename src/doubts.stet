// Finds bad news that may have missed the copy that it's about, and so left that copy counting.
import ./catalog { Catalog }
import ./events { Event }
import ./ledger { Ledger }
import ./production { Place }

// `strays` has, for each clip's id, the places that only bad news has named.
pub type Doubts { pub readonly catalog: Catalog, strays: Map<Text, Set<Place>> = Map() }

pub fn Doubts.new(take catalog: Catalog) -> Doubts { Doubts { catalog } }

pub fn Doubts.is_bad_news(edit self, event: Event) -> Bool { @catalog.is_bad_news(event) }

// Takes each event before the ledger does, and returns why it's in doubt, if it is. `located` is
// the place of the copy that it's about.
pub fn Doubts.review(
  edit self,
  event: Event,
  is_bad_news: Bool,
  located: Place?,
  ledger: Ledger,
) -> Text? {
  claim if is_bad_news and event is :failed(file) and not @catalog.lists(file.clip) {
    result is not none or located is none
  }

  (id, folder) = try event.copy_named()
  if not is_bad_news {
    edit strays = @strays.get(id) else return none
    _ = strays.swap_remove(try located)
    return none
  }

  place = try located  // The board reports a folder that's on no drive.
  if not @catalog.lists(id) {
    return "{id} failed in {folder}, but no inventory lists that clip"
  }

  logged = ledger.folders_on_drive(id, place.drive)
  edit strays = @strays.get_or_insert(id, Set())
  if not logged.has(place.folder) { _ = strays.add(place) }
  if not strays.has(place) or logged.all(other => other == place.folder) { return none }
  "{id} failed in {folder}, but that drive's copy was logged in another folder"
}
