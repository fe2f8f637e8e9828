// Finds bad news that may have missed the copy that it's about, and so left that copy counting.
import ./catalog { Catalog }
import ./events { Event }
import ./ledger { Ledger }
import ./production { Production }

// Takes bad news that the ledger hasn't been told yet, and returns why it's in doubt, if it is.
pub fn review(event: Event, catalog: Catalog, production: Production, ledger: Ledger) -> Text? {
  (id, folder) = match event {
    :failed(file) => (file.clip[..], file.folder[..])
    :checked(file) => (file.clip[..], file.folder[..])
    else => return none
  }

  place = try production.locate(folder)  // The board reports a folder that's on no drive.
  if not catalog.lists(id) {
    return "{id} failed in {folder}, but no inventory lists that clip"
  }

  // The two folders may be one, spelled in two ways.
  if not ledger.is_only_elsewhere_on_drive(id, place) { return none }
  "{id} failed in {folder}, but that drive's copy was logged in another folder"
}
