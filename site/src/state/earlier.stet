// The earlier pieces, which are listed under Scenes. Undo doesn't outlast its tab, so a piece comes
// here before another takes its place.
import storage
import widgets/toasts
import ../piece { Piece }
import ../shelf { Shelf, read_shelf }

live shelf = storage.slot("shelf", Shelf(), from_text: read_shelf, shows_notice: false)

// Those that are listed, but that there's been no room to save yet. The latest comes first.
pub var unshelved: List<Piece> = []

pub live pieces = @unshelved + @shelf.value.pieces.filter(it => not @unshelved.has(it))
pub live unreadable_count = @shelf.value.unreadable.size
pub live is_list_unreadable = @shelf.is_unreadable

// It's listed at once, but isn't safe until it's been shelved.
pub fn set_aside(replaced: Piece) {
  if not @unshelved.has(replaced) { @unshelved.insert(0, replaced) }
}

// A piece that's already on the shelf stays there.
pub fn cancel_setting_aside(piece: Piece) { @unshelved.retain(it => it != piece) }

pub fn shelve_if_there_is_room() {
  if @unshelved.is_empty() { return }
  before = read_stored_shelf()
  var after = copy before, added = List<Piece>()
  for waiting in reverse @unshelved {
    if after.add(waiting) { added.insert(0, waiting) }
  }

  @unshelved = added
  if not added.is_empty() and save_shelf(before, after) {
    @unshelved.clear()
    toasts.show("The piece that you were composing is kept under Scenes.")
  }
}

pub fn remove(piece: Piece) {
  cancel_setting_aside(piece)
  remove_from_shelf(it => it.remove(piece))
}

pub fn remove_unreadable() { remove_from_shelf(it => it.remove_unreadable()) }

fn remove_from_shelf(make_change: fn(edit Shelf)) {
  before = read_stored_shelf()
  var after = copy before
  make_change(edit after)
  if after != before and not save_shelf(before, after) {
    toasts.show("This browser wouldn't remove that.", kind: :error)
  }
}

// A slot keeps a value that it couldn't save, and then ignores other tabs. So to know what's safe,
// this reads what's really stored.
fn read_stored_shelf() -> Shelf {
  read_shelf(Storage.get(:local, "shelf") else "") else Shelf()
}

// Returns false, and leaves the shelf as it was, if that can't be saved.
fn save_shelf(before: Shelf, after: Shelf) -> Bool {
  @shelf.set(after)
  if not @shelf.has_failed { return true }
  @shelf.set(before)
  false
}
