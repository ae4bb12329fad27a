// Keeps the person's own piece in the browser, which has one slot for it.
//
// An edit overwrites its own piece. A piece only overwrites a different one once that's safe among
// the earlier pieces, or the person has removed it. Until then it waits, and plays unsaved.
import json
import storage
import widgets/toasts
import ../piece { Piece }
import ../scenes { Scene }
import ./drafts
import ./earlier

// Undo would erase another tab's work, so the history starts again whenever that saves.
live slot = storage.slot(
  "piece",
  Scene.first_light.piece(),
  shows_notice: false,
  on.outside_change: drafts.forget_all(),
)

// The person's own piece, from when it's opened until it has taken over the slot.
var waiting_piece: Piece? = none

pub live own_piece = @waiting_piece else @slot.value

// How many times another piece has become the person's own, in this tab.
pub var switch_count = 0

// Saves a new version of the person's own piece.
pub fn save_edit(edited: Piece) {
  if @waiting_piece is none {
    earlier.shelve_if_there_is_room()
    overwrite_slot(edited)
  } else {
    stored = read_stored_piece()
    keep([stored])
    take_over_or_wait(edited, stored)
  }
}

// Makes another piece the person's own.
pub fn switch_to(other: Piece) {
  @switch_count += 1

  // These two differ if the last changes couldn't be saved, or if another tab has saved since.
  stored = read_stored_piece()
  keep([stored, @own_piece])

  // Going back to the stored piece loses nothing, so it needs no room.
  if stored == other { earlier.cancel_setting_aside(other) }
  take_over_or_wait(other, stored)
}

// If it's the stored piece that the person gives up, there's nothing left to wait for.
pub fn discard_earlier(piece: Piece) {
  earlier.remove(piece)
  if read_stored_piece() == piece and @waiting_piece is some(next) { overwrite_slot(next) }
}

fn keep(pieces: [Piece?]) {
  for piece in pieces { earlier.set_aside(piece else continue) }
  earlier.shelve_if_there_is_room()
}

// `stored` is what's in the slot, which the caller has tried to keep.
fn take_over_or_wait(piece: Piece, stored: Piece?) {
  is_slot_free = not (stored is some(last) and earlier.unshelved.has(last))
  if is_slot_free { overwrite_slot(piece) }
  if not is_slot_free or @slot.has_failed { @waiting_piece = piece }
}

// Nothing else writes to the slot.
fn overwrite_slot(piece: Piece) {
  @slot.set(piece)
  @waiting_piece = none
}

// A slot keeps a value that it couldn't save, and then ignores other tabs. So to know what's safe,
// this reads what's really stored.
fn read_stored_piece() -> Piece? { json.try_decode<Piece>(try Storage.get(:local, "piece")) }

// What a reload would lose.
pub type AtRisk = whole_piece | changes | earlier_pieces

pub live at_risk: AtRisk? = if @waiting_piece is not none {
  :whole_piece
} else if @slot.has_failed {
  :changes
} else if not earlier.unshelved.is_empty() {
  :earlier_pieces
} else {
  none
}

task report_saved_piece {
  run while @slot.is_unreadable

  report_unreadable("Your saved piece")
}

task report_earlier_pieces {
  restart on earlier.is_list_unreadable, earlier.unreadable_count

  count = earlier.unreadable_count
  if earlier.is_list_unreadable { report_unreadable("Your earlier pieces") }
  if count == 1 { report_unreadable("An earlier piece") }
  if count > 1 { report_unreadable("{count} earlier pieces") }
}

// Work may have been lost, so this stays until it's dismissed.
fn report_unreadable(what: Str) {
  toasts.show("{what} couldn't be read.", kind: :error, duration: 0s)
}
