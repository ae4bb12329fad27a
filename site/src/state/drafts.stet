// Undo and Redo, and the drafts of the person's own piece that they bring back.
import extra/undo
import ../piece { DiverNumber, Piece }
import ./saving

// Drafts of one piece have the same number. That's how Undo and Redo know whether they're taking
// back an edit, or bringing back another piece.
data Draft { piece: Piece, piece_number: Int }

var piece_number = 0
var history = undo.History<Draft>.new(max_steps: 200)

// Small changes of one kind that come in a row are undone together.
pub type Burst = nudges(DiverNumber) | tempo_changes
var burst: Burst? = none

pub live can_undo = @history.can_undo()
pub live can_redo = @history.can_redo()

pub fn record_edit(before: Piece, as_part_of: Burst?) {
  if as_part_of is none or as_part_of != @burst { @history.record(draft_of(before)) }
  @burst = as_part_of
}

pub fn record_opening(replaced: Piece) {
  @history.record(draft_of(replaced))
  @burst = none
  @piece_number += 1
}

pub fn undo_change() {
  var draft = draft_of(saving.own_piece)
  @burst = none
  if @history.undo(edit draft) { bring_back(draft) }
}

pub fn redo_change() {
  var draft = draft_of(saving.own_piece)
  @burst = none
  if @history.redo(edit draft) { bring_back(draft) }
}

pub fn forget_all() {
  @history.clear()
  @burst = none
}

fn draft_of(piece: Piece) -> Draft { Draft { piece, piece_number: @piece_number } }

fn bring_back(draft: Draft) {
  if draft.piece_number == @piece_number {
    saving.save_edit(draft.piece)
  } else {
    @piece_number = draft.piece_number
    saving.switch_to(draft.piece)
  }
}
