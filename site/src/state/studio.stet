// The piece that's being composed, and every way to change it.
import json
import router
import storage
import extra/undo
import widgets/dialog
import widgets/toasts
import ../link
import ../music/chord { Chord }
import ../music/progression { ChordBeats, EntryId }
import ../music/time { Tempo }
import ../piece { Diver, DiverNumber, LapBeats, Piece, most_divers }
import ../scenes { Scene, ready_made_route }
import ../sea/route { Route }
import ../sea/vector { Vector }
import ../shelf { Shelf, read_shelf }

// Undo would erase another tab's work, so the history starts again whenever that saves.
live saved = storage.slot(
  "piece",
  Scene.first_light.piece(),
  shows_notice: false,
  on.outside_change: forget_history(),
)

// A piece from a link is only played, and doesn't replace the saved one until it's changed.
pub live shared = link.piece_in(router.fragment())

// The person's own piece, from when it's opened until there's room to save it in the last one's
// place.
var unsaved: Piece? = none

live own_piece = @unsaved else @saved.value
pub live piece = @shared else @own_piece

// Undo doesn't outlast its tab, so a piece goes here before another takes its place.
live shelf = storage.slot("shelf", Shelf(), from_text: read_shelf, shows_notice: false)

// Those that are waiting for room on the shelf. The latest comes first.
var unshelved: List<Piece> = []

pub live earlier_pieces = @unshelved + @shelf.value.pieces.filter(it => not @unshelved.has(it))
pub live unreadable_count = @shelf.value.unreadable.size

// What a reload would lose.
pub type Unsaved = whole_piece | changes | earlier_pieces

pub live at_risk: Unsaved? = if @unsaved is not none {
  :whole_piece
} else if @saved.has_failed {
  :changes
} else if not @unshelved.is_empty() {
  :earlier_pieces
} else {
  none
}

task report_saved_piece {
  run while @saved.is_unreadable

  report_unreadable("Your saved piece")
}

task report_earlier_pieces {
  restart on @shelf.is_unreadable, @unreadable_count

  if @shelf.is_unreadable { report_unreadable("Your earlier pieces") }
  if @unreadable_count == 1 { report_unreadable("An earlier piece") }
  if @unreadable_count > 1 { report_unreadable("{@unreadable_count} earlier pieces") }
}

// Work may have been lost, so this stays until it's dismissed.
fn report_unreadable(what: Str) {
  toasts.show("{what} couldn't be read.", kind: :error, duration: 0s)
}

// An edit keeps the number, and opening another piece changes it. That's how Undo and Redo know
// whether they're bringing back another piece.
data Draft { piece: Piece, number: Int }

pub var draft_number = 0
var history = undo.History<Draft>.new(max_steps: 200)

// Small changes of one kind that come in a row are undone together.
type Burst = nudges(DiverNumber) | tempo_changes
var burst: Burst? = none

pub live can_undo = @history.can_undo()
pub live can_redo = @history.can_redo()

fn change(make_change: fn(edit Piece), as_part_of: Burst? = none, is_opening: Bool = false) {
  var changed = copy @piece
  make_change(edit changed)
  if changed == @piece { return }
  var before = own_draft()
  if @shared is some(shared) {
    // The person's own piece goes in the history, so that Undo can still reach it.
    @history.record(before)
    before = Draft { piece: shared, number: before.number + 1 }
    router.replace("#")
  }

  if as_part_of is none or as_part_of != @burst { @history.record(before) }
  @burst = as_part_of
  go_to(Draft { piece: changed, number: before.number + Int(is_opening) })
}

fn own_draft() -> Draft { Draft { piece: @own_piece, number: @draft_number } }

// Every change to the person's own piece comes through here.
fn go_to(draft: Draft) {
  is_another = draft.number != @draft_number
  @draft_number = draft.number
  is_displacing = is_another or @unsaved is not none
  displaced = if is_displacing { read_stored_piece() } else { none }
  if displaced is some(stored) { set_aside(stored) }
  if is_another { set_aside(@own_piece) }
  shelve_if_there_is_room()

  // Going back to the stored piece takes no room.
  if is_another and displaced == draft.piece { @unshelved.retain(it => it != draft.piece) }
  must_wait = displaced is some(stored) and @unshelved.has(stored)
  if not must_wait { @saved.set(draft.piece) }
  @unsaved = if must_wait or (is_displacing and @saved.has_failed) { draft.piece } else { none }
}

// A slot keeps a value that it couldn't save, and then ignores other tabs. So to know what's safe,
// these two read what's really stored.
fn read_stored_piece() -> Piece? { json.try_decode<Piece>(try Storage.get(:local, "piece")) }

fn read_stored_shelf() -> Shelf {
  read_shelf(Storage.get(:local, "shelf") else "") else Shelf()
}

fn set_aside(replaced: Piece) {
  if not @unshelved.has(replaced) { @unshelved.insert(0, replaced) }
}

fn shelve_if_there_is_room() {
  if @unshelved.is_empty() { return }
  before = read_stored_shelf()
  var after = copy before, added = List<Piece>()
  for waiting in reverse @unshelved {
    if after.add(waiting) { added.insert(0, waiting) }
  }

  @unshelved = added
  if not added.is_empty() and save_shelf(before, after) {
    @unshelved.clear()
    toasts.show("The piece that you were composing is kept under Scenes.")
  }
}

// Returns false, and leaves the shelf as it was, if that can't be saved.
fn save_shelf(before: Shelf, after: Shelf) -> Bool {
  @shelf.set(after)
  if not @shelf.has_failed { return true }
  @shelf.set(before)
  false
}

pub fn undo_change() {
  var earlier = own_draft()
  @burst = none
  if @history.undo(edit earlier) { go_to(earlier) }
}

pub fn redo_change() {
  var later = own_draft()
  @burst = none
  if @history.redo(edit later) { go_to(later) }
}

pub fn forget_history() {
  @history.clear()
  @burst = none
}

pub fn open(other: Piece) { change(it => it = other, is_opening: true) }

pub action ask_to_remove(earlier: Piece, description: Text) {
  skip if running

  if not await confirm_removal("Remove this earlier piece?", description) { return }
  @unshelved.retain(it => it != earlier)
  remove_from_shelf(it => it.remove(earlier))

  // If that was the stored piece, there's nothing left to wait for.
  if read_stored_piece() == earlier and @unsaved.take() is some(next) { @saved.set(next) }
}

pub action ask_to_remove_unreadable(description: Text) {
  skip if running

  if await confirm_removal("Remove what couldn't be read?", description) {
    remove_from_shelf(it => it.remove_unreadable())
  }
}

fn remove_from_shelf(remove: fn(edit Shelf)) {
  before = read_stored_shelf()
  var after = copy before
  remove(edit after)
  if after != before and not save_shelf(before, after) {
    toasts.show("This browser wouldn't remove that.", kind: :error)
  }
}

fn confirm_removal(question: Str, description: Str) -> Bool {
  detail = "{description}. This can't be undone."
  await dialog.confirm(question, detail: detail, accept: "Remove", is_destructive: true)
}

// Says so if there's no room.
pub fn check_room_for_diver() -> Bool {
  if @piece.free_number() is not none { return true }
  toasts.show("All {most_divers} divers are in the water. Remove one to draw another route.")
  false
}

pub fn add_diver(route: Route) {
  if check_room_for_diver() { change(it => it.add_diver(route)) }
}

// For someone who can't draw, or doesn't want to.
pub fn add_ready_made_diver() {
  number = @piece.free_number() else return
  add_diver(ready_made_route(number))
}

pub fn remove_diver(number: DiverNumber) { change(it => it.remove_diver(number)) }

fn change_diver(number: DiverNumber, make_change: fn(edit Diver), as_part_of: Burst? = none) {
  var diver = @piece.diver(number) else return
  make_change(edit diver)
  change(it => it.replace_diver(diver), as_part_of: as_part_of)
}

pub fn move_route(number: DiverNumber, offset: Vector) {
  change_diver(number, diver => diver.route = diver.route.moved_by(offset))
}

pub fn nudge_route(number: DiverNumber, offset: Vector) {
  change_diver(
    number,
    diver => diver.route = diver.route.moved_by(offset),
    as_part_of: :nudges(number),
  )
}

pub fn set_lap(number: DiverNumber, beats: LapBeats) {
  change_diver(number, diver => diver.lap_beats = beats)
}

pub fn reverse_diver(number: DiverNumber) {
  change_diver(number, diver => diver.is_reversed = not diver.is_reversed)
}

pub fn add_chord() { change(it => it.progression.add_chord()) }
pub fn set_chord(id: EntryId, chord: Chord) { change(it => it.progression.set_chord(id, chord)) }
pub fn move_chord(id: EntryId, to: Size) { change(it => it.progression.move(id, to)) }
pub fn remove_chord(id: EntryId) { change(it => it.progression.remove(id)) }
pub fn set_chord_beats(beats: ChordBeats) { change(it => it.progression.chord_beats = beats) }
pub fn set_tempo(tempo: Tempo) { change(it => it.tempo = tempo, as_part_of: :tempo_changes) }

// Fails if the line is refused.
pub fn apply_line(line: Str) {
  var typed = copy @piece
  typed.apply_line(line)
  change(it => it = copy typed)
}
