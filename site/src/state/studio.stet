// The piece that's being composed, and every way to change it.
import router
import widgets/toasts
import ../link
import ../music/chord { Chord }
import ../music/progression { ChordBeats, EntryId }
import ../music/time { Tempo }
import ../piece { Diver, DiverNumber, LapBeats, Piece, most_divers }
import ../scenes { ready_made_route }
import ../sea/route { Route }
import ../sea/vector { Vector }
import ./drafts { Burst }
import ./saving

// A piece from a link is only played, and doesn't replace the saved one until it's changed.
pub live shared = link.piece_in(router.fragment())

pub live piece = @shared else saving.own_piece

fn change(make_change: fn(edit Piece), as_part_of: Burst? = none) {
  var changed = copy @piece
  make_change(edit changed)
  if changed == @piece { return }
  if @shared is some(shared) {
    leave_link()
    drafts.record_edit(shared, as_part_of)
    saving.switch_to(changed)
  } else {
    drafts.record_edit(saving.own_piece, as_part_of)
    saving.save_edit(changed)
  }
}

pub fn open(other: Piece) {
  if other == @piece { return }
  replaced = copy @piece
  if @shared is not none { leave_link() }
  drafts.record_opening(replaced)
  saving.switch_to(other)
}

// This counts as opening the link's piece, so that Undo can still reach the person's own.
fn leave_link() {
  drafts.record_opening(saving.own_piece)
  router.replace("#")
}

// Says so if there's no room.
pub fn check_room_for_diver() -> Bool {
  if @piece.free_number() is not none { return true }
  toasts.show("All {most_divers} divers are in the water. Remove one to draw another route.")
  false
}

pub fn add_diver(route: Route) {
  if check_room_for_diver() { change(it => it.add_diver(route)) }
}

// For someone who can't draw, or doesn't want to.
pub fn add_ready_made_diver() {
  number = @piece.free_number() else return
  add_diver(ready_made_route(number))
}

pub fn remove_diver(number: DiverNumber) { change(it => it.remove_diver(number)) }

fn change_diver(number: DiverNumber, make_change: fn(edit Diver), as_part_of: Burst? = none) {
  var diver = @piece.diver(number) else return
  make_change(edit diver)
  change(it => it.replace_diver(diver), as_part_of: as_part_of)
}

pub fn move_route(number: DiverNumber, offset: Vector) {
  change_diver(number, diver => diver.route = diver.route.moved_by(offset))
}

pub fn nudge_route(number: DiverNumber, offset: Vector) {
  change_diver(
    number,
    diver => diver.route = diver.route.moved_by(offset),
    as_part_of: :nudges(number),
  )
}

pub fn set_lap(number: DiverNumber, beats: LapBeats) {
  change_diver(number, diver => diver.lap_beats = beats)
}

pub fn reverse_diver(number: DiverNumber) {
  change_diver(number, diver => diver.is_reversed = not diver.is_reversed)
}

pub fn add_chord() { change(it => it.progression.add_chord()) }
pub fn set_chord(id: EntryId, chord: Chord) { change(it => it.progression.set_chord(id, chord)) }
pub fn move_chord(id: EntryId, to: Size) { change(it => it.progression.move(id, to)) }
pub fn remove_chord(id: EntryId) { change(it => it.progression.remove(id)) }
pub fn set_chord_beats(beats: ChordBeats) { change(it => it.progression.chord_beats = beats) }
pub fn set_tempo(tempo: Tempo) { change(it => it.tempo = tempo, as_part_of: :tempo_changes) }

// Fails if the line is refused.
pub fn apply_line(line: Str) {
  var typed = copy @piece
  typed.apply_line(line)
  change(it => it = copy typed)
}
