// The chords of a piece, and the playhead that goes round them.
import json { Json }
import ./chord { Chord }
import ./time { Tempo, beat }

pub const most_chords = 8

pub type ChordBeats = Int where it is 4 | 8 | 16

pub const chord_beat_choices: List<ChordBeats> = [4, 8, 16]

// A progression may repeat a chord, so each has an id, by which it's followed as it's moved.
pub type EntryId = Int where 0 <= it < most_chords

pub data Entry is Json { key id: EntryId, chord: Chord }

pub type Progression { pub readonly entries: List<Entry>, pub chord_beats: ChordBeats }
  claim 1 <= @entries.size <= most_chords
  // allow(slow-guard): there are at most eight.
  claim every i in 0..@entries.size {
    every j in 0..i { @entries[i].id != @entries[j].id }
  }

pub Progression is Json

pub fn Progression.of(chords: [Chord], chord_beats: ChordBeats) -> Progression {
  require 1 <= chords.size <= most_chords

  Progression {
    entries: List.filled_by(chords.size, id => Entry { id, chord: chords[id] }),
    chord_beats,
  }
}

pub fn Progression.chords(self) -> List<Chord> { @entries.map(entry => entry.chord) }

pub fn Progression.is_full(self) -> Bool { @entries.size == most_chords }

// The new chord is a fourth above the last, which is the smoothest way for a chord to lead on.
pub fn Progression.add_chord(edit self) {
  if @is_full() { return }
  last = @entries[@entries.size - 1].chord
  for id in 0..most_chords {
    if @entries.any(entry => entry.id == id) { continue }
    return @entries.push(Entry { id, chord: Chord { ..last, root: (last.root + 5) % 12 } })
  }
}

pub fn Progression.set_chord(edit self, id: EntryId, chord: Chord) {
  at = @find(id) else return
  @entries[at].chord = chord
}

// A chord that's still there keeps its id, so the playhead follows it as if it had been dragged.
pub fn Progression.set_chords(edit self, chords: [Chord]) {
  require 1 <= chords.size <= most_chords
  claim @chords() == chords and @chord_beats == old @chord_beats
  claim if chords == old @chords() { identical(self, old self) }

  // No chord is dropped while the same chord is added.
  claim every was in old @entries {
    @entries.has(was)
      or every entry in @entries { entry.chord != was.chord or (old @entries).has(entry) }
  }

  if chords == @chords() { return }
  var ids = kept_ids(@entries, chords), entries = List<Entry>()
  spec kept = ids
  for at, chord in chords {
    invariant ids.size == chords.size and are_distinct(ids) and entries.size == at
    invariant every i in 0..at { ids[i] == entries[i].id and entries[i].chord == chords[i] }
    invariant every i, id in kept { id is none or ids[i] == id }

    id = ids[at] else unused_id(ids)
    ids[at] = id
    entries.push(Entry { id, chord })
  }

  @entries = entries
}

// For each chord, the id of the entry that it used to be, or none if it's new.
fn kept_ids(entries: [Entry], chords: [Chord]) -> List<EntryId?> {
  claim result.size == chords.size and are_distinct(result)
  claim every to, id in result {
    id is none or any was in entries { id == was.id and was.chord == chords[to] }
  }

  claim every was in entries {
    every to, chord in chords {
      chord != was.chord or result[to] is not none or result.has(was.id)
    }
  }

  var ids = List<EntryId?>.filled(chords.size, none)
  moves = likely_moves(entries.map(entry => entry.chord), chords)
  for done, (from, to) in moves {
    invariant every at, id in ids {
      id is none or any was in entries { id == was.id and was.chord == chords[at] }
    }

    // A move is only passed over if its place or its entry has been taken.
    invariant every move in moves[..done] { ids[move.1] is not none or ids.has(entries[move.0].id) }

    if ids[to] is none and not ids.has(entries[from].id) { ids[to] = entries[from].id }
  }

  ids
}

spec fn are_distinct(ids: [EntryId?]) -> Bool {
  every i in 0..ids.size {
    every j in 0..i { ids[i] is none or ids[i] != ids[j] }
  }
}

// Each way that a chord could have got from one list to the other, with the likeliest first. That
// tells its repeats apart: the unchanged ends come first, and then what moved in the most company.
fn likely_moves(before: [Chord], after: [Chord]) -> List<(Size, Size)> {
  claim every move in result { move.0 < before.size and after.get(move.1) == before[move.0] }
  claim every from, chord in before {
    every to, other in after { chord != other or result.has((from, to)) }
  }

  var moves = List<(Size, Size)>()
  for from in 0..before.size {
    for to in 0..after.size {
      if before[from] == after[to] { moves.push((from, to)) }
    }
  }

  moves.sorted_by(((from, to)) => {
    is_at_an_end = before[..from] == after[..to] or before[from..] == after[to..]
    company = moves.count(other => other.1 - other.0 == to - from)
    (not is_at_an_end, -company, (to - from).abs())
  })
}

fn unused_id(ids: [EntryId?]) -> EntryId {
  claim not ids.has(result)

  for id in 0..most_chords {
    if not ids.has(id) { return id }
  }

  panic("there are as many ids as places")
}

// The only chord can't be removed, since the school has to have something to sing.
pub fn Progression.remove(edit self, id: EntryId) {
  at = @find(id) else return
  if @entries.size > 1 { _ = @entries.remove(at) }
}

pub fn Progression.move(edit self, id: EntryId, to: Size) {
  from = @find(id) else return
  entry = @entries.remove(from)
  @entries.insert(min(to, @entries.size), entry)
}

fn Progression.find(self, id: EntryId) -> Size? { @entries.find_where(entry => entry.id == id) }

// The playhead measures its way through a chord as a share of it, so it keeps its place if the
// chords are made longer or shorter. This is a whole chord, and is the pulses in the longest.
pub const whole_chord = 16 * beat

// `index` is its chord's place in the row. `restarts` counts the times that the chords have begun
// again, whether they came to their end or an edit cut them short.
pub data Playhead { index: Size = 0, into_chord: Int = 0, restarts: Int = 0 }
  where 0 <= into_chord < whole_chord

// Stays with its chord as the progression is rearranged. If that chord has been removed or
// rewritten, it keeps its place in the row. An id alone can't say which, since ids are used again.
// If that place has gone too, it begins the progression again.
pub fn Playhead.follow(edit self, before: Progression, after: Progression) {
  if after.entries == before.entries { return }
  if after.entries.find(before.entry_at(self)) is some(index) { @index = index }
  if @index >= after.entries.size { self = Playhead { restarts: @restarts + 1 } }
}

// Takes one step.
pub fn Playhead.advance(edit self, progression: Progression, tempo: Tempo) {
  spec size = progression.entries.size
  spec moved_to = old @into_chord + tempo * (16 / progression.chord_beats)
  claim @index < size and @into_chord == moved_to % whole_chord
  claim if old @index < size {
    @index == if moved_to < whole_chord { old @index } else { (old @index + 1) % size }
  }

  reached = @into_chord + tempo * (16 / progression.chord_beats)
  @index += reached / whole_chord
  @into_chord = reached % whole_chord
  if @index >= progression.entries.size {
    @index = 0
    @restarts += 1
  }
}

// Which chord is playing. Until it has followed an edit, the playhead may be past the end of a
// progression that has just been shortened, and then it's about to play the first.
pub fn Progression.entry_at(self, playhead: Playhead) -> Entry {
  @entries[if playhead.index < @entries.size { playhead.index } else { 0 }]
}

// How many chords it is from the start of the progression.
pub fn Playhead.position(self) -> F64 { F64(@index) + F64(@into_chord) / F64(whole_chord) }

pub fn Playhead.beats_into_chord(self, progression: Progression) -> F64 {
  F64(@into_chord * progression.chord_beats) / F64(whole_chord)
}

// This counts from 0.
pub fn Playhead.beat_in_chord(self, progression: Progression) -> Int {
  @into_chord * progression.chord_beats / whole_chord
}
