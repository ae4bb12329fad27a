// Chords, and the note that each seat in the choir takes from one.
import json { Json }

// A note without its octave, in semitones above C.
pub type PitchClass = Int where 0 <= it < 12

// A MIDI note number, where 60 is middle C.
pub type Note = Int where lowest_note <= it <= highest_note

// A voice's place in the chord. Seat 0 has the root, and the others fill the chord from there.
pub type Seat = Size

pub const lowest_note = 43
pub const highest_note = 90

// The root keeps to the bottom octave, and the other voices share the three above it.
const lowest_harmony = lowest_note + 12
const harmony_octaves = 3

// `fifths` is how far the interval goes round the circle of fifths, which decides how it's spelled.
pub table Interval | semitones: PitchClass | fifths: Int | label: Str {
  root             | 0                     | 0           | "root"
  ninth            | 2                     | 2           | "ninth"
  minor_third      | 3                     | -3          | "third"
  major_third      | 4                     | 4           | "third"
  fourth           | 5                     | -1          | "fourth"
  flat_fifth       | 6                     | -6          | "fifth"
  fifth            | 7                     | 1           | "fifth"
  sixth            | 9                     | 3           | "sixth"
  minor_seventh    | 10                    | -2          | "seventh"
  major_seventh    | 11                    | 5           | "seventh"
}

pub table Quality | label: Str  | suffix: Str {
  major           | "Major"     | ""
  minor           | "Minor"     | "m"
  suspended       | "Sus 4"     | "sus4"
  major_seventh   | "Major 7"   | "maj7"
  minor_seventh   | "Minor 7"   | "m7"
  seventh         | "Seventh"   | "7"
  added_ninth     | "Add 9"     | "add9"
  sixth           | "Sixth"     | "6"
  half_diminished | "Half dim." | "m7♭5"
}

Quality is Json

// The suffix as a keyboard has it.
pub fn Quality.plain_suffix(self) -> Str {
  if self == :half_diminished { "m7b5" } else { @suffix }
}

// The chord's other notes, in the order that new voices take them. The one that gives the chord its
// character comes first, so that even two groups are enough to hear it.
pub fn Quality.harmony(self) -> List<Interval> {
  match self {
    :major => [:major_third, :fifth]
    :minor => [:minor_third, :fifth]
    :suspended => [:fourth, :fifth]
    :major_seventh => [:major_third, :major_seventh, :fifth]
    :minor_seventh => [:minor_third, :minor_seventh, :fifth]
    :seventh => [:major_third, :minor_seventh, :fifth]
    :added_ninth => [:major_third, :fifth, :ninth]
    :sixth => [:major_third, :fifth, :sixth]
    :half_diminished => [:minor_third, :flat_fifth, :minor_seventh]
  }
}

pub data Chord { root: PitchClass, quality: Quality }
Chord is Json

pub spec fn Chord.has(self, note: Int) -> Bool {
  note % 12 == @root
    or any interval in @quality.harmony() { note % 12 == (@root + interval.semitones) % 12 }
}

// How many notes it has, with the root, and counting all of a note's octaves as one. The first so
// many seats have one each. Claims count them for themselves, so they don't share a slip here.
pub fn Chord.note_count(self) -> Size { 1 + @quality.harmony().size }

// How many seats have a pitch to themselves. Any more voices than that have to share one.
pub fn Chord.seat_count(self) -> Size {
  claim result >= 7

  1 + @quality.harmony().size * harmony_octaves
}

pub fn Chord.interval_for(self, seat: Seat) -> Interval {
  if seat == 0 { return :root }
  harmony = @quality.harmony()
  harmony[(seat - 1) % harmony.size]
}

// Each seat keeps to its own octave whatever the chord, so no voice has far to go at a change.
pub fn Chord.note_for(self, seat: Seat) -> Note {
  claim @has(result)
  claim (result % 12 == @root) == (seat == 0)
  claim (result < lowest_harmony) == (seat == 0)

  if seat == 0 { return first_from(lowest_note, @root) }
  octave = (seat - 1) / @quality.harmony().size % harmony_octaves
  first_from(lowest_harmony, (@root + @interval_for(seat).semitones) % 12) + 12 * octave
}

// The lowest seat whose note has the same name as this one's.
pub fn Chord.lowest_like(self, seat: Seat) -> Seat {
  claim result <= @quality.harmony().size and (result == 0) == (seat == 0)
  claim if seat <= @quality.harmony().size { result == seat }

  if seat == 0 { 0 } else { (seat - 1) % @quality.harmony().size + 1 }
}

pub fn Chord.has_same_note(self, a: Seat, b: Seat) -> Bool { @lowest_like(a) == @lowest_like(b) }

pub proof fn like_seats_have_one_note(chord: Chord, a: Seat, b: Seat) {
  claim chord.has_same_note(a, b) == (chord.note_for(a) % 12 == chord.note_for(b) % 12)
}

pub proof fn lowest_seats_have_every_note(chord: Chord, note: PitchClass) {
  claim if chord.has(note) {
    any seat in 0..=chord.quality.harmony().size { chord.note_for(seat) % 12 == note }
  }
}

fn first_from(low: Note, pitch_class: PitchClass) -> Int { low + (pitch_class - low).floor_mod(12) }

pub proof fn seats_have_different_notes(chord: Chord, a: Seat, b: Seat) {
  require a < b < chord.seat_count()
  claim chord.note_for(a) != chord.note_for(b)
}

pub fn frequency(note: Note) -> F64 { 440.0 * (F64(note - 69) / 12.0).exp2() }
