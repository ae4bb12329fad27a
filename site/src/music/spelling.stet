// The names of chords and notes, spelled as a musician would, so that A major has a C♯ and not a
// D♭.
import ./chord { Chord, Seat }

// A note's name is its place on the line of fifths, where F is -1, C is 0, G is 1 and so on.
data Spelling { fifths: Int }

fn Spelling.sharps(self) -> Int { (@fifths + 1).floor_div(7) }

fn Spelling.name(self, flat: Str = "♭", sharp: Str = "♯") -> Text {
  letter = ["F", "C", "G", "D", "A", "E", "B"][(@fifths + 1).floor_mod(7)]
  accidental = if @sharps() < 0 { flat } else { sharp }
  "{letter}{accidental.repeat(@sharps().abs())}"
}

// A minor chord leans toward sharps, since D♭ minor would need an F♭ where C♯ minor has an E.
fn root_spelling(chord: Chord) -> Spelling {
  flattest = if chord.quality.harmony().has(:minor_third) { -3 } else { -5 }
  Spelling { fifths: flattest + (chord.root * 7 - flattest).floor_mod(12) }
}

fn seat_spelling(chord: Chord, seat: Seat) -> Spelling {
  Spelling { fifths: root_spelling(chord).fifths + chord.interval_for(seat).fifths }
}

pub fn chord_name(chord: Chord) -> Text { "{pitch_name(chord, 0)}{chord.quality.suffix}" }

// With b and # for flats and sharps, as a keyboard has them.
pub fn plain_chord_name(chord: Chord) -> Text {
  "{root_spelling(chord).name(flat: "b", sharp: "#")}{chord.quality.plain_suffix()}"
}

// Such as "F♯".
pub fn pitch_name(chord: Chord, seat: Seat) -> Text { seat_spelling(chord, seat).name() }

// Such as "F♯4". The octave goes by the letter, so the note below C4 may be C♭4.
pub fn note_name(chord: Chord, seat: Seat) -> Text {
  spelling = seat_spelling(chord, seat)
  "{spelling.name()}{(chord.note_for(seat) - spelling.sharps()) / 12 - 1}"
}
