import ./chord { Interval, Quality }

fn spelled(root: chord.PitchClass, quality: Quality) -> Text {
  chord = Chord { root, quality }
  notes = List.filled_by(chord.note_count(), seat => note_name(chord, seat))
  "{chord_name(chord)}: {notes.join(" ")}"
}

expect spelled(9, :major) == "A: A2 C♯4 E4"
expect spelled(1, :major_seventh) == "D♭maj7: D♭3 F4 C4 A♭3"
expect spelled(1, :minor) == "C♯m: C♯3 E4 G♯3"
expect spelled(10, :added_ninth) == "B♭add9: B♭2 D4 F4 C4"
expect spelled(5, :half_diminished) == "Fm7♭5: F3 A♭3 C♭4 E♭4"

test "every interval is spelled as the note that it sounds" {
  for interval in Interval.all {
    expect (interval.fifths * 7).floor_mod(12) == interval.semitones
  }
}
