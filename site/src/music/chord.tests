fn notes(chord: Chord, count: Size) -> List<Int> {
  List.filled_by(count, seat => chord.note_for(seat))
}

test "a triad climbs through three octaves, and then doubles its notes" {
  expect notes(Chord { root: 0, quality: :major }, 9) == [48, 64, 55, 76, 67, 88, 79, 64, 55]
}

// The proofs trust the table of qualities, so this holds it to a textbook.
test "each quality has the notes of its name" {
  on_c = Quality.all.map(quality => notes(Chord { root: 0, quality }, 4).map(note => note % 12))
  expect on_c == [
    [0, 4, 7, 4],
    [0, 3, 7, 3],
    [0, 5, 7, 5],
    [0, 4, 11, 7],
    [0, 3, 10, 7],
    [0, 4, 10, 7],
    [0, 4, 7, 2],
    [0, 4, 7, 9],
    [0, 3, 6, 10],
  ]
}

test "a triad has three notes, and the other chords have four" {
  counts = Quality.all.map(quality => Chord { root: 0, quality }.note_count())
  expect counts == [3, 3, 3, 4, 4, 4, 4, 4, 4]
}

expect frequency(69) == 440.0
expect frequency(48).is_near(130.81, 0.01)
