fn majors(roots: [chord.PitchClass], chord_beats: ChordBeats = 4) -> Progression {
  Progression.of(roots.map(root => Chord { root, quality: :major }), chord_beats)
}

// Returns how many times the progression began again.
fn play(edit playhead: Playhead, progression: Progression, steps: Int, tempo: Tempo = 60) -> Int {
  var repeats = 0
  for _ in 0..steps {
    if playhead.advance(progression, tempo) { repeats += 1 }
  }

  repeats
}

test "each chord lasts its beats, and the first follows the last" {
  beats: ChordBeats = each(4, 8, 16)
  progression = majors([0, 5, 7], chord_beats: beats)
  var playhead = Playhead {}
  expect play(edit playhead, progression, beats * 30 - 1) == 0 and playhead.index == 0
  expect play(edit playhead, progression, 1) == 0 and playhead.position() == 1.0
  expect play(edit playhead, progression, beats * 60 + 45) == 1 and playhead.index == 0
  expect playhead.beats_into_chord(progression) == 1.5
}

test "a tempo that doesn't divide the beat doesn't drift" {
  var playhead = Playhead {}
  expect play(edit playhead, majors([0, 5]), 4 * 60 * 30, tempo: 70) == 35
  expect playhead == Playhead {}
}

test "if its chord is removed from the end, the playhead goes back to the start" {
  var playhead = Playhead { index: 2, into_chord: 999 }
  expect playhead.advance(majors([0, 5]), 60) and playhead == Playhead {}
}
