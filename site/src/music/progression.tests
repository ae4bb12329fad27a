fn majors(roots: [chord.PitchClass], chord_beats: ChordBeats = 4) -> Progression {
  Progression.of(roots.map(root => Chord { root, quality: :major }), chord_beats)
}

// Returns how many times the progression began again.
fn play(edit playhead: Playhead, progression: Progression, steps: Int, tempo: Tempo = 60) -> Int {
  before = playhead.restarts
  for _ in 0..steps { playhead.advance(progression, tempo) }
  playhead.restarts - before
}

test "each chord lasts its beats, and the first follows the last" {
  beats: ChordBeats = each(4, 8, 16)
  progression = majors([0, 5, 7], chord_beats: beats)
  var playhead = Playhead {}
  expect play(edit playhead, progression, beats * 30 - 1) == 0 and playhead.index == 0
  expect play(edit playhead, progression, 1) == 0 and playhead.position() == 1.0
  expect play(edit playhead, progression, beats * 60 + 45) == 1 and playhead.index == 0
  expect playhead.beats_into_chord(progression) == 1.5
}

test "a tempo that doesn't divide the beat doesn't drift" {
  var playhead = Playhead {}
  expect play(edit playhead, majors([0, 5]), 4 * 60 * 30, tempo: 70) == 35
  expect playhead == Playhead { restarts: 35 }
}

test "if its chord is removed from the end, the playhead goes back to the start" {
  var playhead = Playhead { index: 2, into_chord: 999 }
  playhead.follow(majors([0, 5, 7]), majors([0, 5]))
  expect playhead == Playhead { restarts: 1 }
}

// Where each of the first chords has got to, once they've been replaced by the second.
fn places_after(before: [chord.PitchClass], after: [chord.PitchClass]) -> List<Int?> {
  var progression = majors(before)
  progression.set_chords(majors(after).chords())
  expect progression.chords() == majors(after).chords()
  majors(before).entries.map(entry => progression.entries.find(entry).map(at => Int(at)))
}

test "chords that are set all at once are followed to their new places" {
  expect places_after([0, 2, 4, 5], [5, 7, 2, 0]) == [3, 2, none, 0]
  expect places_after([0, 1, 2, 3, 4, 5, 6, 7], [7, 8, 9, 10, 11, 8, 8, 0])
    == [7, none, none, none, none, none, none, 0]
}

test "the repeats of a chord are told apart by their neighbors" {
  expect places_after([0, 7, 0, 5], [7, 0, 5, 2]) == [none, 0, 1, 2]
  expect places_after([7, 0, 5], [0, 7, 0, 5]) == [1, 2, 3]
  expect places_after([0, 9, 0, 7], [0, 9, 5, 7]) == [0, 1, none, 3]
}

test "rewriting or removing one chord leaves the others where the picker would" {
  size = each(2..=most_chords)
  for pattern in 0..1 << size {
    roots: List<chord.PitchClass> = List.filled_by(size, at => (pattern >> at) % 2)
    for at in 0..size {
      var rewritten = copy roots, shortened = copy roots
      rewritten[at] = 1 - roots[at]
      expect places_after(roots, rewritten)
        == List.filled_by(size, i => if i == at { none } else { some(i) })

      // Nobody could say which of two like neighbors was removed.
      _ = shortened.remove(at)
      if roots[max(at - 1, 0)..min(at + 2, size)].count(root => root == roots[at]) > 1 { continue }
      expect places_after(roots, shortened)
        == List.filled_by(size, i => if i == at { none } else { some(i - Int(i > at)) })
    }
  }
}
