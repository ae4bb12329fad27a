import ./helpers { playhead_at }

const c_major = Chord { root: 0, quality: :major }

// The first so many fish sing the third, and the rest sing the root.
fn split_off(count: Size) -> List<Voice> {
  List.filled_by(school_size, fish => {
    if fish < count {
      Voice { group: 1, size: count, seat: 1 }
    } else {
      Voice { group: 0, size: school_size - count, seat: 0 }
    }
  })
}

fn add_stitches(
  edit braid: Braid,
  voices: [Voice],
  stitches: Int,
  chord: Chord = c_major,
) -> Stitch {
  for i in 0..stitches {
    braid.add_stitch(Playhead { index: i }, stitches, Entry { id: 0, chord }, voices)
  }

  braid.current.stitches.last() else panic("a stitch was added")
}

fn mean(heights: [F64]) -> F64 { heights.sum() / F64(heights.size) }
fn spread(heights: [F64]) -> F64 { (heights.max() else 0.0) - (heights.min() else 0.0) }

test "threads peel away to their own note, and come back at a reunion" {
  var braid = Braid()
  expect mean(add_stitches(edit braid, split_off(0), 1).heights).is_near(0.235, 0.001)
  leaving = add_stitches(edit braid, split_off(36), 3)
  expect 0.3 < mean(leaving.heights[..36]) < 0.6
  apart = add_stitches(edit braid, split_off(36), 30)
  expect mean(apart.heights[..36]).is_near(0.635, 0.005)
  expect mean(apart.heights[36..]).is_near(0.235, 0.005)
  expect spread(apart.heights[..36]) < 0.7 * spread(apart.heights[36..])
  expect apart.seats == List.filled(36, 1) + List.filled(108, 0)
  expect mean(add_stitches(edit braid, split_off(0), 30).heights[..36]).is_near(0.235, 0.005)
}

test "the plait stays inside its line" (chord: Chord) {
  var braid = Braid()
  _ = add_stitches(edit braid, split_off(each(0, 72)), 12, chord: chord)
  for stitch in braid.current.stitches { expect stitch.heights.all(height => 0.0 < height < 1.0) }
}

test "a higher note is always higher on the line" {
  for note in 43..90 { expect 0.0 < height_of(note) < height_of(note + 1) < 1.0 }
}

test "a new line begins just when the chords begin again, or the playhead jumps" {
  (position, restarts, line_count) =
    each((1.5, 0, 1), (1.51, 0, 1), (1.51, 1, 2), (0.51, 0, 2), (2.51, 0, 2))

  var braid = Braid()
  progression = Progression.of(List.filled(4, c_major), 4)
  for playhead in [playhead_at(1.5), Playhead { ..playhead_at(position), restarts }] {
    braid.weave(playhead, progression, Choir(), [0; school_size])
  }

  expect braid.lines().size == line_count and not braid.current.stitches.is_empty()
}

test "the last eight lines are kept" {
  var braid = Braid()
  for _ in 0..10 { braid.start_line() }
  expect braid.finished.map(line => line.number) == [4, 5, 6, 7, 8, 9, 10]
  expect braid.current.number == 11
}

test "a line names each chord as it was sung, even one that's repeated or rewritten" {
  var braid = Braid()
  a_minor = Chord { root: 9, quality: :minor }
  for (position, chord) in [
    (0.0, c_major),
    (0.5, c_major),
    (1.0, c_major),
    (1.5, a_minor),
    (1.7, a_minor),
  ] {
    braid.add_stitch(playhead_at(position), 2, Entry { id: 0, chord }, split_off(0))
  }

  changes = braid.current.chord_changes().map(stitch => (stitch.position(), stitch.entry.chord))
  expect changes == [(0.0, c_major), (1.0, c_major), (1.5, a_minor)]
}
