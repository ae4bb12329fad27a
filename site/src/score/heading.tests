import ../music/progression { Entry, EntryId }
import ./braid { Stitch }
import ./helpers { playhead_at }

// Each is a position, an entry's id and a chord's root. The last only ends the line.
fn line_of(chord_count: Size, stitches: [(F64, EntryId, chord.PitchClass)]) -> Line {
  Line {
    number: 1,
    chord_count,
    stitches: stitches.map(((position, id, root)) => Stitch {
      playhead: playhead_at(position),
      entry: Entry { id, chord: Chord { root, quality: :major } },
      twist: 0.0,
      heights: [],
      seats: [],
    }),
  }
}

// The root and the left edge of each name, where they're 100 wide on a line of 1000.
fn set_out(line: Line) -> List<(Int, Int)> {
  Heading.over(line, 1000, _ => 100).names.map(name => (Int(name.chord.root), name.left))
}

test "a line with nothing sung has no names" { expect set_out(line_of(1, [])).is_empty() }

test "a name is where its chord began, or as near as its neighbors and the ends allow" {
  expect set_out(line_of(2, [(0.9, 0, 0), (1.0, 1, 1), (1.4, 1, 2)]))
    == [(0, 0), (1, 500), (2, 700)]
  expect set_out(line_of(2, [(0.0, 0, 0), (0.02, 0, 1), (0.98, 0, 2), (1.0, 1, 3), (1.98, 1, 4)]))
    == [(0, 0), (1, 100), (2, 400), (3, 500), (4, 900)]
}

test "a chord that's rewritten again and again loses its briefest names, if they don't fit" {
  rewrites: List<(F64, EntryId, chord.PitchClass)> = [
    (0.0, 0, 0), (0.1, 0, 1), (0.5, 0, 2), (0.55, 0, 3), (0.75, 0, 4), (0.99, 0, 4),
  ]
  expect set_out(line_of(3, rewrites)).map(it => it.0) == [0, 1, 2, 3, 4]
  expect set_out(line_of(3, rewrites + [(1.0, 1, 5)])).map(it => it.0) == [1, 3, 4, 5]
  expect set_out(line_of(8, rewrites + [(1.0, 1, 5)])).map(it => it.0) == [1, 4, 5]
}

test "names that just fill their chord's share of the line fit, and with a pixel less they don't" {
  line = line_of(3, [(0.0, 0, 0), (0.4, 0, 1), (0.5, 0, 2), (1.0, 1, 3)])
  expect [900, 899].map(width => Heading.over(line, width, _ => 100).names.size) == [4, 3]
}

test "chords that took over from one that was removed are all named" {
  line = line_of(8, [(0.0, 0, 0), (0.1, 1, 1), (0.2, 0, 2), (0.3, 1, 3), (0.4, 0, 4), (1.0, 2, 5)])
  expect set_out(line) == List.filled_by(6, i => (i, 100 * i))
}

test "a heading is widened for names that can't be left out" {
  line = line_of(8, List.filled_by(16, i => (F64(i) / 2.0, i / 2, i % 2)))
  heading = Heading.over(line, 1000, _ => 100)
  expect heading.names.size == 16 and heading.width == 1600
}
