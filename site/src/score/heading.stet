// Sets out the chords' names over a line of the saved score. Lengths are in pixels.
import ../music/chord { Chord }
import ./braid { Line }

// `position` is where on the line its chord began.
pub data Name { chord: Chord, position: F64, left: Int, width: Size }

// If the names need more room than the line has, `width` is greater than the line's, and the whole
// heading has to be shrunk to fit.
pub type Heading { pub readonly names: List<Name>, pub readonly width: Int }
  // The names are in order, and are clear of each other and of both ends.
  claim every name in @names { 0 <= name.left and name.left + name.width <= @width }
  claim every i in 1..@names.size { @names[i - 1].left + @names[i - 1].width <= @names[i].left }

pub fn Heading.over(line: Line, line_width: Size, width_of: fn(Chord) -> Size) -> Heading {
  named = stretches_to_name(stretches_of(line, width_of), line.chord_count, line_width)
  Heading.of(named, line.chord_count, line_width)
}

// A stretch of a line in which one chord was sung. Those that are rewritings of one another have
// the same `run`.
data Stretch {
  chord: Chord,
  place_in_row: Size,
  position: F64,
  length: F64,
  run: Size,
  name_width: Size,
}

fn stretches_of(line: Line, width_of: fn(Chord) -> Size) -> List<Stretch> {
  last = line.stitches.last() else return []
  changes = line.chord_changes()
  var stretches = List<Stretch>(), run: Size = 0
  for i, stitch in changes {
    (first, place_in_row) = (changes[run], stitch.place_in_row())
    if stitch.entry.id != first.entry.id or place_in_row != first.place_in_row() { run = i }
    stretches.push(Stretch {
      chord: stitch.entry.chord,
      place_in_row,
      // A line may begin late in a chord, but the first name is at that chord's start all the same.
      position: if i == 0 { F64(place_in_row) } else { stitch.position() },
      length: (changes.get(i + 1) else last).position() - stitch.position(),
      run,
      name_width: width_of(stitch.entry.chord),
    })
  }

  stretches
}

// A chord that was rewritten more than once loses its briefest names, until two are left or they
// fit before the next chord.
fn stretches_to_name(stretches: [Stretch], chord_count: Size, line_width: Size) -> List<Stretch> {
  var kept = stretches.list()
  for stretch in stretches.sorted_by(it => it.length) {
    has_names_to_spare = kept.count(it => it.run == stretch.run) > 2
    if has_names_to_spare and not names_fit(kept, stretch.place_in_row, chord_count, line_width) {
      kept.retain(it => it != stretch)
    }
  }

  kept
}

// The names at one place in the row have that chord's share of the line. If nothing was sung after
// them, they have all the rest of it.
fn names_fit(
  stretches: [Stretch],
  place_in_row: Size,
  chord_count: Size,
  line_width: Size,
) -> Bool {
  needed = stretches.filter(it => it.place_in_row == place_in_row).sum(it => it.name_width)
  is_last = stretches.all(it => it.place_in_row <= place_in_row)
  shares = if is_last { chord_count - place_in_row } else { 1 }
  needed <= line_width * shares / chord_count
}

// Each name is where its chord began, unless it has to give way to those after it, or before it.
fn Heading.of(stretches: [Stretch], chord_count: Size, line_width: Size) -> Heading {
  claim result.names.map(name => name.chord) == stretches.map(stretch => stretch.chord)

  var still_needed = stretches.sum(stretch => stretch.name_width)
  width = max(line_width, still_needed)
  var names = List<Name>(), right = width
  for at in reverse 0..stretches.size {
    invariant still_needed == stretches[..at].sum(it => it.name_width)
      and still_needed <= right <= width
    invariant every name in names { right <= name.left and name.left + name.width <= width }

    stretch = stretches[at]
    still_needed -= stretch.name_width
    wanted = (F64(width) * stretch.position / F64(chord_count)).round().to_int_clamped()
    left = max(min(wanted, right - stretch.name_width), still_needed)
    names.insert(0, Name {
      chord: stretch.chord,
      position: stretch.position,
      left,
      width: stretch.name_width,
    })

    right = left
  }

  Heading { names, width }
}
