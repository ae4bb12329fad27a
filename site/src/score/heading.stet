// Sets out the chords' names over a line of the saved score. Lengths are in pixels.
import ../music/chord { Chord }
import ./braid { Line }

// `position` is where on the line its chord began.
pub data Name { chord: Chord, position: F64, left: Int, width: Size }

// If the names need more room than the line has, `width` is greater than the line's, and the whole
// heading has to be shrunk to fit.
pub type Heading { pub readonly names: List<Name>, pub readonly width: Int }
  // The names are in order, and are clear of each other and of both ends.
  claim every name in @names { 0 <= name.left and name.left + name.width <= @width }
  claim every i in 1..@names.size { @names[i - 1].left + @names[i - 1].width <= @names[i].left }

pub fn Heading.over(line: Line, line_width: Size, width_of: fn(Chord) -> Size) -> Heading {
  spells = spells_that_fit(spells_of(line, width_of), line.chord_count, line_width)
  Heading.of(spells, line.chord_count, line_width)
}

// A stretch of a line in which one chord was sung. Those that are rewritings of one another have
// the same `run`.
data Spell { chord: Chord, position: F64, length: F64, run: Size, width: Size }

fn spells_of(line: Line, width_of: fn(Chord) -> Size) -> List<Spell> {
  last = line.stitches.last() else return []
  changes = line.chord_changes()
  var spells = List<Spell>(), run: Size = 0
  for i, stitch in changes {
    first = changes[run]
    if stitch.entry.id != first.entry.id or stitch.place_in_row() != first.place_in_row() {
      run = i
    }

    spells.push(Spell {
      chord: stitch.entry.chord,
      // A line may begin late in a chord, but the first name is at that chord's start all the same.
      position: if i == 0 { F64(stitch.place_in_row()) } else { stitch.position() },
      length: (changes.get(i + 1) else last).position() - stitch.position(),
      run,
      width: width_of(stitch.entry.chord),
    })
  }

  spells
}

// A chord that was rewritten more than once loses its briefest names, until two are left or they
// fit before the next chord.
fn spells_that_fit(spells: [Spell], chord_count: Size, line_width: Size) -> List<Spell> {
  var kept = spells.list()
  for spell in spells.sorted_by(it => it.length) {
    start = spell.position.floor()
    end = if spells.any(it => it.position >= start + 1.0) { start + 1.0 } else { F64(chord_count) }
    needed = kept.filter(it => it.position.floor() == start).sum(it => it.width)
    is_crowded = F64(needed * chord_count) > (end - start) * F64(line_width)
    if is_crowded and kept.count(it => it.run == spell.run) > 2 { kept.retain(it => it != spell) }
  }

  kept
}

// Each name is where its chord began, unless it has to give way to those after it, or before it.
fn Heading.of(spells: [Spell], chord_count: Size, line_width: Size) -> Heading {
  claim result.names.map(name => name.chord) == spells.map(spell => spell.chord)

  var still_needed = spells.sum(spell => spell.width)
  width = max(line_width, still_needed)
  var names = List<Name>(), right = width
  for at in reverse 0..spells.size {
    invariant still_needed == spells[..at].sum(it => it.width) and still_needed <= right <= width
    invariant every name in names { right <= name.left and name.left + name.width <= width }

    spell = spells[at]
    still_needed -= spell.width
    wanted = (F64(width) * spell.position / F64(chord_count)).round().to_int_clamped()
    left = max(min(wanted, right - spell.width), still_needed)
    names.insert(0, Name { chord: spell.chord, position: spell.position, left, width: spell.width })
    right = left
  }

  Heading { names, width }
}
