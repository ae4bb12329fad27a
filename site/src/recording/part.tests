import ../sea/vector { Vector }

fn voice(size: Size, note: Note, x: F64 = 600.0, seat: Seat = 1) -> Tone {
  Tone { group: size, size, seat, note, center: Vector { x } }
}

// The part of seat 1, when each list of tones lasts for 10 pulses.
fn part_of(moments: [List<Tone>]) -> Part {
  var part = Part(1)
  for i, tones in moments { part.hear(Span { from: 10 * i, until: 10 * i + 10 }, tones) }
  part
}

fn values(part: Part, controller: Controller) -> List<(Int, Int)> {
  part.settings.filter(it => it.controller == controller).map(it => (it.at, Int(it.value)))
}

test "a note lasts while its seat keeps the pitch, whichever voice is there" {
  part = part_of([
    [voice(9, 60)],
    [voice(30, 60)],
    [voice(30, 62)],
    [voice(30, 62, seat: 2)],
    [voice(30, 62)],
  ])

  expect part.notes.map(it => (it.pitch, it.from, it.until))
    == [(60, 0, 20), (62, 20, 30), (62, 40, 50)]
  expect values(part, :pan) == [(0, 64), (20, 64), (40, 64)]
}

test "expression is the fourth root of the share of the school, and pan runs from 1 to 127" {
  part = part_of([
    [voice(144, 60, x: 0.0)],
    [voice(9, 60, x: 100.0)],
    [voice(9, 60, x: 600.0)],
    [voice(1, 60, x: 760.0)],
    [voice(82, 60, x: 1200.0)],
  ])

  expect values(part, :expression) == [(0, 127), (10, 64), (30, 37), (40, 110)]
  expect values(part, :pan) == [(0, 1), (20, 64), (30, 85), (40, 127)]
}

test "two voices in a seat make one note, and the larger sets both controllers, or else the first" {
  (small, large) = (voice(5, 57, x: 0.0), voice(61, 57, x: 1200.0))
  part = part_of([[large], [small, large], [large, small], [small], [voice(61, 57), large]])
  expect part.notes == [SungNote { pitch: 57, from: 0, until: 50 }]
  expect values(part, :expression) == [(0, 102), (30, 55), (40, 102)]
  expect values(part, :pan) == [(0, 127), (30, 1), (40, 64)]
}
