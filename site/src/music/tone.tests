fn tone(size: Size, x: F64, y: F64) -> Tone {
  Tone { group: 0, size, seat: 0, note: 48, center: Vector { x, y } }
}

test "a quarter of the fish are half as loud" {
  expect [144, 36, 9].map(size => tone(size, 0.0, 0.0).loudness()) == [1.0, 0.5, 0.25]
}

test "a group is heard from where it is" {
  expect [0.0, 300.0, 600.0, 900.0, 1200.0].map(x => tone(1, x, 0.0).pan())
    == [-1.0, -0.625, 0.0, 0.625, 1.0]
  expect [0.0, 165.0, 660.0].map(y => tone(1, 0.0, y).brightness()) == [1.0, 0.75, 0.0]
}
