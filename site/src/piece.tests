import ./music/chord { Chord }
import ./sea/vector { Vector }

fn circle(radius: F64) -> Route { Route.oval(Vector { x: 600.0, y: 330.0 }, radius, radius) }

fn empty_piece() -> Piece {
  Piece {
    divers: [],
    progression: Progression.of([Chord { root: 0, quality: :major }], 4),
    tempo: 60,
  }
}

test "there are five divers at most, and a new one takes the lowest free number" {
  var piece = empty_piece()
  for _ in 0..7 { piece.add_diver(circle(100.0)) }
  expect piece.divers.map(diver => diver.number) == [1, 2, 3, 4, 5]
  piece.remove_diver(4)
  piece.remove_diver(2)
  piece.add_diver(circle(100.0))
  expect piece.divers.map(diver => diver.number) == [1, 3, 5, 2]
}

test "a longer route gets a longer lap" {
  var piece = empty_piece()
  for radius in [50.0, 200.0, 280.0] { piece.add_diver(circle(radius)) }
  expect piece.divers.map(diver => diver.lap_beats) == [8, 12, 16]
}

test "a change to a diver that has gone doesn't bring it back" {
  var piece = empty_piece()
  piece.replace_diver(Diver { number: 1, route: circle(50.0), lap_beats: 8 })
  expect piece == empty_piece()
}
