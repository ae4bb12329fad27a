fn stroke(points: [(Int, Int)]) -> List<Vector> {
  points.map(((x, y)) => Vector { x: F64(x), y: F64(y) })
}

fn drawn(points: [(Int, Int)]) -> Route {
  Route.from_stroke(stroke(points)) else panic("that stroke is large enough")
}

fn is_at(position: Vector, x: F64, y: F64) -> Bool { position.distance_to(Vector { x, y }) < 0.01 }

// Three sides of a square, which leaves the left one open.
const open_square: List<(Int, Int)> = [(100, 100), (300, 100), (300, 300), (100, 300)]

test "a stroke that's left open is closed, and swum at an even speed" {
  route = drawn(open_square)
  expect route.length() == 800.0

  // The first knot is half of an arc into the lap.
  for (knot, x, y) in [(5.0, 200.0, 100.0), (12.0, 300.0, 140.0), (35.0, 100.0, 200.0)] {
    expect is_at(route.position_at((knot + 0.5) / 40.0), x, y)
  }
}

test "a click or a slip isn't a route" {
  expect Route.from_stroke([]) is none
  expect Route.from_stroke(stroke([(50, 50)])) is none
  expect Route.from_stroke(stroke([(50, 50), (70, 60), (50, 70), (30, 50)])) is none
  expect Route.from_stroke(stroke([(0, 50), (-900, 50)])) is none
}

test "a route stops at the edge of the sea, and keeps its shape" {
  moved = drawn(open_square).moved_by(Vector { x: -500.0, y: 5000.0 })
  expect moved == drawn([(0, 460), (200, 460), (200, 660), (0, 660)])
}

test "any stroke gives a route with no jumps, all in the sea" (points: List<(i16, i16)>) {
  route = Route.from_stroke(stroke(points.map(((x, y)) => (Int(x), Int(y))))) else return
  longest = max(route.length(), 1.0)
  for step in -100..100 {
    here = route.position_at(F64(step) / 100.0)
    expect here.kept_in_sea().distance_to(here) < 0.01
    expect here.distance_to(route.position_at(F64(step) / 100.0 + 0.0001)) < longest / 100.0
    expect here.distance_to(route.position_at(F64(step) / 100.0 + 3.0)) < 0.01
  }
}

test "a route can be moved by any amount" (route: Route, x: i16, y: i16) {
  expect route.moved_by(Vector { x: F64(x), y: F64(y) }).length() == route.length()
}
