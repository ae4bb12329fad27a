// The closed route that a diver swims.
import json { Json }
import math { tau }
import ./vector { Vector, sea_height, sea_width }

const knot_count = 40

// A stroke that fits in a square this small was a click or a slip, and not a route.
const smallest_span = 40.0

type X = Int where 0 <= it <= sea_width
type Y = Int where 0 <= it <= sea_height

// The knots are evenly spaced, and the last is followed by the first, so a route has no ends. The
// diver swims a curve that rounds them off.
pub type Route { knots: [(X, Y); knot_count] }
pub Route is Json

// Joins the stroke's end to its start.
pub fn Route.from_stroke(stroke: [Vector]) -> Route? {
  points = stroke.map(point => point.kept_in_sea())
  start = try points.first()
  if points.all(point => point.distance_to(start) < smallest_span) { return none }
  Route.through(points)
}

// An oval that starts at the top and runs clockwise.
pub fn Route.oval(center: Vector, half_width: F64, half_height: F64) -> Route {
  Route.traced(turn => center + Vector { x: half_width * turn.sin(), y: -half_height * turn.cos() })
}

// The route of a curve that closes as its angle goes once round.
pub fn Route.traced(curve: fn(F64) -> Vector) -> Route {
  Route.through(List.filled_by(200, i => curve(tau * F64(i) / 200.0)))
}

fn Route.through(points: [Vector]) -> Route {
  spacing = perimeter(points) / F64(knot_count)
  var knots: [(X, Y); knot_count] = [rounded(points[0]); knot_count], placed = 1, swum = 0.0
  for i, from in points {
    to = points[(i + 1) % points.size]
    length = from.distance_to(to)
    while placed < knot_count and F64(placed) * spacing < swum + length {
      knots[placed] = rounded(from.toward(to, (F64(placed) * spacing - swum) / length))
      placed += 1
    }

    swum += length
  }

  Route { knots }
}

fn rounded(point: Vector) -> (X, Y) {
  (point.x.round().to_int_clamped(0, sea_width), point.y.round().to_int_clamped(0, sea_height))
}

fn perimeter(points: [Vector]) -> F64 {
  var total = 0.0
  for i, point in points { total += point.distance_to(points[(i + 1) % points.size]) }
  total
}

fn Route.knot(self, index: Int) -> Vector {
  (x, y) = @knots[index.floor_mod(knot_count)]
  Vector { x: F64(x), y: F64(y) }
}

pub fn Route.length(self) -> F64 { perimeter(List.filled_by(knot_count, i => @knot(i))) }

// One piece of the route, as a quadratic Bézier curve.
pub data Arc { from: Vector, control: Vector, to: Vector }

fn Route.arc(self, index: Int) -> Arc {
  control = @knot(index)
  Arc {
    from: control.toward(@knot(index - 1), 0.5),
    control,
    to: control.toward(@knot(index + 1), 0.5),
  }
}

pub fn Route.arcs(self) -> List<Arc> { List.filled_by(knot_count, i => @arc(i)) }

// Where a diver is after this many laps, which may be negative.
pub fn Route.position_at(self, laps: F64) -> Vector {
  along = laps * F64(knot_count)
  arc = @arc(along.floor().to_int_clamped())
  share = along - along.floor()
  arc.from.toward(arc.control, share).toward(arc.control.toward(arc.to, share), share)
}

// Slides the route as far as it can go without any of it leaving the sea.
pub fn Route.moved_by(self, offset: Vector) -> Route {
  var dx = offset.x.round().to_int_clamped(-sea_width, sea_width)
  var dy = offset.y.round().to_int_clamped(-sea_height, sea_height)
  for (x, y) in @knots {
    dx = dx.clamp(-x, sea_width - x)
    dy = dy.clamp(-y, sea_height - y)
  }

  var knots = @knots
  for i, (x, y) in @knots { knots[i] = (x + dx, y + dy) }
  Route { knots }
}
