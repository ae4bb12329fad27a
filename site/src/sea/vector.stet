// A position or a velocity in the sea, with y pointing down.
pub data Vector { x: F64 = 0.0, y: F64 = 0.0 }
pub Vector is vector

// The sea has its own units, and is stretched to fit whatever room the page has for it.
pub const sea_width = 1200
pub const sea_height = 660

pub fn Vector.at_angle(radians: F64) -> Vector { Vector { x: radians.cos(), y: radians.sin() } }

pub fn Vector.length(self) -> F64 { (@x * @x + @y * @y).sqrt() }
pub fn Vector.angle(self) -> F64 { @y.atan2(@x) }
pub fn Vector.distance_to(self, other: Vector) -> F64 { (other - self).length() }
pub fn Vector.dot(self, other: Vector) -> F64 { @x * other.x + @y * other.y }
pub fn Vector.toward(self, other: Vector, share: F64) -> Vector { self + (other - self) * share }

// Zero has no direction, so it stays zero.
pub fn Vector.with_length(self, length: F64) -> Vector {
  current = @length()
  if current < 1e-9 { Vector {} } else { self * (length / current) }
}

pub fn Vector.kept_in_sea(self) -> Vector {
  Vector { x: @x.clamp(0.0, F64(sea_width)), y: @y.clamp(0.0, F64(sea_height)) }
}

pub fn center_of(points: [Vector]) -> Vector {
  require not points.is_empty()

  var total = Vector {}
  for point in points { total += point }
  total / F64(points.size)
}
