// A canvas that's kept as sharp as the screen, and is drawn on in CSS pixels.
import browser
import ../sea/vector { Vector, sea_height, sea_width }

pub data Surface { pen: CanvasRenderingContext2D, width: F64, height: F64 }

// Resizing wipes a canvas, so this only does it when it has to.
pub fn Surface.fitted_to(canvas: HTMLCanvasElement) -> Surface? {
  pen = try canvas.get_context("2d")
  (width, height) = (F64(canvas.client_width), F64(canvas.client_height))
  if width == 0.0 or height == 0.0 { return none }
  density = min(window.device_pixel_ratio, 2.0)
  columns = (width * density).round().to_int_clamped()
  rows = (height * density).round().to_int_clamped()
  if canvas.width != columns or canvas.height != rows {
    canvas.width = columns
    canvas.height = rows
  }

  pen.set_transform(density, 0, 0, density, 0, 0)
  Surface { pen, width, height }
}

pub fn Surface.clear(self) { @pen.clear_rect(0, 0, @width, @height) }

// Turns a place or a velocity in the sea into pixels.
pub fn Surface.project(self, point: Vector) -> Vector {
  Vector { x: point.x * @width / F64(sea_width), y: point.y * @height / F64(sea_height) }
}

// The sea is stretched to fit, but what swims in it keeps its shape, at this many pixels to a unit.
pub fn Surface.zoom(self) -> F64 { (@width * @height / F64(sea_width * sea_height)).sqrt() }

// Draws a swimmer that faces along the x axis. One that's heading left is flipped, so that it isn't
// upside down.
pub fn Surface.as_swimmer(self, position: Vector, velocity: Vector, size: F64, draw: fn()) {
  at = @project(position)
  scale = size * @zoom()
  @pen.save()
  @pen.translate(at.x, at.y)
  @pen.rotate(@project(velocity).angle())
  @pen.scale(scale, if velocity.x < 0.0 { -scale } else { scale })
  draw()
  @pen.restore()
}
