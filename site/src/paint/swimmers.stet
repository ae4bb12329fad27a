// The shapes of a snapper and a diver. Each is drawn round the origin, facing right.
import browser
import math { tau }
import ./color { Color, deep_water, foam }

// It's made into text once, and not for every fish at every frame.
const eye_color = deep_water.css()

// `sway` is where the tail is in its stroke, from -1 to 1.
pub fn paint_snapper(pen: CanvasRenderingContext2D, color: Color, sway: F64) {
  tail = sway * 2.2
  pen.fill_style = color.css()
  pen.begin_path()
  pen.move_to(10, 0.6)
  pen.quadratic_curve_to(7, -3.8, 2.5, -3.9)
  pen.line_to(-1, -5.6)
  pen.quadratic_curve_to(-3, -2.6, -7, tail * 0.5 - 0.9)
  pen.line_to(-12.5, tail - 4.0)
  pen.line_to(-10.4, tail * 0.85)
  pen.line_to(-12.5, tail + 4.0)
  pen.line_to(-7, tail * 0.5 + 0.9)
  pen.bezier_curve_to(-2, 3.8, 6, 4.6, 10, 0.6)
  pen.fill()

  pen.fill_style = "rgb(255 255 255 / 0.3)"
  pen.begin_path()
  pen.move_to(9, 1)
  pen.bezier_curve_to(5, 4.2, -1, 3.4, -5, 1.2)
  pen.fill()

  pen.fill_style = eye_color
  pen.fill_rect(6, -1.3, 1.3, 1.3)
}

// `kick` is where the legs are in their stroke, from -1 to 1.
pub fn paint_diver(pen: CanvasRenderingContext2D, kick: F64) {
  paint_torch_beam(pen)
  pen.line_cap = :round
  pen.line_join = :round
  paint_leg(pen, -kick, "#9db9c2")
  paint_limb(pen, [(-4.0, -7.0), (9.0, -7.0)], 6.0, "#3d9db3")
  paint_limb(pen, [(-8.0, 0.0), (10.0, -0.5)], 9.0, foam.css())
  paint_leg(pen, kick, foam.css())
  paint_limb(pen, [(10.0, 1.0), (17.0, 7.5), (27.0, 6.0)], 3.4, foam.css())
  pen.fill_style = foam.css()
  pen.begin_path()
  pen.arc(20, -2.5, 4.8, 0, tau)
  pen.fill()
  paint_limb(pen, [(21.5, -2.5), (24.0, -2.0)], 3.4, deep_water.css())
}

fn paint_leg(pen: CanvasRenderingContext2D, kick: F64, color: Str) {
  ankle = kick * 6.0 - 1.0
  paint_limb(pen, [(-8.0, 0.0), (-19.0, kick * 3.0 + 2.0), (-30.0, ankle)], 4.8, color)
  pen.fill_style = "#3d9db3"
  pen.begin_path()
  pen.move_to(-28, ankle - 2.0)
  pen.line_to(-45, ankle + kick * 3.0 - 4.0)
  pen.line_to(-44, ankle + kick * 3.0 + 4.0)
  pen.line_to(-28, ankle + 2.0)
  pen.fill()
}

fn paint_limb(pen: CanvasRenderingContext2D, joints: [(F64, F64)], width: F64, color: Str) {
  pen.stroke_style = color
  pen.line_width = width
  pen.begin_path()
  for (x, y) in joints { pen.line_to(x, y) }
  pen.stroke()
}

fn paint_torch_beam(pen: CanvasRenderingContext2D) {
  beam = pen.create_radial_gradient(27, 6, 0, 27, 6, 110)
  beam.add_color_stop(0, "rgb(255 250 220 / 0.4)")
  beam.add_color_stop(1, "rgb(255 250 220 / 0)")
  pen.fill_style = beam
  pen.begin_path()
  pen.move_to(27, 6)
  pen.arc(27, 6, 110, -0.3, 0.3)
  pen.fill()
}
