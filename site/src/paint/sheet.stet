// Paints the whole score as a sheet of music, with a line for each time through the progression.
import browser
import ../music/chord { Chord }
import ../music/spelling { chord_name }
import ../score/braid { Line }
import ../score/heading { Heading }
import ./color { deep_water, foam }
import ./threads { Staff, paint_stitch }

const margin = 90.0
const title_height = 120.0
const line_width = 2000.0
const line_height = 250.0
const names_height = 60.0
const name_margin = 14.0

pub fn paint_sheet(canvas: HTMLCanvasElement, lines: [Line]) {
  canvas.width = line_width + 2.0 * margin
  canvas.height = 2.0 * margin + title_height + F64(lines.size) * (names_height + line_height)
  pen = canvas.get_context("2d") else panic("a new canvas has a 2D context")
  pen.fill_style = deep_water.css()
  pen.fill_rect(0, 0, canvas.width, canvas.height)
  pen.translate(margin, margin)
  pen.fill_style = foam.css()
  pen.font = "italic 64px Palatino, Georgia, serif"
  pen.fill_text("A Chord of Snappers", 0, 50)
  pen.translate(0, title_height)
  for line in lines {
    pen.translate(0, names_height)
    paint_line(pen, line)
    pen.translate(0, line_height)
  }
}

fn paint_line(pen: CanvasRenderingContext2D, line: Line) {
  staff = Staff { width: line_width, height: line_height, chord_count: line.chord_count }
  paint_heading(pen, staff, line)
  for i in 1..line.stitches.size {
    paint_stitch(pen, staff, line.stitches[i - 1], line.stitches[i])
  }
}

fn paint_heading(pen: CanvasRenderingContext2D, staff: Staff, line: Line) {
  pen.font = name_font(1.0)
  heading = Heading.over(line, staff.width.to_int_clamped(), chord => room_for(pen, chord))
  scale = staff.width / F64(heading.width)
  pen.font = name_font(scale)
  pen.fill_style = foam.css(opacity: 0.8)
  for name in heading.names {
    left = scale * F64(name.left)
    paint_bar_line(pen, staff, left, staff.x_of(name.position))
    pen.fill_text(chord_name(name.chord), left + scale * name_margin, -4)
  }
}

fn name_font(scale: F64) -> Text { "{30.0 * scale}px Palatino, Georgia, serif" }

fn room_for(pen: CanvasRenderingContext2D, chord: Chord) -> Size {
  (pen.measure_text(chord_name(chord)).width + 2.0 * name_margin).ceil().to_int_clamped()
}

// It starts beside the name, which may have had to move, and leads to where the chord began.
fn paint_bar_line(pen: CanvasRenderingContext2D, staff: Staff, name_left: F64, x: F64) {
  pen.stroke_style = foam.css(opacity: 0.15)
  pen.line_width = 2.0
  pen.line_cap = :butt
  pen.begin_path()
  pen.move_to(name_left + 1.0, -30)
  pen.line_to(name_left + 1.0, 4)
  pen.line_to(x + 1.0, 20)
  pen.line_to(x + 1.0, staff.height)
  pen.stroke()
}
