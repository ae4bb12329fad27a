// Paints the whole score as a sheet of music, with a line for each time through the progression.
import browser
import ../music/chord { Chord }
import ../music/spelling { chord_name }
import ../score/braid { Line }
import ./color { deep_water, foam }
import ./threads { Staff, paint_stitch }

const margin = 90.0
const title_height = 120.0
const line_width = 2000.0
const line_height = 250.0
const names_height = 60.0

pub fn paint_sheet(canvas: HTMLCanvasElement, lines: [Line]) {
  canvas.width = line_width + 2.0 * margin
  canvas.height = 2.0 * margin + title_height + F64(lines.size) * (names_height + line_height)
  pen = canvas.get_context("2d") else panic("a new canvas has a 2D context")
  pen.fill_style = deep_water.css()
  pen.fill_rect(0, 0, canvas.width, canvas.height)
  pen.translate(margin, margin)
  pen.fill_style = foam.css()
  pen.font = "italic 64px Palatino, Georgia, serif"
  pen.fill_text("A Chord of Snappers", 0, 50)
  pen.translate(0, title_height)
  for line in lines {
    pen.translate(0, names_height)
    paint_line(pen, line)
    pen.translate(0, line_height)
  }
}

fn paint_line(pen: CanvasRenderingContext2D, line: Line) {
  staff = Staff { width: line_width, height: line_height, chord_count: line.chord_count }
  pen.font = "30px Palatino, Georgia, serif"
  for i, stitch in line.chord_changes() {
    // A line may begin too late in a chord for its name to fit, so that goes at the chord's start.
    position = if i == 0 { stitch.position.floor() } else { stitch.position }
    paint_bar_line(pen, staff, position, stitch.chord)
  }

  for i in 1..line.stitches.size {
    paint_stitch(pen, staff, line.stitches[i - 1], line.stitches[i])
  }
}

// A name is painted on a patch of water, which covers that of a chord that was only just begun.
fn paint_bar_line(pen: CanvasRenderingContext2D, staff: Staff, position: F64, chord: Chord) {
  x = staff.x_of(position)
  pen.fill_style = deep_water.css()
  pen.fill_rect(x, -36, 200, 46)
  pen.fill_style = foam.css(opacity: 0.15)
  pen.fill_rect(x, -30, 2, staff.height + 30.0)
  pen.fill_style = foam.css(opacity: 0.8)
  pen.fill_text(chord_name(chord), x + 14.0, -4)
}
