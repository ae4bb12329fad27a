// Paints the braid's threads.
import browser
import ../groups/partition { FishId, school_size }
import ../score/braid { Braid, Line, Stitch, ply_count, ply_of }
import ./color { deep_water, seat_color }
import ./surface { Surface }

// How much of the line before is left showing, and how far ahead of the new one it's wiped away.
const faded_opacity = 0.3
const wiped_pixels = 18.0

// The size of a line in pixels, and how many chords it has room for.
pub data Staff { width: F64, height: F64, chord_count: Size }

pub fn Staff.x_of(self, position: F64) -> F64 { @width * position / F64(@chord_count) }

pub fn paint_stitch(pen: CanvasRenderingContext2D, staff: Staff, from: Stitch, to: Stitch) {
  pen.line_width = staff.height / 170.0
  pen.line_cap = :round
  (left, right) = (staff.x_of(from.position()), staff.x_of(to.position()))
  for ply in List.filled_by(ply_count, ply => ply).sorted_by(ply => to.nearness_of(ply)) {
    for seat, fish_in_seat in fish_by_seat(to, ply) {
      pen.stroke_style =
        seat_color(seat).toward(deep_water, 0.62 * (1.0 - to.nearness_of(ply))).css()
      pen.begin_path()
      for fish in fish_in_seat {
        pen.move_to(left, staff.height * (1.0 - from.heights[fish]))
        pen.line_to(right, staff.height * (1.0 - to.heights[fish]))
      }

      pen.stroke()
    }
  }
}

fn fish_by_seat(stitch: Stitch, ply: Int) -> Map<Int, List<FishId>> {
  var found = Map<Int, List<FishId>>()
  for fish in 0..school_size {
    if ply_of(fish) == ply { found.get_or_insert(stitch.seats[fish], []).push(fish) }
  }

  found
}

// Writes the current line over the one before, like a heart monitor. There are far too many threads
// to paint at every frame, so it remembers what's on the canvas and only adds to that.
pub type BraidPainter { staff: Staff? = none, columns: Int = 0, line: Int = 0, painted: Size = 0 }

pub fn BraidPainter.new() -> BraidPainter { BraidPainter {} }

pub fn BraidPainter.paint(edit self, surface: Surface, braid: Braid, chord_count: Size) {
  staff = Staff { width: surface.width, height: surface.height, chord_count }
  columns = surface.pen.canvas.width
  if @staff != staff or @columns != columns {
    surface.clear()
    self = BraidPainter { staff, columns }
  }

  if @line != braid.current.number {
    if braid.finished.last() is some(before) { @catch_up(surface.pen, staff, before) }
    fade(surface)
  }

  @catch_up(surface.pen, staff, braid.current)
}

fn BraidPainter.catch_up(edit self, pen: CanvasRenderingContext2D, staff: Staff, line: Line) {
  stitches = line.stitches
  first = if @line == line.number { max(@painted, 1) } else { 1 }
  for i in first..stitches.size {
    // This leaves the round ends of the stitch before, so that there's no seam.
    left = if i == 1 {
      staff.x_of(F64(stitches[0].place_in_row()))
    } else {
      staff.x_of(stitches[i - 1].position()) + 1.0
    }

    pen.clear_rect(left, 0, staff.x_of(stitches[i].position()) + wiped_pixels - left, staff.height)
    paint_stitch(pen, staff, stitches[i - 1], stitches[i])
  }

  @line = line.number
  @painted = stitches.size
}

fn fade(surface: Surface) {
  surface.pen.global_composite_operation = :destination_in
  surface.pen.fill_style = deep_water.css(opacity: faded_opacity)
  surface.pen.fill_rect(0, 0, surface.width, surface.height)
  surface.pen.global_composite_operation = :source_over
}
