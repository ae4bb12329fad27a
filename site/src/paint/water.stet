// Paints everything that moves in the sea.
import browser
import math { tau }
import ../groups/partition { school_size }
import ../music/time { beat }
import ../music/tone { Tone }
import ../performance { Performance, Split }
import ../piece { Diver, Piece }
import ../sea/school { step_seconds }
import ../sea/vector { Vector }
import ./color { Color, deep_water, foam, seat_color }
import ./surface { Surface }
import ./swimmers { paint_diver, paint_snapper }

// A moment of a performance, which may lie between two of its steps.
pub data Frame { performance: read Performance, piece: read Piece, tones: [Tone], step_share: F64 }

fn Frame.beats(self) -> F64 {
  (F64(@performance.now()) + @step_share * F64(@piece.tempo)) / F64(beat)
}

// The painter remembers each fish's color, so that it can fade from one to the next.
pub type WaterPainter { colors: List<Color> }

pub fn WaterPainter.new() -> WaterPainter {
  WaterPainter { colors: List.filled(school_size, seat_color(0)) }
}

pub fn WaterPainter.paint(edit self, surface: Surface, frame: Frame, seconds_passed: F64) {
  @fade_colors(frame.performance, seconds_passed)
  surface.clear()
  for tone in frame.tones { paint_glow(surface, tone, frame) }
  @paint_school(surface, frame)
  for split in frame.performance.splits() { paint_split(surface, split) }
  for diver in frame.piece.divers { paint_swimming_diver(surface, diver, frame) }
}

fn WaterPainter.fade_colors(edit self, performance: Performance, seconds: F64) {
  share = 1.0 - (-4.0 * seconds).exp()
  for id, edit color in @colors {
    color = color.toward(seat_color(performance.voice_of(id).seat), share)
  }
}

fn WaterPainter.paint_school(self, surface: Surface, frame: Frame) {
  for id, fish in frame.performance.school.fish {
    // Some fish are drawn larger and brighter, as if they were nearer, which gives the school
    // depth.
    nearness = F64(id * 7 % 12) / 11.0
    color = @colors[id].toward(deep_water, 0.42 * (1.0 - nearness))
    position = fish.position + fish.velocity * (frame.step_share * step_seconds)
    sway = (frame.beats() * tau * 2.0 + F64(id) * 2.1).sin()
    surface.as_swimmer(position, fish.velocity, 0.85 + 0.35 * nearness, () => {
      paint_snapper(surface.pen, color, sway)
    })
  }
}

// The water glows round each group, and swells a little with every beat.
fn paint_glow(surface: Surface, tone: Tone, frame: Frame) {
  swell = (frame.performance.playhead.beats_into_chord(frame.piece.progression) * tau).cos()
  radius = (50.0 + 170.0 * tone.loudness()) * (1.0 + 0.04 * swell) * surface.zoom()
  at = surface.project(tone.center)
  glow = surface.pen.create_radial_gradient(at.x, at.y, 0, at.x, at.y, radius)
  glow.add_color_stop(0, seat_color(tone.seat).css(opacity: 0.2 + 0.03 * swell))
  glow.add_color_stop(1, seat_color(tone.seat).css(opacity: 0.0))
  surface.pen.fill_style = glow
  surface.pen.fill_rect(at.x - radius, at.y - radius, 2.0 * radius, 2.0 * radius)
}

// A ring is drawn round a split during the beat that it has to last.
fn paint_split(surface: Surface, split: Split) {
  at = surface.project(split.center)
  reach = surface.project(Vector { x: 1.0, y: 1.0 } * (split.radius + 14.0))
  top = -tau / 4.0
  surface.pen.stroke_style = foam.css(opacity: 0.7 * split.progress)
  surface.pen.line_width = 1.5
  surface.pen.begin_path()
  surface.pen.ellipse(at.x, at.y, reach.x, reach.y, 0, top, top + tau * split.progress)
  surface.pen.stroke()
}

fn paint_swimming_diver(surface: Surface, diver: Diver, frame: Frame) {
  at = frame.performance.position_after(diver, frame.piece, frame.step_share)
  ahead = frame.performance.position_after(diver, frame.piece, frame.step_share + 4.0)
  behind = frame.performance.position_after(diver, frame.piece, frame.step_share - 4.0)
  kick = (frame.beats() * tau + F64(diver.number)).sin()
  surface.as_swimmer(at, ahead - behind, 1.1, () => paint_diver(surface.pen, kick))
}
