// Writes down what a take sings, with a part for each seat.
import ./part { Part }
import ./plan { Plan }
import ./take { Take }

// MIDI has sixteen channels, and one is for drums.
pub const most_parts = 15

pub type Transcript {
  pub readonly recorded: Take,
  pub readonly parts: List<Part>,
  pub readonly has_left_out_seats: Bool = false,
}
  claim @parts.size == most_parts and every seat, part in @parts { part.seat == seat }
  claim every part in @parts { keeps_to_the_chords(part, @recorded.plan) }

// Every note belongs to every chord that it sounds under, and ends with the last at the latest.
spec fn keeps_to_the_chords(part: Part, plan: Plan) -> Bool {
  every pitch: Int {
    every pulse: Int {
      if part.sounds(pitch, pulse) { 0 <= pulse < plan.end() and plan.chord_at(pulse).has(pitch) }
    }
  }
}

pub fn Transcript.new(plan: Plan) -> Transcript {
  Transcript { recorded: Take(plan), parts: List.filled_by(most_parts, seat => Part(seat)) }
}

// Takes so many more steps, or as many as are left.
pub fn Transcript.advance(edit self, steps: Size) {
  for _ in 0..steps {
    if @recorded.is_over() { return }
    @write_step()
  }
}

fn Transcript.write_step(edit self) {
  proved require not @recorded.is_over()

  // Each part gains just what's being sung from its seat, and no seat is left out unnoticed.
  spec sung = (old @recorded).cue().sounding()
  spec during = (old @recorded).span()
  claim every seat, part in @parts { part.is_next_after((old @parts)[seat], during, sung) }
  claim @has_left_out_seats == (old @has_left_out_seats or any tone in sung { tone.seat >= 15 })
  claim @recorded.steps == old @recorded.steps + 1

  (tones, span) = (@recorded.cue().sounding(), @recorded.span())
  for edit part in @parts { part.hear(span, tones) }
  if tones.any(tone => tone.seat >= most_parts) { @has_left_out_seats = true }
  @recorded.step()
}
