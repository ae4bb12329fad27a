// Writes down what a take sings, with a part for each seat.
import ./part { Part }
import ./plan { Plan }
import ./take { Take }

// MIDI has sixteen channels, and one is for drums.
pub const most_parts = 15

pub type Transcript {
  pub readonly recorded: Take,
  pub readonly parts: List<Part>,
  pub readonly has_left_out_seats: Bool = false,
}

pub fn Transcript.new(plan: Plan) -> Transcript {
  Transcript { recorded: Take(plan), parts: List.filled_by(most_parts, seat => Part(seat)) }
}

// Takes so many more steps, or as many as are left.
pub fn Transcript.advance(edit self, steps: Size) {
  for _ in 0..steps {
    if @recorded.is_over() { return }
    tones = @recorded.cue().sounding()
    for edit part in @parts { part.hear(@recorded.span(), tones) }
    if tones.any(tone => tone.seat >= most_parts) { @has_left_out_seats = true }
    @recorded.step()
  }
}
