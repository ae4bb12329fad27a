// Keeps the performance going in real time.
import ../music/time { steps_per_second }
import ../performance { Performance }
import ./studio

const step_ms = 1000.0 / F64(steps_per_second)

// A hidden tab gets no frames, so a long gap counts as a short one.
const longest_frame_ms = 250.0

pub var performance = Performance(studio.piece)

// This counts the performances, so that a drawing can tell when it has to begin again.
pub var performance_number = 1
pub var is_playing = not Window.matches_media("(prefers-reduced-motion: reduce)")

// How much of the next step has gone by. Drawings look that far ahead, so they move at every frame.
pub var step_share = 0.0

pub live tones = @performance.tones(studio.piece)
pub live chord = @performance.chord(studio.piece)
pub live entry_id = studio.piece.progression.entry_at(@performance.playhead).id
pub live beat = @performance.playhead.beat_in_chord(studio.piece.progression)

pub fn start_over() {
  @performance = Performance(studio.piece)
  @step_share = 0.0
  @performance_number += 1
}

pub fn toggle_playing() { @is_playing = not @is_playing }

// A step does this too, but the piece can change while the sea is paused.
task follow_edits {
  restart on studio.piece

  @performance.follow(studio.piece)
}

task keep_time {
  run while @is_playing

  var last_frame = await Window.next_frame()
  loop {
    now = await Window.next_frame()
    @step_share += min(now - last_frame, longest_frame_ms) / step_ms
    last_frame = now
    while @step_share >= 1.0 {
      @performance.step(studio.piece)
      @step_share -= 1.0
    }
  }
}
