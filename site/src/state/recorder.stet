// Makes one recording at a time. That's done in a worker, so the sea and its sound carry on.
import tasks
import worker
import widgets/toasts
import ../recording/midi { midi_file }
import ../recording/plan { Plan }
import ../recording/transcript { Transcript, most_parts }

// How much a worker does between two reports of its progress.
const steps_at_a_time = 60

// From 0 to 1.
pub var progress = 0.0

type Outcome = saved | saved_in_part | failed

pub action record(plan: Plan) {
  skip if running

  @progress = 0.0
  outcome: Outcome = await tasks.isolated(() => await save_midi(plan)) catch _ { :failed }
  match outcome {
    :saved => toasts.show("Your recording is ready.", kind: :success)
    :saved_in_part => warn("MIDI has room for {most_parts} parts, so later ones were left out.", :warning)
    :failed => warn("This browser couldn't make the recording.", :error)
  }
}

// Whoever asked may have looked away, so this stays until it's dismissed.
fn warn(text: Str, kind: toasts.Kind) { toasts.show(text, kind: kind, duration: 0s) }

pub fn cancel() {
  record.stop()
  toasts.show("The recording was cancelled.")
}

fn save_midi(plan: Plan) -> Outcome {
  var kept = await worker.keep(() => Transcript(plan)) else return :failed
  while @progress < 1.0 {
    @progress = await kept.run((edit it) => {
      it.advance(steps_at_a_time)
      it.recorded.progress()
    })
  }

  (bytes, has_left_out_seats) = await kept.run(it => (midi_file(it), it.has_left_out_seats))
  Files.download(Files.from_bytes("a-chord-of-snappers.mid", "audio/midi", bytes))
  if has_left_out_seats { :saved_in_part } else { :saved }
}
