// Makes one recording at a time. That's done in a worker, so the sea and its sound carry on.
import browser
import json
import tasks
import worker
import widgets/toasts
import ../recording/midi { midi_file }
import ../recording/plan { Plan }
import ../recording/transcript { Transcript, most_parts }
import ../recording/wav { Tape }

// How much of a transcript is written between two reports of its progress.
const steps_at_a_time = 60

pub table Format | label: Str | blurb: Str {
  wav            | "WAV"      | "The sound itself, for a film or a player"
  midi           | "MIDI"     | "The notes, for a sequencer"
}

// From 0 to 1.
pub var progress = 0.0

type Outcome = saved | saved_in_part | failed

pub action record(plan: Plan, format: Format) {
  skip if running

  @progress = 0.0
  outcome: Outcome = await tasks.isolated(() => await save(plan, format)) catch _ { :failed }
  match outcome {
    :saved => toasts.show("Your recording is ready.", kind: :success)
    :saved_in_part =>
      warn("MIDI has room for {most_parts} parts, so later ones were left out.", :warning)
    :failed => warn("This browser couldn't make the recording.", :error)
  }
}

// Whoever asked may have looked away, so this stays until it's dismissed.
fn warn(text: Str, kind: toasts.Kind) { toasts.show(text, kind: kind, duration: 0s) }

pub fn cancel() {
  record.stop()
  toasts.show("The recording was cancelled.")
}

// Each downloads its file as its last step, so there's none if it fails or is cancelled.
fn save(plan: Plan, format: Format) -> Outcome {
  match format {
    :wav => await save_wav(plan)
    :midi => await save_midi(plan)
  }
}

fn save_wav(plan: Plan) -> Outcome {
  var kept = await worker.keep(() => Tape(json.encode(plan))) else return :failed
  while @progress < 1.0 {
    @progress = await kept.run((edit it) => {
      it.add_reel()
      it.progress()
    })
  }

  (header, reel_count) = await kept.run(it => (it.header(), it.reel_count()))
  var parts: List<Blob> = [Blob([Uint8Array(header)])]
  for i in 0..reel_count {
    parts.push(Blob([Uint8Array(await kept.run(it => it.reel_bytes(i)))]))
  }

  Files.download(File(parts, "a-chord-of-snappers.wav", type: "audio/wav"))
  :saved
}

fn save_midi(plan: Plan) -> Outcome {
  var kept = await worker.keep(() => Transcript(plan)) else return :failed
  while @progress < 1.0 {
    @progress = await kept.run((edit it) => {
      it.advance(steps_at_a_time)
      it.recorded.progress()
    })
  }

  (bytes, has_left_out_seats) = await kept.run(it => (midi_file(it), it.has_left_out_seats))
  Files.download(Files.from_bytes("a-chord-of-snappers.mid", "audio/midi", bytes))
  if has_left_out_seats { :saved_in_part } else { :saved }
}
