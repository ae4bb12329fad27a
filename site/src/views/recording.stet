// Asks what to record, and shows how far that has got.
import icons { Icon }
import router
import widgets/dialog
import ../recording/plan { Plan, most_times }
import ../recording/wav { fade_seconds }
import ../state/player
import ../state/recorder { Format }
import ../state/studio

var is_choosing = false
var chosen_format = Format.wav
var chosen_times = 1

// The piece may have grown since the choice was made, even while the dialog is open.
live planned = Plan(studio.piece, min(@chosen_times, most_times(studio.piece)))

// One button both starts and cancels, so it keeps the focus, and only one can be made at a time.
pub view SaveRecording() {
  live is_running = recorder.record.running

  <div class="recording">
    <button
      class="ghost small"
      on.click={if @is_running { recorder.cancel() } else { @is_choosing = true }}
    >
      <Icon name={if @is_running { icons.x } else { icons.audio_lines }}/>
      if @is_running { "Cancel recording" } else { "Save recording" }
    </button>
    if @is_running {
      <progress aria-label="Making the recording" value={recorder.progress}></progress>
    }
  </div>
}

pub view RecordingDialog() {
  if not @is_choosing { return }
  <dialog.Dialog class="choices" aria-label="Save a recording" on.close={@is_choosing = false}>
    <form on.submit={confirm()}>
      <h2 class="dialog-title">"Save a recording"</h2>
      <fieldset>
        <legend>"Kind of file"</legend>
        for format in Format.all {
          <label>
            <input
              type="radio"
              name="format"
              aria-label={format.label}
              aria-description={format.blurb}
              checked={format == @chosen_format}
              on.change={@chosen_format = format}
            />
            <span>{format.label} <small>{format.blurb}</small></span>
          </label>
        }
      </fieldset>
      <label>
        "Times through the chords"
        <select value={@planned.times} on.change={@chosen_times = value}>
          for times in 1..=most_times(studio.piece) { <option value="{times}">"{times}"</option> }
        </select>
      </label>
      <p role="status">
        "It lasts {minutes_and_seconds(@planned.seconds())}"
        if @chosen_format == :wav { ", and then fades for {fade_seconds} seconds." } else { "." }
      </p>
      <footer>
        <button type="button" on.click={@is_choosing = false}>"Cancel"</button>
        <button class="primary">"Save"</button>
      </footer>
    </form>
  </dialog.Dialog>
}

fn confirm() {
  // Making a recording can't change the piece, which is in storage or the address, or its playing.
  claim never uses Storage
  claim never uses router.replace
  claim never uses player.start_over
  claim never uses player.toggle_playing

  @is_choosing = false
  recorder.record(@planned, @chosen_format)
}

fn minutes_and_seconds(seconds: F64) -> Text {
  whole = seconds.round().to_int() else panic("a plan has a length")
  "{whole / 60}:{(whole % 60).zero_pad(2)}"
}
