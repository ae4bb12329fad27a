// The chords and their timing, over the braid that the fish leave.
import icons { Icon }
import ../music/progression { chord_beat_choices }
import ../music/time { fastest_tempo, slowest_tempo }
import ../state/sharing
import ../state/studio
import ./chords { Chords }
import ./recording { SaveRecording }
import ./staff { Staff }
import ./typing { TypeChords }

pub view Score() {
  <section class="panel score">
    <header>
      <h2>"Score"</h2>
      <p class="about">
        "Every thread is a fish, at the height of its note. Pick a chord to rewrite it."
      </p>
      <div class="timing"><Timing/></div>
      <button
        class="ghost small"
        disabled={studio.piece.progression.is_full()}
        on.click={studio.add_chord()}
      >
        <Icon name={icons.plus}/>
        "Add chord"
      </button>
      <TypeChords/>
      <div class="saving">
        <button class="ghost small" on.click={sharing.download_score()}>
          <Icon name={icons.download}/>
          "Save score"
        </button>
        <SaveRecording/>
      </div>
    </header>
    <Chords/>
    <Staff/>
  </section>
}

view Timing() {
  <div class="tempo">
    <input
      type="range"
      aria-label="Tempo"
      min={slowest_tempo}
      max={fastest_tempo}
      value={studio.piece.tempo}
      on.input={studio.set_tempo(value)}
    />
    <span>"{studio.piece.tempo} bpm"</span>
  </div>
  <select
    aria-label="Length of a chord"
    value={studio.piece.progression.chord_beats}
    on.change={studio.set_chord_beats(value)}
  >
    for beats in chord_beat_choices { <option value="{beats}">"{beats} beats a chord"</option> }
  </select>
}
