// The keyboard's shortcuts, and the dialog that explains them and the page.
import widgets/dialog
import widgets/shortcuts { Command }
import ../state/drafts
import ../state/player
import ../state/speaker
import ./routes { cancel_gesture }

type Shortcut = toggle_sound | toggle_playing | start_over | undo | redo | cancel | help

const commands: List<Command<Shortcut>> = [
  Command { id: :toggle_sound, label: "Listen or mute", keys: "m" },
  Command { id: :toggle_playing, label: "Pause or play", keys: "p" },
  Command { id: :start_over, label: "From the start", keys: "s" },
  Command { id: :undo, label: "Undo", keys: "mod+z" },
  Command { id: :redo, label: "Redo", keys: "mod+shift+z" },
  Command { id: :cancel, label: "Abandon a drag", keys: "escape" },
  Command { id: :help, label: "How it works", keys: "?" },
]

var listener = shortcuts.Listener()
var is_open = false

pub fn open_help() { @is_open = true }

pub fn hear_key(event: KeyEvent) {
  match @listener.press(event, commands) else return {
    :toggle_sound => speaker.toggle()
    :toggle_playing => player.toggle_playing()
    :start_over => player.start_over()
    :undo => drafts.undo_change()
    :redo => drafts.redo_change()
    :cancel => cancel_gesture()
    :help => open_help()
  }
}

pub view Help() {
  if not @is_open { return }
  <dialog.Dialog class="help" aria-label="How it works" on.close={@is_open = false}>
    <h2 class="dialog-title" tabindex="-1" autofocus>"How it works"</h2>
    <p>
      <b>"Draw a loop in the sea,"</b>
      " and a diver swims it in time with the music. The snappers keep clear of divers, so a route "
      "through the middle of the school cuts it in two. With no mouse, press Tab until a pen "
      "appears in the sea."
    </p>
    <p>
      <b>"Every group sings."</b>
      " The largest holds the chord's root, and the others take its other notes. A bigger group is "
      "louder, a shallower one is brighter, and each is heard from its own side, so try headphones."
    </p>
    <p>
      <b>"A split has to last a full beat"</b>
      " to earn a voice. Groups that meet again slide back onto one note."
    </p>
    <p>
      <b>"Write the chords"</b>
      " above the score. Pick one to change it, or drag its handle to move it. "
      <b>"From the start"</b>
      " plays your piece as its link would, on a new score."
    </p>
    <p>
      <b>"Type chords"</b>
      " takes up to eight at once, typed or pasted, as in C Am7 | Bb F#m7b5. Use b and # for flats "
      "and sharps. Enter applies the line, and Escape leaves your chords as they were."
    </p>
    <p>
      <b>"Save recording"</b>
      " performs your piece from the start, for up to five minutes, while the sea plays on. A WAV "
      "is the sound itself. A MIDI file has a track for each place in the chord, for a sequencer."
    </p>
    <shortcuts.Sheet commands={commands}/>
    <button class="primary" on.click={@is_open = false}>"Back to the sea"</button>
  </dialog.Dialog>
}
