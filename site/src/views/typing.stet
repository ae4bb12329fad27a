// The box in which all the chords are typed at once.
import browser
import icons { Icon }
import router
import widgets/dialog
import ../music/line { Refusal, write_line }
import ../state/studio

var is_open = false

pub view TypeChords() {
  <button class="ghost small" on.click={@is_open = true}>
    <Icon name={icons.keyboard}/>
    "Type chords"
  </button>
}

pub view TypingDialog() {
  if @is_open { <LineBox/> }
}

view LineBox() {
  // Only applying a line can change the piece, which is in storage or the address.
  claim never uses studio.apply_line except [apply]
  claim never uses Storage except [studio.apply_line]
  claim never uses router.replace except [studio.apply_line]

  var text = write_line(studio.piece.progression.chords())
  var refusal: Refusal? = none

  fn apply() {
    studio.apply_line(@text) catch why {
      @refusal = why
      return Window.focus("chord-line")
    }

    @is_open = false
  }

  // No key leaves a dialog, so nothing that's typed here is a shortcut.
  <dialog.Dialog class="typing" aria-label="Type the chords" on.close={@is_open = false}>
    <form on.submit={apply()}>
      <h2 class="dialog-title">"Type the chords"</h2>
      // Unlike an input, this wraps, so a phone shows all eight chords.
      <textarea
        id="chord-line"
        rows="2"
        aria-label="Line of chords"
        aria-describedby="chord-refusal chord-hint"
        aria-invalid={@refusal is not none}
        autofocus
        autocapitalize="off"
        autocomplete="off"
        autocorrect="off"
        spellcheck="false"
        enterkeyhint="done"
        value={edit @text}
        on.mount={element.select()}
        on.input={@refusal = none}
        on.keydown={
          if event.key != "Enter" { return }
          event.prevent_default()
          apply()
        }
      ></textarea>
      if @refusal is some(why) {
        <p id="chord-refusal" class="danger" role="alert">{explain(why)}</p>
      }
      <p id="chord-hint" class="muted">
        "Up to eight, with spaces, commas or | between them. Each is a letter from A to G, then "
        "any b or #, then nothing for major, or m, sus4, maj7, m7, 7, add9, 6 or m7b5."
      </p>
      <footer>
        <button type="button" on.click={@is_open = false}>"Cancel"</button>
        <button class="primary">"Apply"</button>
      </footer>
    </form>
  </dialog.Dialog>
}

fn explain(refusal: Refusal) -> Text {
  match refusal {
    :unreadable(word) => "“{word}” can't be read as a chord."
    :no_chords => "At least one chord is needed."
    :too_many => "That's too many chords: eight is the most."
  }
}
