// Says what isn't saved, for as long as that's so.
import ../state/saving { AtRisk }

pub view UnsavedWarning() {
  what = saving.at_risk else return

  // A warning that was dismissed comes back if it's about something else, or another piece.
  <Warning key="{what.name} {saving.switch_count}" text={explain(what)}/>
}

view Warning(text: Str) {
  var is_dismissed = false

  if @is_dismissed { return }
  <div class="unsaved" role="alert">
    <span>{text}</span>
    <button class="link" on.click={@is_dismissed = true}>"Dismiss"</button>
  </div>
}

table explain(what: AtRisk) -> Str {
  :whole_piece    => "This piece isn't being saved, since the browser has no room for it."
  :changes        => "Your changes couldn't be saved on this device."
  :earlier_pieces => "There's no room to save every piece under Scenes, so a reload would lose some."
}
