// Says what isn't saved, for as long as that's so.
import ../state/studio { Unsaved }

pub view UnsavedWarning() {
  what = studio.at_risk else return

  <Warning key="{what.name} {studio.draft_number}" text={explain(what)}/>
}

view Warning(text: Str) {
  var is_dismissed = false

  if @is_dismissed { return }
  <div class="unsaved" role="alert">
    <span>{text}</span>
    <button class="link" on.click={@is_dismissed = true}>"Dismiss"</button>
  </div>
}

table explain(what: Unsaved) -> Str {
  :whole_piece    => "This piece isn't being saved, since the browser has no room for it."
  :changes        => "Your changes couldn't be saved on this device."
  :earlier_pieces => "There's no room to save every piece under Scenes, so a reload would lose some."
}
