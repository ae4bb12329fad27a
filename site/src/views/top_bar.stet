import icons { Icon }
import ../state/player

pub view TopBar() {
  <header>
    <hgroup>
      <h1>"A Chord of Snappers"</h1>
      <p>"One school, one note, until your divers split it."</p>
    </hgroup>
    <div class="tools">
      <button on.click={player.toggle_playing()}>
        if player.is_playing {
          <Icon name={icons.pause}/>
          "Pause"
        } else {
          <Icon name={icons.play}/>
          "Play"
        }
      </button>
    </div>
  </header>
}
