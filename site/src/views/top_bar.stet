import icons { Icon }
import widgets/menus
import ../music/spelling { chord_name }
import ../piece { Piece }
import ../scenes { Scene }
import ../state/drafts
import ../state/earlier
import ../state/player
import ../state/sharing
import ../state/speaker
import ../state/studio
import ./help { open_help }
import ./removal

pub view TopBar() {
  <header>
    <hgroup>
      <h1>"A Chord of Snappers"</h1>
      <p>"One school, one note, until your divers split it."</p>
    </hgroup>
    <div class="tools">
      <SceneMenu/>
      <Tool label="Copy a link to this piece" on.click={sharing.copy_link()}>
        <Icon name={icons.link}/>
      </Tool>
      <Tool label="How it works" on.click={open_help()}><Icon name={icons.circle_help}/></Tool>
      <Tool label="Undo" disabled={not drafts.can_undo} on.click={drafts.undo_change()}>
        <Icon name={icons.undo_2}/>
      </Tool>
      <Tool label="Redo" disabled={not drafts.can_redo} on.click={drafts.redo_change()}>
        <Icon name={icons.redo_2}/>
      </Tool>
      <Tool label="From the start" on.click={player.start_over()}>
        <Icon name={icons.skip_back}/>
      </Tool>
      <Tool
        label={if player.is_playing { "Pause" } else { "Play" }}
        on.click={player.toggle_playing()}
      >
        <Icon name={if player.is_playing { icons.pause } else { icons.play }}/>
      </Tool>
      <SoundControls/>
    </div>
  </header>
}

view SceneMenu() {
  <menus.Menu class="scenes ghost">
    view label() {
      "Scenes"
      <Icon name={icons.chevron_down}/>
    }
    for scene in Scene.all {
      <menus.MenuItem class="scene" on.click={open(scene.piece())}>
        <b>{scene.title}</b>
        <small>{scene.blurb}</small>
      </menus.MenuItem>
    }
    for i, piece in earlier.pieces key i { <EarlierPiece piece={piece}/> }
    if earlier.unreadable_count > 0 {
      pieces = earlier.unreadable_count.with_noun("unreadable piece", "unreadable pieces")
      <menus.MenuItem on.click={removal.ask_to_remove_unreadable(pieces)}>
        <Icon name={icons.trash_2}/>
        "Remove {pieces}"
      </menus.MenuItem>
    }
  </menus.Menu>
}

view EarlierPiece(piece: Piece) {
  chords = piece.progression.entries.map(entry => chord_name(entry.chord)).join(" ")
  details = "with {piece.divers.size.with_noun("diver", "divers")} at {piece.tempo} bpm"

  <div class="earlier" role="group">
    <menus.MenuItem class="scene" on.click={open(piece)}>
      <b>{chords}</b>
      <small>"Yours, {details}"</small>
    </menus.MenuItem>
    <menus.MenuItem
      class="remove"
      aria-label="Remove {chords}, {details}"
      on.click={removal.ask_to_remove(piece, "{chords}, {details}")}
    >
      <Icon name={icons.trash_2}/>
    </menus.MenuItem>
  </div>
}

fn open(piece: Piece) {
  studio.open(piece)
  player.start_over()
}

view Tool(label: Str, children: view(), ...button) {
  <button class="ghost icon" aria-label={label} data-tip={label} ...>children()</button>
}

view SoundControls() {
  <input
    type="range"
    class="volume"
    aria-label="Volume"
    min="0"
    max="100"
    value={speaker.volume}
    on.input={speaker.set_volume(value)}
  />
  <button class="sound" class.primary={not speaker.is_on} on.click={speaker.toggle()}>
    <Icon name={if speaker.is_on { icons.volume_x } else { icons.volume_2 }}/>
    if speaker.is_on { "Mute" } else { "Listen" }
  </button>
}
