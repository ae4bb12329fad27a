// The progression, as a row of chords to rewrite and to drag into order.
import icons { Icon }
import extra/sortable { Sortable }
import widgets/floating
import widgets/menus
import ../music/chord { Chord, Quality }
import ../music/progression { Entry }
import ../music/spelling { chord_name, pitch_name }
import ../state/player
import ../state/studio

pub view Chords() {
  <div class="chords">
    <Sortable
      items={studio.piece.progression.entries}
      id={entry => entry.id}
      name={entry => chord_name(entry.chord)}
      label="Chords"
      flow={:across}
      on.move={studio.move_chord(value.id, value.to.index)}
    >
      view row(entry) { <ChordCard entry={entry}/> }
    </Sortable>
  </div>
}

view ChordCard(entry: Entry) {
  is_playing = player.entry_id == entry.id

  <menus.Popover
    class="chord plain"
    aria-current={is_playing}
    popup_label="Change the chord"
    placement={floating.Placement { side: :top }}
  >
    view label() {
      <b>{chord_name(entry.chord)}</b>
      <span class="beats" aria-hidden="true">
        for beat in 0..studio.piece.progression.chord_beats {
          <i class.struck={is_playing and beat <= player.beat}></i>
        }
      </span>
      <Icon name={icons.chevron_up}/>
    }
    <ChordEditor entry={entry}/>
  </menus.Popover>
}

view ChordEditor(entry: Entry) {
  <div class="editor">
    <div class="roots" role="group" aria-label="Root">
      for root in 0..12 {
        choice = Chord { ..entry.chord, root }
        <Choice entry={entry} choice={choice} label={pitch_name(choice, 0)}/>
      }
    </div>
    <div class="qualities" role="group" aria-label="Kind of chord">
      for quality in Quality.all {
        <Choice entry={entry} choice={Chord { ..entry.chord, quality }} label={quality.label}/>
      }
    </div>
    <footer>
      <p>{spelled_out(entry.chord)}</p>
      <button
        class="ghost small"
        disabled={studio.piece.progression.entries.size == 1}
        on.click={studio.remove_chord(entry.id)}
      >
        "Remove chord"
      </button>
    </footer>
  </div>
}

view Choice(entry: Entry, choice: Chord, label: Str) {
  <button
    class="small"
    aria-pressed={choice == entry.chord}
    on.click={studio.set_chord(entry.id, choice)}
  >
    {label}
  </button>
}

// The notes are in the order that voices take them.
fn spelled_out(chord: Chord) -> Text {
  List.filled_by(chord.note_count(), seat => pitch_name(chord, seat)).join(" · ")
}
