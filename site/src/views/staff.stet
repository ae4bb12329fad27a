// The braid, with each chord's notes ruled behind it.
import browser
import ../music/chord { Chord }
import ../music/spelling { note_name }
import ../paint/surface { Surface }
import ../paint/threads { BraidPainter }
import ../score/braid { height_of }
import ../state/player
import ../state/studio

pub view Staff() {
  entries = studio.piece.progression.entries
  across = player.performance.playhead.position() / F64(entries.size)

  <div class="staff" role="img" aria-label="The braided score, with a thread for every fish">
    for entry in entries {
      <Rules chord={entry.chord} is_playing={entry.id == player.entry_id}/>
    }
    <canvas key={player.performance_number} on.mount={await animate(element)}></canvas>
    <span class="playhead" style.left="{100.0 * across}%"></span>
  </div>
}

view Rules(chord: Chord, is_playing: Bool) {
  <div class="rules" class.playing={is_playing}>
    for seat in 0..chord.note_count() {
      <span style.bottom="{(100.0 * height_of(chord.note_for(seat))).round_to(1)}%">
        <small style.margin-left="{seat * 18}%">{note_name(chord, seat)}</small>
      </span>
    }
  </div>
}

fn animate(canvas: HTMLCanvasElement) {
  var painter = BraidPainter()
  loop {
    _ = await Window.next_frame()
    surface = Surface.fitted_to(canvas) else continue
    painter.paint(surface, player.performance.braid, studio.piece.progression.entries.size)
  }
}
