// The sea, with the school and the divers in it.
import browser
import ../music/spelling { note_name }
import ../music/tone { Tone }
import ../paint/color { seat_color }
import ../paint/surface { Surface }
import ../paint/water { Frame, WaterPainter }
import ../sea/vector { sea_height, sea_width }
import ../state/player
import ../state/studio
import ./reef { Reef }
import ./routes { Routes }

pub view Sea() {
  <section class="sea" aria-label="The sea">
    <Reef/>
    <Routes/>
    <canvas aria-hidden="true" on.mount={await animate(element)}></canvas>
    for tone in player.tones { <NoteTag tone={tone}/> }
  </section>
}

fn animate(canvas: HTMLCanvasElement) {
  var painter = WaterPainter(), last_frame = await Window.next_frame()
  loop {
    now = await Window.next_frame()
    surface = Surface.fitted_to(canvas) else continue
    frame = Frame {
      performance: player.performance,
      piece: studio.piece,
      tones: player.tones,
      step_share: player.step_share,
    }

    painter.paint(surface, frame, (now - last_frame) / 1000.0)
    last_frame = now
  }
}

// Rides on a group, and names its note. The list of voices says the same to a screen reader.
view NoteTag(tone: Tone) {
  // A style can be given numbers, but not text such as `Color.css` makes.
  color = seat_color(tone.seat)

  <span
    class="note-tag"
    class.raised={tone.size < 10}
    aria-hidden="true"
    style.left="{100.0 * tone.center.x / F64(sea_width)}%"
    style.top="{100.0 * tone.center.y / F64(sea_height)}%"
    style.color="rgb({color.red} {color.green} {color.blue})"
  >
    {note_name(player.chord, tone.seat)}
  </span>
}
