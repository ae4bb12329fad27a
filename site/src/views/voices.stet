// Lists the groups, with what each one sings, how loudly and from where.
import ../music/spelling { chord_name, note_name }
import ../music/tone { Tone }
import ../paint/color { seat_color }
import ../state/player

pub view Voices() {
  count = player.tones.size

  <section class="panel voices">
    <header>
      <h2>"Voices"</h2>
      <p>"{if count == 1 { "Unison" } else { "{count} groups" }} on {chord_name(player.chord)}"</p>
    </header>
    <ol tabindex="0" aria-label="Voices">
      for tone in player.tones { <VoiceRow tone={tone}/> }
    </ol>
    <p class="rule">
      "The largest group holds the root. A split earns a voice after a full beat, which its ring counts out."
    </p>
  </section>
}

view VoiceRow(tone: Tone) {
  // A style can be given numbers, but not text such as `Color.css` makes.
  color = seat_color(tone.seat)

  <li style.color="rgb({color.red} {color.green} {color.blue})">
    <b>{note_name(player.chord, tone.seat)}</b>
    <small>{player.chord.interval_for(tone.seat).label}</small>
    <span class="stage" role="img" aria-label={side_of(tone)}>
      <span
        class="spot"
        style.left="{(50.0 + 50.0 * tone.pan()).round()}%"
        style.scale="{tone.loudness().round_to(2)}"
      ></span>
    </span>
    <span class="size">"{tone.size} fish"</span>
  </li>
}

fn side_of(tone: Tone) -> Str {
  if tone.pan() < -0.25 {
    "on the left"
  } else if tone.pan() > 0.25 {
    "on the right"
  } else {
    "in the middle"
  }
}
