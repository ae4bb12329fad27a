// Keeps the synth, which lives on the audio thread, told of what the choir is singing.
import browser
import sound
import widgets/toasts
import ../audio/echo { hall, sample_rate }
import ../audio/synth { Cue, Synth }
import ./player
import ./studio

// A browser allows sound only after a click or a key press, so this is made at the first of those.
var context: AudioContext? = none

pub var is_on = false
pub var volume = 90

pub fn set_volume(percent: Int) { @volume = percent }

pub fn toggle() {
  if not window.supports("AudioContext") { return give_up() }
  if @context is none {
    @context = AudioContext(latency_hint: :playback, sample_rate: sample_rate)
  }

  @is_on = not @is_on
  if not @is_on { return }
  wake()

  // Whoever asks to listen to a sea that's paused would otherwise hear nothing.
  if not player.is_playing { player.toggle_playing() }
}

// A phone may have put the sound to sleep, as it does for a call.
action wake() {
  restart if running

  audio = @context else return
  await audio.resume() catch _ { give_up() }
}

fn give_up() {
  @is_on = false
  @context = none
  toasts.show("This browser won't play the sound here. It needs an https address.", kind: :error)
}

task sing {
  run while @context is not none

  audio = @context else return
  rate = audio.sample_rate
  var (node, synth) =
    await sound.keep(audio, () => Synth(rate), Synth.fill, channels: 2) else return give_up()
  node.connect(audio.destination)
  node.connect(echo_node(audio)).connect(audio.destination)
  loop {
    cue = current_cue()
    await synth.run((edit it) => it.follow(cue))
    await sleep(25ms)
  }
}

// The sea stands still while its tab is hidden, so it falls silent too.
fn current_cue() -> Cue {
  is_heard = @is_on and player.is_playing and Window.is_visible()
  Cue.of(player.performance, studio.piece, if is_heard { @volume } else { 0 })
}

fn echo_node(audio: AudioContext) -> ConvolverNode {
  samples = hall(audio.sample_rate)
  buffer = audio.create_buffer(2, samples.size, audio.sample_rate)
  for channel in 0..2 { buffer.copy_to_channel(Float32Array(samples), channel) }
  ConvolverNode(audio, buffer: buffer, disable_normalization: true)
}
