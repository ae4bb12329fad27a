// Keeps the synth, which lives on the audio thread, told of what the choir is singing.
import browser
import random
import sound
import widgets/toasts
import ../audio/synth { Cue, Synth }
import ./player
import ./studio

const echo_seconds = 3.2

// An echo adds to some held notes and takes from others, so a louder one would outweigh a group's
// size. Which notes those are depends on the sample rate, so that's the same on every device.
const echo_level = 0.13
const sample_rate = 48_000

// A browser allows sound only after a click or a key press, so this is made at the first of those.
var context: AudioContext? = none

pub var is_on = false
pub var volume = 90

pub fn set_volume(percent: Int) { @volume = percent }

pub fn toggle() {
  if not window.supports("AudioContext") { return give_up() }
  if @context is none {
    @context = AudioContext(latency_hint: :playback, sample_rate: sample_rate)
  }

  @is_on = not @is_on
  if not @is_on { return }
  wake()

  // Whoever asks to listen to a sea that's paused would otherwise hear nothing.
  if not player.is_playing { player.toggle_playing() }
}

// A phone may have put the sound to sleep, as it does for a call.
action wake() {
  restart if running

  audio = @context else return
  await audio.resume() catch _ { give_up() }
}

fn give_up() {
  @is_on = false
  @context = none
  toasts.show("This browser won't play the sound here. It needs an https address.", kind: :error)
}

task sing {
  run while @context is not none

  audio = @context else return
  rate = audio.sample_rate
  var (node, synth) =
    await sound.keep(audio, () => Synth(rate), Synth.fill, channels: 2) else return give_up()
  node.connect(audio.destination)
  node.connect(echo(audio)).connect(GainNode(audio, gain: echo_level)).connect(audio.destination)
  loop {
    cue = current_cue()
    await synth.run((edit it) => it.follow(cue))
    await sleep(25ms)
  }
}

// The sea stands still while its tab is hidden, so it falls silent too.
fn current_cue() -> Cue {
  is_heard = @is_on and player.is_playing and Window.is_visible()
  Cue.of(player.performance, studio.piece, if is_heard { @volume } else { 0 })
}

// Noise that dies away sounds like a large hall. Dulling it puts the hall under water. Both sides
// get the same noise, since any difference between them would move a note from its place.
fn echo(audio: AudioContext) -> ConvolverNode {
  length = (audio.sample_rate * echo_seconds).to_int_clamped(1)
  var chance = random.new(0), dulled = 0.0, samples = List<F32>()
  for i in 0..length {
    dulled += (chance.float() - 0.5 - dulled) * 0.3
    samples.push(F32(dulled * (1.0 - F64(i) / F64(length)).powi(3)))
  }

  buffer = audio.create_buffer(2, length, audio.sample_rate)
  for channel in 0..2 { buffer.copy_to_channel(Float32Array(samples), channel) }
  ConvolverNode(audio, buffer: buffer)
}
