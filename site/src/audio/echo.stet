// The hall that the choir sings in. The speaker has the browser add its echo, and a recording,
// which is made where there's no Web Audio, adds the same one with an `Echo`.
import random
import ./fourier { Complex, Fourier }

const echo_seconds = 3.2

// An echo adds to some held notes and takes from others, so a louder one would outweigh a group's
// size. Which notes those are depends on the sample rate, so that's the same on every device.
const echo_level = 0.13
pub const sample_rate = 48_000

// The echo of one click. Noise that dies away sounds like a large hall, and dulling it puts the
// hall under water. Both sides get the same, since any difference would move a note from its place.
pub fn hall(rate: F64) -> List<F32> {
  length = (rate * echo_seconds).to_int_clamped(1)
  var chance = random.new(0), dulled = 0.0, samples = List<F64>()
  for i in 0..length {
    dulled += (chance.float() - 0.5 - dulled) * 0.3
    samples.push(dulled * (1.0 - F64(i) / F64(length)).powi(3))
  }

  // `echo_level` is a share of the level to which Web Audio normalizes an echo.
  normal_level = 0.00125 * 44_100.0 / rate
  level = (samples.sum(sample => sample * sample) / F64(length)).sqrt()
  samples.map(sample => F32(sample * echo_level * normal_level / level))
}

// `ringing` is the echo that's still to come from earlier blocks.
pub type Echo {
  fourier: Fourier,
  spectrum: List<Complex>,
  ringing: List<Complex>,
  most_frames: Size,
}

pub fn Echo.new(of_a_click: [F32], most_frames: Size) -> Echo {
  fourier = Fourier(of_a_click.size + most_frames)
  var spectrum = List.filled(fourier.size, Complex {})
  for i, sample in of_a_click { spectrum[i].real = F64(sample) }
  fourier.to_spectrum(edit spectrum)
  Echo { spectrum, ringing: List.filled(of_a_click.size, Complex {}), most_frames, fourier }
}

// Adds the echo to the next block, in which left and right take turns. The two sides have the same
// hall, so they go through it together, as the two parts of a complex number.
pub fn Echo.add_to(edit self, edit block: [F32]) {
  require block.size <= 2 * @most_frames

  frames = block.size / 2
  var echoes = List.filled(@fourier.size, Complex {})
  for i in 0..frames {
    echoes[i] = Complex { real: F64(block[2 * i]), imaginary: F64(block[2 * i + 1]) }
  }

  @fourier.to_spectrum(edit echoes)
  for i, edit it in echoes { it = it.times(@spectrum[i]) }
  @fourier.to_samples(edit echoes)
  for i, earlier in @ringing { echoes[i] += earlier }
  for i in 0..frames {
    block[2 * i] += F32(echoes[i].real)
    block[2 * i + 1] += F32(echoes[i].imaginary)
  }

  for i, edit later in @ringing { later = echoes[frames + i] }
}
