// The sound of one voice: a soft chorus that holds its note, and a bell that it can ring.
import math { pi, tau }
import ../music/chord { frequency }
import ../music/tone { Tone }

// Each of these is the seconds that it takes to go about two thirds of the way.
const bloom_seconds = 0.35
const fade_seconds = 0.7
const note_change_seconds = 0.07
const reunion_seconds = 0.25
const move_seconds = 0.12
const bell_attack_seconds = 0.008
const bell_decay_seconds = 0.55

// A voice is three oscillators that drift slightly in and out of tune, as singers do.
data Strand { level: F64, cents: F64, vibrato_hertz: F64 }

const strands = [
  Strand { level: 0.6, cents: 0.0, vibrato_hertz: 4.6 },
  Strand { level: 0.22, cents: -7.0, vibrato_hertz: 5.3 },
  Strand { level: 0.22, cents: 6.0, vibrato_hertz: 3.9 },
]

const vibrato_cents = 4.0

// One cycle of each waveform. Twelve harmonics of the highest note still fit under 20 kHz.
const wave_size = 2048

const chorus_wave: List<F64> = List.filled_by(wave_size, i => {
  angle = tau * F64(i) / F64(wave_size)
  List.filled_by(12, n => (angle * F64(n + 1)).sin() / F64(n + 1).pow(1.15)).sum() * 0.7
})

const bell_wave: List<F64> = List.filled_by(wave_size, i => {
  angle = tau * F64(i) / F64(wave_size)
  angle.sin() + 0.2 * (2.0 * angle).sin() + 0.05 * (4.0 * angle).sin()
})

pub type Singer {
  pub readonly aim: Tone,
  pub readonly is_leaving: Bool = false,
  // These follow the aim smoothly. The pitch is a note number that may be between two notes.
  pitch: F64,
  level: F64 = 0.0,
  pan: F64,
  brightness: F64,
  seconds: F64 = 0.0,
  phases: [F64; 3] = [0.0, 0.15, 0.9],
  filtered: (F64, F64) = (0.0, 0.0),
  bell_phase: F64 = 0.0,
  bell_strength: F64 = 0.0,
  bell_level: F64 = 0.0,
}

// A new voice fades in right on its note, so it never sounds one that's outside the chord.
pub fn Singer.new(tone: Tone) -> Singer {
  claim identical(result.pitch, F64(tone.note))

  Singer { aim: tone, pitch: F64(tone.note), pan: tone.pan(), brightness: tone.brightness() }
}

pub fn Singer.follow(edit self, tone: Tone) { @aim = tone }

// Slides to the tone of the group that its fish have joined, and fades into that.
pub fn Singer.merge_into(edit self, tone: Tone) {
  @aim = tone
  @is_leaving = true
}

// `strength` is for the whole school. A smaller group's bell is quieter, as its note is.
pub fn Singer.ring(edit self, strength: F64) {
  @bell_strength = max(@bell_strength, strength * @aim.loudness())
}

pub fn Singer.is_finished(self) -> Bool { @is_leaving and @level + @bell_level < 0.0005 }

// Adds this voice to a block of samples, in which left and right take turns.
pub fn Singer.add_to(edit self, edit block: [F64], sample_rate: F64) {
  frames = block.size / 2
  @glide(F64(frames) / sample_rate)
  steps = @strand_steps(sample_rate)
  bell_step = 2.0 * frequency(@aim.note) / sample_rate
  cutoff = 1.5 * frequency(@aim.note) + 450.0 + 2200.0 * @brightness * @brightness
  opening = 1.0 - (-tau * cutoff / sample_rate).exp()
  (left, right) = (((@pan + 1.0) * pi / 4.0).cos(), ((@pan + 1.0) * pi / 4.0).sin())
  for frame in 0..frames {
    sample = @next_chorus(steps, opening, sample_rate) + @next_bell(bell_step, sample_rate)
    block[2 * frame] += sample * left
    block[2 * frame + 1] += sample * right
  }
}

fn Singer.glide(edit self, seconds: F64) {
  @seconds += seconds
  slide_seconds = if @is_leaving { reunion_seconds } else { note_change_seconds }
  @pitch = eased(@pitch, F64(@aim.note), seconds / slide_seconds)
  @pan = eased(@pan, @aim.pan(), seconds / move_seconds)
  @brightness = eased(@brightness, @aim.brightness(), seconds / move_seconds)
}

// How much of a cycle each strand goes through in one sample.
fn Singer.strand_steps(self, sample_rate: F64) -> List<F64> {
  strands.map(strand => {
    cents = strand.cents + vibrato_cents * (@seconds * strand.vibrato_hertz * tau).sin()
    frequency(69) * ((@pitch + cents / 100.0 - 69.0) / 12.0).exp2() / sample_rate
  })
}

fn Singer.next_chorus(edit self, steps: [F64], opening: F64, sample_rate: F64) -> F64 {
  var sum = 0.0
  for i, edit phase in @phases {
    sum += strands[i].level * next_sample(chorus_wave, edit phase, steps[i])
  }

  once = eased(@filtered.0, sum, opening)
  @filtered = (once, eased(@filtered.1, once, opening))
  @level = if @is_leaving {
    eased(@level, 0.0, 1.0 / (fade_seconds * sample_rate))
  } else {
    eased(@level, @aim.loudness(), 1.0 / (bloom_seconds * sample_rate))
  }

  @filtered.1 * @level
}

fn Singer.next_bell(edit self, step: F64, sample_rate: F64) -> F64 {
  @bell_strength = eased(@bell_strength, 0.0, 1.0 / (bell_decay_seconds * sample_rate))
  @bell_level = eased(@bell_level, @bell_strength, 1.0 / (bell_attack_seconds * sample_rate))
  next_sample(bell_wave, edit @bell_phase, step) * @bell_level
}

fn next_sample(wave: [F64], edit phase: F64, step: F64) -> F64 {
  phase += step
  phase -= phase.floor()
  at = phase * F64(wave_size)
  index = at.to_int_clamped(0, wave_size - 1)
  eased(wave[index], wave[(index + 1) % wave_size], at - F64(index))
}

pub fn eased(from: F64, to: F64, share: F64) -> F64 { from + (to - from) * min(share, 1.0) }
