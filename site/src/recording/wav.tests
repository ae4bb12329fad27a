// These read the file's own bytes, and listen to them.
import math { tau }
import ../audio/synth { Cue }
import ../music/chord { Chord, frequency }
import ../music/progression { Progression }
import ../performance { Performance }
import ../piece { Piece }
import ../scenes { Scene }
import ../sea/vector { Vector }
import ./helpers { wav_of }

// Each side's samples, from -1 to 1.
fn sides_of(file: [u8]) -> List<List<F64>> {
  [44, 46].map(first => List.filled_by((file.size - 44) / 4, frame => {
    F64(i16.wrap(file.le16(first + 4 * frame) else panic("a frame has both sides"))) / 32_768.0
  }))
}

fn frame(seconds: F64) -> Int { (seconds * 48_000.0).to_int_clamped(0) }

// The amplitude of a note over the second that follows this time, since a chorus swells and dips.
// That's measured in quarters, which are too short to hear the vibrato.
fn strength(samples: [F64], note: Int, seconds: F64) -> F64 {
  step = tau * frequency(note) / 48_000.0
  samples[frame(seconds)..frame(seconds) + 48_000].chunks(12_000).list().sum(quarter => {
    var total = Vector {}
    for i, sample in quarter {
      total += Vector.at_angle(step * F64(i)) * (sample * (1.0 - (tau * F64(i) / 12_000.0).cos()))
    }

    total.length() / 24_000.0
  })
}

// The notes that stand out on the two sides together, without any that may be another's overtone.
fn notes_at(sides: [List<F64>], seconds: F64) -> List<Int> {
  levels = List.filled_by(48, i => sides.sum(side => strength(side, 43 + i, seconds)))
  loudest = levels.max() else panic("there are notes")
  var peaks = List<Int>()
  for i, level in levels {
    is_peak = level == levels[max(i - 1, 0)..min(i + 2, 48)].max()
    if is_peak and level > loudest / 12.0 { peaks.push(43 + i) }
  }

  peaks.filter(note => not peaks.any(lower => note - lower is 12 | 19 | 24 | 28 | 31 | 34 | 36))
}

fn peak(samples: [F64]) -> F64 { samples.map(it => it.abs()).max() else 0.0 }

fn largest_jump(samples: [F64]) -> F64 {
  peak(List.filled_by(samples.size - 1, i => samples[i + 1] - samples[i]))
}

test "First Light sings its notes from their sides, and its last ones fade to silence" {
  set_time_limit(3m)
  sides = sides_of(wav_of(Scene.first_light.piece(), 1))
  [left, right] = sides else panic("it's in stereo")
  expect (F64(left.size) / 48_000.0).round_to(2) == 33.09
  expect (20.0 * max(peak(left), peak(right)).log10()).is_near(-1.0, 0.001)

  // These are D3, and then G2, B3 and F♯4. D4 is left out, since it's also G2's third harmonic.
  expect notes_at(sides, 3.0) == [50]
  expect notes_at(sides, 16.0) == [43, 59, 66]
  expect strength(right, 66, 16.0) > 2.0 * strength(left, 66, 16.0)

  // G2 is on the right, and adds to D4 there, so D4 shows best in its own third harmonic.
  expect strength(left, 62, 16.0) > strength(right, 62, 16.0)
  expect strength(left, 81, 16.0) > 2.0 * strength(right, 81, 16.0)

  // These are A2 and D4, with no D3. E4 can't be told from A2's third harmonic.
  for seconds in [29.2, 30.0, 31.0, 32.0] {
    expect notes_at(sides, seconds) == [45, 62]
    expect strength(left, 50, seconds) < strength(left, 45, seconds) / 100.0
  }

  for side in sides {
    peaks = [29.1, 30.1, 31.1, 32.1].map(from => peak(side[frame(from)..frame(from + 0.9)]))
    expect peaks.reversed().is_sorted() and peaks[3] > 0.01
    expect peak(side[frame(33.085)..]) == 0.0
    expect largest_jump(side[frame(29.0)..]) <= largest_jump(side[frame(27.0)..frame(29.0)])
  }
}

// Four beats at 100 are 2.4 seconds, so with the fade there are 307,200 frames of four bytes.
test "the header says stereo, 48 kHz and 16 bits, and gives the length" {
  set_time_limit(2m)
  file = wav_of(Piece(Progression.of([Chord { root: 0, quality: :major }], 4), 100), 1)
  expect file.size == 44 + 1_228_800
  expect file.starts_with("RIFF")
    and file[8..].starts_with("WAVEfmt ")
    and file[36..].starts_with("data")
  expect [4, 16, 24, 28, 40].map(at => file.le32(at)) == [1_228_836, 16, 48_000, 192_000, 1_228_800]
  expect [20, 22, 32, 34].map(at => file.le16(at)) == [1, 2, 4, 16]
}

// At 60 beats a minute, each step is on time, and begins within a block of the synth. In these 20
// seconds, voices are born, held, moved and reunited.
test "it's what the page's synth sings, with each sample's echo, scaled and faded" {
  set_time_limit(3m)
  var piece = Scene.first_light.piece()
  piece.tempo = 60
  piece.progression.add_chord()
  piece.progression.chord_beats = 4
  var performance = Performance(piece), synth = Synth(48_000.0), dry = List<F32>()
  var block = List.filled(256, F32(0.0)), step = 0, was_one_held = false
  while dry.size < 2 * 24 * 48_000 {
    if step < 20 * 30 and dry.size >= 2 * 1600 * step {
      synth.follow(Cue.of(performance, piece, 100))
      if not performance.held(piece).is_empty() { was_one_held = true }
      performance.step(piece)
      step += 1
    }

    synth.fill(edit block)
    dry.extend(block)
  }

  sides = sides_of(wav_of(piece, 1))
  response = hall(48_000.0)
  var pairs = List<(F64, F64)>()
  for i in 0..dry.size by 9973 {
    var wet = F64(dry[i])
    for delay in 0..min(response.size, i / 2 + 1) {
      wet += F64(dry[i - 2 * delay] * response[delay])
    }

    faded = max(0.0, F64(i / 2) / 48_000.0 - 20.0) / 4.0
    pairs.push((wet * (faded * tau / 4.0).cos().powi(2), sides[i % 2][i / 2]))
  }

  scale = pairs.sum(it => it.0 * it.1) / pairs.sum(it => it.0 * it.0)
  expect was_one_held and scale > 1.0
  for (expected, heard) in pairs { expect heard.is_near(expected * scale, 0.0001) }
}
