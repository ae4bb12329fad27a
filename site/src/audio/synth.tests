// These listen to the samples themselves.
import math { tau }
import random
import ../music/choir { Choir }
import ../music/chord { Chord }
import ../scenes { Scene }
import ../sea/vector { Vector }

const rate = 24_000.0

// The frequencies of C3, E4 and G3, and of a note between the first two that's not in their chord.
const c3 = 130.81
const e4 = 329.63
const g3 = 196.0
const a3 = 220.0

// Each voice is its size, its note and how far across the sea it is.
fn cue(voices: [(Size, Int, F64)], beat: Size = 0, volume: F64 = 1.0, depth: F64 = 330.0) -> Cue {
  var of_fish: GroupOfFish = [0; 144], tones = List<Tone>(), next = 0
  for seat, (size, note, x) in voices {
    of_fish[next..next + size].fill(seat)
    next += size
    tones.push(Tone { group: seat, size, seat, note, center: Vector { x, y: depth } })
  }

  Cue { tones, held: [], of_fish, beat, volume }
}

data Recording { left: List<F64> = [], right: List<F64> = [] }

fn listen(edit synth: Synth, seconds: F64) -> Recording {
  var recording = Recording {}, block = List.filled(256, F32(0.0))
  while F64(recording.left.size) < seconds * rate {
    synth.fill(edit block)
    for pair in block.chunks(2) {
      recording.left.push(F64(pair[0]))
      recording.right.push(F64(pair[1]))
    }
  }

  recording
}

fn settled_on(voices: [(Size, Int, F64)]) -> Synth {
  var synth = Synth(rate)
  synth.follow(cue(voices))
  _ = listen(edit synth, 3.0)
  synth
}

// The amplitude of one frequency in the samples.
fn strength(samples: [F64], hertz: F64) -> F64 {
  var total = Vector {}
  for i, sample in samples {
    window = 1.0 - (tau * F64(i) / F64(samples.size)).cos()
    total += Vector.at_angle(tau * hertz * F64(i) / rate) * (sample * window)
  }

  2.0 * total.length() / F64(samples.size)
}

fn power(samples: [F64]) -> F64 { samples.sum(sample => sample * sample) / F64(samples.size) }

test "each voice sounds its own note, and no other" {
  var synth = settled_on([(100, 48, 600.0), (44, 64, 600.0)])
  heard = listen(edit synth, 0.5).left
  expect strength(heard, c3) > 0.02 and strength(heard, e4) > 0.01
  expect strength(heard, g3) < 0.001 and strength(heard, a3) < 0.001
}

test "a group is heard on its own side" {
  var synth = settled_on([(72, 48, 100.0), (72, 55, 1100.0)])
  heard = listen(edit synth, 0.5)
  expect strength(heard.left, c3) > 50.0 * strength(heard.right, c3)
  expect strength(heard.right, g3) > 50.0 * strength(heard.left, g3)
}

test "a quarter of the fish have a quarter of the power" {
  var large = settled_on([(108, 48, 100.0), (36, 64, 1100.0)])
  var small = settled_on([(135, 48, 100.0), (9, 64, 1100.0)])
  ratio = power(listen(edit large, 1.0).right) / power(listen(edit small, 1.0).right)
  expect ratio.is_near(4.0, 0.1)
}

test "a new voice begins on its note" {
  var synth = settled_on([(144, 48, 100.0)])
  synth.follow(cue([(100, 48, 100.0), (44, 64, 1100.0)]))
  heard = listen(edit synth, 0.15).right
  expect strength(heard, e4) > 20.0 * strength(heard, a3)
}

test "a voice that's already singing follows its group's note, side and size" {
  var grown = settled_on([(135, 48, 100.0), (9, 55, 1100.0)]), small = copy grown
  grown.follow(cue([(108, 48, 1100.0), (36, 64, 100.0)]))
  small.follow(cue([(135, 48, 1100.0), (9, 64, 100.0)]))
  _ = (listen(edit grown, 3.0), listen(edit small, 3.0))
  heard = listen(edit grown, 0.5)
  expect strength(heard.left, e4) > 0.02 and strength(heard.left, g3) < 0.001
  expect strength(heard.right, c3) > 50.0 * strength(heard.left, c3)
  expect (power(heard.left) / power(listen(edit small, 0.5).left)).is_near(4.0, 0.1)
}

test "a voice slides to its note in a new chord, and is there within half a second" {
  var synth = settled_on([(144, 48, 600.0)])
  synth.follow(cue([(144, 64, 600.0)]))
  sliding = listen(edit synth, 0.12).left
  expect strength(sliding, a3) > 5.0 * strength(sliding, e4)
  _ = listen(edit synth, 0.38)
  expect strength(listen(edit synth, 0.5).left, e4) > 0.04
}

test "a new voice rings a bell an octave up, unless it's the root" {
  var synth = Synth(rate)
  synth.follow(cue([(144, 48, 100.0)]))
  expect strength(listen(edit synth, 0.06).left, 2.0 * c3) < 0.01
  _ = listen(edit synth, 1.0)
  synth.follow(cue([(72, 48, 100.0), (72, 55, 1100.0)]))
  expect strength(listen(edit synth, 0.06).right, 2.0 * g3) > 0.05
}

test "a shallower group is brighter" {
  overtones = [60.0, 600.0].map(y => {
    var synth = Synth(rate)
    synth.follow(cue([(144, 48, 600.0)], depth: y))
    _ = listen(edit synth, 2.0)
    heard = listen(edit synth, 0.2).left
    strength(heard, 10.0 * c3) / strength(heard, c3)
  })

  expect overtones[0] > 2.0 * overtones[1]
}

test "a voice that's fading away isn't taken for a new group with the same id" {
  var synth = settled_on([(72, 48, 100.0), (72, 55, 1100.0)])
  synth.follow(cue([(144, 48, 100.0)]))
  synth.follow(cue([(72, 48, 100.0), (72, 64, 1100.0)]))
  _ = listen(edit synth, 7.0)
  expect synth.followers.size == 2 and strength(listen(edit synth, 0.5).right, e4) > 0.02
}

test "a reunion slides down through the notes between, and ends in unison" {
  var synth = settled_on([(100, 48, 600.0), (44, 64, 600.0)])
  synth.follow(cue([(144, 48, 600.0)]))
  _ = listen(edit synth, 0.08)
  expect strength(listen(edit synth, 0.12).left, a3) > 0.01
  _ = listen(edit synth, 6.0)
  expect synth.followers.size == 1
  expect strength(listen(edit synth, 0.5).left, e4) < 0.001
}

test "a voice slides to the group that its fish joined, which needn't have the root" {
  var synth = settled_on([(80, 48, 100.0), (40, 55, 1100.0), (24, 64, 1100.0)])
  synth.follow(cue([(80, 48, 100.0), (64, 55, 1100.0)]))
  _ = listen(edit synth, 1.0)
  expect strength(listen(edit synth, 0.3).left, c3) > 0.02
  expect synth.followers.size == 3 and strength(listen(edit synth, 0.3).right, c3) < 0.0005
}

test "the voices take turns to ring on the beat, an octave up" {
  var synth = settled_on([(72, 48, 100.0), (72, 55, 1100.0)]), unrung = copy synth
  synth.follow(cue([(72, 48, 100.0), (72, 55, 1100.0)], beat: 1))
  (rung, plain) = (listen(edit synth, 0.3), listen(edit unrung, 0.3))
  expect rung.left == plain.left
  bell = List.filled_by(rung.right.size, i => rung.right[i] - plain.right[i])
  expect strength(bell, 2.0 * g3) > 0.02
}

test "nothing clicks when everything changes at once, or when the sound is turned off" {
  var synth = settled_on([(144, 43, 100.0)]), heard = listen(edit synth, 0.1).left
  for next in [
    cue([(72, 50, 1100.0), (72, 55, 100.0)], beat: 1),
    cue([(144, 48, 100.0)], volume: 0.0),
  ] {
    synth.follow(next)
    heard.extend(listen(edit synth, 0.6).left)
  }

  for i in 1..heard.size { expect (heard[i] - heard[i - 1]).abs() < 0.04 }
  expect power(listen(edit synth, 0.1).left) < 1e-10
}

test "a voice for every fish doesn't overload the speaker" {
  var synth = Synth(rate)
  synth.follow(cue(List.filled(144, (1, 64, 100.0))))
  expect listen(edit synth, 0.1).left.all(sample => sample.abs() <= 1.0)
}

test "a cue has the beat of the chord, and the square of the volume" {
  piece = Scene.still_water.piece()
  var performance = Performance(piece), beats = List<Int>()
  for _ in 0..10 {
    beats.push(Cue.of(performance, piece, 100).beat)
    for _ in 0..30 { performance.step(piece) }
  }

  expect beats == [0, 1, 2, 3, 4, 5, 6, 7, 0, 1]
  expect [0, 50, 100].map(percent => Cue.of(performance, piece, percent).volume) == [0.0, 0.25, 1.0]
}

// Takes so many steps, and tells the synth of each, as the page does.
fn perform(
  edit performance: Performance,
  edit synth: Synth,
  piece: Piece,
  steps: Int,
) -> Recording {
  var recording = Recording {}
  for _ in 0..steps {
    performance.step(piece)
    synth.follow(Cue.of(performance, piece, 100))
    heard = listen(edit synth, 0.03)
    recording.left.extend(heard.left)
    recording.right.extend(heard.right)
  }

  recording
}

// At the next step, which is at 73.3 seconds, 33 fish earn A3 on the right. They have it for one.
fn slow_tide_before_its_blip() -> (Performance, Synth) {
  piece = Scene.slow_tide.piece()
  var performance = Performance(piece), synth = Synth(rate)
  for _ in 0..2188 { performance.step(piece) }
  _ = perform(edit performance, edit synth, piece, 10)
  (performance, synth)
}

test "a voice whose group lasts one step is heard on its note for a beat, and then slides away" {
  set_time_limit(2m)
  piece = Scene.slow_tide.piece()
  var (performance, synth) = slow_tide_before_its_blip()
  _ = perform(edit performance, edit synth, piece, 1)
  expect performance.tones(piece).map(tone => (tone.size, tone.note)) == [(111, 53), (33, 57)]
  _ = perform(edit performance, edit synth, piece, 1)
  expect performance.tones(piece).size == 1

  // Its bell is an octave up.
  early = perform(edit performance, edit synth, piece, 8).right
  expect strength(early, 2.0 * a3) > 0.03
  _ = perform(edit performance, edit synth, piece, 16)
  expect strength(perform(edit performance, edit synth, piece, 8).right, a3) > 0.03

  // That was 74.4 seconds.
  expect strength(perform(edit performance, edit synth, piece, 8).right, a3) < 0.01
}

// `tone` is what a voice last showed in the list, and `age` is in 1,800ths of a beat.
data Listed { tone: Tone, age: Int = 0 }

// What should be sounding, worked out from nothing but the list of voices after each step.
fn due_to_sound(
  listed: Map<GroupId, Listed>,
  performance: Performance,
  piece: Piece,
) -> List<Tone> {
  var due = List<Tone>()
  for group, voice in listed {
    if voice.age < 1800 or performance.groups.of_fish.has(group) {
      due.push(Tone { ..voice.tone, note: performance.chord(piece).note_for(voice.tone.seat) })
    }
  }

  due.sorted_by(tone => tone.group)
}

// The synth may hear of a step several times, as in a pause, or not at all, as on a busy page.
test "every voice sounds until its group has ended and it's a beat old, and no longer" {
  set_time_limit(3m)
  seed = each(0..4)
  var piece = Scene.all[seed].piece(), chance = random.new(seed)
  var performance = Performance(piece), synth = Synth(rate)
  var listed = Map<GroupId, Listed>(), cues_with_a_wait = 0
  for _ in 0..90 * 30 {
    if chance.below(40) == 0 { piece.tempo = 40 + chance.below(61) }
    if chance.below(40) == 0 {
      piece.progression = Scene.all[chance.below(5)].piece().progression
    }

    performance.step(piece)
    for _, edit voice in listed { voice.age += piece.tempo }
    for tone in performance.tones(piece) {
      listed.get_or_insert(tone.group, Listed { tone }).tone = tone
    }

    for _ in 0..chance.below(3) {
      synth.follow(Cue.of(performance, piece, 100))
      aims = synth.followers
        .filter(follower => not follower.singer.is_leaving)
        .map(follower => follower.singer.aim)
      expect aims.sorted_by(tone => tone.group) == due_to_sound(listed, performance, piece)
      if aims.size > performance.choir.voices.size { cues_with_a_wait += 1 }
    }
  }

  expect cues_with_a_wait > 0
}

// The note that each singer aims at, and whether it's sliding away.
fn singers(synth: Synth) -> List<(Int, Bool)> {
  synth.followers.map(follower => (follower.singer.aim.note, follower.singer.is_leaving))
}

test "a new performance ends the wait" {
  set_time_limit(2m)
  piece = Scene.slow_tide.piece()
  var (performance, synth) = slow_tide_before_its_blip()
  _ = perform(edit performance, edit synth, piece, 5)
  expect singers(synth) == [(53, false), (57, false)]
  synth.follow(Cue.of(Performance(piece), piece, 100))
  expect singers(synth) == [(53, true), (53, true), (53, false)]
}

// At 60 beats a minute, C becomes Am at step 15. From step 0 until `end`, 44 fish are a group, and
// from step `next`, so are 10 others. This gives the singers after each step.
fn singers_through_a_split(end: Int, next: Int = 99) -> List<List<(Int, Bool)>> {
  var choir = Choir(), lives = sustain.Sustain(), synth = Synth(rate)
  List.filled_by(61, step => {
    var of_fish: GroupOfFish = [0; 144]
    if step < end { of_fish[100..].fill(1) }
    if step >= next { of_fish[..10].fill(2) }
    playing = if step < 15 {
      Chord { root: 0, quality: :major }
    } else {
      Chord { root: 9, quality: :minor }
    }

    choir.follow(of_fish, playing)
    tones = tone.tones_of(choir, playing, _ => Vector {})
    lives.follow(tones, of_fish, 60 * step)
    synth.follow(Cue { tones, held: lives.held(of_fish, playing), of_fish, beat: 0, volume: 1.0 })
    singers(synth)
  })
}

test "a held voice follows a change of chord, and slides away a beat after its birth" {
  expect singers_through_a_split(3).map(all => all[1])
    == List.filled(15, (64, false)) + List.filled(15, (60, false)) + List.filled(31, (45, true))
}

test "a voice whose group ends after two beats slides at once" {
  expect singers_through_a_split(60)[59..].map(all => all[1]) == [(60, false), (45, true)]
}

test "a held voice keeps its place when a newer one takes it, and then follows its own fish" {
  sung = singers_through_a_split(3, next: 10)
  expect sung[29] == [(45, false), (60, false), (60, false)]
  expect sung[30] == [(45, false), (45, true), (60, false)]
}

fn decibels(ratio: F64) -> F64 { 20.0 * ratio.log10() }

// The strength of the bell that a voice of this size rings as it's born on E4.
fn birth_bell(size: Size) -> F64 {
  var synth = Synth(rate)
  synth.follow(cue([(144 - size, 48, 100.0), (size, 64, 1100.0)]))
  strength(listen(edit synth, 0.06).right, 2.0 * e4)
}

test "the bell of 1 fish is 18 decibels quieter than that of 64" {
  expect decibels(birth_bell(64) / birth_bell(1)).is_near(18.0, 1.0)
}

// The power of a voice as it's born, as it rings on a beat, and as that dies away.
fn powers_through_a_life(size: Size) -> List<F64> {
  var synth = Synth(rate)
  [0, 0, 1, 1, 2, 2].map(beat => {
    synth.follow(cue([(144 - size, 48, 100.0), (size, 64, 1100.0)], beat: beat))
    power(listen(edit synth, 0.1).right)
  })
}

test "all the sound that a group makes has a power in proportion to its size" {
  set_time_limit(2m)
  of_one = powers_through_a_life(1)
  for size in 2..=72 {
    for i, heard in powers_through_a_life(size) {
      expect (heard / of_one[i] / F64(size)).is_near(1.0, 0.05)
    }
  }
}
