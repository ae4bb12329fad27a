import random
import ./music/spelling { note_name }
import ./scenes { Scene, ready_made_route }
import ./sea/route

fn play(edit performance: Performance, piece: Piece, seconds: Int) {
  for _ in 0..seconds * 30 { performance.step(piece) }
}

test "with no divers, the school sings the root of each chord in turn" {
  piece = Scene.still_water.piece()
  var performance = Performance(piece), sung = List<(Int, Int)>()
  for _ in 0..5 {
    for tone in performance.tones(piece) { sung.push((tone.size, tone.note)) }
    play(edit performance, piece, 8)
  }

  expect sung == [(144, 48), (144, 45), (144, 53), (144, 43), (144, 48)]
}

test "divers split the school, and it's soon in unison again once they've gone" {
  piece = each(Scene.first_light, Scene.slow_tide, Scene.carousel, Scene.night_dive).piece()
  var performance = Performance(piece), seconds = 0
  while performance.tones(piece).size < 2 {
    play(edit performance, piece, 1)
    seconds += 1
    expect seconds < 15
  }

  play(edit performance, Scene.still_water.piece(), 20)
  expect performance.tones(piece).size == 1
}

// This goes by where the fish are, and not by the clusters that the school reports.
test "a new voice's fish have been well clear of all the others for a beat" {
  var piece = Scene.night_dive.piece()
  piece.tempo = 60
  var performance = Performance(piece), recent = List<List<Vector>>(), births = 0
  for _ in 0..60 * 30 {
    before = performance.tones(piece).map(tone => tone.group)
    performance.step(piece)
    recent.push(performance.school.fish.map(fish => fish.position))
    if recent.size > 30 { _ = recent.remove(0) }
    for tone in performance.tones(piece) {
      if before.has(tone.group) { continue }
      births += 1
      expect recent.all(places => gap_round(tone.group, performance.groups, places) > 36.0)
    }
  }

  expect births >= 10
}

fn gap_round(group: GroupId, groups: Groups, places: [Vector]) -> F64 {
  var gap = F64.infinity()
  for a, inside in places {
    for b, outside in places {
      if groups.of_fish[a] == group and groups.of_fish[b] != group {
        gap = min(gap, inside.distance_to(outside))
      }
    }
  }

  gap
}

test "fish that lose their voice in a crowded sea aren't given a new one within the beat" {
  set_time_limit(2m)
  var piece = Scene.first_light.piece()
  for number in 3..=5 { piece.add_diver(ready_made_route(number)) }
  var performance = Performance(piece), silenced = List<(Int, List<FishId>)>()
  for _ in 0..120 * 30 {
    before = copy performance.groups
    performance.step(piece)
    (of_fish, now) = (performance.groups.of_fish, performance.now())
    for group in Set.of(before.of_fish) {
      if of_fish.has(group) { continue }
      all_fish = List<FishId>.filled_by(school_size, fish => fish)
      silenced.push((now, all_fish.filter(fish => before.of_fish[fish] == group)))
    }

    for (time, members) in silenced {
      expect now - time >= beat or members.any(fish => before.of_fish.has(of_fish[fish]))
    }
  }

  expect silenced.size >= 40
}

test "a tone is placed at the middle of its own fish" {
  piece = Scene.night_dive.piece()
  var performance = Performance(piece)
  play(edit performance, piece, 20)
  expect performance.tones(piece).size > 1
  for tone in performance.tones(piece) {
    var offsets = Vector {}
    for id, fish in performance.school.fish {
      if performance.groups.of_fish[id] == tone.group { offsets += fish.position - tone.center }
    }

    expect offsets.length() < 0.001
  }
}

test "a diver swims a lap in its beats, and can swim it backward" {
  var piece = Scene.still_water.piece()
  piece.add_diver(route.Route.oval(Vector { x: 600.0, y: 330.0 }, 100.0, 100.0))
  diver = Diver { ..piece.divers[0], lap_beats: 8, is_reversed: each(false, true) }
  piece.replace_diver(diver)
  var performance = Performance(piece)
  start = performance.position_of(diver)
  play(edit performance, piece, 2)
  expect performance.position_of(diver).x
    .is_near(if diver.is_reversed { 500.0 } else { 700.0 }, 2.0)
  play(edit performance, piece, 6)
  expect performance.position_of(diver).distance_to(start) < 0.01
}

test "a split's ring has all but filled when it earns its voice" {
  piece = Scene.first_light.piece()
  var performance = Performance(piece), rings = List<Split>()
  while performance.tones(piece).size == 1 {
    rings = performance.splits()
    performance.step(piece)
  }

  expect rings.size == 1 and 0.96 < rings[0].progress < 1.0
  expect rings[0].center.distance_to(performance.tones(piece)[1].center) < 7.0
  expect performance.splits().is_empty()
}

// A link can hold any routes at all, and a piece can be replaced at any step. The proofs don't
// cover a panic, or a position that isn't a number.
test "any piece can be played, and swapped for any other during a split" (
  first: Piece,
  second: Piece,
) {
  set_time_limit(3m)
  opening = Scene.first_light.piece()
  var performance = Performance(opening)
  while performance.splits().is_empty() { performance.step(opening) }
  for piece in [first, second] {
    expect performance.tones(piece).size > 0
    for _ in 0..20 { performance.step(piece) }
    for tone in performance.tones(piece) {
      expect tone.center.distance_to(tone.center.kept_in_sea()) < 0.01
    }

    for split in performance.splits() { expect 0.0 < split.progress <= 1.0 }
  }
}

test "the braid has each fish's own seat, through splits and reunions" {
  piece = Scene.night_dive.piece()
  var performance = Performance(piece), most_seats = 0
  for _ in 0..20 * 30 {
    performance.step(piece)
    stitch = performance.braid.current.stitches.last() else panic("every line has a stitch")
    if stitch.position() != performance.playhead.position() { continue }
    for tone in performance.tones(piece) {
      for fish, group in performance.groups.of_fish {
        expect (stitch.seats[fish] == tone.seat) == (group == tone.group)
      }
    }

    most_seats = max(most_seats, Set.of(stitch.seats).size)
  }

  expect most_seats >= 3
}

// Adds, moves or removes a chord, or undoes the last such change, but keeps the one that's playing.
fn rearrange(
  edit piece: Piece,
  edit previous: Piece,
  playing: progression.Entry,
  edit chance: random.Rng,
) {
  var next = copy piece
  entries = piece.progression.entries
  picked = entries[chance.below(entries.size)].id
  match chance.below(4) {
    0 => next.progression.add_chord()
    1 => next.progression.move(picked, chance.below(entries.size))
    2 => next.progression.remove(picked)
    else => next = previous
  }

  if next.progression.entries.has(playing) { previous = replace(edit piece, next) }
}

fn without_repeats(chords: [Chord]) -> List<Chord> {
  var changes = List<Chord>()
  for sung in chords {
    if changes.last() != sung { changes.push(sung) }
  }

  changes
}

// A chord lasts 72 steps here, and a stitch is due every step or two.
test "however the chords are rearranged, each is sung in full, and is woven as it's sung" {
  set_time_limit(3m)
  var piece = Scene.still_water.piece(), chance = random.new(each(0..8))
  piece.tempo = 100
  piece.progression.chord_beats = 4
  var performance = Performance(piece)
  var previous = copy piece
  var playing = piece.progression.entries[0]
  var sung = List<Chord>(), lines = Map<Int, braid.Line>(), steps_unwoven = 0
  for step in 1..=1000 {
    while chance.below(12) == 0 {
      rearrange(edit piece, edit previous, playing, edit chance)
      performance.follow(piece)
      expect performance.chord(piece) == playing.chord
    }

    performance.step(piece)
    entries = piece.progression.entries
    at = entries.find(playing) else panic("it's never removed")
    if step % 72 == 0 { playing = entries[(at + 1) % entries.size] }
    expect performance.chord(piece) == playing.chord
    expect performance.playhead.beat_in_chord(piece.progression) == step % 72 / 18
    sung.push(playing.chord)

    last = performance.braid.current.stitches.last() else panic("every line has a stitch")
    steps_unwoven = if last.position() == performance.playhead.position() {
      0
    } else {
      steps_unwoven + 1
    }

    expect steps_unwoven < 3
    if performance.braid.finished.last() is some(line) and not lines.has(line.number) {
      lines[line.number] = line
    }
  }

  score = lines.values() + [performance.braid.current]
  named = score.flat_map(line => line.chord_changes().map(stitch => stitch.entry.chord))
  expect without_repeats(named) == without_repeats(sung)
  for line in score {
    for i in 1..line.stitches.size {
      expect 0.0 < line.stitches[i].position() - line.stitches[i - 1].position() < 0.05
      expect line.stitches[i].position() < F64(line.chord_count)
    }
  }
}

// Plays First Light for so long, and removes a chord. This gives the root and the beat that it's
// then on, and the next root with the step at which that comes.
fn after_removing(id: progression.EntryId, seconds: Int) -> ((Int, Int), (Int, Int)) {
  var piece = Scene.first_light.piece(), performance = Performance(piece), step = 30 * seconds
  play(edit performance, piece, seconds)
  piece.progression.remove(id)
  performance.follow(piece)
  now = (
    Int(performance.chord(piece).root),
    performance.playhead.beat_in_chord(piece.progression) + 1,
  )
  while performance.chord(piece).root == now.0 {
    performance.step(piece)
    step += 1
  }

  (now, (performance.chord(piece).root, step))
}

// The chords change at 14.55 and 29.09 seconds, which are in steps 437 and 873.
test "with Dadd9 removed, Bm7 leads to Gmaj7 and Asus4 to Bm7, both on time" {
  expect after_removing(0, 9) == ((11, 2), (7, 437))
  expect after_removing(0, 24) == ((9, 3), (11, 873))
}

test "if the playing chord is removed, the next has the rest of its beats, or the first begins" {
  expect after_removing(1, 9) == ((7, 2), (9, 437))
  expect after_removing(3, 24) == ((2, 1), (11, 720 + 219))
}

test "chords that begin again take one new line, wherever the first is then put" {
  var piece = Scene.still_water.piece(), performance = Performance(piece)
  play(edit performance, piece, 24)
  for _ in 0..3 {
    piece.progression.remove(piece.progression.entries[3].id)
    performance.follow(piece)
    piece.progression.add_chord()
    performance.follow(piece)
    piece.progression.move(piece.progression.entries[0].id, 3)
    performance.follow(piece)
  }

  expect performance.braid.lines().size == 1 and performance.playhead.position() == 3.0
  play(edit performance, piece, 1)
  expect performance.braid.lines().size == 2
}

test "edits that are made and undone between two steps leave the braid on its line" {
  piece = Scene.first_light.piece()
  var performance = Performance(piece), shorter = copy piece
  shorter.progression.remove(0)
  play(edit performance, piece, 9)
  for _ in 0..10 {
    performance.follow(shorter)
    performance.follow(piece)
  }

  performance.step(piece)
  expect performance.braid.lines().size == 1
}

fn listed(performance: Performance, piece: Piece) -> List<Text> {
  performance.tones(piece)
    .map(tone => "{note_name(performance.chord(piece), tone.seat)} {tone.size}")
}

test "Night Dive's groups fill out its chords before they double a note" {
  piece = Scene.night_dive.piece()
  var performance = Performance(piece)
  play(edit performance, piece, 11)
  expect listed(performance, piece) == ["A♭2 59", "C4 56", "G3 19", "E♭4 10"]
  play(edit performance, piece, 8)
  expect listed(performance, piece) == ["E♭3 108", "G3 15", "B♭3 21"]
}
