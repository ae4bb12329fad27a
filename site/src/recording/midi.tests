import ../music/chord { Chord }
import ../music/progression { Progression }
import ../performance { Performance }
import ../piece { Piece }
import ../scenes { Scene }
import ./helpers { Track, midi_of, piece_with_sixteen_places, read_midi }

fn tracks_of(piece: Piece, times: Int) -> List<Track> { read_midi(midi_of(piece, times)) }

test "First Light is 32 beats of 4/4 at 66, with a marker for each chord and four choirs" {
  tracks = tracks_of(Scene.first_light.piece(), 1)
  expect tracks.all(it => it.end == 32 * 1800) and tracks[0].channels.size == 0

  // A beat is 909,091 microseconds.
  timing = tracks[0].metas.filter(it => it.kind > 0x50).map(it => (it.at, it.kind, it.contents))
  expect timing == [(0, 0x58, [4, 2, 24, 8]), (0, 0x51, [0x0d, 0xdf, 0x23])]
  expect tracks[0].texts(6) == [(0, "Dadd9"), (14_400, "Bm7"), (28_800, "Gmaj7"), (43_200, "Asus4")]
  expect tracks[1..].map(it => it.name()) == ["Root", "Part 2", "Part 3", "Part 4"]
  for i, it in tracks[1..] {
    expect it.channels == Set.of([i + 1]) and it.programs == [53]
  }
}

test "every chord has a marker each time through, even a repeat, with b and # in its name" {
  (c, a_flat) = (Chord { root: 0, quality: :major }, Chord { root: 8, quality: :major })
  chords = [c, Chord { ..c, quality: :minor }, a_flat, a_flat]
  tracks = tracks_of(Piece(Progression.of(chords, 8), 60), 1)
  expect tracks[0].texts(6).map(it => it.1) == ["C", "Cm", "Ab", "Ab"]
  expect tracks[1..].map(it => it.name()) == ["Root"]

  alone = Progression.of([Chord { root: 6, quality: :half_diminished }], 4)
  expect tracks_of(Piece(alone, 100), 2)[0].texts(6) == [(0, "F#m7b5"), (7200, "F#m7b5")]
}

test "numbers are written as the standard's examples are" {
  expect [0, 0x7f, 0x80, 0x3fff, 0x4000, 0x1f_ffff].map(n => variable_length(n))
    == [[0], [0x7f], [0x81, 0], [0xff, 0x7f], [0x81, 0x80, 0], [0xff, 0xff, 0x7f]]
}

// This plays the piece as the page does, and looks at the file at each step.
fn expect_file_to_follow_the_page(piece: Piece, times: Int) {
  tracks = tracks_of(piece, times)
  chord_ticks = piece.progression.chord_beats * 1800
  end = times * piece.progression.entries.size * chord_ticks
  var performance = Performance(piece), heard = Set<Int>()
  for tick in 0..end by piece.tempo {
    voices = performance.tones(piece) + performance.held(piece).map(life => life.tone)
    for seat in 0..15 {
      name = if seat == 0 { "Root" } else { "Part {seat + 1}" }
      found = tracks.first_where(it => it.name() == name)
      lead = voices.filter(it => it.seat == seat).sorted_by(it => -it.size).first()
      expect found?.pitch_at(tick) == lead.map(it => Int(it.note))
      (some(track), some(tone)) = (found, lead) else continue
      heard.add(seat)
      expression = F64(track.control_at(11, tick) else panic("it's set"))
      expect expression.is_near(127.0 * (F64(tone.size) / 144.0).pow(0.25), 0.5001)
      pan = F64(track.control_at(10, tick) else panic("it's set"))
      expect pan.is_near(64.0 + 63.0 * tone.pan(), 0.5001)
    }

    performance.step(piece)
  }

  expect tracks.size == 1 + heard.size

  // A change is at a step or on a chord's first beat, and never just after that beat.
  for note in tracks.flat_map(it => it.notes) {
    expect note.until <= end
    for tick in [note.from, note.until] {
      expect tick % chord_ticks == 0
        or (tick % piece.tempo == 0 and tick % chord_ticks >= piece.tempo)
    }

    for i in note.from / chord_ticks..=(note.until - 1) / chord_ticks {
      under = piece.progression.entries[i % piece.progression.entries.size].chord
      semitones = (note.pitch - under.root) % 12
      expect semitones == 0 or under.quality.harmony().any(it => it.semitones == semitones)
    }
  }
}

test "each scene's file has just the page's notes, in their chords, with no slivers" {
  set_time_limit(3m)
  expect_file_to_follow_the_page(each(Scene.all).piece(), 1)
}

test "so has the file of any divers at any tempo" (drawn: Piece) {
  set_time_limit(3m)
  var piece = drawn
  piece.progression = Progression.of([drawn.progression.entries[0].chord], 4)
  expect_file_to_follow_the_page(piece, 2)
}

test "the first fifteen places have a channel each, and none has the drums'" {
  set_time_limit(2m)
  parts = tracks_of(piece_with_sixteen_places(), 2)[1..]
  expect parts.flat_map(it => it.channels.keys())
    == [1, 2, 3, 4, 5, 6, 7, 8, 9, 11, 12, 13, 14, 15, 16]
  expect parts[14].name() == "Part 15"
  expect_file_to_follow_the_page(piece_with_sixteen_places(), 2)
}
