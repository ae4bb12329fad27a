import ../music/chord { Chord }
import ../music/progression { Progression }
import ../piece { Piece }
import ../scenes { Scene }
import ./helpers { transcript_of }
import ./part { Controller }

fn beats(pulse: Int) -> F64 { (F64(pulse) / 1800.0).round_to(2) }

// Each note's pitch, and the beats at which it starts and ends.
fn notes_of(part: Part) -> List<(Int, F64, F64)> {
  part.notes.map(note => (Int(note.pitch), beats(note.from), beats(note.until)))
}

fn value_at(part: Part, controller: Controller, at: F64) -> u8? {
  part.settings.last_where(it => it.controller == controller and beats(it.at) <= at)?.value
}

test "First Light has four parts" {
  parts = transcript_of(Scene.first_light.piece(), 1).parts.filter(it => not it.notes.is_empty())
  expect parts.map(part => part.seat) == [0, 1, 2, 3]
  expect notes_of(parts[0]) == [(50, 0.0, 8.0), (47, 8.0, 16.0), (43, 16.0, 24.0), (45, 24.0, 32.0)]
  expect notes_of(parts[1])
    == [(66, 5.21, 8.0), (62, 8.0, 16.0), (59, 16.0, 19.25), (59, 21.16, 24.0), (62, 24.0, 32.0)]
  expect notes_of(parts[2]) == [(57, 9.39, 16.0), (66, 16.0, 24.0), (64, 24.0, 32.0)]
  expect notes_of(parts[3]) == [(66, 15.03, 16.0), (62, 16.0, 24.0), (74, 24.0, 27.65)]
  expect [0.0, 5.2, 5.21].map(at => value_at(parts[0], :expression, at)) == [127, 127, 110]
  expect value_at(parts[1], :expression, 5.21) == 103 and value_at(parts[1], :pan, 5.21) == 105
}

test "in Slow Tide, a voice is born on a chord's first beat, and another is held for a beat" {
  set_time_limit(2m)
  parts = transcript_of(Scene.slow_tide.piece(), 3).parts
  expect parts[3].notes.any(note => note.pitch == 62 and note.from == 16 * 1800)
  expect notes_of(parts[1]).has((57, 65.97, 66.99))
  during = parts[1].settings.filter(it => 65.97 <= beats(it.at) < 66.99)
  expect during.map(it => (beats(it.at), it.controller, Int(it.value)))
    == [(65.97, :expression, 88), (65.97, :pan, 120)]
}

test "in Carousel, a held voice and a new one share a note, and the larger sets its expression" {
  set_time_limit(3m)
  part = transcript_of(Scene.carousel.piece(), 7).parts[1]
  expect notes_of(part)
    .any(((pitch, from, until)) => pitch == 57 and from < 159.1 and until > 159.3)
  expect [159.1, 159.14, 159.25, 159.26].map(at => value_at(part, :expression, at))
    == [102, 102, 102, 55]
}

test "a note carries on across a change of chord that keeps its pitch" {
  (c, a_flat) = (Chord { root: 0, quality: :major }, Chord { root: 8, quality: :major })
  piece = Piece(Progression.of([c, Chord { ..c, quality: :minor }, a_flat, a_flat], 8), 60)
  parts = transcript_of(piece, 1).parts
  expect notes_of(parts[0]) == [(48, 0.0, 16.0), (44, 16.0, 32.0)]
  expect parts[1..].all(part => part.notes.is_empty())
}
