// What a person composes: the divers with their routes, and the chords.
import json { Json }
import ./music/line { read_line }
import ./music/progression { Progression }
import ./music/time { Tempo }
import ./sea/route { Route }

pub const most_divers = 5

// The number on a diver's buoy.
pub type DiverNumber = Int where 1 <= it <= most_divers

// A lap is a whole number of bars, so the divers loop in time with the music.
pub type LapBeats = Int where it is 8 | 12 | 16 | 24 | 32

pub const lap_choices: List<LapBeats> = [8, 12, 16, 24, 32]

// A new diver gets the lap that brings it nearest to this many of the sea's units a beat.
const easy_pace = 105.0

pub data Diver is Json {
  key number: DiverNumber,
  route: Route,
  lap_beats: LapBeats,
  is_reversed: Bool = false,
}

pub type Piece { pub readonly divers: List<Diver>, pub progression: Progression, pub tempo: Tempo }
  // allow(slow-guard): there are only five numbers, so a longer list fails by its sixth diver.
  claim every i in 0..@divers.size {
    every j in 0..i { @divers[i].number != @divers[j].number }
  }

pub Piece is Json

pub fn Piece.new(progression: Progression, tempo: Tempo) -> Piece {
  Piece { divers: [], progression, tempo }
}

pub fn Piece.diver(self, number: Int) -> Diver? {
  @divers.first_where(diver => diver.number == number)
}

// The number that the next diver would get, or none if they're all in the water.
pub fn Piece.free_number(self) -> DiverNumber? {
  claim if result is some(number) {
    every diver in @divers { diver.number != number }
  }

  for number in 1..=most_divers {
    if not @divers.any(diver => diver.number == number) { return number }
  }

  none
}

pub fn Piece.add_diver(edit self, route: Route) {
  number = @free_number() else return
  @divers.push(Diver { number, route, lap_beats: easy_lap(route) })
}

fn easy_lap(route: Route) -> LapBeats {
  beats = route.length() / easy_pace
  lap_choices.min_by(lap => (F64(lap) - beats).abs()) else panic("there are laps to choose from")
}

// Puts this diver in place of the one that has its number, if that's still there.
pub fn Piece.replace_diver(edit self, diver: Diver) {
  at = @divers.find_where(other => other.number == diver.number) else return
  @divers[at] = diver
}

pub fn Piece.remove_diver(edit self, number: DiverNumber) {
  @divers.retain(diver => diver.number != number)
}

pub fn Piece.apply_line(edit self, line: Str) {
  // A line that's refused changes nothing, and nor does one with the chords that are already there.
  claim if read_line(line) returns chords {
    succeeds and @progression.chords() == chords
  } else {
    fails
  }

  claim if fails or @progression.chords() == old @progression.chords() { identical(self, old self) }
  claim identical(@divers, old @divers) and @tempo == old @tempo
  claim @progression.chord_beats == old @progression.chord_beats

  @progression.set_chords(read_line(line))
}
