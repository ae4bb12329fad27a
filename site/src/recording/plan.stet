// What's to be recorded: a piece, so many times through its chords. Times are in pulses.
import json { Json }
import ../music/chord { Chord }
import ../music/time { beat, steps_per_second }
import ../piece { Piece }

pub const most_minutes = 5

// A plan has its own copy of the piece, so no later edit can reach it.
pub type Plan { pub readonly piece: Piece, pub readonly times: Int }
  claim 1 <= @times <= most_times(@piece)

pub Plan is Json

pub fn Plan.new(piece: Piece, times: Int) -> Plan {
  require 1 <= times <= most_times(piece)

  Plan { piece, times }
}

pub fn most_times(piece: Piece) -> Int {
  // Every piece can be recorded. That many times fit in five minutes, and one more wouldn't.
  spec beats = piece.progression.entries.size * piece.progression.chord_beats
  claim 1 <= result and result * beats <= 5 * piece.tempo < (result + 1) * beats

  most_minutes * piece.tempo / (piece.progression.entries.size * piece.progression.chord_beats)
}

pub fn Plan.chord_count(self) -> Int { @times * @piece.progression.entries.size }
pub fn Plan.chord_pulses(self) -> Int { @piece.progression.chord_beats * beat }

// When the last chord ends.
pub fn Plan.end(self) -> Int { @chord_count() * @chord_pulses() }

pub fn Plan.seconds(self) -> F64 { F64(@end()) / F64(@piece.tempo * steps_per_second) }

pub fn Plan.chord_at(self, pulse: Int) -> Chord {
  require pulse >= 0

  entries = @piece.progression.entries
  entries[pulse / @chord_pulses() % entries.size].chord
}

// When what changes in this step is recorded. If a chord begins in it, that's on its first beat.
pub fn Plan.time_of(self, step: Size) -> Int {
  // It's never late, and is early by less than a step.
  claim (step - 1) * @piece.tempo < result <= step * @piece.tempo and result >= 0

  pulse = step * @piece.tempo
  into_chord = pulse % @chord_pulses()
  if into_chord < @piece.tempo { pulse - into_chord } else { pulse }
}
