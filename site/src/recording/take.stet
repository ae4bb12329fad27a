// Performs a plan from its start, apart from the performance that the page is playing.
import ../audio/synth { Cue }
import ../music/chord { Chord }
import ../music/progression { ChordBeats, most_chords, whole_chord }
import ../music/time { Tempo, beat }
import ../performance { Performance }
import ./plan { Plan }

// The pulses from `from` up to `until`.
pub data Span { from: Int, until: Int } where 0 <= from < until

pub type Take { pub readonly plan: Plan, performance: Performance, pub readonly steps: Size }
  claim is_in_time(@performance, @plan, @steps * @plan.piece.tempo)

// The playhead is where the plan says that it is at this pulse.
spec fn is_in_time(performance: Performance, plan: Plan, pulse: Int) -> Bool {
  progression = plan.piece.progression
  performance.progression == progression
    and performance.playhead.index == pulse / plan.chord_pulses() % progression.entries.size
    and performance.playhead.into_chord
      == pulse % plan.chord_pulses() * (16 / progression.chord_beats)
}

pub fn Take.new(plan: Plan) -> Take {
  // It begins as the page's performance does.
  claim identical(result.performance, Performance(plan.piece)) and result.steps == 0
  claim result.plan == plan

  Take { plan, performance: Performance(plan.piece), steps: 0 }
}

pub fn Take.step(edit self) {
  // It takes the page's own step, once, with the piece that was planned.
  claim Performance.step.calls.size == 1 and @steps == old @steps + 1 and @plan == old @plan
  claim before Performance.step(stepped, piece) {
    identical(stepped, old @performance) and piece == old @plan.piece
  }

  proof playhead_keeps_time(
    @steps * @plan.piece.tempo,
    @plan.piece.tempo,
    @plan.piece.progression.chord_beats,
    @plan.piece.progression.entries.size,
  )
  @performance.step(@plan.piece)
  @steps += 1
}

// The playhead counts in shares of a chord, and a plan in pulses. A step moves the two alike.
proof fn playhead_keeps_time(pulse: Int, tempo: Tempo, chord_beats: ChordBeats, count: Int) {
  require pulse >= 0 and 1 <= count <= most_chords

  spec (length, rate) = (chord_beats * beat, 16 / chord_beats)
  spec reached = pulse % length * rate + tempo * rate
  claim (pulse + tempo) % length * rate == reached % whole_chord
  claim (pulse + tempo) / length % count
    == if reached < whole_chord {
      pulse / length % count
    } else {
      (pulse / length % count + 1) % count
    }
}

// The step that ends the last chord would begin another, so it's no part of the recording.
pub fn Take.is_over(self) -> Bool { @steps * @plan.piece.tempo >= @plan.end() }

pub spec fn Take.chord(self) -> Chord { @performance.chord(@plan.piece) }

// What's being sung, and for how long.
pub fn Take.cue(self) -> Cue {
  // It has the voices that the page's synth would be told of, held ones included.
  claim identical(
    result.sounding(),
    @performance.tones(@plan.piece) + @performance.held(@plan.piece).map(life => life.tone),
  )
  claim every tone in result.sounding() { tone.note == @chord().note_for(tone.seat) }

  Cue.of(@performance, @plan.piece, 100)
}

pub fn Take.span(self) -> Span {
  // No span reaches over a change of chord.
  claim every pulse in result.from..result.until { @plan.chord_at(pulse) == @chord() }
  claim @is_over() or result.until <= @plan.end()

  Span { from: @plan.time_of(@steps), until: @plan.time_of(@steps + 1) }
}

// From 0 to 1.
pub fn Take.progress(self) -> F64 { F64(@span().from) / F64(@plan.end()) }
