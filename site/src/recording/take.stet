// Performs a plan from its start, apart from the performance that the page is playing.
import ../audio/synth { Cue }
import ../performance { Performance }
import ./plan { Plan }

// The pulses from `from` up to `until`.
pub data Span { from: Int, until: Int }

pub type Take { pub readonly plan: Plan, performance: Performance, pub readonly steps: Size }

pub fn Take.new(plan: Plan) -> Take {
  Take { plan, performance: Performance(plan.piece), steps: 0 }
}

pub fn Take.step(edit self) {
  @performance.step(@plan.piece)
  @steps += 1
}

// The step that ends the last chord would begin another, so it's no part of the recording.
pub fn Take.is_over(self) -> Bool { @steps * @plan.piece.tempo >= @plan.end() }

// What's being sung, and for how long.
pub fn Take.cue(self) -> Cue { Cue.of(@performance, @plan.piece, 100) }

pub fn Take.span(self) -> Span {
  Span { from: @plan.time_of(@steps), until: @plan.time_of(@steps + 1) }
}

// From 0 to 1.
pub fn Take.progress(self) -> F64 { F64(@span().from) / F64(@plan.end()) }
