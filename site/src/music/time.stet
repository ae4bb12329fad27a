// Musical time is counted in whole pulses, so a beat is exact at any tempo, even one that changes.

pub const steps_per_second = 30

// With this many pulses to a beat, one step lasts as many pulses as there are beats in a minute.
pub const beat = 60 * steps_per_second

pub const slowest_tempo = 40
pub const fastest_tempo = 100

// In beats a minute, and so also in pulses a step.
pub type Tempo = Int where slowest_tempo <= it <= fastest_tempo
