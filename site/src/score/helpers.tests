import ../music/progression { Playhead, whole_chord }

// `position` counts chords from the start of the progression.
pub fn playhead_at(position: F64) -> Playhead {
  shares = (position * F64(whole_chord)).round().to_int() else panic("it's a number")
  Playhead { index: shares / whole_chord, into_chord: shares % whole_chord }
}
