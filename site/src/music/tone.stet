// What each voice sings. The speaker, the lists and the drawings all go by this.
import ../groups/groups { GroupId }
import ../groups/partition { school_size }
import ../sea/vector { Vector, sea_height, sea_width }
import ./choir { Choir, Voice }
import ./chord { Chord, Note, Seat, seats_have_different_notes }

pub data Tone { key group: GroupId, size: Size, seat: Seat, note: Note, center: Vector }

// A tone for each voice, from the root's seat up.
pub fn tones_of(choir: Choir, chord: Chord, center_of: fn(GroupId) -> Vector) -> List<Tone> {
  claim result.size == choir.voices.size and result.sum(tone => tone.size) == school_size
  claim every tone in result { chord.has(tone.note) }
  claim every tone in result {
    choir.voices.has(Voice { group: tone.group, size: tone.size, seat: tone.seat })
  }

  // The first is the largest, and it's the only one that sings the root.
  claim every i, tone in result {
    tone.size <= result[0].size and (tone.note % 12 == chord.root) == (i == 0)
  }

  claim result.all_distinct(tone => tone.group)
  claim if result.size <= 7 { result.all_distinct(tone => tone.note) }

  voices = choir.voices.sorted_by(voice => voice.seat)
  proof permutation_distinct(choir.voices, voices, voice => voice.group)
  proof permutation_distinct(choir.voices, voices, voice => voice.seat)
  prove every i in 0..voices.size {
    every j in 0..i {
      if voices.size <= 7 {
        chord.note_for(voices[j].seat) != chord.note_for(voices[i].seat)
      }
    }
  } by {
    seats_have_different_notes(chord, voices[j].seat, voices[i].seat)
  }

  voices.map(voice => Tone {
    group: voice.group,
    size: voice.size,
    seat: voice.seat,
    note: chord.note_for(voice.seat),
    center: center_of(voice.group),
  })
}

// From 0 to 1. Every fish adds the same power, so the school is as loud however it's divided.
pub fn Tone.loudness(self) -> F64 { (F64(@size) / F64(school_size)).sqrt() }

// From -1 at the left to 1 at the right. Fish shun the edges, so the ends come a little inside
// them.
pub fn Tone.pan(self) -> F64 { ((@center.x / F64(sea_width) - 0.5) * 2.5).clamp(-1.0, 1.0) }

// From 0 at the bottom of the sea to 1 at the surface.
pub fn Tone.brightness(self) -> F64 { 1.0 - @center.y / F64(sea_height) }
