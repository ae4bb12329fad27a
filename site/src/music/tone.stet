// What each voice sings. The speaker, the lists and the drawings all go by this.
import ../groups/groups { GroupId }
import ../groups/partition { school_size }
import ../sea/vector { Vector, sea_height, sea_width }
import ./choir { Choir }
import ./chord { Chord, Note, Seat }

pub data Tone { key group: GroupId, size: Size, seat: Seat, note: Note, center: Vector }

// A tone for each voice, from the root's seat up.
pub fn tones_of(choir: Choir, chord: Chord, center_of: fn(GroupId) -> Vector) -> List<Tone> {
  claim result.size == choir.voices.size and result.sum(tone => tone.size) == school_size
  claim every tone in result { chord.has(tone.note) }

  // The first is the largest, and it's the only one that sings the root.
  claim every i, tone in result {
    tone.size <= result[0].size and (tone.note % 12 == chord.root) == (i == 0)
  }

  choir.voices.sorted_by(voice => voice.seat).map(voice => Tone {
    group: voice.group,
    size: voice.size,
    seat: voice.seat,
    note: chord.note_for(voice.seat),
    center: center_of(voice.group),
  })
}

// From 0 to 1. Every fish adds the same power, so the school is as loud however it's divided.
pub fn Tone.loudness(self) -> F64 { (F64(@size) / F64(school_size)).sqrt() }

// From -1 at the left to 1 at the right. Fish shun the edges, so the ends come a little inside
// them.
pub fn Tone.pan(self) -> F64 { ((@center.x / F64(sea_width) - 0.5) * 2.5).clamp(-1.0, 1.0) }

// From 0 at the bottom of the sea to 1 at the surface.
pub fn Tone.brightness(self) -> F64 { 1.0 - @center.y / F64(sea_height) }
