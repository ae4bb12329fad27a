// Gives each group a voice, and each voice a seat in the chord.
import ../groups/groups { GroupId, GroupOfFish }
import ../groups/partition { FishId, school_size }
import ./chord { Chord, Seat }

// Every chord has a different note for each of this many seats.
const own_note_seats = 7

pub data Voice { key group: GroupId, size: Size, seat: Seat }

pub type Choir { pub readonly voices: List<Voice> }
  claim are_distinct(@voices)
  claim @voices.sum(voice => voice.size) == school_size
  // The largest group holds the root.
  claim any lead in @voices {
    lead.seat == 0 and every other in @voices { other.size <= lead.size }
  }
  // Nobody doubles a note unless there are too many voices to avoid it.
  claim @voices.size > own_note_seats or every voice in @voices { voice.seat < own_note_seats }

spec fn are_distinct(voices: [Voice]) -> Bool {
  every i in 0..voices.size {
    every j in 0..i {
      voices[i].group != voices[j].group and voices[i].seat != voices[j].seat
    }
  }
}

pub fn Choir.new() -> Choir {
  Choir { voices: [Voice { group: 0, size: school_size, seat: 0 }] }
}

pub fn Choir.voice_of(self, group: GroupId) -> Voice? {
  @voices.first_where(voice => voice.group == group)
}

pub fn Choir.follow(edit self, of_fish: GroupOfFish) {
  // Every fish counts toward one voice, and no voice is without fish.
  claim every fish: FishId {
    any voice in @voices { voice.group == of_fish[fish] }
  }

  claim every voice in @voices {
    0 < voice.size == of_fish.count(group => group == voice.group)
  }

  claim keeps_root(old self, self) and keeps_seats(old self, self)

  @voices = with_gaps_filled(with_largest_on_root(seated(sizes_of(of_fish), @voices)))
}

// The voice that had the root only gives it up to one that's larger, so it stays put in a tie.
pub spec fn keeps_root(before: Choir, after: Choir) -> Bool {
  every was in before.voices {
    every now in after.voices {
      if now.group == was.group and was.seat == 0 {
        now.seat == 0 or any other in after.voices { other.size > now.size }
      }
    }
  }
}

// A voice that didn't have the root only moves to take that, or to stop doubling a note.
pub spec fn keeps_seats(before: Choir, after: Choir) -> Bool {
  every was in before.voices {
    every now in after.voices {
      if now.group == was.group and was.seat != 0 {
        now.seat == was.seat or now.seat == 0 or now.seat < own_note_seats <= was.seat
      }
    }
  }
}

// If two voices sing the same note, in any octaves, then every note of the chord is sung.
pub spec fn doubles_only_when_full(voices: [Voice], chord: Chord) -> Bool {
  voices.all_distinct(voice => chord.note_for(voice.seat) % 12) or every note in 0..12 {
    not chord.has(note) or any voice in voices { chord.note_for(voice.seat) % 12 == note }
  }
}

fn sizes_of(of_fish: GroupOfFish) -> Map<GroupId, Size> {
  claim result.values().sum() == school_size
  claim every fish: FishId { result.has(of_fish[fish]) }
  claim every id, size in result { 0 < size == of_fish.count(group => group == id) }

  var sizes = Map<GroupId, Size>()
  for fish, group in of_fish {
    invariant sizes.values().sum() == fish and every _, size in sizes { size > 0 }
    invariant every id: GroupId {
      (sizes.get(id) else 0) == of_fish[..fish].count(it => it == id)
    }

    sizes.get_or_insert(group, 0) += 1
  }

  sizes
}

// A voice keeps its seat, and new ones take the lowest seats that are free.
fn seated(sizes: Map<GroupId, Size>, before: [Voice]) -> List<Voice> {
  proved require are_distinct(before)
  claim are_distinct(result)
  claim result.sum(voice => voice.size) == sizes.values().sum()
  claim every voice in result { sizes.get(voice.group) == voice.size }
  claim every group, _ in sizes {
    any voice in result { voice.group == group }
  }

  claim every earlier in before {
    every voice in result {
      if voice.group == earlier.group { voice.seat == earlier.seat }
    }
  }

  staying = before.filter(voice => sizes.has(voice.group))
  var voices = List<Voice>()
  for group, size in sizes {
    invariant are_distinct(voices) and every voice in voices { not _rest.has(voice.group) }
    invariant every voice in voices {
      every other in staying { (voice.seat == other.seat) == (voice.group == other.group) }
    }

    kept = staying.first_where(voice => voice.group == group)
    voices.push(Voice { group, size, seat: kept?.seat else free_seat(staying, voices) })
  }

  voices
}

fn free_seat(staying: [Voice], seated: [Voice]) -> Seat {
  claim every voice in staying + seated { voice.seat != result }

  var seat = 1
  while staying.any(voice => voice.seat == seat) or seated.any(voice => voice.seat == seat) {
    seat += 1
  }

  seat
}

// The largest voice trades seats with the one that has the root, so the chord keeps the same notes.
// In a tie the root stays where it is.
fn with_largest_on_root(voices: [Voice]) -> List<Voice> {
  largest = voices.max_by(voice => (voice.size, voice.seat == 0)) else panic("there's a voice")
  voices.map(voice => {
    if voice.group == largest.group { return Voice { ..voice, seat: 0 } }
    if voice.seat == 0 { Voice { ..voice, seat: largest.seat } } else { voice }
  })
}

// A voice that may be doubling a note moves to a seat with a note of its own, if one is free.
fn with_gaps_filled(voices: [Voice]) -> List<Voice> {
  proved require are_distinct(voices) and has_seat(voices, 0)
  claim are_distinct(result) and have_only_moved_down(voices, result)
  claim result.sum(voice => voice.size) == voices.sum(voice => voice.size)
  claim result.size > own_note_seats or every voice in result { voice.seat < own_note_seats }

  var filled = voices.list()
  for seat in 1..own_note_seats {
    invariant (every taken in 0..seat { has_seat(filled, taken) })
      or every voice in filled { voice.seat < own_note_seats }

    if filled.any(voice => voice.seat == seat) { continue }
    if filled.find_where(voice => voice.seat >= own_note_seats) is some(at) {
      filled[at].seat = seat
    }
  }

  proof full_seats_take_many_voices(filled)
  filled
}

spec fn has_seat(voices: [Voice], seat: Int) -> Bool {
  any voice in voices { voice.seat == seat }
}

spec fn have_only_moved_down(before: [Voice], after: [Voice]) -> Bool {
  after.size == before.size and every i, was in before {
    after[i].group == was.group
      and after[i].size == was.size
      and (after[i].seat == was.seat or after[i].seat < own_note_seats <= was.seat)
  }
}

proof fn full_seats_take_many_voices(voices: [Voice]) {
  claim if voices.size <= own_note_seats
      and every seat in 0..own_note_seats { has_seat(voices, seat) } {
    every voice in voices { voice.seat < own_note_seats }
  }

  if every seat in 0..own_note_seats { has_seat(voices, seat) } {
    if voices.first_where(voice => voice.seat >= own_note_seats) is some(extra) {
      pigeonhole(
        range_list(0, own_note_seats) + [extra.seat],
        seat => seat,
        voices.map(voice => voice.seat),
      )
    }
  }
}
