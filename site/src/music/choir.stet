// Gives each group a voice, and each voice a seat in the chord.
import ../groups/groups { GroupId, GroupOfFish }
import ../groups/partition { FishId, school_size }
import ./chord { Seat }

// Every chord has a different note for each of this many seats.
const own_note_seats = 7

pub data Voice { key group: GroupId, size: Size, seat: Seat }

pub type Choir { pub readonly voices: List<Voice> }
  claim are_distinct(@voices)
  claim @voices.sum(voice => voice.size) == school_size
  // The largest group holds the root.
  claim any lead in @voices {
    lead.seat == 0 and every other in @voices { other.size <= lead.size }
  }

spec fn are_distinct(voices: [Voice]) -> Bool {
  every i in 0..voices.size {
    every j in 0..i {
      voices[i].group != voices[j].group and voices[i].seat != voices[j].seat
    }
  }
}

pub fn Choir.new() -> Choir {
  Choir { voices: [Voice { group: 0, size: school_size, seat: 0 }] }
}

pub fn Choir.voice_of(self, group: GroupId) -> Voice? {
  @voices.first_where(voice => voice.group == group)
}

pub fn Choir.follow(edit self, of_fish: GroupOfFish) {
  // Every fish counts toward one voice, and no voice is without fish.
  claim every fish: FishId {
    any voice in @voices { voice.group == of_fish[fish] }
  }

  claim every voice in @voices {
    0 < voice.size == of_fish.count(group => group == voice.group)
  }

  // A voice with a note of its own keeps it, unless it takes the root or gives it up.
  claim every before in old @voices {
    every after in @voices {
      if after.group == before.group and 0 < before.seat < own_note_seats {
        after.seat == before.seat or after.seat == 0
      }
    }
  }

  @voices = with_largest_on_root(seated(sizes_of(of_fish), @voices))
}

fn sizes_of(of_fish: GroupOfFish) -> Map<GroupId, Size> {
  claim result.values().sum() == school_size
  claim every fish: FishId { result.has(of_fish[fish]) }
  claim every id, size in result { 0 < size == of_fish.count(group => group == id) }

  var sizes = Map<GroupId, Size>()
  for fish, group in of_fish {
    invariant sizes.values().sum() == fish and every _, size in sizes { size > 0 }
    invariant every id: GroupId {
      (sizes.get(id) else 0) == of_fish[..fish].count(it => it == id)
    }

    sizes.get_or_insert(group, 0) += 1
  }

  sizes
}

// A voice keeps its seat, unless it may have been doubling a note. The rest take the lowest seats
// that are free.
fn seated(sizes: Map<GroupId, Size>, before: [Voice]) -> List<Voice> {
  proved require are_distinct(before)
  claim are_distinct(result)
  claim result.sum(voice => voice.size) == sizes.values().sum()
  claim every voice in result { sizes.get(voice.group) == voice.size }
  claim every group, _ in sizes {
    any voice in result { voice.group == group }
  }

  claim every earlier in before {
    every voice in result {
      if voice.group == earlier.group and earlier.seat < own_note_seats {
        voice.seat == earlier.seat
      }
    }
  }

  staying = before.filter(voice => voice.seat < own_note_seats and sizes.has(voice.group))
  var voices = List<Voice>()
  for group, size in sizes {
    invariant are_distinct(voices) and every voice in voices { not _rest.has(voice.group) }
    invariant every voice in voices {
      every other in staying { (voice.seat == other.seat) == (voice.group == other.group) }
    }

    kept = staying.first_where(voice => voice.group == group)
    voices.push(Voice { group, size, seat: kept?.seat else free_seat(staying, voices) })
  }

  voices
}

fn free_seat(staying: [Voice], seated: [Voice]) -> Seat {
  claim every voice in staying + seated { voice.seat != result }

  var seat = 1
  while staying.any(voice => voice.seat == seat) or seated.any(voice => voice.seat == seat) {
    seat += 1
  }

  seat
}

// The largest voice trades seats with the one that has the root, so the chord keeps the same notes.
// In a tie the root stays where it is.
fn with_largest_on_root(voices: [Voice]) -> List<Voice> {
  largest = voices.max_by(voice => (voice.size, voice.seat == 0)) else panic("there's a voice")
  voices.map(voice => {
    if voice.group == largest.group { return Voice { ..voice, seat: 0 } }
    if voice.seat == 0 { Voice { ..voice, seat: largest.seat } } else { voice }
  })
}
