// Gives each group a voice, and each voice a seat in the chord.
import ../groups/groups { GroupId, GroupOfFish }
import ../groups/partition { FishId, school_size }
import ./chord { Chord, Seat, like_seats_have_one_note, lowest_seats_have_every_note }

// Every chord has a different pitch for each of this many seats.
const own_pitch_seats = 7

pub data Voice { key group: GroupId, size: Size, seat: Seat }

pub type Choir { pub readonly voices: List<Voice> }
  claim are_distinct(@voices)
  claim @voices.sum(voice => voice.size) == school_size
  // The largest group holds the root.
  claim any lead in @voices {
    lead.seat == 0 and every other in @voices { other.size <= lead.size }
  }
  // Nobody shares a pitch unless there are too many voices to avoid it.
  claim @voices.size > own_pitch_seats or every voice in @voices { voice.seat < own_pitch_seats }

spec fn are_distinct(voices: [Voice]) -> Bool {
  every i in 0..voices.size {
    every j in 0..i {
      voices[i].group != voices[j].group and voices[i].seat != voices[j].seat
    }
  }
}

pub fn Choir.new() -> Choir {
  Choir { voices: [Voice { group: 0, size: school_size, seat: 0 }] }
}

pub fn Choir.voice_of(self, group: GroupId) -> Voice? {
  @voices.first_where(voice => voice.group == group)
}

pub fn Choir.follow(edit self, of_fish: GroupOfFish, chord: Chord) {
  // Every fish counts toward one voice, and no voice is without fish.
  claim every fish: FishId {
    any voice in @voices { voice.group == of_fish[fish] }
  }

  claim every voice in @voices {
    0 < voice.size == of_fish.count(group => group == voice.group)
  }

  claim keeps_root(old self, self) and keeps_seats(old self, self, chord)
  claim doubles_only_when_full(@voices, chord)

  sizes = sizes_of(of_fish)
  voices = seated(sizes, with_root_given_to(largest(sizes, @voices), @voices), chord)
  prove every was in @voices {
    every now in voices {
      now.group != was.group or was.seat == 0 or now.seat == 0 or now.seat == was.seat
    }
  }

  @voices = spread_out(voices, chord)
}

// The voice that had the root only gives it up to one that's larger, so it stays put in a tie.
pub spec fn keeps_root(before: Choir, after: Choir) -> Bool {
  every was in before.voices {
    every now in after.voices {
      if now.group == was.group and was.seat == 0 {
        now.seat == 0 or any other in after.voices { other.size > now.size }
      }
    }
  }
}

// A voice that didn't have the root only moves to take that, to come into the first seven seats, or
// to give up a doubled note for one that was unsung.
pub spec fn keeps_seats(before: Choir, after: Choir, chord: Chord) -> Bool {
  opaque
  every was in before.voices {
    every now in after.voices {
      if now.group == was.group and was.seat != 0 {
        now.seat == was.seat
          or now.seat == 0
          or now.seat < own_pitch_seats <= was.seat
          or (is_doubling(after.voices, chord, was.seat)
            and now.seat <= chord.quality.harmony().size
            and not stays_on_note(before.voices, after.voices, chord, now.seat))
      }
    }
  }
}

// Whether a voice that has kept its place sings this seat's note.
spec fn stays_on_note(before: [Voice], after: [Voice], chord: Chord, seat: Seat) -> Bool {
  any was in before {
    any now in after {
      now.group == was.group and now.seat == was.seat and chord.has_same_note(now.seat, seat)
    }
  }
}

// If two voices sing the same note, in any octaves, then every note of the chord is sung.
pub spec fn doubles_only_when_full(voices: [Voice], chord: Chord) -> Bool {
  opaque
  voices.all_distinct(voice => chord.note_for(voice.seat) % 12) or every note in 0..12 {
    not chord.has(note) or any voice in voices { chord.note_for(voice.seat) % 12 == note }
  }
}

fn sizes_of(of_fish: GroupOfFish) -> Map<GroupId, Size> {
  claim result.values().sum() == school_size
  claim every fish: FishId { result.has(of_fish[fish]) }
  claim every id, size in result { 0 < size == of_fish.count(group => group == id) }

  var sizes = Map<GroupId, Size>()
  for fish, group in of_fish {
    invariant sizes.values().sum() == fish and every _, size in sizes { size > 0 }
    invariant every id: GroupId {
      (sizes.get(id) else 0) == of_fish[..fish].count(it => it == id)
    }

    sizes.get_or_insert(group, 0) += 1
  }

  sizes
}

// In a tie, it's the group that has the root.
fn largest(sizes: Map<GroupId, Size>, before: [Voice]) -> GroupId {
  proved require are_distinct(before)
  claim sizes.has(result) and every _, size in sizes { size <= sizes[result] }
  claim every voice in before {
    if voice.seat == 0 and sizes.get(voice.group) == sizes.get(result) { voice.group == result }
  }

  lead = before.first_where(voice => voice.seat == 0)?.group
  sizes.keys().max_by(group => (sizes[group], group == lead)) else panic("there's a group")
}

// It trades seats with the voice that has the root, so the chord keeps the same notes. If it's new,
// it has no seat to trade, and that voice is left to be seated as a new one is.
fn with_root_given_to(lead: GroupId, voices: [Voice]) -> List<Voice> {
  proved require are_distinct(voices) and has_seat(voices, 0)
  claim are_distinct(result) and any voice in result { voice.group == lead and voice.seat == 0 }
  claim every voice in voices { voice.group == lead or voice.seat == 0 or result.has(voice) }

  vacated = voices.first_where(voice => voice.group == lead)?.seat
  voices.map(voice => {
    if voice.group == lead { return Voice { ..voice, seat: 0 } }
    if voice.seat != 0 { return voice }
    if vacated is some(seat) { Voice { ..voice, seat } } else { Voice { ..voice, group: lead } }
  })
}

// A voice keeps its seat, and new ones are given theirs in turn.
fn seated(sizes: Map<GroupId, Size>, before: [Voice], chord: Chord) -> List<Voice> {
  proved require are_distinct(before)
  claim are_distinct(result)
  claim result.sum(voice => voice.size) == sizes.values().sum()
  claim every voice in result { sizes.get(voice.group) == voice.size }
  claim every group, _ in sizes {
    any voice in result { voice.group == group }
  }

  claim every earlier in before {
    every voice in result {
      if voice.group == earlier.group { voice.seat == earlier.seat }
    }
  }

  staying = before.filter(voice => sizes.has(voice.group))
  var voices = List<Voice>()
  for group, size in sizes {
    invariant are_distinct(voices) and every voice in voices { not _rest.has(voice.group) }
    invariant every voice in voices {
      every other in staying { (voice.seat == other.seat) == (voice.group == other.group) }
    }

    kept = staying.first_where(voice => voice.group == group)
    voices.push(Voice { group, size, seat: kept?.seat else new_seat(staying, voices, chord) })
  }

  voices
}

// The lowest seat of the first note that nobody sings, or else the first seat that's free.
fn new_seat(staying: [Voice], seated: [Voice], chord: Chord) -> Seat {
  claim every voice in staying + seated { voice.seat != result }

  voices = staying + seated
  for seat in 1..chord.note_count() {
    if not is_sung(voices, chord, seat) { return seat }
  }

  var seat = 1
  while voices.any(voice => voice.seat == seat) { seat += 1 }
  seat
}

fn is_sung(voices: [Voice], chord: Chord, seat: Seat) -> Bool {
  voices.any(voice => chord.has_same_note(voice.seat, seat))
}

// Whether this seat's note is sung from an earlier one.
fn is_doubling(voices: [Voice], chord: Chord, seat: Seat) -> Bool {
  voices.any(voice => voice.seat < seat and chord.has_same_note(voice.seat, seat))
}

// A voice that fills a gap may have been alone on its note, so the chord is then filled out again.
fn spread_out(voices: [Voice], chord: Chord) -> List<Voice> {
  proved require are_distinct(voices) and has_seat(voices, 0)
  claim are_distinct(result) and doubles_only_when_full(result, chord)
  claim result.sum(voice => voice.size) == voices.sum(voice => voice.size)
  claim result.size > own_pitch_seats or every voice in result { voice.seat < own_pitch_seats }
  claim result.size == voices.size and every i, was in voices {
    now = result[i]
    now.group == was.group
      and now.size == was.size
      and (now.seat == was.seat
        or now.seat < own_pitch_seats <= was.seat
        or (is_doubling(result, chord, was.seat)
          and now.seat <= chord.quality.harmony().size
          and every j, other in voices {
            result[j].seat != other.seat or not chord.has_same_note(other.seat, now.seat)
          }))
  }

  full = with_chord_filled_out(voices, chord)
  packed = with_gaps_filled(full)
  with_chord_filled_out(packed, chord)
}

// Each note that's unsung is taken up, in its lowest seat, by the doubling voice in the latest.
fn with_chord_filled_out(voices: [Voice], chord: Chord) -> List<Voice> {
  proved require are_distinct(voices) and has_seat(voices, 0)
  claim are_distinct(result) and have_only_left_doubles(voices, result, chord)
  claim result.sum(voice => voice.size) == voices.sum(voice => voice.size)
  claim doubles_only_when_full(result, chord)

  var filled = voices.list()
  for seat in 1..chord.note_count() {
    invariant are_distinct(filled) and have_only_left_doubles(voices, filled, chord)
    invariant every was in voices { is_sung(filled, chord, was.seat) }
    invariant is_filled_out_below(filled, chord, seat)

    if is_sung(filled, chord, seat) { continue }
    if latest_doubling(filled, chord) is some(at) { filled[at].seat = seat }
  }

  proof filled_out_chord_lacks_no_note(filled, chord)
  filled
}

spec fn is_filled_out_below(voices: [Voice], chord: Chord, end: Seat) -> Bool {
  (every seat in 0..end { is_sung(voices, chord, seat) })
    or every voice in voices { not is_doubling(voices, chord, voice.seat) }
}

proof fn filled_out_chord_lacks_no_note(voices: [Voice], chord: Chord) {
  require are_distinct(voices)
  require is_filled_out_below(voices, chord, chord.quality.harmony().size + 1)
  claim doubles_only_when_full(voices, chord)

  prove every a: Seat {
    every b: Seat {
      chord.has_same_note(a, b) == (chord.note_for(a) % 12 == chord.note_for(b) % 12)
    }
  } by {
    like_seats_have_one_note(chord, a, b)
  }

  if voices.any(voice => is_doubling(voices, chord, voice.seat)) {
    prove every note in 0..12 {
      not chord.has(note) or any voice in voices { chord.note_for(voice.seat) % 12 == note }
    } by {
      lowest_seats_have_every_note(chord, note)
    }
  }
}

fn latest_doubling(voices: [Voice], chord: Chord) -> Size? {
  claim if result is some(at) {
    at < voices.size and is_doubling(voices, chord, voices[at].seat)
  } else {
    every voice in voices { not is_doubling(voices, chord, voice.seat) }
  }

  doubling = voices.filter(voice => is_doubling(voices, chord, voice.seat))
  voices.find(try doubling.max_by(voice => voice.seat))
}

spec fn have_only_left_doubles(before: [Voice], after: [Voice], chord: Chord) -> Bool {
  after.size == before.size and every i, was in before {
    after[i].group == was.group
      and after[i].size == was.size
      and (after[i].seat == was.seat
        or (0 < after[i].seat <= chord.quality.harmony().size < was.seat
          and is_doubling(after, chord, was.seat)
          and not is_sung(before, chord, after[i].seat)))
  }
}

// A voice that may be sharing a pitch moves to a seat with a pitch of its own, if one is free.
fn with_gaps_filled(voices: [Voice]) -> List<Voice> {
  proved require are_distinct(voices) and has_seat(voices, 0)
  claim are_distinct(result) and have_only_moved_down(voices, result)
  claim result.sum(voice => voice.size) == voices.sum(voice => voice.size)
  claim result.size > own_pitch_seats or every voice in result { voice.seat < own_pitch_seats }

  var filled = voices.list()
  for seat in 1..own_pitch_seats {
    invariant (every taken in 0..seat { has_seat(filled, taken) })
      or every voice in filled { voice.seat < own_pitch_seats }

    if filled.any(voice => voice.seat == seat) { continue }
    if filled.find_where(voice => voice.seat >= own_pitch_seats) is some(at) {
      filled[at].seat = seat
    }
  }

  proof full_seats_take_many_voices(filled)
  filled
}

spec fn has_seat(voices: [Voice], seat: Int) -> Bool {
  any voice in voices { voice.seat == seat }
}

spec fn have_only_moved_down(before: [Voice], after: [Voice]) -> Bool {
  after.size == before.size and every i, was in before {
    after[i].group == was.group
      and after[i].size == was.size
      and (after[i].seat == was.seat or after[i].seat < own_pitch_seats <= was.seat)
  }
}

proof fn full_seats_take_many_voices(voices: [Voice]) {
  claim if voices.size <= own_pitch_seats
      and every seat in 0..own_pitch_seats { has_seat(voices, seat) } {
    every voice in voices { voice.seat < own_pitch_seats }
  }

  if every seat in 0..own_pitch_seats { has_seat(voices, seat) } {
    if voices.first_where(voice => voice.seat >= own_pitch_seats) is some(extra) {
      pigeonhole(
        range_list(0, own_pitch_seats) + [extra.seat],
        seat => seat,
        voices.map(voice => voice.seat),
      )
    }
  }
}
