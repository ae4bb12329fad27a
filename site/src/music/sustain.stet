// Holds a voice in the sound until it's a beat old, even if its group ends sooner.
import ../groups/groups { GroupId, GroupOfFish }
import ../groups/partition { FishId }
import ./chord { Chord }
import ./time { beat }
import ./tone { Tone }

// A voice as it last had a group, with one of that group's fish, and the pulse of its birth.
pub data Life { tone: Tone, fish: FishId, born: Int }

pub type Sustain { pub readonly lives: List<Life> }
  claim @lives.all_distinct(life => life.tone.group)

pub fn Sustain.new() -> Sustain { Sustain { lives: [] } }

// `tones` are those of the groups that there are at the pulse `now`.
pub fn Sustain.follow(edit self, tones: [Tone], of_fish: GroupOfFish, now: Int) {
  proved require tones.all_distinct(tone => tone.group)
  proved require every tone in tones { of_fish.has(tone.group) }
  claim @is_next_after(old self, tones, of_fish, now)

  singing = tones.map(tone => Life {
    tone,
    fish: of_fish.find(tone.group) else panic("no voice is without fish"),
    born: @life_of(tone.group)?.born else now,
  })

  held = @lives.filter(life => not of_fish.has(life.tone.group) and now - life.born < beat)
  @lives = singing + held
}

fn Sustain.life_of(self, group: GroupId) -> Life? {
  @lives.first_where(life => life.tone.group == group)
}

// The voices whose groups have ended, each on this chord's note for its last seat.
pub fn Sustain.held(self, of_fish: GroupOfFish, chord: Chord) -> List<Life> {
  @lives
    .filter(life => not of_fish.has(life.tone.group))
    .map(life => Life { ..life, tone: Tone { ..life.tone, note: chord.note_for(life.tone.seat) } })
}

// It has every voice that has a group, and just those others that were there and aren't a beat old.
pub spec fn Sustain.is_next_after(
  self,
  before: Sustain,
  tones: [Tone],
  of_fish: GroupOfFish,
  now: Int,
) -> Bool {
  has_every_tone = every tone in tones {
    any life in @lives {
      identical(life.tone, tone) and of_fish[life.fish] == tone.group
    }
  }

  dates_from_birth = every life in @lives {
    if before.lives.any(was => was.tone.group == life.tone.group) {
      any was in before.lives { was.tone.group == life.tone.group and was.born == life.born }
    } else {
      life.born == now
    }
  }

  holds_the_young = every was in before.lives {
    if not of_fish.has(was.tone.group) and now - was.born < beat {
      any life in @lives { identical(life, was) }
    }
  }

  holds_no_others = every life in @lives {
    of_fish.has(life.tone.group)
      or (now - life.born < beat and any was in before.lives { identical(life, was) })
  }

  has_every_tone and dates_from_birth and holds_the_young and holds_no_others
}
