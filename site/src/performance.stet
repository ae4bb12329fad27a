// Plays a piece a step at a time: the divers swim, the fish flee, and their groups take notes.
import ./groups/groups { GroupId, Groups }
import ./groups/partition { FishId, school_size }
import ./music/choir { Choir, Voice, doubles_only_when_full, keeps_root, keeps_seats }
import ./music/chord { Chord }
import ./music/progression { Playhead, Progression, whole_chord }
import ./music/sustain { Life, Sustain }
import ./music/time { beat }
import ./music/tone { Tone, tones_of }
import ./piece { Diver, Piece, most_divers }
import ./score/braid { Braid }
import ./sea/school { School, are_chains_of_neighbors }
import ./sea/vector { Vector, center_of }

// The school always starts out the same, so a piece plays the same way for whoever opens it.
const seed = 3

pub type Performance {
  pub readonly school: School,
  pub readonly groups: Groups,
  pub readonly choir: Choir,
  pub readonly sustain: Sustain,
  pub readonly playhead: Playhead,
  pub readonly braid: Braid,
  // The chords as the playhead last found them.
  pub readonly progression: Progression,
  // How far each diver has swum, by its number.
  laps: [F64; most_divers],
}
  // Every fish counts toward a voice, and a voice's size is just the fish that count toward it.
  claim every fish: FishId {
    any voice in @choir.voices { voice.group == @groups.of_fish[fish] }
  }
  claim every voice in @choir.voices {
    0 < voice.size == @groups.of_fish.count(group => group == voice.group)
  }
  // Fish in one cluster are in one group, and no split waits for longer than a beat.
  claim @groups.holds_together(@school.clusters)
  claim @groups.keeps_no_split_waiting()
  // The playhead is always in a chord, so there's no jump still to come when Play is pressed.
  claim @playhead.index < @progression.entries.size
  // Only a step changes who sings what, so its claims cover every change.
  claim every method except [step] {
    identical(@school, old @school)
      and identical(@groups, old @groups)
      and identical(@choir, old @choir)
      and identical(@sustain, old @sustain)
  }
  claim every method except [step, follow] {
    identical(@playhead, old @playhead) and identical(@progression, old @progression)
  }

pub fn Performance.new(piece: Piece) -> Performance {
  // The school begins in unison.
  claim result.choir.voices.size == 1

  groups = Groups()
  var choir = Choir()
  choir.follow(groups.of_fish, piece.progression.entries[0].chord)
  Performance {
    school: School(seed),
    groups,
    choir,
    sustain: Sustain(),
    playhead: Playhead {},
    braid: Braid(),
    progression: piece.progression,
    laps: [0.0; most_divers],
  }
}

pub fn Performance.step(edit self, piece: Piece) {
  // The clusters are found afresh from where the fish now are, and are remembered for a beat.
  claim are_chains_of_neighbors(@school.clusters, @school.fish, old @school.clusters)
  claim @groups.history.is_next_after(old @groups.history, @school.clusters, piece.tempo)

  // A voice that's new is made of fish that have met no others for a full beat.
  claim every a: FishId {
    every b: FishId {
      is_new = not (old @choir.voices).any(voice => voice.group == @groups.of_fish[a])
      if is_new and @groups.history.have_met(a, b) { @groups.of_fish[a] == @groups.of_fish[b] }
    }
  }

  // Fish that have made a clean break for a beat don't wait on what the rest of their group does.
  claim @groups.keeps_no_stray_waiting()

  // Groups only end, or trade fish, by meeting.
  claim @groups.changed_only_by(@school.clusters, old @groups)

  // No voice drops out while its group is apart from the main body of every other.
  claim @groups.ended_only_in_reunions(@school.clusters, old @groups)

  // The root stays where it is in a tie, and no other voice changes its place without cause.
  claim keeps_root(old @choir, @choir) and keeps_seats(old @choir, @choir, @chord(piece))

  // No note of the chord goes unsung while two groups sing another.
  claim doubles_only_when_full(@choir.voices, @chord(piece))

  // A voice whose group has ended is held, just as it last was, until it's a beat old.
  claim @sustain.is_next_after(old @sustain, @tones(piece), @groups.of_fish, @groups.history.now)

  // It carries on from the chord and the beat that were shown. Wherever that chord has been put, it
  // lasts its beats, and leads to the one now after it.
  claim @progression == piece.progression
  spec entries = piece.progression.entries
  spec reached = old @playhead.into_chord + piece.tempo * (16 / piece.progression.chord_beats)
  claim every at, entry in entries {
    if (old @progression).entry_at(old @playhead) == entry {
      @playhead.into_chord == reached % whole_chord
        and @playhead.index == if reached < whole_chord { at } else { (at + 1) % entries.size }
    }
  }

  @follow(piece)
  @playhead.advance(piece.progression, piece.tempo)
  playing = @chord(piece)
  @move_divers(piece)
  @school.swim(piece.divers.map(diver => @position_of(diver)))
  @groups.update(@school.clusters, piece.tempo)
  @choir.follow(@groups.of_fish, playing)
  @braid.weave(@playhead, piece.progression, @choir, @groups.of_fish)
  @sustain.follow(@tones(piece), @groups.of_fish, @now())
}

// Takes in any change to the piece, with no time passing.
pub fn Performance.follow(edit self, piece: Piece) {
  // The chord that's playing plays on if it's still there. If not, the one in its place takes over
  // from the same beat, and if there's none, the first begins.
  spec playing = (old @progression).entry_at(old @playhead)
  claim if piece.progression.entries.has(playing) {
    piece.progression.entry_at(@playhead) == playing
      and @playhead.into_chord == old @playhead.into_chord
  } else if old @playhead.index < piece.progression.entries.size {
    @playhead == old @playhead
  } else {
    @playhead.index == 0 and @playhead.into_chord == 0
  }

  claim @progression == piece.progression

  @playhead.follow(@progression, piece.progression)
  @progression = piece.progression
  @rest_absent_divers(piece)
}

fn Performance.move_divers(edit self, piece: Piece) {
  for diver in piece.divers { @laps[diver.number - 1] += laps_per_step(diver, piece) }
}

// A diver that's out of the water waits at the start, ready for its next route.
fn Performance.rest_absent_divers(edit self, piece: Piece) {
  for i, edit laps in @laps {
    if piece.diver(i + 1) is none { laps = 0.0 }
  }
}

fn laps_per_step(diver: Diver, piece: Piece) -> F64 {
  F64(if diver.is_reversed { -piece.tempo } else { piece.tempo }) / F64(diver.lap_beats * beat)
}

fn Performance.position_of(self, diver: Diver) -> Vector {
  diver.route.position_at(@laps[diver.number - 1])
}

// Where a diver will be in so many steps, which needn't be whole, and may be in the past.
pub fn Performance.position_after(self, diver: Diver, piece: Piece, steps: F64) -> Vector {
  diver.route.position_at(@laps[diver.number - 1] + steps * laps_per_step(diver, piece))
}

// How many pulses it has been playing for.
pub fn Performance.now(self) -> Int { @groups.history.now }

pub fn Performance.voice_of(self, fish: FishId) -> Voice {
  @choir.voice_of(@groups.of_fish[fish]) else panic("every fish counts toward a voice")
}

pub fn Performance.chord(self, piece: Piece) -> Chord {
  piece.progression.entry_at(@playhead).chord
}

pub fn Performance.tones(self, piece: Piece) -> List<Tone> {
  claim never panics
  spec playing = piece.progression.entry_at(@playhead).chord

  // Every fish counts toward exactly one tone.
  claim every fish: FishId {
    any tone in result { tone.group == @groups.of_fish[fish] }
  }

  claim result.all_distinct(tone => tone.group) and result.sum(tone => tone.size) == school_size
  claim every tone in result {
    0 < tone.size == @groups.of_fish.count(group => group == tone.group)
  }

  // Each sings the current chord's note for its voice's seat, so the rules about seats are heard.
  claim every tone in result {
    playing.has(tone.note) and tone.note == playing.note_for(tone.seat)
  }

  claim every tone in result {
    any voice in @choir.voices { voice.group == tone.group and voice.seat == tone.seat }
  }

  // The first is the largest. It alone has the root's seat, and it alone sings the root.
  claim every i, tone in result {
    tone.size <= result[0].size
      and (tone.seat == 0) == (i == 0)
      and (tone.note % 12 == playing.root) == (i == 0)
  }

  claim if result.size <= 7 { result.all_distinct(tone => tone.note) }

  tones_of(@choir, @chord(piece), group => @center_of_group(group))
}

// The voices that are still heard though their groups have ended. Nothing else shows them.
pub fn Performance.held(self, piece: Piece) -> List<Life> {
  claim never panics
  spec playing = piece.progression.entry_at(@playhead).chord

  // Just those voices are held whose groups have ended, each once. `step` claims for how long.
  claim result.all_distinct(life => life.tone.group)
  claim every life in result { not @groups.of_fish.has(life.tone.group) }
  claim every was in @sustain.lives {
    @groups.of_fish.has(was.tone.group) or any life in result { life.tone.group == was.tone.group }
  }

  // Each keeps its last size, side and seat, and is given the current chord's note for that seat.
  claim every life in result {
    any was in @sustain.lives {
      identical(life, Life {
        ..was,
        tone: Tone { ..was.tone, note: playing.note_for(was.tone.seat) },
      })
    }
  }

  @sustain.held(@groups.of_fish, @chord(piece))
}

fn Performance.center_of_group(self, group: GroupId) -> Vector {
  require @groups.of_fish.has(group)

  var positions = List<Vector>()
  for id, fish in @school.fish {
    invariant positions.size == @groups.of_fish[..id].count(it => it == group)

    if @groups.of_fish[id] == group { positions.push(fish.position) }
  }

  center_of(positions)
}

// A cluster that has broken away. `progress` is how much of a beat it has lasted so far.
pub data Split { center: Vector, radius: F64, progress: F64 }

pub fn Performance.splits(self) -> List<Split> {
  @groups.waiting(@school.clusters).map(members => {
    positions = members.map(id => @school.fish[id].position)
    center = center_of(positions)
    var radius = 0.0
    for position in positions { radius = max(radius, position.distance_to(center)) }
    Split { center, radius, progress: F64(@groups.history.time_apart(members)) / F64(beat) }
  })
}
