// Turns the choir's tones into samples. The page runs this on the browser's audio thread.
import ../groups/groups { GroupId, GroupOfFish }
import ../groups/partition { FishId }
import ../music/sustain { Life }
import ../music/tone { Tone }
import ../performance { Performance }
import ../piece { Piece }
import ./singer { Singer, eased }

// Leaves room for several voices, and their bells, to peak together.
const headroom = 0.3
const volume_seconds = 0.05

// How hard a bell is rung as its voice is born, and when its turn comes on a beat.
const birth_ring = 0.3
const beat_ring = 0.28

// All that the synth is told, many times a second. `beat` changes at each beat, and `volume` is
// from 0 to 1. The fields are private, so the page can only pass on what the performance is
// singing. `held` has the voices whose groups ended before they were a beat old.
pub type Cue { tones: List<Tone>, held: List<Life>, of_fish: GroupOfFish, beat: Size, volume: F64 }
  claim every fish: FishId {
    any tone in @tones { tone.group == @of_fish[fish] }
  }
  claim every tone in @tones { @of_fish.has(tone.group) }
  claim every life in @held { not @of_fish.has(life.tone.group) }
  claim @tones.all_distinct(tone => tone.group) and @held.all_distinct(life => life.tone.group)

pub fn Cue.of(performance: Performance, piece: Piece, volume_percent: Int) -> Cue {
  claim identical(result.tones, performance.tones(piece))
  claim identical(result.held, performance.held(piece))
  claim result.of_fish == performance.groups.of_fish
  claim result.beat == performance.playhead.beat_in_chord(piece.progression)

  Cue {
    tones: performance.tones(piece),
    held: performance.held(piece),
    of_fish: performance.groups.of_fish,
    beat: performance.playhead.beat_in_chord(piece.progression),
    volume: (F64(volume_percent) / 100.0).powi(2),
  }
}

pub fn Cue.sounding(self) -> List<Tone> { @tones + @held.map(life => life.tone) }

// A singer, with the group that it follows. `fish` is one of the group's own. Once the group has
// gone, that shows which one it has joined.
data Follower { group: GroupId, fish: FishId, singer: Singer }

pub type Synth {
  sample_rate: F64,
  followers: List<Follower> = [],
  beat: Int = 0,
  wanted_volume: F64 = 0.0,
  volume: F64 = 0.0,
  mix: List<F64> = [],
}

pub fn Synth.new(sample_rate: F64) -> Synth { Synth { sample_rate } }

pub fn Synth.follow(edit self, cue: Cue) {
  // A panic here would leave the sound stuck on its last notes.
  claim never panics

  // Every tone has a singer, and no singer aims at anything else, even one that's fading away.
  claim every tone in cue.sounding() {
    any follower in @followers {
      follower.sings(tone) and identical(follower.singer.aim, tone)
    }
  }

  claim every follower in @followers {
    any tone in cue.sounding() { identical(follower.singer.aim, tone) }
  }

  @wanted_volume = cue.volume
  for edit follower in @followers { follower.follow(cue) }
  sounding = cue.sounding()
  for i, tone in sounding {
    invariant every follower in @followers { follower.is_following(cue) }
    invariant every done in sounding[..i] {
      any follower in @followers { follower.sings(done) }
    }

    if @followers.any(follower => follower.sings(tone)) { continue }
    var singer = Singer(tone)
    if tone.seat != 0 { singer.ring(birth_ring) }
    @followers.push(Follower { group: tone.group, fish: cue.fish_in(tone.group), singer })
  }

  if cue.beat != @beat { @ring_in_turn(cue) }
  @beat = cue.beat
}

fn Follower.sings(self, tone: Tone) -> Bool { @group == tone.group and not @singer.is_leaving }

spec fn Follower.is_following(self, cue: Cue) -> Bool {
  any tone in cue.sounding() {
    identical(@singer.aim, tone) and (@singer.is_leaving or tone.group == @group)
  }
}

fn Follower.follow(edit self, cue: Cue) {
  claim @is_following(cue)

  if cue.sounding().first_where(tone => @sings(tone)) is some(tone) {
    @fish = cue.fish_in(tone.group)
    return @singer.follow(tone)
  }

  joined = cue.tones.first_where(tone => tone.group == cue.of_fish[@fish])
  @singer.merge_into(joined else panic("every fish counts toward a voice"))
}

fn Cue.fish_in(self, group: GroupId) -> FishId {
  if @held.first_where(life => life.tone.group == group) is some(life) { return life.fish }
  @of_fish.find(group) else panic("no voice is without fish")
}

// The voices take turns to mark the beat, which makes an arpeggio of whatever they're singing.
fn Synth.ring_in_turn(edit self, cue: Cue) {
  tone = cue.tones[cue.beat % cue.tones.size]
  for edit follower in @followers {
    if follower.sings(tone) { follower.singer.ring(beat_ring) }
  }
}

// Fills a block of samples, in which left and right take turns.
pub fn Synth.fill(edit self, edit block: [F32]) {
  claim never panics

  if @mix.size != block.size { @mix = List.filled(block.size, 0.0) }
  @mix.fill(0.0)
  for edit follower in @followers { follower.singer.add_to(edit @mix, @sample_rate) }
  @followers.retain(follower => not follower.singer.is_finished())
  for i, sample in @mix {
    @volume = eased(@volume, @wanted_volume, 0.5 / (volume_seconds * @sample_rate))
    block[i] = F32((sample * headroom).tanh() * @volume)
  }
}
