// The score that a performance leaves behind. Every fish is a thread, which lies at the height of
// the note that it's singing, and the threads of one group are plaited together.
import math { tau }
import ../groups/groups { GroupOfFish }
import ../groups/partition { FishId, school_size }
import ../music/choir { Choir, Voice }
import ../music/chord { Chord, Note, Seat, lowest_note }
import ../music/progression { Entry, Playhead, Progression }

pub const ply_count = 3

const stitches_per_line = 336.0
const stitches_per_turn = 15.0
const most_lines = 8

// These are for the whole school, as shares of a line's height. A smaller group's plait is finer.
const ply_thickness = 0.062
const ply_swing = 0.055

// What was playing at one moment, and where every thread was. A height is from 0 at the bottom to 1
// at the top.
pub data Stitch {
  playhead: Playhead,
  entry: Entry,
  twist: F64,
  heights: List<F64>,
  seats: List<Seat>,
}

// How many chords it is from the start of its line.
pub fn Stitch.position(self) -> F64 { @playhead.position() }

pub fn Stitch.place_in_row(self) -> Size { @playhead.index }

// One time through the progression, or a part of one if the playing chord changed its place.
pub data Line { number: Int, chord_count: Size = 1, stitches: List<Stitch> = [] }

// The first stitch of each chord, as it was sung. The progression may have been rewritten since.
pub fn Line.chord_changes(self) -> List<Stitch> {
  var changes = List<Stitch>()
  for stitch in @stitches {
    is_same = changes.last() is some(last)
      and last.entry.chord == stitch.entry.chord
      and last.place_in_row() == stitch.place_in_row()
    if not is_same { changes.push(stitch) }
  }

  changes
}

// A thread follows its note by way of `lead`, which makes it curve at both ends of a slide.
data Thread { lead: F64, center: F64, weight: F64 }

pub type Braid {
  pub readonly finished: List<Line> = [],
  pub readonly current: Line = Line { number: 1 },
  threads: List<Thread> = [],
  twist: F64 = 0.0,
}

pub fn Braid.new() -> Braid { Braid {} }

pub fn Braid.lines(self) -> List<Line> { @finished + [@current] }

// Takes in one step of the performance. An edit can't start a line until then, so any number of
// them in a paused sea start one at most.
pub fn Braid.weave(
  edit self,
  playhead: Playhead,
  progression: Progression,
  choir: Choir,
  of_fish: GroupOfFish,
) {
  chord_count = progression.entries.size
  if not @current.leads_to(playhead) { @start_line() }
  if not @current.is_stitch_due(playhead, chord_count) { return }
  voices =
    of_fish.map(group => choir.voice_of(group) else panic("every fish counts toward a voice"))
  @add_stitch(playhead, chord_count, progression.entry_at(playhead), voices)
}

// A line ends when the chords begin again, or when the playing chord has another place in the row.
// That's a jump of a whole chord or more, where a step is far less than half of one.
fn Line.leads_to(self, playhead: Playhead) -> Bool {
  last = @stitches.last() else return true
  playhead.restarts == last.playhead.restarts and 0.0 <= playhead.position() - last.position() < 0.5
}

fn Braid.start_line(edit self) {
  @finished.push(replace(edit @current, Line { number: @current.number + 1 }))
  if @finished.size >= most_lines { _ = @finished.remove(0) }
}

// A line has about as many stitches however many chords it has, so the plait is always as tight.
fn Line.is_stitch_due(self, playhead: Playhead, chord_count: Size) -> Bool {
  last = @stitches.last() else return true
  spacing = F64(chord_count) / stitches_per_line
  (playhead.position() / spacing).floor() > (last.position() / spacing).floor()
}

// `voices` has the voice of each fish.
fn Braid.add_stitch(
  edit self,
  playhead: Playhead,
  chord_count: Size,
  entry: Entry,
  voices: [Voice],
) {
  require voices.size == school_size

  chord = entry.chord
  if @threads.is_empty() { @threads = voices.map(voice => Thread.at_rest(voice, chord)) }
  for fish, edit thread in @threads { thread.follow(Thread.at_rest(voices[fish], chord), fish) }
  @current.chord_count = chord_count
  @twist += tau / stitches_per_turn
  @current.stitches.push(Stitch {
    playhead,
    entry,
    twist: @twist,
    heights: List.filled_by(school_size, fish => @threads[fish].height(fish, @twist)),
    seats: voices.map(voice => voice.seat),
  })
}

fn Thread.at_rest(voice: Voice, chord: Chord) -> Thread {
  height = height_of(chord.note_for(voice.seat))
  Thread { lead: height, center: height, weight: (F64(voice.size) / F64(school_size)).sqrt() }
}

// Some threads are quicker than others, so they fan out on the way from one note to another.
fn Thread.follow(edit self, aim: Thread, fish: FishId) {
  rate = 0.42 + 0.12 * place_in_ply(fish)
  @center += (@lead - @center) * rate
  @lead += (aim.center - @lead) * rate
  @weight += (aim.weight - @weight) * 0.3
}

fn Thread.height(self, fish: FishId, twist: F64) -> F64 {
  swing = ply_swing * ply_angle(ply_of(fish), twist).sin()
  @center + @weight * (swing + ply_thickness * place_in_ply(fish))
}

pub fn ply_of(fish: FishId) -> Int { fish % ply_count }

fn ply_angle(ply: Int, twist: F64) -> F64 { twist + tau * F64(ply) / F64(ply_count) }

// From 0 as a ply passes behind the others to 1 as it passes in front.
pub fn Stitch.nearness_of(self, ply: Int) -> F64 { 0.5 + 0.5 * ply_angle(ply, @twist).cos() }

// From -0.5 to 0.5. It's shuffled, since fish with neighboring numbers tend to stay together.
fn place_in_ply(fish: FishId) -> F64 {
  per_ply = school_size / ply_count
  (F64(fish / ply_count * 19 % per_ply) + 0.5) / F64(per_ply) - 0.5
}

// The top two octaves are seldom reached, and only by small groups, so they get less room.
pub fn height_of(note: Note) -> F64 {
  semitones = note - lowest_note
  0.11 + 0.025 * F64(min(semitones, 24)) + 0.011 * F64(max(semitones - 24, 0))
}
