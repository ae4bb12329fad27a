// The score that a performance leaves behind. Every fish is a thread, which lies at the height of
// the note that it's singing, and the threads of one group are plaited together.
import math { tau }
import ../groups/partition { FishId, school_size }
import ../music/choir { Voice }
import ../music/chord { Chord, Note, Seat, lowest_note }
import ../music/progression { Entry, EntryId }

pub const ply_count = 3

const stitches_per_line = 336.0
const stitches_per_turn = 15.0
const most_lines = 8

// These are for the whole school, as shares of a line's height. A smaller group's plait is finer.
const ply_thickness = 0.062
const ply_swing = 0.055

// Where every thread was at one moment. `position` counts chords from the start of the line, and a
// height is from 0 at the bottom to 1 at the top. A chord keeps its `id` when it's rewritten.
pub data Stitch {
  position: F64,
  id: EntryId,
  chord: Chord,
  twist: F64,
  heights: List<F64>,
  seats: List<Seat>,
}

// One time through the progression, or a part of one if the playing chord changed its place.
pub data Line { number: Int, chord_count: Size = 1, stitches: List<Stitch> = [] }

// The first stitch of each chord, as it was sung. The progression may have been rewritten since.
pub fn Line.chord_changes(self) -> List<Stitch> {
  var changes = List<Stitch>()
  for stitch in @stitches {
    is_same = changes.last() is some(last)
      and last.chord == stitch.chord
      and last.position.floor() == stitch.position.floor()
    if not is_same { changes.push(stitch) }
  }

  changes
}

// A thread follows its note by way of `lead`, which makes it curve at both ends of a slide.
data Thread { lead: F64, center: F64, weight: F64 }

pub type Braid {
  pub readonly finished: List<Line> = [],
  pub readonly current: Line = Line { number: 1 },
  is_line_ended: Bool = false,
  threads: List<Thread> = [],
  twist: F64 = 0.0,
}

pub fn Braid.new() -> Braid { Braid {} }

pub fn Braid.lines(self) -> List<Line> { @finished + [@current] }

// Whatever is sung next needs a new line. That isn't started yet, since the sea may be paused.
pub fn Braid.end_line(edit self) { @is_line_ended = not @current.stitches.is_empty() }

pub fn Braid.start_line(edit self) {
  @is_line_ended = false
  @finished.push(replace(edit @current, Line { number: @current.number + 1 }))
  if @finished.size >= most_lines { _ = @finished.remove(0) }
}

// A line only runs forward, a little at a time. If the chords are rearranged, the playhead may jump
// by a whole chord or more, and then it needs another.
pub fn Braid.leads_to(self, position: F64) -> Bool {
  last = @current.stitches.last() else return true
  not @is_line_ended and 0.0 <= position - last.position < 0.5
}

// A line has about as many stitches however many chords it has, so the plait is always as tight.
pub fn Braid.is_due(self, position: F64, chord_count: Size) -> Bool {
  last = @current.stitches.last() else return true
  spacing = F64(chord_count) / stitches_per_line
  (position / spacing).floor() > (last.position / spacing).floor()
}

// `voices` has the voice of each fish.
pub fn Braid.add_stitch(
  edit self,
  position: F64,
  chord_count: Size,
  playing: Entry,
  voices: [Voice],
) {
  require voices.size == school_size

  chord = playing.chord
  if @threads.is_empty() { @threads = voices.map(voice => Thread.at_rest(voice, chord)) }
  for fish, edit thread in @threads { thread.follow(Thread.at_rest(voices[fish], chord), fish) }
  @current.chord_count = chord_count
  @twist += tau / stitches_per_turn
  @current.stitches.push(Stitch {
    position,
    id: playing.id,
    chord,
    twist: @twist,
    heights: List.filled_by(school_size, fish => @threads[fish].height(fish, @twist)),
    seats: voices.map(voice => voice.seat),
  })
}

fn Thread.at_rest(voice: Voice, chord: Chord) -> Thread {
  height = height_of(chord.note_for(voice.seat))
  Thread { lead: height, center: height, weight: (F64(voice.size) / F64(school_size)).sqrt() }
}

// Some threads are quicker than others, so they fan out on the way from one note to another.
fn Thread.follow(edit self, aim: Thread, fish: FishId) {
  rate = 0.42 + 0.12 * place_in_ply(fish)
  @center += (@lead - @center) * rate
  @lead += (aim.center - @lead) * rate
  @weight += (aim.weight - @weight) * 0.3
}

fn Thread.height(self, fish: FishId, twist: F64) -> F64 {
  swing = ply_swing * ply_angle(ply_of(fish), twist).sin()
  @center + @weight * (swing + ply_thickness * place_in_ply(fish))
}

pub fn ply_of(fish: FishId) -> Int { fish % ply_count }

fn ply_angle(ply: Int, twist: F64) -> F64 { twist + tau * F64(ply) / F64(ply_count) }

// From 0 as a ply passes behind the others to 1 as it passes in front.
pub fn Stitch.nearness_of(self, ply: Int) -> F64 { 0.5 + 0.5 * ply_angle(ply, @twist).cos() }

// From -0.5 to 0.5. It's shuffled, since fish with neighboring numbers tend to stay together.
fn place_in_ply(fish: FishId) -> F64 {
  per_ply = school_size / ply_count
  (F64(fish / ply_count * 19 % per_ply) + 0.5) / F64(per_ply) - 0.5
}

// The top two octaves are seldom reached, and only by small groups, so they get less room.
pub fn height_of(note: Note) -> F64 {
  semitones = note - lowest_note
  0.11 + 0.025 * F64(min(semitones, 24)) + 0.011 * F64(max(semitones - 24, 0))
}
