import random
import ./spelling { note_name }

const c_major = Chord { root: 0, quality: :major }
const c_major_seventh = Chord { root: 0, quality: :major_seventh }

// Group 0 gets the first so many fish, group 1 the next, and so on.
fn follow_sizes(edit choir: Choir, sizes: [Size], chord: Chord = c_major) {
  var of_fish: GroupOfFish = [0; school_size], next = 0
  for group, size in sizes {
    of_fish[next..next + size].fill(group)
    next += size
  }

  choir.follow(of_fish, chord)
}

fn seats(choir: Choir) -> List<Int> { choir.voices.map(voice => voice.seat) }

test "a new voice takes the note that a reunion left unsung, and the others keep their seats" {
  var choir = Choir()
  follow_sizes(edit choir, [100, 44])
  follow_sizes(edit choir, [90, 10, 44])
  expect seats(choir) == [0, 1, 2]
  follow_sizes(edit choir, [100, 0, 44])
  expect seats(choir) == [0, 2]
  follow_sizes(edit choir, [95, 0, 44, 5])
  expect seats(choir) == [0, 2, 1]
}

test "the root changes hands when a group outgrows the lead, but not at a tie" {
  var choir = Choir()
  follow_sizes(edit choir, [100, 44])
  follow_sizes(edit choir, [72, 72])
  expect seats(choir) == [0, 1]
  follow_sizes(edit choir, [71, 73])
  expect seats(choir) == [1, 0]
  follow_sizes(edit choir, [72, 72])
  expect seats(choir) == [1, 0]
}

test "the root is taken up if the group that had it has gone" {
  var choir = Choir()
  follow_sizes(edit choir, [60, 40, 44])
  follow_sizes(edit choir, [0, 100, 44])
  expect seats(choir) == [0, 2]
}

test "every fish can be a voice of its own" {
  var choir = Choir()
  follow_sizes(edit choir, List.filled(school_size, 1))
  expect seats(choir).sorted() == List.filled_by(school_size, seat => seat)
}

test "an eighth voice stops sharing a pitch as soon as any other has gone, even the root's" {
  var choir = Choir(), sizes = List<Size>.filled(8, 18)
  follow_sizes(edit choir, sizes)
  gone = each(0, 3)
  sizes[1] += replace(edit sizes[gone], 0)
  follow_sizes(edit choir, sizes)
  expect seats(choir).sorted() == [0, 1, 2, 3, 4, 5, 6]
}

test "voices past the seventh aren't pushed along by a new one, or drawn along as one goes" {
  var choir = Choir()
  follow_sizes(edit choir, [24, 0, 16, 16, 16, 16, 16, 16, 16, 8])
  expect seats(choir) == [0, 1, 2, 3, 4, 5, 6, 7, 8]
  follow_sizes(edit choir, [20, 4, 16, 16, 16, 16, 16, 16, 16, 8])
  expect seats(choir) == [0, 9, 1, 2, 3, 4, 5, 6, 7, 8]
  follow_sizes(edit choir, [36, 4, 16, 16, 16, 16, 16, 16, 0, 8])
  expect seats(choir) == [0, 9, 1, 2, 3, 4, 5, 6, 8]
}

type Small = Int where 0 <= it <= 3

test "seven voices or fewer never share a pitch" (chord: Chord, moments: List<[Small; 11]>) {
  var choir = Choir()
  follow_sizes(edit choir, List.filled(12, 12), chord: chord)
  for sizes in moments {
    follow_sizes(edit choir, sizes.map(size => max(size - 1, 0)), chord: chord)
    notes = Set.of(choir.voices.map(voice => chord.note_for(voice.seat)))
    expect notes.size == choir.voices.size or choir.voices.size > 7
  }
}

fn notes(choir: Choir, chord: Chord) -> List<Text> {
  choir.voices.map(voice => note_name(chord, voice.seat))
}

test "a new voice takes the first note that nobody sings, and then the first free seat" {
  var choir = Choir()
  for (sizes, expected) in [
    ([104, 10, 10, 10, 10, 0, 0, 0], "C3 E4 B3 G3 E5"),
    ([134, 0, 0, 0, 10, 0, 0, 0], "C3 E5"),
    ([124, 0, 0, 0, 10, 10, 0, 0], "C3 E5 B3"),
    ([114, 0, 0, 0, 10, 10, 10, 0], "C3 E5 B3 G3"),
    ([104, 0, 0, 0, 10, 10, 10, 10], "C3 E5 B3 G3 E4"),
  ] {
    follow_sizes(edit choir, sizes.map(size => Size(size)), chord: c_major_seventh)
    expect notes(choir, c_major_seventh).join(" ") == expected
  }
}

test "a voice that comes into the first seven seats leaves no note unsung behind it" {
  var choir = Choir()
  follow_sizes(edit choir, [54, 10, 10, 10, 10, 10, 10, 10, 10, 10], chord: c_major_seventh)
  follow_sizes(edit choir, [104, 0, 10, 0, 10, 10, 0, 0, 0, 10], chord: c_major_seventh)
  expect notes(choir, c_major_seventh) == ["C3", "B3", "E5", "G3", "E4"]
}

// A plain model of the rules, with each group's seat. It knows a note by its lowest seat, in a
// chord that has so many notes besides its root.
data Model { seats: Map<GroupId, Int>, others: Int = 2 }

fn Model.singers_of(self, seat: Int) -> Int {
  @seats.values().count(taken => taken > 0 and (taken - seat) % @others == 0)
}

fn Model.first_unsung(self) -> Int? {
  List.filled_by(@others, i => i + 1).first_where(seat => @singers_of(seat) == 0)
}

fn Model.first_free(self) -> Int {
  List.filled_by(20, i => i).first_where(seat => not @seats.values().has(seat)) else panic("one is")
}

fn Model.spread(edit self) {
  loop {
    unsung = @first_unsung() else return
    doubling = @seats.keys().filter(group => @seats[group] > 0 and @singers_of(@seats[group]) > 1)
    latest = doubling.max_by(group => @seats[group]) else return
    @seats[latest] = unsung
  }
}

fn Model.follow(edit self, groups: [GroupId], lead: GroupId) {
  had_root = @seats.keys().first_where(group => @seats[group] == 0) else panic("one has")
  if @seats.get(lead) is some(seat) {
    @seats[had_root] = seat
  } else {
    _ = @seats.swap_remove(had_root)
  }

  @seats[lead] = 0
  @seats.retain((group, _) => groups.has(group))
  for group in groups {
    if not @seats.has(group) { @seats[group] = @first_unsung() else @first_free() }
  }

  @spread()
  for group in groups {
    if @first_free() < 7 <= @seats[group] { @seats[group] = @first_free() }
  }

  @spread()
}

test "the seats agree with a plain model, as groups come and go and the chord changes" {
  var chance = random.new(each(0..20))
  var choir = Choir()
  var model = Model { seats: Map.of([0], _ => (0, 0)) }
  var groups: List<GroupId> = [0], lead = 0
  for _ in 0..300 {
    for _ in 0..chance.below(6) {
      group = chance.below(14)
      if groups.has(group) {
        groups.retain(it => it != group)
      } else if chance.below(4) > 0 {
        groups.push(group)
      }
    }

    if groups.is_empty() { groups.push(0) }
    groups.sort()
    if not groups.has(lead) or chance.below(4) == 0 { lead = groups[chance.below(groups.size)] }
    var of_fish: GroupOfFish = [lead; school_size]
    for fish, group in groups { of_fish[fish] = group }
    quality = chance.below(9)
    choir.follow(of_fish, Chord { root: chance.below(12), quality: chord.Quality.all[quality] })
    model.others = if quality < 3 { 2 } else { 3 }
    model.follow(groups, lead)
    expect seats(choir) == groups.map(group => model.seats[group])
  }
}
