// Group 0 gets the first so many fish, group 1 the next, and so on.
fn follow_sizes(edit choir: Choir, sizes: [Size]) {
  var of_fish: GroupOfFish = [0; school_size], next = 0
  for group, size in sizes {
    of_fish[next..next + size].fill(group)
    next += size
  }

  choir.follow(of_fish)
}

fn seats(choir: Choir) -> List<Int> { choir.voices.map(voice => voice.seat) }

test "a new voice takes the lowest free seat, and the others stay in theirs" {
  var choir = Choir()
  follow_sizes(edit choir, [100, 44])
  follow_sizes(edit choir, [90, 10, 44])
  expect seats(choir) == [0, 1, 2]
  follow_sizes(edit choir, [100, 0, 44])
  expect seats(choir) == [0, 2]
  follow_sizes(edit choir, [95, 0, 44, 5])
  expect seats(choir) == [0, 2, 1]
}

test "the root changes hands when a group outgrows the lead, but not at a tie" {
  var choir = Choir()
  follow_sizes(edit choir, [100, 44])
  follow_sizes(edit choir, [72, 72])
  expect seats(choir) == [0, 1]
  follow_sizes(edit choir, [71, 73])
  expect seats(choir) == [1, 0]
  follow_sizes(edit choir, [72, 72])
  expect seats(choir) == [1, 0]
}

test "the root is taken up if the group that had it has gone" {
  var choir = Choir()
  follow_sizes(edit choir, [60, 40, 44])
  follow_sizes(edit choir, [0, 100, 44])
  expect seats(choir) == [0, 2]
}

test "every fish can be a voice of its own" {
  var choir = Choir()
  follow_sizes(edit choir, List.filled(school_size, 1))
  expect seats(choir).sorted() == List.filled_by(school_size, seat => seat)
}

test "an eighth voice stops doubling a note as soon as any other has gone, even the root's" {
  var choir = Choir(), sizes = List<Size>.filled(8, 18)
  follow_sizes(edit choir, sizes)
  gone = each(0, 3)
  sizes[1] += replace(edit sizes[gone], 0)
  follow_sizes(edit choir, sizes)
  expect seats(choir).sorted() == [0, 1, 2, 3, 4, 5, 6]
}

test "voices past the seventh aren't pushed along by a new one, or drawn along as one goes" {
  var choir = Choir()
  follow_sizes(edit choir, [24, 0, 16, 16, 16, 16, 16, 16, 16, 8])
  expect seats(choir) == [0, 1, 2, 3, 4, 5, 6, 7, 8]
  follow_sizes(edit choir, [20, 4, 16, 16, 16, 16, 16, 16, 16, 8])
  expect seats(choir) == [0, 9, 1, 2, 3, 4, 5, 6, 7, 8]
  follow_sizes(edit choir, [36, 4, 16, 16, 16, 16, 16, 16, 0, 8])
  expect seats(choir) == [0, 9, 1, 2, 3, 4, 5, 6, 8]
}

type Small = Int where 0 <= it <= 3

test "seven voices or fewer never share a note" (chord: Chord, moments: List<[Small; 11]>) {
  var choir = Choir()
  follow_sizes(edit choir, List.filled(12, 12))
  for sizes in moments {
    follow_sizes(edit choir, sizes.map(size => max(size - 1, 0)))
    notes = Set.of(choir.voices.map(voice => chord.note_for(voice.seat)))
    expect notes.size == choir.voices.size or choir.voices.size > 7
  }
}
