import ./helpers { cut_at }

// At 60 beats a minute, a beat is 30 steps.
fn hold(edit groups: Groups, cuts: [Int], steps: Int, tempo: Tempo = 60) {
  clusters = cut_at(cuts)
  for _ in 0..steps { groups.update(clusters, tempo) }
}

// How many fish each group has, oldest group first.
fn sizes(groups: Groups) -> List<Int> {
  var ids = List<Int>()
  for id in groups.of_fish.sorted() {
    if not ids.has(id) { ids.push(id) }
  }

  ids.map(id => groups.of_fish.count(group => group == id))
}

test "a split becomes a group after a full beat, and not a step sooner" {
  (tempo, steps) = each((40, 45), (60, 30), (70, 26), (100, 18))
  var groups = Groups()
  hold(edit groups, [44], steps - 1, tempo: tempo)
  expect sizes(groups) == [144]
  hold(edit groups, [44], 1, tempo: tempo)
  expect sizes(groups) == [100, 44]
}

test "a beat is still a beat if the tempo changes in the middle of it" {
  var groups = Groups()
  hold(edit groups, [44], 9, tempo: 100)
  hold(edit groups, [44], 22, tempo: 40)
  expect sizes(groups) == [144]
  hold(edit groups, [44], 1, tempo: 40)
  expect sizes(groups) == [100, 44]
}

test "a split that keeps closing for a moment never becomes a group" {
  var groups = Groups()
  for _ in 0..4 {
    hold(edit groups, [44], 29)
    expect sizes(groups) == [144]
    hold(edit groups, [], 1)
  }
}

test "a second split has to last a beat of its own" {
  var groups = Groups()
  hold(edit groups, [100], 20)
  hold(edit groups, [100, 130], 10)
  expect sizes(groups) == [100, 44]
  hold(edit groups, [100, 130], 19)
  expect sizes(groups) == [100, 44]
  hold(edit groups, [100, 130], 1)
  expect sizes(groups) == [100, 30, 14]
}

test "one fish is enough for a group, and an even split makes just one new one" {
  var groups = Groups()
  hold(edit groups, [143], 30)
  expect sizes(groups) == [143, 1]
  hold(edit groups, [], 1)
  hold(edit groups, [72], 30)
  expect sizes(groups) == [72, 72] and groups.of_fish[0] == 0
}

test "groups that meet are one at once, and the larger carries on" {
  var groups = Groups()
  hold(edit groups, [44], 30)
  hold(edit groups, [], 1)
  expect groups.of_fish.all(group => group == 0)
}

test "fish that cross from one group to another don't end either" {
  var groups = Groups()
  hold(edit groups, [90], 30)
  hold(edit groups, [80, 90], 5)
  expect sizes(groups) == [90, 54]
  for _ in 0..40 {
    hold(edit groups, [80], 1)
    expect sizes(groups) == [80, 64]
  }
}

test "a group keeps its voice when it meets more fish that have only just left another" {
  var groups = Groups()
  hold(edit groups, [134], 30)
  small_group = groups.of_fish[143]
  hold(edit groups, [100, 134], each(1, 28))
  expect sizes(groups) == [134, 10]
  for _ in 0..30 {
    hold(edit groups, [100], 1)
    expect sizes(groups) == [100, 44] and groups.of_fish[143] == small_group
  }
}

test "a clean split gets its voice on time, even while the rest of its group is trading fish" {
  var groups = Groups()
  hold(edit groups, [90], 30)
  hold(edit groups, [10, 90], 20)
  hold(edit groups, [10, 80], 9)
  expect sizes(groups) == [80, 64]
  hold(edit groups, [10, 80], 1)
  expect sizes(groups) == [70, 64, 10]
}

test "a split waits for its voice, and its time apart counts up from the last meeting" {
  var groups = Groups()
  hold(edit groups, [100], 12)
  waiting = groups.waiting(cut_at([100]))
  expect waiting == [List.filled_by(44, i => 100 + i)]
  expect groups.history.time_apart(waiting[0]) == 12 * 60
  hold(edit groups, [100], 18)
  expect groups.waiting(cut_at([100])).is_empty()
  expect groups.history.time_apart(waiting[0]) == 30 * 60
}

type Cut = Int where 1 <= it <= 5
type Steps = Int where 1 <= it <= 24

// This keeps its own record of the cuts, and knows nothing of sightings or bands.
test "a new group's edges have all been cuts for a beat" (spells: List<(List<Cut>, Steps)>) {
  var groups = Groups(), steps_cut = [0; 6]
  for (cuts, steps) in spells[..min(spells.size, 6)] {
    clusters = cut_at(cuts.map(cut => cut * 24))
    for _ in 0..steps {
      for cut in 1..=5 {
        steps_cut[cut] = if cuts.has(cut) { steps_cut[cut] + 1 } else { 0 }
      }

      before = copy groups.of_fish
      groups.update(clusters, 100)
      for cut in 1..=5 {
        (left, right) = (groups.of_fish[cut * 24 - 1], groups.of_fish[cut * 24])
        if left != right and not (before.has(left) and before.has(right)) {
          expect steps_cut[cut] >= 18
        }
      }
    }
  }
}
