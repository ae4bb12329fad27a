// Decides which group each fish counts toward.
//
// A cluster is the fish that are close together at this moment, and it can come and go from one
// step to the next. A group is what sings. Clusters that meet are one group at once, but a cluster
// that breaks away counts toward the group it left until it has stayed away for a full beat.
import ../music/time { Tempo }
import ./history { History }
import ./partition { FishId, Partition, school_size }

// A newer group has a higher id, and no id is used twice.
pub type GroupId = Int

pub type GroupOfFish = [GroupId; school_size]

pub type Groups {
  pub readonly of_fish: GroupOfFish,
  pub readonly next_id: GroupId,
  pub readonly history: History,
}
  claim every fish: FishId { @of_fish[fish] < @next_id }

pub fn Groups.new() -> Groups {
  Groups { of_fish: [0; school_size], next_id: 1, history: History() }
}

// Takes one step, in which the fish were in these clusters.
pub fn Groups.update(edit self, clusters: Partition, tempo: Tempo) {
  claim @history.is_next_after(old @history, clusters, tempo)

  // Fish that are swimming together are in one group.
  claim every a: FishId {
    every b: FishId {
      if clusters.are_together(a, b) { @of_fish[a] == @of_fish[b] }
    }
  }

  // A group that wasn't there before has met no fish outside it for a full beat.
  claim every a: FishId {
    every b: FishId {
      if not (old @of_fish).has(@of_fish[a]) and @history.have_met(a, b) {
        @of_fish[a] == @of_fish[b]
      }
    }
  }

  // A group only ends when its fish meet those of another.
  claim every a: FishId {
    @of_fish.has(old @of_fish[a]) or any b: FishId {
      clusters.are_together(a, b) and old @of_fish[b] != old @of_fish[a]
    }
  }

  // No split is kept waiting for longer than that.
  claim follows_bands(@of_fish, @history.bands())

  @history.record(clusters, tempo)
  @of_fish = split(reunited(@of_fish, clusters), @history.bands(), @next_id)
  @next_id += school_size
}

// The clusters that are apart from the bulk of their group, and are waiting for a voice.
pub fn Groups.waiting(self, clusters: Partition) -> List<List<FishId>> {
  mains = main_parts(@of_fish, clusters)
  clusters.all_leaders()
    .filter(leader => mains[@of_fish[leader]] != leader)
    .map(leader => clusters.members(leader))
}

// Fish in different bands are in different groups, unless one of those bands is still settling.
spec fn follows_bands(of_fish: GroupOfFish, bands: Partition) -> Bool {
  every a: FishId {
    every b: FishId {
      if is_settled(of_fish, bands, a) and is_settled(of_fish, bands, b) {
        (of_fish[a] == of_fish[b]) == bands.are_together(a, b)
      }
    }
  }
}

// Each cluster joins the group that most of its fish are in.
fn reunited(of_fish: GroupOfFish, clusters: Partition) -> GroupOfFish {
  claim every fish: FishId { result[fish] == result[clusters.leaders[fish]] }
  claim every fish: FishId {
    has_member(of_fish, result[fish], clusters, clusters.leaders[fish])
  }

  var chosen = of_fish
  for leader in 0..school_size {
    invariant every done in 0..leader {
      if clusters.leaders[done] == done { has_member(of_fish, chosen[done], clusters, done) }
    }

    if clusters.leaders[leader] == leader { chosen[leader] = main_group(of_fish, clusters, leader) }
  }

  var joined = of_fish
  for fish in 0..school_size { joined[fish] = chosen[clusters.leaders[fish]] }
  joined
}

spec fn has_member(of_fish: GroupOfFish, group: GroupId, parts: Partition, leader: Int) -> Bool {
  any fish: FishId { of_fish[fish] == group and parts.leaders[fish] == leader }
}

fn main_group(of_fish: GroupOfFish, clusters: Partition, leader: FishId) -> GroupId {
  claim has_member(of_fish, result, clusters, leader)

  commonest(clusters.members(leader).map(fish => of_fish[fish]))
}

// Makes a new group of each settled band that's apart from the bulk of its group. The new ids are
// from `first_id` up.
fn split(of_fish: GroupOfFish, bands: Partition, first_id: GroupId) -> GroupOfFish {
  proved require every fish: FishId { of_fish[fish] < first_id }
  claim every fish: FishId {
    result[fish] == of_fish[fish] or result[fish] == first_id + bands.leaders[fish]
  }

  claim every fish: FishId {
    (result[fish] < first_id) == (result[bands.leaders[fish]] < first_id)
  }

  claim every fish: FishId { result.has(of_fish[fish]) }
  claim follows_bands(result, bands)

  mains = main_parts(of_fish, bands)
  settled = settled_bands(of_fish, bands)
  var parted = of_fish
  for fish, leader in bands.leaders {
    if settled[leader] and mains[of_fish[fish]] != leader { parted[fish] = first_id + leader }
  }

  // Each group lives on in its main band, which is the only settled band that stays in it.
  prove every fish: FishId {
    has_member(parted, of_fish[fish], bands, mains[of_fish[fish]])
  }

  parted
}

// This is true at the leader of each band that's settled.
fn settled_bands(of_fish: GroupOfFish, bands: Partition) -> List<Bool> {
  claim result.size == school_size
  claim every fish: FishId {
    result[bands.leaders[fish]] == is_settled(of_fish, bands, fish)
  }

  var settled = List.filled(school_size, true)
  for fish, leader in bands.leaders {
    invariant settled.size == school_size and every band: FishId {
      settled[band] == every done in 0..fish {
        bands.leaders[done] != band or of_fish[done] == of_fish[band]
      }
    }

    if of_fish[fish] != of_fish[leader] { settled[leader] = false }
  }

  settled
}

// Whether all of this fish's band is in one group. It isn't if some have just changed sides.
spec fn is_settled(of_fish: GroupOfFish, bands: Partition, fish: FishId) -> Bool {
  every other: FishId {
    if bands.are_together(fish, other) { of_fish[other] == of_fish[fish] }
  }
}

// For each group, the leader of the part that has most of its fish, and so carries it on.
fn main_parts(of_fish: GroupOfFish, parts: Partition) -> Map<GroupId, Int> {
  claim every fish: FishId { result.has(of_fish[fish]) }
  claim every group, leader in result { has_member(of_fish, group, parts, leader) }

  var mains = Map<GroupId, Int>()
  for group in of_fish {
    if not mains.has(group) { mains[group] = main_part(of_fish, parts, group) }
  }

  mains
}

fn main_part(of_fish: GroupOfFish, parts: Partition, group: GroupId) -> Int {
  claim has_member(of_fish, group, parts, result)

  var leaders = List<Int>()
  for fish in 0..school_size {
    if of_fish[fish] == group { leaders.push(parts.leaders[fish]) }
  }

  commonest(leaders)
}

// A tie goes to the lower number, which for groups is the older one.
fn commonest(numbers: [Int]) -> Int {
  require not numbers.is_empty()
  claim numbers.has(result)

  var counts = Map<Int, Int>()
  for number in numbers { counts.get_or_insert(number, 0) += 1 }
  counts.keys().max_by(number => (counts[number], -number)) else panic("there's a number")
}
