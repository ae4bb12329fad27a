// Decides which group each fish counts toward.
//
// A cluster is the fish that are close together at this moment, and it can come and go from one
// step to the next. A group is what sings. Clusters that meet are one group at once, but a cluster
// that breaks away counts toward the group it left until it has stayed away for a full beat.
import ../music/time { Tempo }
import ./history { History }
import ./partition { FishId, Partition, school_size }

// A newer group has a higher id, and no id is used twice.
pub type GroupId = Int

pub type GroupOfFish = [GroupId; school_size]

pub type Groups {
  pub readonly of_fish: GroupOfFish,
  pub readonly next_id: GroupId,
  pub readonly history: History,
}
  claim every fish: FishId { @of_fish[fish] < @next_id }

pub fn Groups.new() -> Groups {
  Groups { of_fish: [0; school_size], next_id: 1, history: History() }
}

// Takes one step, in which the fish were in these clusters.
pub fn Groups.update(edit self, clusters: Partition, tempo: Tempo) {
  claim @history.is_next_after(old @history, clusters, tempo)

  // Fish that are swimming together are in one group.
  claim every a: FishId {
    every b: FishId {
      if clusters.are_together(a, b) { @of_fish[a] == @of_fish[b] }
    }
  }

  // A group that wasn't there before has met no fish outside it for a full beat.
  claim every a: FishId {
    every b: FishId {
      if not (old @of_fish).has(@of_fish[a]) and @history.have_met(a, b) {
        @of_fish[a] == @of_fish[b]
      }
    }
  }

  // A group only ends when its fish meet those of another.
  claim every a: FishId {
    @of_fish.has(old @of_fish[a]) or any b: FishId {
      clusters.are_together(a, b) and old @of_fish[b] != old @of_fish[a]
    }
  }

  // No split is kept waiting for longer than that.
  claim follows_bands(@of_fish, @history.bands())

  @history.record(clusters, tempo)
  @of_fish = split(reunited(@of_fish, clusters), @history.bands(), @next_id)
  @next_id += school_size
}

// The clusters that are apart from the bulk of their group, and are waiting for a voice.
pub fn Groups.waiting(self, clusters: Partition) -> List<List<FishId>> {
  clusters.all_leaders()
    .filter(leader => main_part(@of_fish, clusters, @of_fish[leader]) != leader)
    .map(leader => clusters.members(leader))
}

// Fish in different bands are in different groups, unless one of those bands is still settling.
spec fn follows_bands(of_fish: GroupOfFish, bands: Partition) -> Bool {
  every a: FishId {
    every b: FishId {
      if is_settled(of_fish, bands, a) and is_settled(of_fish, bands, b) {
        (of_fish[a] == of_fish[b]) == bands.are_together(a, b)
      }
    }
  }
}

// Each cluster joins the group that most of its fish are in.
fn reunited(of_fish: GroupOfFish, clusters: Partition) -> GroupOfFish {
  claim every fish: FishId { result[fish] == result[clusters.leaders[fish]] }
  claim every fish: FishId {
    has_member(of_fish, result[fish], clusters, clusters.leaders[fish])
  }

  var chosen = of_fish
  for leader in 0..school_size {
    invariant every done in 0..leader {
      if clusters.leaders[done] == done { has_member(of_fish, chosen[done], clusters, done) }
    }

    if clusters.leaders[leader] == leader { chosen[leader] = main_group(of_fish, clusters, leader) }
  }

  var joined = of_fish
  for fish in 0..school_size { joined[fish] = chosen[clusters.leaders[fish]] }
  joined
}

spec fn has_member(of_fish: GroupOfFish, group: GroupId, parts: Partition, leader: Int) -> Bool {
  any fish: FishId { of_fish[fish] == group and parts.leaders[fish] == leader }
}

fn main_group(of_fish: GroupOfFish, clusters: Partition, leader: FishId) -> GroupId {
  claim has_member(of_fish, result, clusters, leader)

  commonest(clusters.members(leader).map(fish => of_fish[fish]))
}

// Makes a new group of each band that has broken away, with ids from `first_id` up.
fn split(of_fish: GroupOfFish, bands: Partition, first_id: GroupId) -> GroupOfFish {
  proved require every fish: FishId { of_fish[fish] < first_id }
  claim every fish: FishId {
    result[fish] == of_fish[fish] or result[fish] == first_id + bands.leaders[fish]
  }

  claim every fish: FishId {
    (result[fish] < first_id) == (result[bands.leaders[fish]] < first_id)
  }

  claim every fish: FishId { result.has(of_fish[fish]) }
  claim follows_bands(result, bands)

  leaving = bands.all_leaders().filter(leader => has_broken_away(of_fish, bands, leader))
  var parted = of_fish
  for fish, leader in bands.leaders {
    if leaving.has(leader) { parted[fish] = first_id + leader }
  }

  parted
}

fn has_broken_away(of_fish: GroupOfFish, bands: Partition, leader: FishId) -> Bool {
  is_settled(of_fish, bands, leader) and main_part(of_fish, bands, of_fish[leader]) != leader
}

// Whether all of this fish's band is in one group. It isn't if some have just changed sides.
fn is_settled(of_fish: GroupOfFish, bands: Partition, fish: FishId) -> Bool {
  claim result == every other: FishId {
    if bands.are_together(fish, other) { of_fish[other] == of_fish[fish] }
  }

  bands.members(bands.leaders[fish]).all(other => of_fish[other] == of_fish[fish])
}

// The leader of the part that has most of a group's fish, and so carries that group on.
fn main_part(of_fish: GroupOfFish, parts: Partition, group: GroupId) -> Int {
  claim has_member(of_fish, group, parts, result)

  var leaders = List<Int>()
  for fish in 0..school_size {
    if of_fish[fish] == group { leaders.push(parts.leaders[fish]) }
  }

  commonest(leaders)
}

// A tie goes to the lower number, which for groups is the older one.
fn commonest(numbers: [Int]) -> Int {
  require not numbers.is_empty()
  claim numbers.has(result)

  var counts = Map<Int, Int>()
  for number in numbers { counts.get_or_insert(number, 0) += 1 }
  counts.keys().max_by(number => (counts[number], -number)) else panic("there's a number")
}
