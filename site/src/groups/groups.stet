// Decides which group each fish counts toward.
//
// A cluster is the fish that are close together at this moment, and it can come and go from one
// step to the next. A group is what sings. Clusters that meet are one group at once, but a cluster
// that breaks away counts toward the group it left until it has stayed away for a full beat.
import ../music/time { Tempo }
import ./history { History }
import ./partition { FishId, Partition, school_size }

// A newer group has a higher id, and no id is used twice.
pub type GroupId = Int

pub type GroupOfFish = [GroupId; school_size]

pub type Groups {
  pub readonly of_fish: GroupOfFish,
  pub readonly next_id: GroupId,
  pub readonly history: History,
}
  claim every fish: FishId { @of_fish[fish] < @next_id }

pub fn Groups.new() -> Groups {
  Groups { of_fish: [0; school_size], next_id: 1, history: History() }
}

// Takes one step, in which the fish were in these clusters.
pub fn Groups.update(edit self, clusters: Partition, tempo: Tempo) {
  claim @history.is_next_after(old @history, clusters, tempo)

  claim @holds_together(clusters)
  claim @changed_only_by(clusters, old self) and @ended_only_in_reunions(clusters, old self)

  // A group that wasn't there before has met no fish outside it for a full beat.
  claim every a: FishId {
    every b: FishId {
      if not (old @of_fish).has(@of_fish[a]) and @history.have_met(a, b) {
        @of_fish[a] == @of_fish[b]
      }
    }
  }

  // No split is kept waiting for longer than that.
  claim follows_bands(@of_fish, @history.bands()) and @keeps_no_split_waiting()
  claim @keeps_no_stray_waiting()

  @history.record(clusters, tempo)
  @of_fish = split(reunited(@of_fish, clusters), @history.bands(), @next_id)
  @next_id += school_size
  proof bands_end_the_wait(self)
}

// Fish that are swimming together are in one group.
pub spec fn Groups.holds_together(self, clusters: Partition) -> Bool {
  every a: FishId {
    every b: FishId {
      if clusters.are_together(a, b) { @of_fish[a] == @of_fish[b] }
    }
  }
}

// A group only ends once each of its fish is swimming with another group's. A fish only joins a
// group that was already there by meeting one of its fish.
pub spec fn Groups.changed_only_by(self, clusters: Partition, before: Groups) -> Bool {
  every a: FishId {
    has_met_another = any b: FishId {
      clusters.are_together(a, b) and before.of_fish[b] != before.of_fish[a]
    }

    has_met_its_group = any b: FishId {
      clusters.are_together(a, b) and before.of_fish[b] == @of_fish[a]
    }

    (@of_fish.has(before.of_fish[a]) or has_met_another)
      and (@of_fish[a] >= before.next_id or has_met_its_group)
  }
}

// A group only ends when its main body is swimming with another group's. Meeting fish that have
// broken away isn't enough, since together they would earn a voice again within the beat.
pub spec fn Groups.ended_only_in_reunions(self, clusters: Partition, before: Groups) -> Bool {
  every fish: FishId {
    @of_fish.has(before.of_fish[fish]) or is_reunion(before.of_fish, clusters, before.of_fish[fish])
  }
}

spec fn is_reunion(of_fish: GroupOfFish, clusters: Partition, group: GroupId) -> Bool {
  any other: FishId {
    of_fish[other] != group
      and is_main_part(of_fish, clusters, group, clusters.leaders[other])
      and is_main_part(of_fish, clusters, of_fish[other], clusters.leaders[other])
  }
}

// No part has more of the group's fish than this leader's does.
spec fn is_main_part(of_fish: GroupOfFish, parts: Partition, group: GroupId, leader: Int) -> Bool {
  every rival: Int {
    fish_in_part(of_fish, parts, group, rival) <= fish_in_part(of_fish, parts, group, leader)
  }
}

spec fn fish_in_part(of_fish: GroupOfFish, parts: Partition, group: GroupId, leader: Int) -> Int {
  range_list(0, school_size).count(fish => of_fish[fish] == group and parts.leaders[fish] == leader)
}

// Fish that have been on different sides of a split for a beat aren't in one group, unless that
// group has met fish from outside it in that time.
pub spec fn Groups.keeps_no_split_waiting(self) -> Bool {
  every sides: [Int; school_size] {
    every a: FishId {
      every b: FishId {
        if @history.has_kept_apart(sides) and sides[a] != sides[b] {
          @of_fish[a] != @of_fish[b] or @has_met_outsiders(@of_fish[a])
        }
      }
    }
  }
}

// Even then, fish of one group that have met no others for a beat are the largest part of their
// group, so they've either earned a voice or carried on the old one.
pub spec fn Groups.keeps_no_stray_waiting(self) -> Bool {
  settled_bands_lead(@of_fish, @history.bands())
}

spec fn settled_bands_lead(of_fish: GroupOfFish, bands: Partition) -> Bool {
  every fish: FishId {
    if is_settled(of_fish, bands, fish) {
      is_main_part(of_fish, bands, of_fish[fish], bands.leaders[fish])
    }
  }
}

spec fn Groups.has_met_outsiders(self, group: GroupId) -> Bool {
  any inside: FishId {
    any outside: FishId {
      @of_fish[inside] == group
        and @of_fish[outside] != group
        and @history.have_met(inside, outside)
    }
  }
}

// Nothing has crossed the edge of a group that has met no outsiders, so its bands are all settled.
proof fn bands_end_the_wait(groups: Groups) {
  require follows_bands(groups.of_fish, groups.history.bands())
  claim groups.keeps_no_split_waiting()

  prove every fish: FishId {
    groups.has_met_outsiders(groups.of_fish[fish])
      or is_settled(groups.of_fish, groups.history.bands(), fish)
  } by {
    if not groups.has_met_outsiders(groups.of_fish[fish]) {
      prove groups.history.has_kept_apart(in_or_out(groups.of_fish, groups.of_fish[fish]))
    }
  }
}

// Puts a group's fish on one side, and the rest on the other.
fn in_or_out(of_fish: GroupOfFish, group: GroupId) -> [Int; school_size] {
  claim every fish: FishId {
    result[fish] == if of_fish[fish] == group { 1 } else { 0 }
  }

  var sides = [0; school_size]
  for fish in 0..school_size {
    if of_fish[fish] == group { sides[fish] = 1 }
  }

  sides
}

// The clusters that are apart from the bulk of their group, and are waiting for a voice.
pub fn Groups.waiting(self, clusters: Partition) -> List<List<FishId>> {
  mains = main_parts(@of_fish, clusters)
  clusters.all_leaders()
    .filter(leader => mains[@of_fish[leader]] != leader)
    .map(leader => clusters.members(leader))
}

// Fish in different bands are in different groups, unless one of those bands is still settling.
spec fn follows_bands(of_fish: GroupOfFish, bands: Partition) -> Bool {
  every a: FishId {
    every b: FishId {
      if is_settled(of_fish, bands, a) and is_settled(of_fish, bands, b) {
        (of_fish[a] == of_fish[b]) == bands.are_together(a, b)
      }
    }
  }
}

// Puts all of each cluster's fish in one of their groups.
fn reunited(of_fish: GroupOfFish, clusters: Partition) -> GroupOfFish {
  claim every fish: FishId { result[fish] == result[clusters.leaders[fish]] }
  claim every fish: FishId {
    has_member(of_fish, result[fish], clusters, clusters.leaders[fish])
  }

  claim every fish: FishId {
    result.has(of_fish[fish]) or is_reunion(of_fish, clusters, of_fish[fish])
  }

  mains = main_parts(of_fish, clusters)
  var chosen = of_fish
  for leader in 0..school_size {
    invariant every done in 0..leader {
      if clusters.leaders[done] == done { may_host(of_fish, chosen[done], clusters, done, mains) }
    }

    if clusters.leaders[leader] == leader {
      chosen[leader] = host_group(of_fish, clusters, leader, mains)
    }
  }

  var joined = of_fish
  for fish in 0..school_size { joined[fish] = chosen[clusters.leaders[fish]] }
  joined
}

spec fn has_member(of_fish: GroupOfFish, group: GroupId, parts: Partition, leader: Int) -> Bool {
  any fish: FishId { of_fish[fish] == group and parts.leaders[fish] == leader }
}

// The group that has most of a cluster's fish, of those whose main body is there. If it's all fish
// that have broken away, then any of their groups may have it.
fn host_group(
  of_fish: GroupOfFish,
  clusters: Partition,
  leader: FishId,
  mains: Map<GroupId, Int>,
) -> GroupId {
  claim may_host(of_fish, result, clusters, leader, mains)

  present = clusters.members(leader).map(fish => of_fish[fish])
  at_home = present.filter(group => mains[group] == leader)
  if at_home.is_empty() { commonest(present) } else { commonest(at_home) }
}

spec fn may_host(
  of_fish: GroupOfFish,
  group: GroupId,
  clusters: Partition,
  leader: Int,
  mains: Map<GroupId, Int>,
) -> Bool {
  has_member(of_fish, group, clusters, leader)
    and (mains.get(group) == leader or every fish: FishId {
      if clusters.leaders[fish] == leader { mains.get(of_fish[fish]) != leader }
    })
}

// Makes a new group of each settled band that's apart from the bulk of its group. The new ids are
// from `first_id` up.
fn split(of_fish: GroupOfFish, bands: Partition, first_id: GroupId) -> GroupOfFish {
  proved require every fish: FishId { of_fish[fish] < first_id }
  claim every fish: FishId {
    result[fish] == of_fish[fish] or result[fish] == first_id + bands.leaders[fish]
  }

  claim every fish: FishId {
    (result[fish] < first_id) == (result[bands.leaders[fish]] < first_id)
  }

  claim every fish: FishId { result.has(of_fish[fish]) }
  claim follows_bands(result, bands)
  claim settled_bands_lead(result, bands)

  mains = main_parts(of_fish, bands)
  settled = settled_bands(of_fish, bands)
  var parted = of_fish
  for fish, leader in bands.leaders {
    if settled[leader] and mains[of_fish[fish]] != leader { parted[fish] = first_id + leader }
  }

  // Each group lives on in its main band, which is the only settled band that stays in it.
  prove every fish: FishId {
    has_member(parted, of_fish[fish], bands, mains[of_fish[fish]])
  }

  prove every fish: FishId {
    if is_settled(parted, bands, fish) {
      is_main_part(parted, bands, parted[fish], bands.leaders[fish])
    }
  } by {
    if is_settled(parted, bands, fish) {
      if parted[fish] < first_id {
        prove every other: FishId {
          if bands.are_together(fish, other) { parted[other] == of_fish[other] }
        }

        prove is_settled(of_fish, bands, fish)
        prove mains.get(of_fish[fish]) == bands.leaders[fish]
        prove is_main_part(of_fish, bands, parted[fish], bands.leaders[fish])
      } else {
        prove every other: FishId {
          parted[other] != parted[fish] or bands.leaders[other] == bands.leaders[fish]
        }
      }

      stays_main(of_fish, parted, bands, parted[fish], bands.leaders[fish])
    }
  }

  parted
}

// A part that's all of a group is its main part. So is one that was, if only other parts have left.
proof fn stays_main(
  before: GroupOfFish,
  after: GroupOfFish,
  parts: Partition,
  group: GroupId,
  leader: Int,
) {
  spec is_whole = every fish: FishId { after[fish] != group or parts.leaders[fish] == leader }

  require is_whole
    or (is_main_part(before, parts, group, leader) and every fish: FishId {
      after[fish] == before[fish] or (after[fish] != group and parts.leaders[fish] != leader)
    })

  claim is_main_part(after, parts, group, leader)
}

// This is true at the leader of each band that's settled.
fn settled_bands(of_fish: GroupOfFish, bands: Partition) -> List<Bool> {
  claim result.size == school_size
  claim every fish: FishId {
    result[bands.leaders[fish]] == is_settled(of_fish, bands, fish)
  }

  var settled = List.filled(school_size, true)
  for fish, leader in bands.leaders {
    invariant settled.size == school_size and every band: FishId {
      settled[band] == every done in 0..fish {
        bands.leaders[done] != band or of_fish[done] == of_fish[band]
      }
    }

    if of_fish[fish] != of_fish[leader] { settled[leader] = false }
  }

  settled
}

// Whether all of this fish's band is in one group. It isn't if some have just changed sides.
spec fn is_settled(of_fish: GroupOfFish, bands: Partition, fish: FishId) -> Bool {
  every other: FishId {
    if bands.are_together(fish, other) { of_fish[other] == of_fish[fish] }
  }
}

// For each group, the leader of the part that has most of its fish, and so carries it on.
fn main_parts(of_fish: GroupOfFish, parts: Partition) -> Map<GroupId, Int> {
  claim every fish: FishId { result.has(of_fish[fish]) }
  claim every group, leader in result {
    has_member(of_fish, group, parts, leader) and is_main_part(of_fish, parts, group, leader)
  }

  var mains = Map<GroupId, Int>()
  for group in of_fish {
    if not mains.has(group) { mains[group] = main_part(of_fish, parts, group) }
  }

  mains
}

fn main_part(of_fish: GroupOfFish, parts: Partition, group: GroupId) -> Int {
  claim has_member(of_fish, group, parts, result) and is_main_part(of_fish, parts, group, result)

  var leaders = List<Int>()
  for fish in 0..school_size {
    invariant every leader: Int {
      leaders.count(it => it == leader) == range_list(0, fish)
        .count(done => of_fish[done] == group and parts.leaders[done] == leader)
    }

    if of_fish[fish] == group { leaders.push(parts.leaders[fish]) }
  }

  commonest(leaders)
}

// A tie goes to the lower number, which for groups is the older one.
fn commonest(numbers: [Int]) -> Int {
  require not numbers.is_empty()
  claim numbers.has(result)
  claim every rival: Int {
    numbers.count(it => it == rival) <= numbers.count(it => it == result)
  }

  var counts = Map<Int, Int>()
  for at, number in numbers {
    invariant every n: Int { (counts.get(n) else 0) == numbers[..at].count(it => it == n) }

    counts.get_or_insert(number, 0) += 1
  }

  counts.keys().max_by(number => (counts[number], -number)) else panic("there's a number")
}
