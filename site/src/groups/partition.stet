// A way of dividing the school into parts, with every fish in exactly one.

pub const school_size = 144

pub type FishId = Int where 0 <= it < school_size

// Each part is known by one of its own fish, its leader.
pub type Partition { pub readonly leaders: [FishId; school_size] }
  claim every fish: FishId { @leaders[@leaders[fish]] == @leaders[fish] }

pub fn Partition.whole() -> Partition {
  claim every a: FishId {
    every b: FishId { result.are_together(a, b) }
  }

  Partition { leaders: [0; school_size] }
}

pub fn Partition.are_together(self, a: FishId, b: FishId) -> Bool { @leaders[a] == @leaders[b] }

pub fn Partition.all_leaders(self) -> List<FishId> {
  claim every fish: FishId { result.has(fish) == (@leaders[fish] == fish) }

  var found = List<FishId>()
  for fish in 0..school_size {
    if @leaders[fish] == fish { found.push(fish) }
  }

  found
}

pub fn Partition.members(self, leader: FishId) -> List<FishId> {
  claim every fish: FishId { result.has(fish) == (@leaders[fish] == leader) }

  var members = List<FishId>()
  for fish in 0..school_size {
    if @leaders[fish] == leader { members.push(fish) }
  }

  members
}

pub data Link { a: FishId, b: FishId }

// The link from each fish to its leader, which are enough to hold the parts together.
pub fn Partition.links(self) -> List<Link> {
  claim result.size == school_size
  claim every fish: FishId { result[fish] == Link { a: fish, b: @leaders[fish] } }

  List.filled_by(school_size, fish => Link { a: fish, b: @leaders[fish] })
}

// `sides` gives each fish a side, such that no link crosses from one side to another.
pub spec fn is_clean_cut(sides: [Int; school_size], links: [Link]) -> Bool {
  every link in links { sides[link.a] == sides[link.b] }
}

// The parts that the links hold together, directly or through other fish.
pub fn Partition.linked_by(links: [Link]) -> Partition {
  claim every link in links { result.are_together(link.a, link.b) }

  // Nothing else holds them together, so fish that a clean cut would part are in different parts.
  claim every sides: [Int; school_size] {
    if is_clean_cut(sides, links) {
      every fish: FishId { sides[result.leaders[fish]] == sides[fish] }
    }
  }

  var leaders: [FishId; school_size] = [0; school_size]
  for fish in 0..school_size { leaders[fish] = fish }
  for link in links {
    (kept, replaced) = (leaders[link.a], leaders[link.b])
    if kept == replaced { continue }
    for edit leader in leaders {
      if leader == replaced { leader = kept }
    }
  }

  Partition { leaders }
}
