// How the snappers swim. Distances are in the sea's units, and speeds are in units a second.
import math { tau }
import random
import ../groups/partition { FishId, Link, Partition, school_size }
import ../music/time { steps_per_second }
import ./vector { Vector, center_of, sea_height, sea_width }

// Fish have to come this close to join a cluster, and go this far to leave it. The gap between the
// two stops clusters that swim side by side from joining and parting over and over.
const joining_range = 36.0
const parting_range = 64.0

const crowding_range = 26.0
const sight_range = 51.0
const fear_range = 160.0
const edge_range = 110.0

// How hard each urge can push, in units a second each second.
const crowding_push = 360.0
const fear_push = 1070.0
const edge_push = 380.0
const loneliness_push = 195.0
const lure_push = 17.0
const calm_push = 50.0

// How quickly a fish makes for the middle of its neighbors, matches their velocity, and settles
// back to its cruising speed.
const gathering_rate = 3.1
const matching_rate = 3.8
const settling_rate = 1.3

// A fish that can see fewer than this many goes looking for others.
const enough_company = 7.0

const slowest_speed = 34.0
const cruising_speed = 61.0
const fastest_speed = 190.0

pub const step_seconds = 1.0 / F64(steps_per_second)

pub data Fish { position: Vector, velocity: Vector }

pub type School { pub readonly fish: List<Fish>, pub readonly clusters: Partition, seconds: F64 }
  claim @fish.size == school_size

// The fish begin in an even spiral, like a sunflower's seeds, and all set off much the same way.
pub fn School.new(seed: Int) -> School {
  var chance = random.new(seed)
  center = lure_at(0.0)
  fish = List.filled_by(school_size, i => {
    offset = Vector.at_angle(F64(i) * 2.4) * (12.0 * F64(i).sqrt())
    heading = Vector.at_angle(chance.normal() * 0.4)
    Fish { position: center + offset, velocity: heading * cruising_speed }
  })

  School { fish, clusters: Partition.whole(), seconds: 0.0 }
}

// Every fish is drawn gently toward a point that wanders round the middle of the sea, and that's
// what brings a divided school back together.
fn lure_at(seconds: F64) -> Vector {
  Vector {
    x: F64(sea_width) * (0.5 + 0.14 * (seconds * tau / 53.0).sin()),
    y: F64(sea_height) * (0.5 + 0.08 * (seconds * tau / 31.0).sin()),
  }
}

pub fn School.swim(edit self, divers: [Vector]) {
  claim are_chains_of_neighbors(@clusters, @fish, old @clusters)

  @seconds += step_seconds
  lure = lure_at(@seconds)
  middle = center_of(@fish.map(fish => fish.position))
  @fish = @fish.map(fish => {
    var homing = (lure - fish.position).with_length(lure_push)

    // In an empty sea the school closes ranks, though it may part again just after a reunion.
    if divers.is_empty() { homing += (middle - fish.position).with_length(calm_push) }
    fish.pushed(schooling(fish, @fish) + fear(fish, divers) + shyness_of_edges(fish) + homing)
  })

  @clusters = find_clusters(@fish, @clusters)
}

fn Fish.pushed(self, push: Vector) -> Fish {
  wanted = @velocity + push * step_seconds
  speed = wanted.length() + (cruising_speed - wanted.length()) * settling_rate * step_seconds
  velocity = wanted.with_length(speed.clamp(slowest_speed, fastest_speed))
  Fish { position: (@position + velocity * step_seconds).kept_in_sea(), velocity }
}

// A fish keeps among those that it can see, swims the way that they do, and gives them room.
fn schooling(fish: Fish, school: [Fish]) -> Vector {
  var room = Vector {}, toward_others = Vector {}, flow = Vector {}, seen = 0.0
  for other in school {
    if not are_within(fish, other, sight_range) { continue }
    offset = other.position - fish.position
    room -= offset.with_length(closeness(offset.length(), crowding_range))
    toward_others += offset
    flow += other.velocity
    seen += 1.0
  }

  // It sees itself too, so there's always one to divide by.
  push = room * crowding_push
    + toward_others * (gathering_rate / seen)
    + (flow / seen - fish.velocity) * matching_rate
  if seen >= enough_company { return push }
  push + toward_company(fish, school) * (loneliness_push * closeness(seen, enough_company))
}

// The direction of the fish that are out of sight, in which the nearest count for by far the most.
// Without this, a diver would leave a spray of strays, and not a few clean groups.
fn toward_company(fish: Fish, school: [Fish]) -> Vector {
  var pull = Vector {}
  for other in school {
    if are_within(fish, other, sight_range) { continue }
    offset = (other.position - fish.position) / sight_range
    pull += offset / offset.dot(offset).powi(2)
  }

  pull.with_length(1.0)
}

fn fear(fish: Fish, divers: [Vector]) -> Vector {
  var push = Vector {}
  for diver in divers {
    away = fish.position - diver
    push += away.with_length(fear_push * closeness(away.length(), fear_range).powi(2))
  }

  push
}

fn shyness_of_edges(fish: Fish) -> Vector {
  (x, y) = (fish.position.x, fish.position.y)
  Vector {
    x: closeness(x, edge_range) - closeness(F64(sea_width) - x, edge_range),
    y: closeness(y, edge_range) - closeness(F64(sea_height) - y, edge_range),
  } * edge_push
}

// Falls from 1 at no distance to 0 at `range` and beyond.
fn closeness(distance: F64, range: F64) -> F64 { max(0.0, 1.0 - distance / range) }

fn are_within(a: Fish, b: Fish, range: F64) -> Bool {
  dx = a.position.x - b.position.x
  dy = a.position.y - b.position.y
  dx * dx + dy * dy <= range * range
}

// Close neighbors are in one cluster, and a line that parts no neighbors doesn't cut a cluster.
pub spec fn are_chains_of_neighbors(
  clusters: Partition,
  school: [Fish],
  before: Partition,
) -> Bool {
  school.size == school_size
    and parts_no_neighbors(clusters.leaders.map(leader => Int(leader)), school, before)
    and every sides: [Int; school_size] {
      if parts_no_neighbors(sides, school, before) {
        every fish: FishId { sides[fish] == sides[clusters.leaders[fish]] }
      }
    }
}

// `sides` gives each fish a side.
spec fn parts_no_neighbors(sides: [Int], school: [Fish], before: Partition) -> Bool {
  every a: FishId {
    every b in 0..a {
      if are_neighbors(school, a, b, before) { sides[a] == sides[b] }
    }
  }
}

spec fn are_neighbors(school: [Fish], a: FishId, b: FishId, before: Partition) -> Bool {
  if before.are_together(a, b) {
    are_within(school[a], school[b], parting_range)
  } else {
    are_within(school[a], school[b], joining_range)
  }
}

fn find_clusters(school: [Fish], before: Partition) -> Partition {
  proved require school.size == school_size
  claim are_chains_of_neighbors(result, school, before)

  var links = List<Link>()
  for a in 0..school_size {
    invariant are_links_up_to(links, school, before, a, 0)

    for b in 0..a {
      invariant are_links_up_to(links, school, before, a, b)

      range = if before.are_together(a, b) { parting_range } else { joining_range }
      if are_within(school[a], school[b], range) { links.push(Link { a, b }) }
    }
  }

  Partition.linked_by(links)
}

// The links are between neighbors, and none is missing that comes before this pair of fish.
spec fn are_links_up_to(
  links: [Link],
  school: [Fish],
  before: Partition,
  next_a: Int,
  next_b: Int,
) -> Bool {
  (every link in links {
    link.b < link.a and are_neighbors(school, link.a, link.b, before)
  })
    and every a: FishId {
      every b in 0..a {
        if (a < next_a or (a == next_a and b < next_b)) and are_neighbors(school, a, b, before) {
          links.has(Link { a, b })
        }
      }
    }
}
