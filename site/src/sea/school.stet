// How the snappers swim. Distances are in the sea's units, and speeds are in units a second.
import math { tau }
import random
import ../groups/partition { Link, Partition, school_size }
import ../music/time { steps_per_second }
import ./vector { Vector, center_of, sea_height, sea_width }

// Fish have to come this close to join a cluster, and go this far to leave it. The gap between the
// two stops clusters that swim side by side from joining and parting over and over.
const joining_range = 36.0
const parting_range = 64.0

const crowding_range = 26.0
const sight_range = 51.0
const fear_range = 160.0
const edge_range = 110.0

// How hard each urge can push, in units a second each second.
const crowding_push = 360.0
const fear_push = 1070.0
const edge_push = 380.0
const loneliness_push = 195.0
const lure_push = 17.0
const calm_push = 50.0

// How quickly a fish makes for the middle of its neighbors, matches their velocity, and settles
// back to its cruising speed.
const gathering_rate = 3.1
const matching_rate = 3.8
const settling_rate = 1.3

// A fish that can see fewer than this many goes looking for others.
const enough_company = 7.0

const slowest_speed = 34.0
const cruising_speed = 61.0
const fastest_speed = 190.0

pub const step_seconds = 1.0 / F64(steps_per_second)

pub data Fish { position: Vector, velocity: Vector }

pub type School { pub readonly fish: List<Fish>, pub readonly clusters: Partition, seconds: F64 }
  claim @fish.size == school_size

// The fish begin in an even spiral, like a sunflower's seeds, and all set off much the same way.
pub fn School.new(seed: Int) -> School {
  var chance = random.new(seed)
  center = lure_at(0.0)
  fish = List.filled_by(school_size, i => {
    offset = Vector.at_angle(F64(i) * 2.4) * (12.0 * F64(i).sqrt())
    heading = Vector.at_angle(chance.normal() * 0.4)
    Fish { position: center + offset, velocity: heading * cruising_speed }
  })

  School { fish, clusters: Partition.whole(), seconds: 0.0 }
}

// Every fish is drawn gently toward a point that wanders round the middle of the sea, and that's
// what brings a divided school back together.
fn lure_at(seconds: F64) -> Vector {
  Vector {
    x: F64(sea_width) * (0.5 + 0.14 * (seconds * tau / 53.0).sin()),
    y: F64(sea_height) * (0.5 + 0.08 * (seconds * tau / 31.0).sin()),
  }
}

pub fn School.swim(edit self, divers: [Vector]) {
  @seconds += step_seconds
  lure = lure_at(@seconds)
  middle = center_of(@fish.map(fish => fish.position))
  @fish = @fish.map(fish => {
    var homing = (lure - fish.position).with_length(lure_push)

    // In an empty sea the school closes ranks, so that it's never split by anything but a diver.
    if divers.is_empty() { homing += (middle - fish.position).with_length(calm_push) }
    fish.pushed(schooling(fish, @fish) + fear(fish, divers) + shyness_of_edges(fish) + homing)
  })

  @clusters = find_clusters(@fish, @clusters)
}

fn Fish.pushed(self, push: Vector) -> Fish {
  wanted = @velocity + push * step_seconds
  speed = wanted.length() + (cruising_speed - wanted.length()) * settling_rate * step_seconds
  velocity = wanted.with_length(speed.clamp(slowest_speed, fastest_speed))
  Fish { position: (@position + velocity * step_seconds).kept_in_sea(), velocity }
}

// A fish keeps among those that it can see, swims the way that they do, and gives them room.
fn schooling(fish: Fish, school: [Fish]) -> Vector {
  var room = Vector {}, toward_others = Vector {}, flow = Vector {}, seen = 0.0
  for other in school {
    if not are_within(fish, other, sight_range) { continue }
    offset = other.position - fish.position
    room -= offset.with_length(closeness(offset.length(), crowding_range))
    toward_others += offset
    flow += other.velocity
    seen += 1.0
  }

  // It sees itself too, so there's always one to divide by.
  push = room * crowding_push
    + toward_others * (gathering_rate / seen)
    + (flow / seen - fish.velocity) * matching_rate
  if seen >= enough_company { return push }
  push + toward_company(fish, school) * (loneliness_push * closeness(seen, enough_company))
}

// The direction of the fish that are out of sight, in which the nearest count for by far the most.
// Without this, a diver would leave a spray of strays, and not a few clean groups.
fn toward_company(fish: Fish, school: [Fish]) -> Vector {
  var pull = Vector {}
  for other in school {
    if are_within(fish, other, sight_range) { continue }
    offset = (other.position - fish.position) / sight_range
    pull += offset / offset.dot(offset).powi(2)
  }

  pull.with_length(1.0)
}

fn fear(fish: Fish, divers: [Vector]) -> Vector {
  var push = Vector {}
  for diver in divers {
    away = fish.position - diver
    push += away.with_length(fear_push * closeness(away.length(), fear_range).powi(2))
  }

  push
}

fn shyness_of_edges(fish: Fish) -> Vector {
  (x, y) = (fish.position.x, fish.position.y)
  Vector {
    x: closeness(x, edge_range) - closeness(F64(sea_width) - x, edge_range),
    y: closeness(y, edge_range) - closeness(F64(sea_height) - y, edge_range),
  } * edge_push
}

// Falls from 1 at no distance to 0 at `range` and beyond.
fn closeness(distance: F64, range: F64) -> F64 { max(0.0, 1.0 - distance / range) }

fn are_within(a: Fish, b: Fish, range: F64) -> Bool {
  dx = a.position.x - b.position.x
  dy = a.position.y - b.position.y
  dx * dx + dy * dy <= range * range
}

// The clusters are the fish that are joined by chains of close neighbors.
fn find_clusters(school: [Fish], before: Partition) -> Partition {
  var links = List<Link>()
  for a in 0..school_size {
    for b in 0..a {
      range = if before.are_together(a, b) { parting_range } else { joining_range }
      if are_within(school[a], school[b], range) { links.push(Link { a, b }) }
    }
  }

  Partition.linked_by(links)
}
