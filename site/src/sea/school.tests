fn swim_for(edit school: School, seconds: Int, divers: [Vector] = []) {
  for _ in 0..seconds * steps_per_second { school.swim(divers) }
}

// Puts the fish in rows of twelve, with each at `place(column, row)`.
fn school_in_rows(place: fn(F64, F64) -> Vector) -> School {
  fish = List.filled_by(school_size, i => Fish {
    position: place(F64(i % 12), F64(i / 12)),
    velocity: Vector { x: cruising_speed },
  })

  School { fish, clusters: Partition.whole(), seconds: 0.0 }
}

fn cluster_count(school: School) -> Size { school.clusters.all_leaders().size }

fn clusters_in_grid(across: F64, down: F64, before: Partition) -> Size {
  school = school_in_rows((column, row) => Vector { x: column * across, y: row * down })
  find_clusters(school.fish, before).all_leaders().size
}

test "a cluster holds for as far as a chain of neighbors within 64 reaches" {
  expect clusters_in_grid(64.0, 64.0, Partition.whole()) == 1
  expect clusters_in_grid(65.0, 64.0, Partition.whole()) == 12
  expect clusters_in_grid(65.0, 65.0, Partition.whole()) == 144
}

test "fish that were apart have to come within 36 to join" {
  apart = Partition.linked_by([])
  expect clusters_in_grid(36.0, 36.0, apart) == 1
  expect clusters_in_grid(37.0, 36.0, apart) == 12
  expect clusters_in_grid(37.0, 37.0, apart) == 144
}

test "a school that's left alone stays together" {
  var school = School(each(1, 2))
  for _ in 0..20 {
    swim_for(edit school, 1)
    expect cluster_count(school) == 1
  }
}

test "fish that are scattered all over the sea find each other again" {
  var school = school_in_rows((column, row) => Vector { x: column * 109.0, y: row * 60.0 })
  swim_for(edit school, 30)
  expect cluster_count(school) == 1
}

test "the fish clear the water round a diver" {
  var school = School(1)
  diver = lure_at(0.0)
  swim_for(edit school, 2, divers: [diver])
  expect school.fish.all(fish => fish.position.distance_to(diver) > 60.0)
}

test "fish that are all on one spot, in a corner and under a diver, still swim in the sea" {
  var school = school_in_rows((_, _) => Vector {})
  swim_for(edit school, 2, divers: [Vector {}, Vector { x: 20.0, y: 20.0 }])
  expect school.fish.all(fish => fish.position == fish.position.kept_in_sea())
  expect school.fish.all(fish => fish.velocity.length() > 0.0)
}
