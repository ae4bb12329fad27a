import ./partition { Link, Partition, school_size }

// Lines the fish up by number, and starts another cluster at each of the cuts.
pub fn cut_at(cuts: [Int]) -> Partition {
  var links = List<Link>()
  for fish in 1..school_size {
    if not cuts.has(fish) { links.push(Link { a: fish - 1, b: fish }) }
  }

  Partition.linked_by(links)
}
