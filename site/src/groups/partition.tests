// Few enough fish that generated links often meet.
type FewFish = Int where 0 <= it < 10

fn reachable_from(start: FishId, links: [Link]) -> Set<Int> {
  var found = Set<Int>.of([start])
  for _ in links {
    for link in links {
      if found.has(link.a) { found.add(link.b) }
      if found.has(link.b) { found.add(link.a) }
    }
  }

  found
}

test "two fish are together just when a chain of links joins them" (
  pairs: List<(FewFish, FewFish)>,
) {
  links = pairs.map(((a, b)) => Link { a, b })
  parts = Partition.linked_by(links)
  for a in 0..10 {
    reachable = reachable_from(a, links)
    for b in 0..school_size { expect parts.are_together(a, b) == reachable.has(b) }
  }
}
