// Remembers which fish have swum together during the last beat.
import ../music/time { Tempo, beat }
import ./partition { FishId, Partition, school_size }

// The clusters that the fish were in during the step that ended at the pulse `until`.
pub data Sighting { clusters: Partition, until: Int }

pub type History { pub readonly now: Int, pub readonly sightings: List<Sighting> }

// The school begins as one, so no split can be older than the history is.
pub fn History.new() -> History {
  History { now: 0, sightings: [Sighting { clusters: Partition.whole(), until: 0 }] }
}

// It's one step on from `before`. It has that step's clusters, and forgets only what's a beat old.
pub spec fn History.is_next_after(
  self,
  before: History,
  clusters: Partition,
  tempo: Tempo,
) -> Bool {
  @now == before.now + tempo
    and @sightings
      == before.sightings.filter(sighting => @now - sighting.until < beat)
        + [Sighting { clusters, until: @now }]
}

pub fn History.record(edit self, clusters: Partition, tempo: Tempo) {
  claim @is_next_after(old self, clusters, tempo)

  now = @now + tempo
  @sightings.retain(sighting => now - sighting.until < beat)
  @sightings.push(Sighting { clusters, until: now })
  @now = now
}

// Whether two fish have been in the same cluster at any step of the last beat.
pub spec fn History.have_met(self, a: FishId, b: FishId) -> Bool {
  any sighting in @sightings { sighting.clusters.are_together(a, b) }
}

// `sides` gives each fish a side, and no cluster of the last beat has had fish from two sides.
pub spec fn History.has_kept_apart(self, sides: [Int; school_size]) -> Bool {
  every sighting in @sightings {
    every fish: FishId { sides[fish] == sides[sighting.clusters.leaders[fish]] }
  }
}

// A band is a set of fish that have met no others for a full beat.
pub fn History.bands(self) -> Partition {
  claim every a: FishId {
    every b: FishId {
      if @have_met(a, b) { result.are_together(a, b) }
    }
  }

  // The bands are as small as they can be: any line that no cluster has lain across parts them too.
  claim every sides: [Int; school_size] {
    if @has_kept_apart(sides) {
      every fish: FishId { sides[fish] == sides[result.leaders[fish]] }
    }
  }

  Partition.linked_by(@sightings.flat_map(sighting => sighting.clusters.links()))
}

// For how many pulses these fish have met no others, up to a beat.
pub fn History.time_apart(self, members: [FishId]) -> Int {
  for sighting in reverse @sightings {
    leaders = Set.of(members.map(fish => sighting.clusters.leaders[fish]))
    company = sighting.clusters.leaders.count(leader => leaders.has(leader))
    if company > members.size { return @now - sighting.until }
  }

  beat
}
