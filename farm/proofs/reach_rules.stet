// What it means for a wake to have reached a rotor. This is only for claims, and takes each two
// turbines by themselves. Trail.hits is proved to find the same wakes in its one pass.

part of trail

// What the rotor at `target` feels of the marker that `source` released. That's nothing unless the
// marker has drifted as far as the two sites are apart, the rotor is downwind, and the marker's
// cross-section covers it.
spec fn Release.wake(self, source: Size, target: Size, layout: Layout) -> Hit? {
  opaque

  require source < layout.sites.size, target < layout.sites.size

  claim if result is some(hit) { hit.source == source }

  pair = layout.pair(source, target)
  along = (@east * pair.east + @north * pair.north) / @distance()
  across = (@east * pair.north - @north * pair.east) / @distance()
  (downwind, left) = if source < target { (along, across) } else { (-along, -across) }
  if not (@distance() >= pair.distance and downwind > 0.001) { return none }

  marker = try @markers.get(source)
  traveled = @traveled - (@distance() - pair.distance)
  above = layout.rotors[target].hub_height - layout.rotors[source].hub_height
  effect = try marker.effect(traveled, left, above, layout.rotors[target].diameter)
  Hit.of(source, effect.tapered(along.abs(), across.abs()))
}

// The age of the newest markers that have drifted this far.
spec fn Trail.age_at(self, distance: F64) -> Int? {
  @releases.items().find_where(release => release.distance() >= distance)
}

// The wake of `source` that has reached `target`, if one has.
pub spec fn Trail.wake(self, source: Size, target: Size, layout: Layout) -> Hit? {
  opaque

  claim if result is some(hit) {
    hit.source == source and source != target and source < layout.sites.size
  }

  if source == target or max(source, target) >= layout.sites.size { return none }
  age = try @age_at(layout.pair(source, target).distance)
  @releases[age].wake(source, target, layout)
}

// All the wakes that have reached `target`, with the nearest turbine's first.
pub spec fn Trail.wakes_at(self, target: Size, layout: Layout) -> [Hit] {
  claim every hit in result { identical(@wake(hit.source, target, layout), hit) }
  claim inflow.are_separate(result, layout.sites.size)
  claim result.size <= layout.sites.size by {
    pigeonhole_in_range(result, hit => hit.source, 0, layout.sites.size)
  }

  claim every source in 0..layout.sites.size {
    (@wake(source, target, layout) is not none) == result.any(hit => hit.source == source)
  }

  @wakes_among(layout.pairs.size, target, layout)
}

// Those of them that come from the layout's first `count` pairs.
spec fn Trail.wakes_among(self, count: Int, target: Size, layout: Layout) -> [Hit] {
  require 0 <= count <= layout.pairs.size

  claim every hit in result { identical(@wake(hit.source, target, layout), hit) }
  claim every hit in result {
    any at in 0..count { layout.pairs[at].other_than(target) == hit.source }
  }

  claim inflow.are_separate(result, layout.sites.size)
  claim every at in 0..count {
    if layout.pairs[at].other_than(target) is some(source)
        and @wake(source, target, layout) is not none {
      result.any(hit => hit.source == source)
    }
  }

  if count == 0 { return [] }
  nearer = @wakes_among(count - 1, target, layout)
  source = layout.pairs[count - 1].other_than(target) else return nearer
  if @wake(source, target, layout) is some(hit) { nearer + [hit] } else { nearer }
}

// Whether two trails' markers are in the same places, whatever they carry.
pub spec fn Trail.has_the_path_of(self, other: Trail) -> Bool {
  @max_releases == other.max_releases
    and identical(@drift_seconds, other.drift_seconds)
    and @releases.size == other.releases.size
    and every age, release in @releases {
      identical(release, Release { ..other.releases[age], markers: release.markers })
    }
}

// Whether each marker that differs between two trails is still short of `target`, or misses it.
pub spec fn Trail.differs_only_away_from(self, other: Trail, target: Size, layout: Layout) -> Bool {
  require target < layout.sites.size

  @has_the_path_of(other) and every source in 0..layout.sites.size {
    if source != target and @age_at(layout.pair(source, target).distance) is some(age) {
      spec ours = @releases[age]
      spec theirs = other.releases[age]
      identical(ours.markers.get(source), theirs.markers.get(source))
        or (ours.wake(source, target, layout) is none
          and theirs.wake(source, target, layout) is none)
    }
  }
}

pub proof fn bring_the_same_wakes(a: Trail, b: Trail, target: Size, layout: Layout) {
  require target < layout.sites.size, a.differs_only_away_from(b, target, layout)

  claim identical(a.wakes_at(target, layout), b.wakes_at(target, layout))

  prove every source in 0..layout.sites.size {
    identical(a.wake(source, target, layout), b.wake(source, target, layout))
  }
}

// Whether no release that's newer than `age` has reached the pairs from `next` on.
spec fn Trail.are_out_of_reach(self, next: Int, age: Int, layout: Layout) -> Bool {
  require 0 <= next, age <= @releases.size

  next >= layout.pairs.size or every newer in 0..age {
    not (@releases[newer].distance() >= layout.pairs[next].distance)
  }
}

// The pairs are sorted, so once one is out of reach, so are the rest.
proof fn far_pairs_add_nothing(trail: Trail, next: Int, count: Int, target: Size, layout: Layout) {
  require 0 <= next <= count <= layout.pairs.size
  require trail.are_out_of_reach(next, trail.releases.size, layout)

  claim identical(trail.wakes_among(count, target, layout), trail.wakes_among(next, target, layout))

  if next < count {
    far_pairs_add_nothing(trail, next, count - 1, target, layout)
  }
}
