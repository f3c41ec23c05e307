// The markers that are in the air, and which of them each rotor feels.
//
// The wind is the same everywhere, so markers that are released together drift together, and every
// turbine's wake follows the same path from its own tower. That path is kept once. To find what a
// rotor feels of a neighbor, draw a circle around the neighbor through the rotor, and take the
// newest marker that's on or outside it. Markers that are still inside have no say.

part proofs/reach_rules

import ./inflow { Hit }
import ./layout { Layout, Pair }
import ./marker { Marker }
import ./settings { Settings }
import ./wind { Wind }

// A rotor is only behind a turbine if it's more than this many meters downwind of it, so that
// rounding never decides which of two turbines is in front.
const abreast = 0.001

// The markers that all the turbines released at the start of one step. Lengths are in meters.
type Release {
  markers: List<Marker>,  // One for each turbine.
  east: F64 = 0.0,        // How far each has drifted from its own turbine.
  north: F64 = 0.0,
  traveled: F64 = 0.0,  // The length of its path, which is longer if the wind has turned.
}

fn Release.distance(self) -> F64 {
  // The claims on when a wake arrives call this too. No marker drifts 10,000 km before it's
  // dropped.
  spec squares = @east * @east + @north * @north
  claim if @east.abs() <= 1e7 and @north.abs() <= 1e7 {
    result >= 0.0 and (result * result - squares).abs() <= 1e-12 * squares + 1e-12
  }

  (@east * @east + @north * @north).sqrt()
}

pub type Trail {
  releases: Deque<Release> = Deque(),  // The newest is first.
  max_releases: Size,
  drift_seconds: F64,  // In one step, a marker drifts as far as the free wind goes in this time.
}
  claim 1 <= @max_releases <= 14_400 and @releases.size <= @max_releases

pub spec fn Trail.fits(self, layout: Layout) -> Bool {
  every release in @releases { release.markers.size == layout.sites.size }
}

// Whether there's nothing in the air, and markers will drift as the settings say. They last for at
// least wake_seconds, and for less than a step more.
pub spec fn Trail.starts_as(self, settings: Settings) -> Bool {
  spare_seconds = @max_releases * settings.step_seconds - settings.wake_seconds
  @releases.size == 0
    and 0 <= spare_seconds < settings.step_seconds
    and identical(@drift_seconds, settings.drift_ratio * F64(settings.step_seconds))
}

// Whether every marker is as it was before, and has moved downwind by one step's drift. The newest
// start from their towers, and only those that are too old are gone.
pub spec fn Trail.has_drifted(self, before: Trail, wind: Wind) -> Bool {
  @max_releases == before.max_releases
    and identical(@drift_seconds, before.drift_seconds)
    and @releases.size == min(before.releases.size + 1, @max_releases)
    and every age, release in @releases {
      spec start = if age == 0 {
        Release { markers: release.markers }
      } else {
        before.releases[age - 1]
      }

      identical(release, start.moved(wind.speed * @drift_seconds, wind.direction))
    }
}

spec fn Release.moved(self, meters: F64, away_from: F64) -> Release {
  Release {
    markers: @markers,
    east: @east + -meters * away_from.to_radians().sin(),
    north: @north + -meters * away_from.to_radians().cos(),
    traveled: @traveled + meters,
  }
}

pub spec fn Trail.newest_marker(self, turbine: Int) -> Marker? {
  (try @releases.items().first()).markers.get(turbine)
}

pub fn Trail.new(settings: Settings) -> Trail {
  proved require settings.is_valid()

  claim result.starts_as(settings)

  Trail {
    max_releases: settings.wake_seconds.ceil_div(settings.step_seconds),
    drift_seconds: settings.drift_ratio * F64(settings.step_seconds),
  }
}

// Releases a marker from each turbine, and lets them all drift for one step.
pub fn Trail.advance(edit self, take markers: List<Marker>, wind: Wind) {
  claim @has_drifted(old self, wind) and identical(@releases[0].markers, old markers)

  @releases.push_front(Release { markers })
  if @releases.size > @max_releases { @releases.pop_back() }

  length = wind.speed * @drift_seconds
  east = -length * wind.direction.to_radians().sin()
  north = -length * wind.direction.to_radians().cos()
  spec start = @releases.items()
  for age in 0..@releases.size {
    invariant @releases.size == start.size
    invariant every at in 0..age {
      identical(@releases[at], start[at].moved(length, wind.direction))
    }

    invariant every at in age..start.size { identical(@releases[at], start[at]) }

    edit release = @releases[age]
    release.east += east
    release.north += north
    release.traveled += length
  }
}

// Returns the wakes that reach each turbine now.
pub fn Trail.hits(self, layout: Layout) -> List<List<Hit>> {
  proved require @fits(layout)

  claim result.size == layout.sites.size
  claim every target, hits in result { identical(hits, @wakes_at(target, layout)) }

  var hits = List.filled(layout.rotors.size, List<Hit>()), next = 0

  // The pairs are in order of distance, so each release takes those that no newer one has reached.
  for age, release in @releases {
    invariant 0 <= next <= layout.pairs.size and hits.size == layout.sites.size
    invariant every target, found in hits { identical(found, @wakes_among(next, target, layout)) }
    invariant @are_out_of_reach(next, age, layout)

    distance = release.distance()
    while next < layout.pairs.size and layout.pairs[next].distance <= distance {
      invariant 0 <= next <= layout.pairs.size and hits.size == layout.sites.size
      invariant every target, found in hits { identical(found, @wakes_among(next, target, layout)) }
      invariant @are_out_of_reach(next, age, layout)

      if release.hit(layout.pairs[next], layout) is some((target, hit)) { hits[target].push(hit) }
      next += 1
    }
  }

  prove every target in 0..hits.size {
    identical(@wakes_at(target, layout), @wakes_among(next, target, layout))
  } by {
    far_pairs_add_nothing(self, next, layout.pairs.size, target, layout)
  }

  hits
}

// Returns which of a pair's turbines is downwind, and what it feels of the other's marker. This is
// the only place where a marker acts on a rotor.
fn Release.hit(self, pair: Pair, layout: Layout) -> (Size, Hit)? {
  // A marker can't act until it has drifted as far as the two turbines are apart.
  proved require @distance() >= pair.distance
  proved require pair.is_from(layout.sites), @markers.size == layout.sites.size

  spec forward = @wake(pair.first, pair.second, layout)
  spec backward = @wake(pair.second, pair.first, layout)
  claim match result {
    some((target, hit)) if target == pair.second => identical(forward, hit) and backward is none
    some((target, hit)) => target == pair.first and identical(backward, hit) and forward is none
    none => forward is none and backward is none
  }

  distance = @distance()
  downwind = (@east * pair.east + @north * pair.north) / distance
  if not (downwind.abs() > abreast) { return none }
  left = (@east * pair.north - @north * pair.east) / distance
  is_forward = downwind > 0.0
  (source, target) = if is_forward { (pair.first, pair.second) } else { (pair.second, pair.first) }

  // The marker leads its step's slice of air, and the rotor is somewhere in that slice. Going back
  // to the rotor makes a steady wake the same whatever the step's length.
  traveled = @traveled - (distance - pair.distance)
  rotor = layout.rotors[target]
  above = rotor.hub_height - layout.rotors[source].hub_height
  effect = try @markers[source].effect(
    traveled,
    if is_forward { left } else { -left },
    above,
    rotor.diameter,
  )
  (target, try Hit.of(source, effect.tapered(downwind.abs(), left.abs())))
}
