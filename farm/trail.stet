// The markers that are in the air, and which of them each rotor feels.
//
// The wind is the same everywhere, so markers that are released together drift together, and every
// turbine's wake follows the same path from its own tower. That path is kept once. To find what a
// rotor feels of a neighbor, draw a circle around the neighbor through the rotor, and take the
// newest marker that's on or outside it. Markers that are still inside have no say.

import ./inflow { Hit }
import ./layout { Layout, Pair }
import ./marker { Marker }
import ./settings { Settings }
import ./wind { Wind }

// A rotor is only behind a turbine if it's more than this many meters downwind of it. Otherwise
// rounding, or the order of the sites, would put one of two turbines abreast in the other's wake.
const abreast = 0.001

// The markers that all the turbines released at the start of one step. Lengths are in meters.
type Release {
  markers: List<Marker>,  // One for each turbine.
  east: F64 = 0.0,        // How far each has drifted from its own turbine.
  north: F64 = 0.0,
  traveled: F64 = 0.0,  // The length of its path, which is longer if the wind has turned.
}

fn Release.distance(self) -> F64 { (@east * @east + @north * @north).sqrt() }

pub type Trail {
  releases: Deque<Release> = Deque(),  // The newest is first.
  max_releases: Size,
  drift_seconds: F64,  // In one step, a marker drifts as far as the free wind goes in this time.
}

pub fn Trail.new(settings: Settings) -> Trail {
  Trail {
    max_releases: settings.wake_seconds / settings.step_seconds,
    drift_seconds: settings.drift_ratio * F64(settings.step_seconds),
  }
}

// Releases a marker from each turbine, and lets them all drift for one step.
pub fn Trail.advance(edit self, take markers: List<Marker>, wind: Wind) {
  @releases.push_front(Release { markers })
  if @releases.size > @max_releases { @releases.pop_back() }

  length = wind.speed * @drift_seconds
  east = -length * wind.direction.to_radians().sin()
  north = -length * wind.direction.to_radians().cos()
  for age in 0..@releases.size {
    edit release = @releases[age]
    release.east += east
    release.north += north
    release.traveled += length
  }
}

// Returns the wakes that reach each turbine now.
pub fn Trail.hits(self, layout: Layout) -> List<List<Hit>> {
  var hits = List.filled(layout.rotors.size, List<Hit>()), next = 0

  // The pairs are in order of distance, so each release takes those that no newer one has reached.
  for release in @releases {
    distance = release.distance()
    while next < layout.pairs.size and layout.pairs[next].distance <= distance {
      if release.hit(layout.pairs[next], layout) is some((target, hit)) { hits[target].push(hit) }
      next += 1
    }
  }

  hits
}

// Returns which of a pair's turbines is downwind, and what it feels of the other's marker. This is
// the only place where a marker acts on a rotor.
fn Release.hit(self, pair: Pair, layout: Layout) -> (Size, Hit)? {
  // A marker can't act until it has drifted as far as the two turbines are apart.
  proved require @distance() >= pair.distance

  distance = @distance()
  downwind = (@east * pair.east + @north * pair.north) / distance
  if downwind.abs() <= abreast { return none }
  left = (@east * pair.north - @north * pair.east) / distance
  is_forward = downwind > 0.0
  (source, target) = if is_forward { (pair.first, pair.second) } else { (pair.second, pair.first) }

  // The marker leads its step's slice of air, and the rotor is somewhere in that slice. Going back
  // to the rotor makes a steady wake the same whatever the step's length.
  traveled = @traveled - (distance - pair.distance)
  rotor = layout.rotors[target]
  above = rotor.hub_height - layout.rotors[source].hub_height
  effect = try @markers[source].effect(
    traveled,
    if is_forward { left } else { -left },
    above,
    rotor.diameter,
  )
  (target, try Hit.of(source, effect))
}
