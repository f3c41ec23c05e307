// A wake marker: one slice of slowed air, which widens and fades as it travels.
//
// Its shape is the Gaussian wake of Bastankhah and Porté-Agel (2014), and it grows at the rate that
// Niayifar and Porté-Agel (2016) fitted. The angle at which it leaves a misaligned rotor is from
// Jiménez and others (2010), and the turbulence that it adds is from Frandsen (2007).

import ./disc

// Momentum theory breaks down as the thrust coefficient nears 1, which real curves pass in light
// winds. So a wake is never stronger than this coefficient would make it.
const max_thrust = 0.9

// A wake's least width, in diameters. To carry its rotor's thrust, a narrower one would have to
// slow the air more than the rotor itself can. So a wake keeps this width until it has outgrown it.
const narrowest = (1.0 / 8.0).sqrt()

// A wake ends this many standard deviations from its center, where it has 0.03% of its depth.
const edge = 4.0

// All that a marker knows of its turbine is fixed when it's released. That's why a later change
// can't reach a neighbor before a later marker does.
pub type Marker {
  diameter: F64,
  thrust: F64,  // The thrust coefficient along the wind.
  skew: F64,    // How many meters it starts to move left for each meter downwind.
  start_width: F64,
  growth: F64,  // How many meters it widens for each meter that it travels.
}

// A wake's cross-section, after it has traveled some way.
pub data Section {
  shift: F64,  // How far steering has moved it to the left, looking downwind, in meters.
  width: F64,  // Its standard deviation, in meters.
  depth: F64,  // The fraction of the wind's speed that's missing at its center.
}

// What one wake does to one rotor.
pub data Effect {
  deficit: F64,     // The fraction of the wind's speed that's missing, averaged over the rotor.
  turbulence: F64,  // The turbulence intensity that it adds, averaged in the same way.
}

// `thrust` is the coefficient from the turbine's curve, `misalignment` is in degrees clockwise from
// the wind, and `turbulence` is the intensity at its rotor. `thrust_kept` is the fraction of the
// thrust that a power limit leaves.
pub fn Marker.new(
  diameter: F64,
  thrust: F64,
  misalignment: F64,
  turbulence: F64,
  thrust_kept: F64,
) -> Marker {
  angle = misalignment.to_radians()
  facing = if misalignment.abs() < 90.0 { angle.cos() } else { 0.0 }
  along_wind = min(thrust, max_thrust) * facing * facing * thrust_kept
  slowed = (1.0 - along_wind).sqrt()
  Marker {
    diameter,
    thrust: along_wind,
    skew: 0.5 * along_wind * angle.sin(),
    start_width: 0.2 * diameter * ((1.0 + slowed) / (2.0 * slowed)).sqrt(),
    growth: 0.3837 * turbulence + 0.003678,
  }
}

// Returns the wake's cross-section after the marker has traveled this many meters.
pub fn Marker.section(self, traveled: F64) -> Section {
  grown = @start_width + @growth * traveled
  least = narrowest * @diameter
  width = if grown < least { least } else { grown }  // This runs for each pair, and max is slower.
  spread = 8.0 * width * width / (@diameter * @diameter)

  // Its sideways momentum is spread over its growing area, so its angle falls as 1 / grown^2. This
  // shift is the integral of that angle.
  shift = @skew * traveled * @start_width / grown
  Section { shift, width, depth: 1.0 - (1.0 - @thrust / spread).sqrt() }
}

// Whether no part of a rotor's disc is within four standard deviations of the wake's center.
spec fn Section.misses(self, left: F64, above: F64, diameter: F64) -> Bool {
  aside = left - @shift
  furthest = 4.0 * @width + diameter / 2.0
  aside * aside + above * above >= furthest * furthest
}

// Returns the marker's effect on a rotor of this diameter, or none if it passes by. The rotor's hub
// is `left` and `above` where the marker would be without steering, in meters.
pub fn Marker.effect(self, traveled: F64, left: F64, above: F64, diameter: F64) -> Effect? {
  // A wake without an effect gives no slowing, no turbulence and no share.
  claim if @section(traveled).misses(left, above, diameter) { result is none }

  if @thrust == 0.0 { return none }
  Section { shift, width, depth } = @section(traveled)

  radius = diameter / 2.0
  reach = edge * width + radius
  squared_miss = (left - shift) * (left - shift) + above * above
  if squared_miss >= reach * reach { return none }

  overlap = try disc.average(width, radius, squared_miss, source_radius: @diameter / 2.0)
  Effect {
    deficit: overlap * depth,
    turbulence: overlap / (1.5 + 0.8 * traveled / (@diameter * @thrust.sqrt())),
  }
}

// The Gaussian's edge would be felt at once, right beside the rotor that made it. So if a rotor is
// further to one side than downwind, the effect dies away, to nothing when the two are abreast.
pub fn Effect.tapered(self, downwind: F64, aside: F64) -> Effect {
  if aside <= downwind { return self }
  fraction = downwind / aside
  Effect { deficit: fraction * @deficit, turbulence: fraction * @turbulence }
}
