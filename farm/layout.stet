// Where the turbines stand.

import ./model { Model }
import ./problem { BadField, Field, Neighbors, Problem, max_turbines }

// One turbine's place in the farm. Other calls name a turbine by its site's position, from 0.
pub data Site {
  east: F64,  // In meters from any origin, such as that of a UTM zone.
  north: F64,
  model: Int,    // A position in the list of models.
  heading: F64,  // Where the rotor faces at the start, in degrees clockwise from north.
}

pub data Rotor { diameter: F64, hub_height: F64 }

// Two turbines, and the way from the first to the second, in meters.
pub data Pair { first: Size, second: Size, east: F64, north: F64, distance: F64 }

pub type Layout {
  pub readonly rotors: List<Rotor>,
  pub readonly pairs: List<Pair>,  // Each two turbines once, with the nearest first.
  pub readonly sites: ProofOnly<List<Site>>,
}
  claim @rotors.size == @sites.size and @sites.size <= max_turbines
  claim every pair in @pairs { pair.is_from(@sites) }
  claim every second in 0..@sites.size {
    every first in 0..second { has_pair(@pairs, first, second) }
  }
  claim has_no_repeats(@pairs)
  claim every later in 0..@pairs.size {
    every at in 0..later {
      @pairs[at].distance <= @pairs[later].distance or @pairs[later].distance.is_nan()
    }
  }

// The way from one site to another.
pub spec fn Pair.of(sites: [Site], first: Size, second: Size) -> Pair {
  require first < sites.size, second < sites.size

  east = sites[second].east - sites[first].east
  north = sites[second].north - sites[first].north
  Pair { first, second, east, north, distance: east.hypot(north) }
}

// The pair that two turbines make, given in either order.
pub spec fn Layout.pair(self, a: Size, b: Size) -> Pair {
  require a < @sites.size, b < @sites.size

  Pair.of(@sites, min(a, b), max(a, b))
}

// The pair's other turbine, if `turbine` is one of the two.
pub spec fn Pair.other_than(self, turbine: Int) -> Size? {
  if turbine == @first { @second } else if turbine == @second { @first } else { none }
}

pub spec fn Pair.is_from(self, sites: [Site]) -> Bool {
  @first < @second < sites.size and identical(self, Pair.of(sites, @first, @second))
}

spec fn has_pair(pairs: [Pair], first: Int, second: Int) -> Bool {
  any pair in pairs { pair.first == first and pair.second == second }
}

spec fn has_no_repeats(pairs: [Pair]) -> Bool {
  every later in 0..pairs.size {
    every at in 0..later {
      pairs[at].first != pairs[later].first or pairs[at].second != pairs[later].second
    }
  }
}

pub spec fn Layout.is_from(self, models: [Model], sites: [Site]) -> Bool {
  identical(@sites, sites) and every at, site in sites {
    models.get(site.model) is some(model)
      and identical(@rotors[at].diameter, model.rotor_diameter)
      and identical(@rotors[at].hub_height, model.hub_height)
  }
}

pub fn Layout.new(models: [Model], sites: [Site]) -> Layout fails Problem {
  claim succeeds == (are_valid(models, sites) and have_room(models, sites))
  claim if succeeds { result.is_from(models, sites) }

  validate(models, sites)
  rotors = sites.map(site => {
    model = models[site.model]
    Rotor { diameter: model.rotor_diameter, hub_height: model.hub_height }
  })

  var pairs = List<Pair>()
  for second, to in sites {
    // The pairs so far are all among earlier sites, so none of this site's can repeat one.
    invariant has_no_repeats(pairs)
      and every pair in pairs { pair.second < second and pair.is_from(sites) }
    invariant every later in 0..second {
      every at in 0..later {
        are_clear(models, sites, at, later) and has_pair(pairs, at, later)
      }
    }

    for first, from in sites[..second] {
      invariant every at in 0..first {
        are_clear(models, sites, at, second) and has_pair(pairs, at, second)
      }

      (east, north) = (to.east - from.east, to.north - from.north)
      distance = east.hypot(north)
      radii = (rotors[first].diameter + rotors[second].diameter) / 2.0
      if distance < radii { fail :too_close(Neighbors { first, second }) }
      pairs.push(Pair { first, second, east, north, distance })
    }
  }

  pairs.sort_by(pair => pair.distance)
  Layout { rotors, pairs, sites: proof_only(sites) }
}

pub spec fn are_valid(models: [Model], sites: [Site]) -> Bool {
  sites.size <= 2000 and every model in models { model.is_valid() } and every site in sites {
    -1e8 <= site.east <= 1e8
      and -1e8 <= site.north <= 1e8
      and -360.0 <= site.heading <= 360.0
      and 0 <= site.model < models.size
  }
}

// Whether no two rotors could strike each other.
pub spec fn have_room(models: [Model], sites: [Site]) -> Bool {
  require are_valid(models, sites)

  every second in 0..sites.size {
    every first in 0..second { are_clear(models, sites, first, second) }
  }
}

spec fn are_clear(models: [Model], sites: [Site], first: Size, second: Size) -> Bool {
  require are_valid(models, sites), first < sites.size, second < sites.size

  both = models[sites[first].model].rotor_diameter + models[sites[second].model].rotor_diameter
  not (Pair.of(sites, first, second).distance < both / 2.0)
}

// Fails if a model or a site can't be simulated.
fn validate(models: [Model], sites: [Site]) fails Problem {
  claim succeeds == are_valid(models, sites)

  if sites.size > max_turbines { fail :too_many_sites }
  for index, model in models { model.validate(index) }
  for index, site in sites {
    if site.bad_field() is some(field) { fail :bad_site(BadField { index, field }) }
    if not 0 <= site.model < models.size { fail :unknown_model(index) }
  }
}

fn Site.bad_field(self) -> Field? {
  if not Field.east.allows(@east) { return :east }
  if not Field.north.allows(@north) { return :north }
  if not Field.heading.allows(@heading) { return :heading }
  none
}
