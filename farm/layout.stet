// Where the turbines stand.

import ./model { Model }
import ./problem { BadField, Field, Neighbors, Problem, max_turbines }

// One turbine's place in the farm. Other calls name a turbine by its site's position, from 0.
pub data Site {
  east: F64,  // In meters from any origin, such as that of a UTM zone.
  north: F64,
  model: Int,    // A position in the list of models.
  heading: F64,  // Where the rotor faces at the start, in degrees clockwise from north.
}

pub data Rotor { diameter: F64, hub_height: F64 }

// Two turbines, and the way from the first to the second, in meters.
pub data Pair { first: Size, second: Size, east: F64, north: F64, distance: F64 }

pub type Layout {
  pub readonly rotors: List<Rotor>,
  pub readonly pairs: List<Pair>,  // Each two turbines once, with the nearest first.
}

pub fn Layout.new(models: [Model], sites: [Site]) -> Layout fails Problem {
  claim if succeeds { are_valid(models, sites) }

  validate(models, sites)
  rotors = sites.map(site => {
    model = models[site.model]
    Rotor { diameter: model.rotor_diameter, hub_height: model.hub_height }
  })

  var pairs = List<Pair>()
  for second, to in sites {
    for first, from in sites[..second] {
      (east, north) = (to.east - from.east, to.north - from.north)
      distance = east.hypot(north)
      radii = (rotors[first].diameter + rotors[second].diameter) / 2.0
      if distance < radii { fail :too_close(Neighbors { first, second }) }
      pairs.push(Pair { first, second, east, north, distance })
    }
  }

  pairs.sort_by(pair => pair.distance)
  Layout { rotors, pairs }
}

pub spec fn are_valid(models: [Model], sites: [Site]) -> Bool {
  sites.size <= 2000 and every model in models { model.is_valid() } and every site in sites {
    -1e8 <= site.east <= 1e8
      and -1e8 <= site.north <= 1e8
      and -360.0 <= site.heading <= 360.0
      and 0 <= site.model < models.size
  }
}

// Fails if a model or a site can't be simulated.
fn validate(models: [Model], sites: [Site]) fails Problem {
  claim succeeds == are_valid(models, sites)

  if sites.size > max_turbines { fail :too_many_sites }
  for index, model in models { model.validate(index) }
  for index, site in sites {
    if site.bad_field() is some(field) { fail :bad_site(BadField { index, field }) }
    if not 0 <= site.model < models.size { fail :unknown_model(index) }
  }
}

fn Site.bad_field(self) -> Field? {
  if not Field.east.allows(@east) { return :east }
  if not Field.north.allows(@north) { return :north }
  if not Field.heading.allows(@heading) { return :heading }
  none
}
