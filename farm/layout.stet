// Where the turbines stand.

import ./model { Model }
import ./problem { BadField, Field, Neighbors, Problem, max_turbines }

// One turbine's place in the farm. Other calls name a turbine by its site's position, from 0.
pub data Site {
  east: F64,  // In meters from any origin, such as that of a UTM zone.
  north: F64,
  model: Int,    // A position in the list of models.
  heading: F64,  // Where the rotor faces at the start, in degrees clockwise from north.
}

// Fails if a model or a site can't be simulated.
pub fn validate(models: [Model], sites: [Site]) fails Problem {
  if sites.size > max_turbines { fail :too_many_sites }
  for index, model in models { model.validate(index) }
  for index, site in sites {
    if site.bad_field() is some(field) { fail :bad_site(BadField { index, field }) }
    if not 0 <= site.model < models.size { fail :unknown_model(index) }
  }

  for second, site in sites {
    for first, other in sites[..second] {
      radii = (models[site.model].rotor_diameter + models[other.model].rotor_diameter) / 2.0
      if site.distance_to(other) < radii { fail :too_close(Neighbors { first, second }) }
    }
  }
}

fn Site.bad_field(self) -> Field? {
  if not Field.east.allows(@east) { return :east }
  if not Field.north.allows(@north) { return :north }
  if not Field.heading.allows(@heading) { return :heading }
  none
}

fn Site.distance_to(self, other: Site) -> F64 { (other.east - @east).hypot(other.north - @north) }
