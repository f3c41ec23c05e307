// The free wind, which is the same everywhere in the farm.

import ./problem { Field, Problem }

// The wind as it would be with no turbines.
pub data Wind {
  speed: F64,      // In m/s.
  direction: F64,  // Where it comes from, in degrees clockwise from north, so 270 is a west wind.
  // The turbulence intensity as a fraction. About 0.06 is usual offshore. Always set it, since too
  // low a value flatters steering.
  turbulence: F64,
}

pub spec fn Wind.is_valid(self) -> Bool {
  0.0 <= @speed <= 150.0 and -360.0 <= @direction <= 360.0 and 0.0 <= @turbulence <= 1.0
}

pub fn Wind.validate(self) fails Problem {
  if not Field.wind_speed.allows(@speed) { fail :bad_argument(:wind_speed) }
  if not Field.wind_direction.allows(@direction) { fail :bad_argument(:wind_direction) }
  if not Field.turbulence.allows(@turbulence) { fail :bad_argument(:turbulence) }
}
