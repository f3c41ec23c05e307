// One turbine, and how it responds to the wind at its rotor.

import ./model { Model }

// What a turbine did during the latest step.
pub data Reading {
  wind_speed: F64 = 0.0,  // Averaged over the rotor, in m/s.
  power: Int = 0,         // In watts.
}

pub type Turbine { model: Model, pub readonly reading: Reading = Reading {} }

pub fn Turbine.new(take model: Model) -> Turbine { Turbine { model } }

pub fn Turbine.step(edit self, wind_speed: F64) {
  @reading = Reading { wind_speed, power: @model.power(wind_speed) }
}
