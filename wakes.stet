// Simulates the wakes in a wind farm, step by step, for a control program written in C.

import ./farm/layout { Site }
import ./farm/model { Model }
import ./farm/problem { Problem }
import ./farm/turbine { Reading, Turbine }
import ./farm/wind { Wind }

// A wind farm at one moment. C gets a handle, which it frees with wakes_drop_Farm.
pub type Farm { turbines: List<Turbine> }

// Makes a farm with a turbine at each site. It keeps its own copy of what it's given.
export fn Farm.new(models: [Model], sites: [Site]) -> Farm fails Problem {
  layout.validate(models, sites)
  Farm { turbines: sites.map(site => Turbine.new(models[site.model])) }
}

// Runs the farm for one step, during which the free wind is `wind`.
export fn Farm.step(edit self, wind: Wind) fails Problem {
  wind.validate()
  for edit turbine in @turbines { turbine.step(wind.speed) }
}

// Returns what each turbine did during the latest step, in the order of the sites. The caller frees
// the list.
export fn Farm.readings(self) -> List<Reading> { @turbines.map(turbine => turbine.reading) }
