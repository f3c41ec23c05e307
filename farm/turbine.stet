// One turbine, and how it responds to the wind at its rotor.

import ./layout { Site }
import ./model { Model, Watts }
import ./settings { StepSeconds }
import ./storm { StormWatch }
import ./wind { Wind }
import ./yaw { Bearing }

// What a turbine did during the latest step.
pub data Reading {
  wind_speed: F64 = 0.0,     // Averaged over the rotor, in m/s.
  heading: F64,              // Where the rotor faces, in degrees clockwise from north.
  misalignment: F64 = 0.0,   // How far that is clockwise from the wind, in degrees.
  is_stopped: Bool = false,  // Whether it's stopped by a storm, or waiting for the calm after one.
  power: Int = 0,            // In watts.
}

pub type Turbine {
  model: Model,
  yaw_limit: Size,  // The most that it can turn in one step, in thousandths of a degree.
  heading: Bearing,
  offset: Int = 0,  // The misalignment that it's been told to hold, in thousandths of a degree.
  watch: StormWatch,
  pub readonly reading: Reading,
}

pub fn Turbine.new(take model: Model, site: Site, step_seconds: StepSeconds) -> Turbine {
  heading = yaw.bearing(yaw.millidegrees(site.heading))
  yaw_limit = yaw.millidegrees(model.yaw_rate) * step_seconds
  watch = StormWatch.new(model.storm, step_seconds)
  Turbine { model, yaw_limit, heading, watch, reading: Reading { heading: yaw.degrees(heading) } }
}

pub fn Turbine.steer(edit self, offset: F64) { @offset = yaw.millidegrees(offset) }

// Turns toward the commanded heading, and then runs for one step.
pub fn Turbine.step(edit self, wind: Wind) {
  upwind = yaw.bearing(yaw.millidegrees(wind.direction))
  @heading = yaw.turned(@heading, yaw.bearing(upwind + @offset), @yaw_limit)
  misalignment = yaw.degrees(yaw.turn_between(upwind, @heading))
  @watch.observe(wind.speed)
  @reading = Reading {
    wind_speed: wind.speed,
    heading: yaw.degrees(@heading),
    misalignment,
    is_stopped: @watch.is_stopped,
    power: if @watch.is_stopped {
      0
    } else {
      @model.power(wind.speed * @model.usable_wind(misalignment))
    },
  }
}
