// What the caller is told of each turbine after a step.

import ./losses { NonWakeLosses }
import ./model { max_watts }

// What a turbine did during the latest step.
pub data Reading {
  wind_speed: F64 = 0.0,     // Averaged over the rotor, in m/s.
  turbulence: F64 = 0.0,     // The intensity at the rotor, with what wakes add.
  heading: F64,              // Where the rotor faces, in degrees clockwise from north.
  misalignment: F64 = 0.0,   // How far that is clockwise from the wind, in degrees.
  is_stopped: Bool = false,  // Whether it's stopped by a storm, or waiting for the calm after one.
  power: Int = 0,            // In watts.
  wake_loss: Int = 0,        // How many more watts it would make in the free wind.
  // What its curve gives for the free wind, facing it, whatever its stop speed. The power, the wake
  // loss and the losses below add up to this exactly. All are in watts, and those below are never
  // negative.
  possible: Int = 0,
  service_loss: Int = 0,  // All of the possible, while it's stopped for service.
  storm_loss: Int = 0,  // Otherwise, all of the possible while a storm holds it.
  limit_loss: Int = 0,  // Otherwise, what of the possible is above its limit.
  misalignment_loss: Int = 0,  // What its heading would still cost it then, in the free wind.
  is_stopped_for_service: Bool = false,  // This has no effect on is_stopped.
}

// Whether every possible watt is accounted for, and only a wake is ever a gain.
pub spec fn Reading.adds_up(self) -> Bool {
  @power + @wake_loss + @non_wake_losses().amounts().sum() == @possible
    and losses.are_within(@non_wake_losses().amounts(), max_watts)
}

pub spec fn Reading.is_running(self) -> Bool { not @is_stopped and not @is_stopped_for_service }

pub spec fn Reading.non_wake_losses(self) -> NonWakeLosses {
  NonWakeLosses {
    service: @service_loss,
    storm: @storm_loss,
    limit: @limit_loss,
    misalignment: @misalignment_loss,
  }
}
