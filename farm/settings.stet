// The choices that apply to a whole simulation.

import ./problem { Field, Problem }

// A rotor feels one marker for a whole step's air. With longer steps, a turn of the wind would
// misplace wakes so far that the wrong turbine is blamed.
pub type StepSeconds = Int where 1 <= it <= 60

// How a farm is simulated.
pub data Settings {
  // How long each step lasts, from 1 to 60. To run a ten-minute record, hold its wind for 60 steps
  // of 10 s. A wake can arrive up to one step late, but never early.
  step_seconds: Int,
  // A marker is forgotten once it's older than this, rounded up to whole steps. Allow at least the
  // longest distance that matters, divided by the drift speed in the lightest wind that matters,
  // such as 1800. Each of those steps takes 40 bytes a turbine.
  wake_seconds: Int,
  // The markers' speed, as a fraction of the free wind's. Measured wakes travel at about 0.85.
  drift_ratio: F64,
}

pub spec fn Settings.is_valid(self) -> Bool {
  1 <= @step_seconds <= 60
    and @step_seconds <= @wake_seconds <= 14_400
    and 0.1 <= @drift_ratio <= 1.0
}

pub fn Settings.validate(self) fails Problem {
  claim succeeds == @is_valid()

  if not Field.step_seconds.allows(F64(@step_seconds)) { fail :bad_argument(:step_seconds) }
  if not Field.wake_seconds.allows(F64(@wake_seconds)) { fail :bad_argument(:wake_seconds) }
  if not Field.drift_ratio.allows(@drift_ratio) { fail :bad_argument(:drift_ratio) }
  if @step_seconds > @wake_seconds { fail :step_outlasts_wakes }
}
