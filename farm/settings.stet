// The choices that apply to a whole simulation.

import ./problem { Field, Problem }

pub type StepSeconds = Int where 1 <= it <= 3600

// How a farm is simulated.
pub data Settings {
  // How long each step lasts. A wake can arrive up to one step late, but never early.
  step_seconds: Int,
}

pub fn Settings.validate(self) fails Problem {
  if not Field.step_seconds.allows(F64(@step_seconds)) { fail :bad_argument(:step_seconds) }
}
