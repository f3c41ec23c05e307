// Stops a turbine in a storm, and keeps it stopped until the wind has been calm for long enough.

import ./settings { StepSeconds }

// When a turbine stops and restarts. The speeds are those at its own rotor, in m/s.
pub data StormLimits {
  stop_speed: F64,     // It stops as soon as the wind is above this.
  restart_speed: F64,  // The wind is calm when it's at or below this.
  calm_seconds: Int,   // How long a calm has to last, without a break, before it restarts.
}

pub type StormWatch {
  pub readonly limits: StormLimits,
  pub readonly step_seconds: StepSeconds,
  pub readonly is_stopped: Bool = false,
  calm_steps: Size = 0,  // How many steps in a row it has waited in a calm.
  pub readonly winds: ProofOnly<List<F64>> = proof_only([]),  // The wind of every step so far.
}
  claim @calm_steps <= @winds.size
  claim every at in @winds.size - @calm_steps..@winds.size { @winds[at] <= @limits.restart_speed }
  // While it's stopped, the count misses none of the calm.
  claim if @is_stopped {
    @winds.get(@winds.size - @calm_steps - 1) is some(wind) and not (wind <= @limits.restart_speed)
  }
  claim @limits.restart_speed <= @limits.stop_speed and @limits.calm_seconds <= 1_000_000_000
  claim @calm_steps <= 1_000_000_000

pub fn StormWatch.new(limits: StormLimits, step_seconds: StepSeconds) -> StormWatch {
  proved require limits.restart_speed <= limits.stop_speed, limits.calm_seconds <= 1_000_000_000

  StormWatch { limits, step_seconds }
}

// Whether the steps so far, whose winds are given, end with at least a full calm period.
pub spec fn ends_in_full_calm(winds: [F64], limits: StormLimits, step_seconds: Int) -> Bool {
  winds.size * step_seconds >= limits.calm_seconds and every at, wind in winds {
    spec seconds_since_it_ended = (winds.size - 1 - at) * step_seconds
    if seconds_since_it_ended < limits.calm_seconds { wind <= limits.restart_speed }
  }
}

// Decides whether the turbine runs during a step that has this wind. The step's own seconds are
// still to come, so they don't count toward a restart in it.
pub fn StormWatch.observe(edit self, wind: F64) {
  claim identical(@winds, old @winds + [wind])
  claim identical(@limits, old @limits) and @step_seconds == old @step_seconds

  // It never runs in a storm, and nothing else stops it.
  claim if wind > @limits.stop_speed { @is_stopped }
  claim if @is_stopped { old @is_stopped or wind > @limits.stop_speed }

  // It restarts only after a full calm period, and while the calm still holds.
  claim if old @is_stopped and not @is_stopped {
    ends_in_full_calm(old @winds, @limits, @step_seconds) and wind <= @limits.restart_speed
  }

  // It doesn't wait any longer than that.
  claim if ends_in_full_calm(old @winds, @limits, @step_seconds) and wind <= @limits.restart_speed {
    not @is_stopped
  }

  @winds = proof_only(@winds + [wind])
  if wind > @limits.stop_speed {
    (@is_stopped, @calm_steps) = (true, 0)
  } else if not (@is_stopped and wind <= @limits.restart_speed) {
    @calm_steps = 0
  } else if @calm_steps * @step_seconds >= @limits.calm_seconds {
    (@is_stopped, @calm_steps) = (false, 0)
  } else {
    @calm_steps += 1
  }
}
