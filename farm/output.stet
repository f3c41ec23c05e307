// Works out a turbine's power, losses and thrust for one step.

import ./losses { NonWakeLosses }
import ./model { Model, Watts }

// Powers and losses are in watts. The defaults are those of a rotor that's stopped.
pub data Output {
  possible: Watts,
  power: Watts = 0,
  wake_loss: Int = 0,
  non_wake_losses: NonWakeLosses,
  thrust: F64 = 0.0,       // The coefficient from its curve.
  thrust_kept: F64 = 1.0,  // The fraction of its thrust that a power limit leaves.
}

pub fn Output.in_service_stop(possible: Watts) -> Output {
  Output { possible, non_wake_losses: NonWakeLosses { service: possible } }
}

pub fn Output.in_storm_stop(possible: Watts) -> Output {
  Output { possible, non_wake_losses: NonWakeLosses { storm: possible } }
}

// `possible` is what the curve gives for `free_speed`. `waked_speed` is the wind at the rotor, or
// none if no wake reaches it.
pub fn Output.running(
  possible: Watts,
  model: Model,
  limit: Watts,
  misalignment: F64,
  free_speed: F64,
  waked_speed: F64?,
) -> Output {
  proved require model.is_valid()

  speed = waked_speed else free_speed
  unlimited = model.misaligned_power(speed, misalignment)
  power = min(unlimited, limit)
  unwaked_power = if waked_speed is none {
    power
  } else {
    min(model.misaligned_power(free_speed, misalignment), limit)
  }

  limit_loss = max(possible - limit, 0)
  Output {
    possible,
    power,
    wake_loss: unwaked_power - power,
    non_wake_losses: NonWakeLosses {
      limit: limit_loss,
      misalignment: possible - limit_loss - unwaked_power,
    },
    thrust: model.thrust(speed),
    thrust_kept: thrust_kept(limit, unlimited),
  }
}

// Returns the fraction of its thrust that a rotor keeps under this limit. A rotor can have thrust
// without power, and only a limit of 0 takes that away.
fn thrust_kept(limit: Watts, unlimited: Watts) -> F64 {
  if limit == 0 { return 0.0 }
  if limit < unlimited { F64(limit) / F64(unlimited) } else { 1.0 }
}
