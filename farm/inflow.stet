// Combines the wakes that reach one rotor.

import ./marker { Effect }
import ./problem { max_turbines }
import ./wind { Wind }

// Deficits combine as the root of the sum of their squares (Katic and others, 1986). Each square is
// kept as a whole number of parts in this many, so the sum doesn't depend on the order.
const whole_wind = 1 << 30

pub type Weight = Int where 1 <= it <= whole_wind

// One turbine's wake at another's rotor.
pub data Hit {
  source: Size,
  weight: Weight,  // The square of its deficit.
  turbulence: F64,
}

// Returns none if the wake is too faint to count, at under 0.003% of the wind.
pub fn Hit.of(source: Size, effect: Effect) -> Hit? {
  squared = effect.deficit * effect.deficit * F64(whole_wind)
  weight = squared.to_int(0, whole_wind) else panic("a deficit is a fraction")
  if weight == 0 { none } else { Hit { source, weight, turbulence: effect.turbulence } }
}

// Whether each wake is from a different one of this many turbines.
pub spec fn are_separate(hits: [Hit], turbines: Int) -> Bool {
  every later, hit in hits {
    hit.source < turbines and every at in 0..later { hits[at].source != hit.source }
  }
}

// The wind's speed at a rotor that these wakes reach.
pub spec fn slowed(free: Wind, hits: [Hit]) -> F64 {
  squares = F64(min(hits.sum(hit => hit.weight), whole_wind)) / F64(whole_wind)
  if hits.size == 0 { free.speed } else { free.speed * (1.0 - squares.sqrt()) }
}

// Returns the wind at a rotor that these wakes reach.
pub fn waked(free: Wind, hits: [Hit]) -> Wind {
  proved require hits.size <= max_turbines

  claim identical(result.speed, slowed(free, hits))

  if hits.is_empty() { return free }

  var weights = 0, added = 0.0
  for hit in hits {
    weights += hit.weight
    added = max(added, hit.turbulence)
  }

  // In a tight cluster, the squares can add up to more than all of the wind. The air then stops.
  deficit = (F64(min(weights, whole_wind)) / F64(whole_wind)).sqrt()
  Wind { ..free, speed: free.speed * (1.0 - deficit), turbulence: free.turbulence.hypot(added) }
}
