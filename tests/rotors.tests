// What one steady wake does to one rotor, for rotors of every size that's accepted. These tests
// take the wake's shape from the library, and work out for themselves how it lies on the rotor's
// disc.

import math { tau }
import random { Rng }
import /farm/layout { Site }
import /farm/marker { Marker, Section }
import /farm/model { Model }
import /farm/samples { five_megawatts, site_at, steps_of, westerly }
import /farm/settings { Settings }
import /farm/wind { Wind }
import /wakes { Farm }

// Two turbines, of which the first holds an offset. Lengths are in meters.
data Encounter {
  wind: Wind,
  offset: F64,
  first_diameter: F64,
  second_diameter: F64,
  gap: F64,
  left: F64 = 0.0,  // Where the second hub is, looking downwind from the first.
  above: F64 = 0.0,
}

fn Encounter.new(edit rng: Rng) -> Encounter {
  first_diameter = 1000.0.pow(rng.float())
  second_diameter = if rng.below(4) == 0 { first_diameter } else { 1000.0.pow(rng.float()) }
  var drawn = Encounter {
    wind: Wind { ..westerly(3.0 + 12.0 * rng.float().powi(2)), turbulence: rng.float().powi(4) },
    offset: F64(rng.below(2) * (rng.below(121) - 60)),
    first_diameter,
    second_diameter,
    gap: 0.501 * (first_diameter + second_diameter) * 30.0.pow(rng.float()),
  }

  // Half of the rotors are put where the wake only just touches them, or only just misses.
  wake = drawn.section()
  grazing = 4.0 * wake.width + second_diameter / 2.0
  miss = grazing * if rng.below(2) == 0 { 1.5 * rng.float() } else { 0.98 + 0.04 * rng.float() }
  angle = tau * rng.float()
  drawn.left = (wake.shift + miss * angle.cos()).clamp(-0.99 * drawn.gap, 0.99 * drawn.gap)
  drawn.above = (miss * angle.sin()).clamp(-999.0, 999.0)
  drawn
}

fn Encounter.section(self) -> Section {
  thrust = five_megawatts().thrust(@wind.speed)
  Marker.new(@first_diameter, thrust, @offset, @wind.turbulence).section(@gap)
}

// How far the second hub is from the wake's center.
fn Encounter.miss(self) -> F64 { (@left - @section().shift).hypot(@above) }

// Returns the farm once the first turbine has turned, and that wake has arrived. The accounts hold
// only the last step.
fn Encounter.settled(self) -> Farm {
  models = [
    Model {
      ..five_megawatts(),
      rotor_diameter: @first_diameter,
      hub_height: 1.0 + max(-@above, 0.0),
    },
    Model {
      ..five_megawatts(),
      rotor_diameter: @second_diameter,
      hub_height: 1.0 + max(@above, 0.0),
    },
  ]

  behind = Site { ..site_at((@gap * @gap - @left * @left).sqrt(), @left), model: 1 }
  settings = Settings { ..steps_of(60), wake_seconds: 14_400 }
  var farm = Farm.new(models, [site_at(0.0, 0.0), behind], settings)
  travel_steps = (@gap / (60.0 * @wind.speed)).ceil().to_int() else panic("the wind blows")
  farm.steer(0, @offset)
  for _ in 0..2 + travel_steps { farm.step(@wind) }
  farm.reset_accounts()
  farm.step(@wind)
  farm
}

test "a wake that touches no part of a rotor doesn't slow it, roughen its air or get a share" (
  seed: Int,
) {
  var rng = random.new(seed)
  for _ in 0..50 {
    encounter = Encounter.new(edit rng)
    nearest_tip = encounter.miss() - encounter.second_diameter / 2.0
    if nearest_tip < 4.0 * encounter.section().width { continue }

    farm = encounter.settled()
    reading = farm.readings()[1]
    expect reading.wind_speed == encounter.wind.speed
    expect reading.turbulence == encounter.wind.turbulence
    expect reading.wake_loss == 0 and farm.statement(1).shares.is_empty()
  }
}
