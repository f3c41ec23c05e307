// What one steady wake does to one rotor, for rotors of every size that's accepted. These tests
// take the wake's shape from the library, and work out for themselves how it lies on the rotor's
// disc.

import math { pi, tau }
import random { Rng }
import /farm/layout { Site }
import /farm/marker { Marker, Section }
import /farm/model { Model }
import /farm/samples { five_megawatts, site_at, steps_of, westerly }
import /farm/settings { Settings }
import /farm/wind { Wind }
import /wakes { Farm }

// Two turbines, of which the first holds an offset. Lengths are in meters.
data Encounter {
  wind: Wind,
  offset: F64,
  first_diameter: F64,
  second_diameter: F64,
  gap: F64,
  left: F64 = 0.0,  // Where the second hub is, looking downwind from the first.
  above: F64 = 0.0,
}

fn Encounter.new(edit rng: Rng) -> Encounter {
  first_diameter = 1000.0.pow(rng.float())
  second_diameter = if rng.below(4) == 0 { first_diameter } else { 1000.0.pow(rng.float()) }
  var drawn = Encounter {
    wind: Wind { ..westerly(3.0 + 12.0 * rng.float().powi(2)), turbulence: rng.float().powi(4) },
    offset: F64(rng.below(2) * (rng.below(121) - 60)),
    first_diameter,
    second_diameter,
    gap: 0.501 * (first_diameter + second_diameter) * 30.0.pow(rng.float()),
  }

  // Half of the rotors are put where the wake only just touches them, or only just misses.
  wake = drawn.section()
  grazing = 4.0 * wake.width + second_diameter / 2.0
  miss = grazing * if rng.below(2) == 0 { 1.5 * rng.float() } else { 0.98 + 0.04 * rng.float() }
  angle = tau * rng.float()
  drawn.left = (wake.shift + miss * angle.cos()).clamp(-0.99 * drawn.gap, 0.99 * drawn.gap)
  drawn.above = (miss * angle.sin()).clamp(-999.0, 999.0)
  drawn
}

fn Encounter.thrust(self) -> F64 { five_megawatts().thrust(@wind.speed) }

fn Encounter.section(self) -> Section {
  Marker.new(@first_diameter, @thrust(), @offset, @wind.turbulence, thrust_kept: 1.0).section(@gap)
}

fn Encounter.downwind(self) -> F64 { (@gap * @gap - @left * @left).sqrt() }

// How far the second hub is from the wake's center.
fn Encounter.miss(self) -> F64 { (@left - @section().shift).hypot(@above) }

// The wake's average over the second rotor's disc, as a fraction of its strength at its center. It
// cuts the wake into thin rings, out to its edge, and adds up the arc of each that's on the disc.
fn Encounter.true_average(self) -> F64 {
  (width, miss, radius) = (@section().width, @miss(), @second_diameter / 2.0)
  inner = max(miss - radius, 0.0)
  thickness = max(min(miss + radius, 4.0 * width) - inner, 0.0) / 2000.0
  var total = 0.0
  for at in 0..2000 {
    ring = inner + (F64(at) + 0.5) * thickness
    cosine = (ring * ring + miss * miss - radius * radius) / (2.0 * ring * miss)
    arc = 2.0 * ring * cosine.clamp(-1.0, 1.0).acos()
    total += (-0.5 * (ring / width).powi(2)).exp() * arc * thickness
  }

  total / (pi * radius * radius)
}

// Returns the farm once the first turbine has turned, and that wake has arrived. The accounts hold
// only the last step.
fn Encounter.settled(self) -> Farm {
  models = [
    Model {
      ..five_megawatts(),
      rotor_diameter: @first_diameter,
      hub_height: 1.0 + max(-@above, 0.0),
    },
    Model {
      ..five_megawatts(),
      rotor_diameter: @second_diameter,
      hub_height: 1.0 + max(@above, 0.0),
    },
  ]

  behind = Site { ..site_at(@downwind(), @left), model: 1 }
  settings = Settings { ..steps_of(60), wake_seconds: 14_400 }
  var farm = Farm.new(models, [site_at(0.0, 0.0), behind], settings)
  travel_steps = (@gap / (60.0 * @wind.speed)).ceil().to_int() else panic("the wind blows")
  farm.steer(0, @offset)
  for _ in 0..2 + travel_steps { farm.step(@wind) }
  farm.reset_accounts()
  farm.step(@wind)
  farm
}

test "a wake that touches no part of a rotor doesn't slow it, roughen its air or get a share" (
  seed: Int,
) {
  var rng = random.new(seed)
  for _ in 0..50 {
    encounter = Encounter.new(edit rng)
    nearest_tip = encounter.miss() - encounter.second_diameter / 2.0
    if nearest_tip < 4.0 * encounter.section().width { continue }

    farm = encounter.settled()
    reading = farm.readings()[1]
    expect reading.wind_speed == encounter.wind.speed
    expect reading.turbulence == encounter.wind.turbulence
    expect reading.wake_loss == 0 and farm.statement(1).shares.is_empty()
  }
}

// `tolerance` is a fraction of the free wind, as a turbulence intensity is.
fn Encounter.expect_true_average(self, tolerance: F64) {
  felt = @true_average() * min(@downwind() / @left.abs(), 1.0)
  thrust = min(@thrust(), 0.9) * @offset.to_radians().cos().powi(2)
  added = felt / (1.5 + 0.8 * @gap / @first_diameter / thrust.sqrt())
  deficit = felt * @section().depth

  reading = @settled().readings()[1]
  expect (1.0 - reading.wind_speed / @wind.speed).is_near(deficit, tolerance)

  // A wake that's too faint to slow the rotor adds no turbulence either.
  expected = if reading.wind_speed == @wind.speed { 0.0 } else { added }
  expect (reading.turbulence.powi(2) - @wind.turbulence.powi(2)).sqrt().is_near(expected, tolerance)
}

test "a rotor feels the average over its disc, to 0.05% of the wind if it's larger" (seed: Int) {
  var rng = random.new(seed)
  for _ in 0..50 {
    encounter = Encounter.new(edit rng)
    is_larger = encounter.second_diameter > encounter.first_diameter
    encounter.expect_true_average(if is_larger { 0.0005 } else { 0.0065 })
  }
}

test "a rotor feels the average over its disc all across the deepest and narrowest wake" {
  (ratio, tolerance) =
    each((0.5, 0.0065), (1.0, 0.0065), (1.001, 0.0005), (2.0, 0.0005), (6.0, 0.0005))
  for meters in 0..500 by 4 {
    encounter = Encounter {
      wind: Wind { ..westerly(3.0), turbulence: 0.0 },
      offset: 0.0,
      first_diameter: 100.0,
      second_diameter: 100.0 * ratio,
      gap: 51.0 * (1.0 + ratio),
      above: F64(meters),
    }

    encounter.expect_true_average(tolerance)
  }
}
