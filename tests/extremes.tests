// A panic would abort the control program, so these are the strangest inputs that aren't refused.

import random { Rng }
import /farm/layout { Site }
import /farm/model { CurvePoint, Model }
import /farm/problem { Field }
import /farm/settings { Settings }
import /farm/storm { StormLimits }
import /farm/wind { Wind }
import /wakes { Farm }

// Returns an end of the field's range, the next float inside one, or any value between.
fn extreme(edit rng: Rng, field: Field) -> F64 {
  match rng.below(6) {
    0 => field.low
    1 => field.high
    2 => field.low.nextafter(field.high)
    3 => field.high.nextafter(field.low)
    else => field.low + (field.high - field.low) * rng.float()
  }
}

fn extreme_model(edit rng: Rng) -> Model {
  var speeds = List.filled_by(4, _ => extreme(edit rng, :curve_speed)) + [0.0, 150.0]
  speeds.sort_by(speed => speed)
  speeds.dedup()
  stop_speed = extreme(edit rng, :stop_speed)
  Model {
    rotor_diameter: extreme(edit rng, :rotor_diameter),
    hub_height: extreme(edit rng, :hub_height),
    yaw_rate: extreme(edit rng, :yaw_rate),
    yaw_exponent: extreme(edit rng, :yaw_exponent),
    storm: StormLimits {
      stop_speed,
      restart_speed: stop_speed,
      calm_seconds: rng.below(2) * 1_000_000_000,
    },
    curve: speeds.map(speed => CurvePoint {
      speed,
      power: extreme(edit rng, :curve_power),
      thrust: extreme(edit rng, :curve_thrust),
    }),
  }
}

// Returns a step's length, and how many steps each wind lasts. Winds of an hour carry the markers
// furthest, and keep the farm running until they're dropped.
fn extreme_pace(edit rng: Rng) -> (Int, Int) { [(1, 1), (60, 1), (60, 60)][rng.below(3)] }

fn extreme_settings(edit rng: Rng, step_seconds: Int) -> Settings {
  Settings { step_seconds, wake_seconds: 14_400, drift_ratio: extreme(edit rng, :drift_ratio) }
}

fn sometimes_hold(edit farm: Farm, edit rng: Rng, turbines: Size) {
  turbine = rng.below(turbines)
  match rng.below(20) {
    0 => farm.limit_power(turbine, extreme(edit rng, :power_limit))
    1 => farm.limit_power(turbine, 1.0)  // This leaves the faintest wake.
    2..=6 => farm.lift_limit(turbine)
    7 => farm.stop_for_service(turbine)
    8..=12 => farm.release_from_service(turbine)
    else => {}
  }
}

fn expect_sane_readings(farm: Farm, wind: Wind) {
  for turbine, reading in farm.readings() {
    expect 0.0 <= reading.wind_speed <= wind.speed and 0.0 <= reading.turbulence < 2.0
    expect 0.0 <= reading.heading < 360.0 and reading.power >= 0
    expect farm.statement(turbine) succeeds
  }
}

fn mostly_west(edit rng: Rng) -> F64 {
  if rng.below(10) == 0 { extreme(edit rng, :wind_direction) } else { 270.0 }
}

fn any_direction(edit rng: Rng) -> F64 {
  [45.0 * F64(rng.below(8)), extreme(edit rng, :wind_direction)][rng.below(2)]
}

// Runs a farm through 60 extreme winds, with some commands, and checks it after every step.
fn expect_sane_run(
  models: [Model],
  sites: [Site],
  edit rng: Rng,
  draw_direction: fn(edit Rng) -> F64,
) {
  (step_seconds, steps_per_wind) = extreme_pace(edit rng)
  var farm = Farm.new(models, sites, extreme_settings(edit rng, step_seconds))
  for _ in 0..60 {
    wind = Wind {
      speed: extreme(edit rng, :wind_speed),
      direction: draw_direction(edit rng),
      turbulence: extreme(edit rng, :turbulence),
    }

    sometimes_hold(edit farm, edit rng, sites.size)
    if rng.below(10) == 0 {
      farm.steer(rng.below(sites.size), extreme(edit rng, :offset))
    }

    for _ in 0..steps_per_wind {
      farm.step(wind)
      expect_sane_readings(farm, wind)
    }
  }
}

test "a packed row gives sane readings at the ends of every range" (seed: Int) {
  var rng = random.new(seed)
  models = List.filled_by(2, _ => extreme_model(edit rng))
  spacing = max(models[0].rotor_diameter, models[1].rotor_diameter) + 0.001
  north = extreme(edit rng, :north)
  sites = List.filled_by(8, at => Site {
    east: spacing * F64(at),
    north,
    model: rng.below(2),
    heading: 270.0,
  })

  expect_sane_run(models, sites, edit rng, mostly_west)
}

// Here a marker's path can be far longer than its distance, and neighbors can be 1,000 km apart.
test "a scattered farm gives sane readings in a wind that swings every way" (seed: Int) {
  var rng = random.new(seed)
  models = List.filled_by(3, _ => Model { ..extreme_model(edit rng), yaw_rate: 180.0 })
  widest = models.map(model => model.rotor_diameter).max() else panic("there are three")
  spacing = (widest + 0.001) * [1.0, 3.0, 30.0, 1000.0][rng.below(4)]
  corner = [0.0, -1e8][rng.below(2)]
  sites = List.filled_by(9, at => Site {
    east: corner + spacing * F64(at % 3),
    north: corner + spacing * F64(at / 3),
    model: rng.below(3),
    heading: extreme(edit rng, :heading),
  })

  expect_sane_run(models, sites, edit rng, any_direction)
}
