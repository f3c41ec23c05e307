// A slow, plain version of the wakes, which calls none of the library's code. Each turbine has its
// own list of markers at real positions, and each rotor searches all of them in every step. It
// takes headings and storm stops from the readings, which rules.tests checks.

import math { pi }
import ./scenario { Command, Scenario, apply }
import /farm/model { CurvePoint, Model }
import /farm/reading { Reading }
import /farm/wind { Wind }
import /wakes { Farm }

data Puff {
  east: F64,
  north: F64,
  path: F64,
  age: Int,
  thrust: F64,
  scale: F64,
  angle: F64,
  turbulence: F64,
}

data Wake { squared_deficit: F64 = 0.0, turbulence: F64 = 0.0 }

type Plain { scenario: Scenario, puffs: List<List<Puff>>, holds: List<Hold> }

// What a turbine has been told.
data Hold { limit: F64 = F64.infinity(), has_crew: Bool = false }

fn Plain.obey(edit self, command: Command) {
  edit hold = @holds[command.turbine]
  match command.order {
    :steer(_) => {}
    :limit(watts) => hold.limit = watts.floor()
    :lift => hold.limit = F64.infinity()
    :stop => hold.has_crew = true
    :release => hold.has_crew = false
  }
}

fn Plain.model(self, turbine: Int) -> Model { @scenario.models[@scenario.sites[turbine].model] }

fn Plain.wake(self, source: Int, target: Int) -> Wake {
  if source == target { return Wake {} }
  (from, to) = (@scenario.sites[source], @scenario.sites[target])
  gap = (to.east - from.east).hypot(to.north - from.north)
  for puff in reverse @puffs[source] {
    reach = (puff.east - from.east).hypot(puff.north - from.north)
    if reach < gap { continue }

    angle = (to.north - from.north).atan2(to.east - from.east)
      - (puff.north - from.north).atan2(puff.east - from.east)
    if gap * angle.cos() <= 0.001 { return Wake {} }
    return gaussian(
      puff,
      puff.path - reach + gap,
      gap * angle.sin(),
      min(1.0 / angle.tan().abs(), 1.0),
      @model(source),
      @model(target),
    )
  }

  Wake {}
}

// The published formulas, with lengths in the source's diameters.
fn gaussian(
  puff: Puff,
  meters_along: F64,
  meters_left: F64,
  taper: F64,
  source: Model,
  target: Model,
) -> Wake {
  x = meters_along / source.rotor_diameter
  y = meters_left / source.rotor_diameter
  z = (target.hub_height - source.hub_height) / source.rotor_diameter
  radius = 0.5 * target.rotor_diameter / source.rotor_diameter
  thrust = min(puff.thrust, 0.9) * max(puff.angle.cos(), 0.0).powi(2) * puff.scale
  if thrust == 0.0 { return Wake {} }

  epsilon = 0.2 * (0.5 + 0.5 / (1.0 - thrust).sqrt()).sqrt()
  far_sigma = epsilon + (0.3837 * puff.turbulence + 0.003678) * x
  sigma = max(far_sigma, 0.125.sqrt())
  depth = 1.0 - (1.0 - thrust / (8.0 * sigma.powi(2))).sqrt()
  center = 0.5 * thrust * puff.angle.sin() * x * epsilon / far_sigma
  miss = (y - center).hypot(z)
  if miss - radius >= 4.0 * sigma { return Wake {} }

  is_larger = target.rotor_diameter > source.rotor_diameter
  average = taper
    * if is_larger { over_disc(sigma, miss, radius) } else { blurred(sigma, miss, radius) }
  squared_deficit = (depth * average).powi(2).ldexp(30).floor().ldexp(-30)
  if squared_deficit == 0.0 { return Wake {} }
  Wake { squared_deficit, turbulence: average / (1.5 + 0.8 * x / thrust.sqrt()) }
}

// A Gaussian's average over a disc, strip by strip. Along a strip, its integral is an erf.
fn over_disc(sigma: F64, miss: F64, radius: F64) -> F64 {
  var total = 0.0
  for strip in 1..32 {
    angle = pi * F64(strip) / 32.0
    (across, half_length) = (miss + radius * angle.cos(), radius * angle.sin())
    along = sigma * (2.0 * pi).sqrt() * (half_length / sigma / 2.0.sqrt()).erf()
    total += (-(across / sigma).powi(2) / 2.0).exp() * along * half_length * pi / 32.0
  }

  total / (pi * radius.powi(2))
}

// The wider Gaussian that stands in for that average, if the rotor is no larger than the source's.
fn blurred(sigma: F64, miss: F64, radius: F64) -> F64 {
  variance = sigma.powi(2)
    + radius.powi(2) / 4.0
    + radius.powi(4) / (4.0 * radius.powi(2) + 48.0 * sigma.powi(2))
  deviations = miss / variance.sqrt()
  if deviations > 4.0 { 0.0 } else { sigma.powi(2) / variance * (-deviations.powi(2) / 2.0).exp() }
}

fn interpolate(curve: [CurvePoint], speed: F64, value: fn(CurvePoint) -> F64) -> F64 {
  if speed < curve[0].speed { return 0.0 }
  for at in 1..curve.size {
    (low, high) = (curve[at - 1], curve[at])
    if speed < high.speed {
      return (value(low) * (high.speed - speed) + value(high) * (speed - low.speed))
        / (high.speed - low.speed)
    }
  }

  value(curve[curve.size - 1])
}

fn plain_power(model: Model, speed: F64, reading: Reading) -> F64 {
  if reading.is_stopped or reading.misalignment.abs() >= 90.0 { return 0.0 }
  usable = reading.misalignment.to_radians().cos().pow(model.yaw_exponent).cbrt()
  facing = interpolate(model.curve, speed, point => point.power)
  min(interpolate(model.curve, speed * usable, point => point.power), facing)
}

fn Plain.power(self, turbine: Int, speed: F64, reading: Reading) -> F64 {
  hold = @holds[turbine]
  if hold.has_crew {
    0.0
  } else {
    min(plain_power(@model(turbine), speed, reading), hold.limit)
  }
}

// What a turbine's thrust is multiplied by because it's held.
fn Plain.scale(self, turbine: Int, reading: Reading) -> F64 {
  hold = @holds[turbine]
  if hold.has_crew or hold.limit == 0.0 { return 0.0 }
  otherwise = plain_power(@model(turbine), reading.wind_speed, reading).round()
  min(hold.limit / otherwise, 1.0)
}

fn Plain.expect_losses(self, turbine: Int, reading: Reading, wind: Wind) {
  possible = interpolate(@model(turbine).curve, wind.speed, point => point.power)
  hold = @holds[turbine]
  var service = 0.0, storm = 0.0, limit = 0.0, misalignment = 0.0
  if hold.has_crew {
    service = possible
  } else if reading.is_stopped {
    storm = possible
  } else {
    limit = max(possible - hold.limit, 0.0)
    misalignment = min(possible, hold.limit) - @power(turbine, wind.speed, reading)
  }

  expect F64(reading.power) <= hold.limit
  expect F64(reading.possible).is_near(possible, 1.0)
  expect F64(reading.service_loss).is_near(service, 1.0)
  expect F64(reading.storm_loss).is_near(storm, 1.0)
  expect F64(reading.limit_loss).is_near(limit, 1.0)
  expect F64(reading.misalignment_loss).is_near(misalignment, 1.0)
}

fn Plain.release_and_drift(edit self, readings: [Reading], wind: Wind) {
  settings = @scenario.settings
  length = wind.speed * settings.drift_ratio * F64(settings.step_seconds)
  toward = (270.0 - wind.direction).to_radians()
  for turbine, reading in readings {
    site = @scenario.sites[turbine]
    thrust = interpolate(@model(turbine).curve, reading.wind_speed, point => point.thrust)
    @puffs[turbine].push(Puff {
      east: site.east,
      north: site.north,
      path: 0.0,
      age: 0,
      thrust: if reading.is_stopped { 0.0 } else { thrust },
      scale: @scale(turbine, reading),
      angle: reading.misalignment.to_radians(),
      turbulence: reading.turbulence,
    })

    for edit puff in @puffs[turbine] {
      puff.east += length * toward.cos()
      puff.north += length * toward.sin()
      puff.path += length
      puff.age += settings.step_seconds
    }

    @puffs[turbine].retain(puff => puff.age - settings.step_seconds < settings.wake_seconds)
  }
}

test "winds, powers and attributed losses agree with the plain version" (seed: Int) {
  scenario = Scenario(seed)
  count = scenario.sites.size
  hours = F64(scenario.settings.step_seconds) / 3600.0
  var farm = Farm.new(scenario.models, scenario.sites, scenario.settings)
  var plain = Plain { scenario, puffs: List.filled(count, []), holds: List.filled(count, Hold {}) }
  var blame = List.filled(count, List.filled(count, 0.0))
  for input in scenario.inputs {
    for command in input.commands { plain.obey(command) }
    apply(edit farm, input)
    readings = farm.readings()
    for target, reading in readings {
      wakes = List.filled_by(count, source => plain.wake(source, target))
      var squares = 0.0, added = 0.0
      for wake in wakes {
        (squares, added) = (squares + wake.squared_deficit, max(added, wake.turbulence))
      }

      speed = input.wind.speed * max(1.0 - squares.sqrt(), 0.0)
      power = plain.power(target, speed, reading)
      loss = plain.power(target, input.wind.speed, reading) - power
      expect reading.wind_speed.is_near(speed, 1e-4)
      expect reading.turbulence.is_near(input.wind.turbulence.hypot(added), 1e-6)
      expect F64(reading.power).is_near(power, 20.0) and F64(reading.wake_loss).is_near(loss, 20.0)
      plain.expect_losses(target, reading, input.wind)
      for source, wake in wakes {
        if squares > 0.0 {
          blame[target][source] += loss * hours * wake.squared_deficit / squares
        }
      }
    }

    plain.release_and_drift(readings, input.wind)
  }

  for target in 0..count {
    shares = farm.statement(target).shares
    for source in 0..count {
      reported = shares.sum(share => if share.source == source { share.watt_hours } else { 0 })
      expect F64(reported).is_near(blame[target][source], 2.0)
    }
  }

  for group in scenario.groups() {
    shares = farm.group_statement(group).shares
    for source in 0..count {
      reported = shares.sum(share => if share.source == source { share.watt_hours } else { 0 })
      expect F64(reported).is_near(group.sum(target => blame[target][source]), 2.0)
    }
  }
}
