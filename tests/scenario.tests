// Random farms and weather, with veering, sudden turns, dead calms and storms.

import random { Rng }
import /farm/layout { Site }
import /farm/model { Model }
import /farm/samples { five_megawatts }
import /farm/settings { Settings }
import /farm/storm { StormLimits }
import /farm/wind { Wind }
import /wakes { Farm }

pub type Order = steer(F64) | limit(F64) | lift | stop | release

pub data Command { turbine: Int, order: Order }

// What the controller gives the farm in one step.
pub data Input { commands: List<Command>, wind: Wind }

pub data Scenario {
  models: List<Model>,
  sites: List<Site>,
  settings: Settings,
  inputs: List<Input>,
}

pub fn Scenario.new(seed: Int) -> Scenario {
  var rng = random.new(seed)
  small = Model {
    ..five_megawatts(),
    rotor_diameter: 80.0,
    hub_height: 60.0,
    yaw_rate: 2.0,
    storm: StormLimits { stop_speed: 18.0, restart_speed: 14.0, calm_seconds: 45 },
  }

  var sites = List<Site>()
  for cell in 0..6 {
    sites.push(Site {
      east: 450e3 + 400.0 * F64(cell % 3) + between(edit rng, 0.0, 250.0),
      north: 6500e3 + 400.0 * F64(cell / 3) + between(edit rng, 0.0, 250.0),
      model: rng.below(2),
      heading: F64(240 + rng.below(60)),
    })
  }

  settings = Settings {
    step_seconds: 3 + rng.below(10),
    wake_seconds: 100 + rng.below(400),
    drift_ratio: between(edit rng, 0.7, 1.0),
  }

  Scenario {
    models: [five_megawatts(), small],
    sites,
    settings,
    inputs: inputs(edit rng, sites.size),
  }
}

pub fn Scenario.farm(self) -> Farm { Farm.new(@models, @sites, @settings) }

// Every set of its turbines.
pub fn Scenario.groups(self) -> List<List<Int>> {
  var all: List<List<Int>> = [[]]
  for turbine in 0..@sites.size { all += all.map(group => group + [turbine]) }
  all
}

// How far the markers drift in a step.
pub fn Scenario.drift(self, input: Input) -> F64 {
  input.wind.speed * @settings.drift_ratio * F64(@settings.step_seconds)
}

pub fn give(edit farm: Farm, turbine: Int, order: Order) {
  match order {
    :steer(offset) => farm.steer(turbine, offset)
    :limit(watts) => farm.limit_power(turbine, watts)
    :lift => farm.lift_limit(turbine)
    :stop => farm.stop_for_service(turbine)
    :release => farm.release_from_service(turbine)
  }
}

pub fn apply(edit farm: Farm, input: Input) {
  for command in input.commands { give(edit farm, command.turbine, command.order) }
  farm.step(input.wind)
}

fn inputs(edit rng: Rng, turbines: Size) -> List<Input> {
  var all = List<Input>(), wind = Wind { speed: 9.0, direction: 270.0, turbulence: 0.06 }
  for _ in 0..120 {
    match rng.below(50) {
      0 => wind.speed = 0.0
      1 => wind.speed = between(edit rng, 15.0, 30.0)
      2..=5 => wind.speed = between(edit rng, 2.0, 15.0)
      6 => wind.direction = F64(rng.below(360))
      7 => wind.turbulence = between(edit rng, 0.0, 0.3)
      else => wind.direction = (wind.direction + F64(rng.below(7) - 3)).floor_mod(360.0)
    }

    commands = orders(edit rng).map(order => Command { turbine: rng.below(turbines), order })
    all.push(Input { commands, wind })
  }

  all
}

// Returns one step's orders. Holds end more often than they begin, so most turbines run freely.
fn orders(edit rng: Rng) -> List<Order> {
  var all = List<Order>()
  if rng.below(8) == 0 { all.push(:steer(F64(rng.below(81) - 40))) }
  match rng.below(50) {
    0 => all.push(:limit(0.0))
    1..=3 => all.push(:limit(between(edit rng, 0.0, 4e6)))
    4..=13 => all.push(:lift)
    14..=15 => all.push(:stop)
    16..=30 => all.push(:release)
    else => {}
  }

  all
}

fn between(edit rng: Rng, low: F64, high: F64) -> F64 { low + (high - low) * rng.float() }
