// A turbine is only affected by air that has come to it, tried from outside. These tests follow the
// air themselves, and know only how wide a wake can be at most.

import random
import ./scenario { Input, Scenario, apply }
import /farm/layout { Site }
import /farm/model { Model }
import /farm/reading { Reading }
import /farm/samples { five_megawatts, site_at, steps_of, westerly }
import /farm/settings { Settings }
import /farm/storm { StormLimits }
import /farm/wind { Wind }
import /wakes { Farm }

// The air that left the rotors in one step, and how far it has gone since, in meters.
data Parcel {
  step: Size,
  readings: List<Reading>,
  east: F64 = 0.0,
  north: F64 = 0.0,
  distance: F64 = 0.0,
  path: F64 = 0.0,
}

type Air { scenario: Scenario, parcels: List<Parcel> = [] }

fn Air.blow(edit self, step: Size, take readings: List<Reading>) {
  input = @scenario.inputs[step]
  length = @scenario.drift(input)
  toward = (270.0 - input.wind.direction).to_radians()
  (east, north) = (length * toward.cos(), length * toward.sin())
  @parcels.push(Parcel { step, readings })
  for edit parcel in @parcels {
    parcel.east += east
    parcel.north += north
    parcel.distance = parcel.east.hypot(parcel.north)
    parcel.path += length
  }
}

// Returns the step in which the air that's now at `target` left `source`, or none if no wake of
// that turbine's could be there, or within `slack` meters.
fn Air.departure(self, source: Size, target: Size, slack: F64 = 0.0) -> Size? {
  if source == target { return none }
  (from, to) = (@scenario.sites[source], @scenario.sites[target])
  (east, north) = (to.east - from.east, to.north - from.north)
  gap = east.hypot(north)
  parcel = try @parcels.last_where(parcel => parcel.distance >= gap)
  downwind = (parcel.east * east + parcel.north * north) / parcel.distance
  aside = (parcel.east * north - parcel.north * east).abs() / parcel.distance
  is_within =
    downwind > -slack and aside <= widest(parcel.path, parcel.readings[source].turbulence) + slack
  if is_within { parcel.step } else { none }
}

// The furthest to one side that a wake can be felt, between rotors of up to 120 m. It allows for
// four standard deviations, and for the hardest steering.
fn widest(path: F64, turbulence: F64) -> F64 {
  deviation = 36.0 + (0.4 * turbulence + 0.004) * path
  4.0 * deviation.hypot(43.0) + 7.0 * path / deviation
}

type Change = steered | limited | serviced | stops_sooner | other_model | starts_facing_away

// Returns the scenario's farm, but for one change at one turbine.
fn changed_farm(take scenario: Scenario, turbine: Size, change: Change) -> Farm {
  edit site = scenario.sites[turbine]
  var model = scenario.models[site.model]
  match change {
    :steered | :limited | :serviced => {}
    :stops_sooner => {
      model.storm = StormLimits { stop_speed: 5.5, restart_speed: 4.0, calm_seconds: 20 }
    }
    :other_model => (model.rotor_diameter, model.hub_height) = (100.0, 75.0)
    :starts_facing_away => site.heading -= 120.0
  }

  site.model = scenario.models.size
  scenario.models.push(model)
  var farm = scenario.farm()
  if change is :steered { farm.steer(turbine, 35.0) }
  if change is :limited { farm.limit_power(turbine, 200e3) }
  if change is :serviced { farm.stop_for_service(turbine) }
  farm
}

test "a change is felt only where the air has carried it" (seed: Int, change: Change) {
  scenario = Scenario(seed)
  count = scenario.sites.size
  changed = seed.floor_mod(count)
  var farm = scenario.farm(), trial = changed_farm(scenario, changed, change)
  var airs = [Air { scenario }, Air { scenario }]
  var was_reached = List.filled(count, false)
  var differed = List<List<Bool>>()  // By step and turbine, since a change is passed on.
  for step, input in scenario.inputs {
    apply(edit farm, input)
    apply(edit trial, input)
    (ours, theirs) = (farm.readings(), trial.readings())
    for target in 0..count {
      // A rotor of another size and height feels the same air differently.
      if target == changed and change is :other_model { continue }

      var is_reached = false
      for source in 0..count {
        if airs.any(air => air.departure(source, target) is some(at) and differed[at][source]) {
          is_reached = true
        }
      }

      if is_reached {
        was_reached[target] = true
        continue
      }

      expect theirs[target].wind_speed == ours[target].wind_speed
      expect theirs[target].turbulence == ours[target].turbulence
      if target != changed and not was_reached[target] {
        expect theirs[target] == ours[target] and trial.statement(target) == farm.statement(target)
      }
    }

    differed.push(List.filled_by(count, at => at == changed or theirs[at] != ours[at]))
    airs[0].blow(step, ours)
    airs[1].blow(step, theirs)
  }
}

test "in each step, a rotor is slowed by and blames only turbines whose air is at it" (seed: Int) {
  scenario = Scenario(seed)
  var farm = scenario.farm(), air = Air { scenario }
  for step, input in scenario.inputs {
    farm.reset_accounts()
    apply(edit farm, input)
    for target, reading in farm.readings() {
      is_here = List.filled_by(scenario.sites.size, at => air.departure(at, target) is not none)
      expect farm.statement(target).shares.all(share => is_here[share.source])
      expect is_here.has(true) or reading.wind_speed == input.wind.speed
    }

    air.blow(step, farm.readings())
  }
}

// Sites that are kilometers apart, and six ten-minute records with sharp turns, in steps of 10 s.
fn ten_minute_records(seed: Int) -> Scenario {
  var rng = random.new(seed), inputs = List<Input>()
  for _ in 0..6 {
    wind = Wind { ..westerly(4.0 + 2.0 * rng.float()), direction: F64(180 + rng.below(180)) }
    inputs.grow_by(60, Input { commands: [], wind })
  }

  sites = List.filled_by(8, at => site_at(600.0 * F64(at), 4000.0 * rng.float()))
  Scenario { models: [five_megawatts()], sites, settings: steps_of(10), inputs }
}

test "no farm misplaces a wake by more than a step's drift, or a minute's" (seed: Int) {
  fine = ten_minute_records(seed)
  step_seconds = each(20, 60, 120, 300, 600)
  var farm = Farm.new(fine.models, fine.sites, steps_of(step_seconds)) catch problem {
    expect step_seconds > 60 and problem == :bad_argument(:step_seconds)
    return
  }

  var air = Air { scenario: fine }, fastest = 0.0
  for step, input in fine.inputs {
    if (step * fine.settings.step_seconds) % step_seconds == 0 {
      slack = fastest * F64(min(step_seconds, 60))
      farm.reset_accounts()
      apply(edit farm, input)
      for target in 0..fine.sites.size {
        for share in farm.statement(target).shares {
          expect air.departure(share.source, target, slack) is not none
        }
      }
    }

    air.blow(step, farm.readings())
    fastest = max(fastest, input.wind.speed)
  }
}

// A site that's this many meters downwind and to the left of the origin, and faces the wind.
fn site_in(wind: Wind, downwind: F64, left: F64) -> Site {
  toward = (270.0 - wind.direction).to_radians()
  east = downwind * toward.cos() - left * toward.sin()
  north = downwind * toward.sin() + left * toward.cos()
  Site { ..site_at(east, north), heading: wind.direction }
}

test "a change reaches the turbine behind, and never one that's upwind or off to a side" {
  wind = Wind { ..westerly(9.0), direction: each(0.0, 90.0, 200.0, 270.0) }
  places = [(-800.0, 0.0), (800.0, 500.0), (0.0, 0.0), (-400.0, 0.0), (800.0, -500.0), (800.0, 0.0)]
  scenario = Scenario {
    models: [five_megawatts()],
    sites: places.map(((downwind, left)) => site_in(wind, downwind, left)),
    settings: steps_of(10),
    inputs: [],
  }

  var farm = scenario.farm(), trial = changed_farm(scenario, 2, each(Change.all))
  for _ in 0..200 {
    farm.step(wind)
    trial.step(wind)
    for other in [0, 1, 3, 4] {
      expect trial.readings()[other] == farm.readings()[other]
      expect trial.statement(other) == farm.statement(other)
      expect trial.statement(other).shares.all(share => share.source != 2)
    }
  }

  expect trial.statement(5) != farm.statement(5)
}

test "a wake that has the time arrives, neither early nor a step late" (seed: Int) {
  var rng = random.new(seed)
  step_seconds = 1 + rng.below(60)
  wake_seconds = max(step_seconds, 30) + rng.below(600)
  travel_seconds = F64(wake_seconds - rng.below(wake_seconds - 20)) - 0.5
  wind = Wind { ..westerly(9.0), direction: F64(rng.below(360)) }
  sites = [site_in(wind, 0.0, 0.0), site_in(wind, 9.0 * 0.8 * travel_seconds, 0.0)]
  settings = Settings { step_seconds, wake_seconds, drift_ratio: 0.8 }
  var farm = Farm.new([five_megawatts()], sites, settings)
  for start in 0..wake_seconds + 2 * step_seconds by step_seconds {
    farm.step(wind)
    expect (farm.readings()[1].wake_loss > 0) == (F64(start) > travel_seconds)
  }
}

test "of two turbines that stand abreast, neither slows the other" {
  wind = Wind { ..westerly(9.0), direction: each(0.0, 45.0, 90.0, 180.0, 270.0, 360.0) }
  beside = site_in(wind, 0.0, each(150.0, -150.0))
  sites = [
    site_in(wind, 0.0, 0.0),
    Site { ..beside, east: beside.east.round(), north: beside.north.round() },
  ]

  var farm = Farm.new([five_megawatts()], sites, steps_of(60))
  for _ in 0..60 { farm.step(wind) }
  expect (farm.statement(0).wake_loss, farm.statement(1).wake_loss) == (0, 0)
  expect farm.readings().all(reading => reading.wind_speed == 9.0)
}

test "two turbines abreast have no wake loss in a wind a hundredth of a degree off square" {
  wind = Wind { ..westerly(9.0), direction: each(269.99, 270.01) }
  var farm = Farm.new([five_megawatts()], [site_at(0.0, 0.0), site_at(0.0, 150.0)], steps_of(60))
  for _ in 0..60 { farm.step(wind) }
  expect (farm.statement(0).wake_loss, farm.statement(1).wake_loss) == (0, 0)
}

// The wind at a rotor that's `gap` meters from a steered one, and `angle` degrees left of downwind.
fn speed_at(wind: Wind, offset: F64, gap: F64, angle: F64) -> F64 {
  place = site_in(wind, gap * angle.to_radians().cos(), gap * angle.to_radians().sin())
  var farm = Farm.new([five_megawatts()], [site_in(wind, 0.0, 0.0), place], steps_of(60))
  farm.steer(0, offset)

  // The turn is over by the third step, and that step's marker has gone 1,080 m by the fifth.
  for _ in 0..5 { farm.step(wind) }
  farm.readings()[1].wind_speed
}

// It goes all the way around a turbine, and closes in on the steepest change in each sector. The
// only jump that's allowed is at a wake's edge, which has 0.03% of its depth.
test "a rotor that moves by a hair never has a jump in its wind" (seed: Int) {
  var rng = random.new(seed)
  wind = Wind { speed: 9.0, direction: F64(rng.below(360)), turbulence: rng.float().powi(2) }
  (offset, gap) = (F64(rng.below(181) - 90), 121.0 * rng.float().exp().powi(2))
  for sector in 0..24 {
    var from = 15.0 * F64(sector), to = from + 15.0
    var first = speed_at(wind, offset, gap, from), last = speed_at(wind, offset, gap, to)
    for _ in 0..18 {
      middle = (from + to) / 2.0
      speed = speed_at(wind, offset, gap, middle)
      if (speed - first).abs() > (last - speed).abs() {
        (to, last) = (middle, speed)
      } else {
        (from, first) = (middle, speed)
      }
    }

    expect first.is_near(last, 0.0003 * wind.speed)
  }
}
