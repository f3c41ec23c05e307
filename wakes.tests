import ./farm/model { CurvePoint }
import ./farm/samples { empty_statement, five_megawatts, site_at, steps_of, westerly }
import ./farm/storm { StormLimits }

// Two turbines in line with a west wind, which takes 100.5 seconds between them at 8 m/s.
fn pair_of_sites() -> List<Site> { [site_at(0.0, 0.0), site_at(804.0, 0.0)] }

fn farm_of(sites: [Site]) -> Farm { Farm.new([five_megawatts()], sites, steps_of(1)) }

fn Farm.run(edit self, wind: Wind, steps: Int) {
  for _ in 0..steps { @step(wind) }
}

// Whether two farms give the same readings, now and for some minutes to come.
fn behave_alike(take first: Farm, take second: Farm) -> Bool {
  for _ in 0..200 {
    if first.readings() != second.readings() { return false }
    first.step(westerly(9.0))
    second.step(westerly(9.0))
  }

  true
}

// Returns how many steps pass before the second turbine's wind changes, or none if it never does.
fn Farm.steps_to_change(edit self, wind: Wind, from_speed: F64) -> Int? {
  for steps in 0..400 {
    @step(wind)
    if @readings()[1].wind_speed != from_speed { return steps }
  }

  none
}

// ---- Power and turning ----

test "a lone turbine follows its power curve" {
  var farm = farm_of([site_at(0.0, 0.0)])
  expect farm.readings()[0].power == 0
  farm.step(westerly(9.0))
  expect farm.readings()[0].wind_speed == 9.0 and farm.readings()[0].power == 2_500_000
}

test "a farm may be empty" {
  var farm = farm_of([])
  farm.step(westerly(9.0))
  expect farm.readings().is_empty()
}

test "a steered turbine turns at its yaw rate, stops at its offset, and makes less power" {
  var farm = Farm.new([five_megawatts()], [site_at(0.0, 0.0)], steps_of(4))
  farm.steer(0, -25.0)
  farm.run(westerly(9.0), 12)
  expect farm.readings()[0].heading == 246.0 and farm.readings()[0].misalignment == -24.0
  farm.run(westerly(9.0), each(1, 50))
  expect farm.readings()[0].heading == 245.0
  expect farm.readings()[0].power == 2_042_945  // 9 m/s times cos(25)^(2/3) is 8.4287 m/s.
}

test "a yaw rate that isn't whole thousandths is never exceeded, and one that is is met exactly" {
  (yaw_rate, heading) = each((0.0015, 270.1), (16.0 / 60.0, 296.6), (0.3, 300.0), (1.001, 10.1))
  var farm = Farm.new([Model { ..five_megawatts(), yaw_rate }], [site_at(0.0, 0.0)], steps_of(10))
  farm.run(Wind { ..westerly(9.0), direction: 60.0 }, 10)
  expect farm.readings()[0].heading == heading
}

test "a turbine keeps its offset as the wind veers past north" {
  var farm = farm_of([Site { ..site_at(0.0, 0.0), heading: 350.0 }])
  farm.steer(0, 10.0)
  farm.run(Wind { ..westerly(9.0), direction: 20.0 }, 30)
  expect farm.readings()[0].heading == 5.0 and farm.readings()[0].misalignment == -15.0
  farm.run(Wind { ..westerly(9.0), direction: 20.0 }, 60)
  expect farm.readings()[0].heading == 30.0
}

test "a turbine makes nothing while the wind is behind it" {
  var farm = farm_of([Site { ..site_at(0.0, 0.0), heading: 90.0 }])
  farm.run(westerly(9.0), 180)
  expect farm.readings()[0].power == 0
  farm.run(westerly(9.0), 180)
  expect farm.readings()[0].power == 2_500_000
}

test "where the power curve falls, turning aside doesn't raise a turbine's own power" {
  var farm = farm_of([site_at(0.0, 0.0)])
  farm.steer(0, each(0.0, 20.0, -40.0))
  farm.run(westerly(24.0), 100)
  expect farm.readings()[0].power == 3_400_000
}

test "a turbine that faces away makes nothing, even if its curve starts above zero in still air" {
  var model = five_megawatts()
  model.curve[0] = CurvePoint { speed: 0.0, power: 50e3, thrust: 0.8 }
  var farm = Farm.new([model], [Site { ..site_at(0.0, 0.0), heading: 90.0 }], steps_of(1))
  farm.step(westerly(9.0))
  expect farm.readings()[0].power == 0
}

test "what a heading costs is misalignment loss, whether it's steered or lags the wind" {
  (heading, offset, loss) =
    each((245.0, -25.0, 457_055), (244.5, 0.0, 457_055), (90.0, 0.0, 2_500_000), (270.0, 0.0, 0))
  var farm = farm_of([Site { ..site_at(0.0, 0.0), heading }])
  farm.steer(0, offset)
  farm.step(westerly(9.0))
  expect farm.readings()[0].possible == 2_500_000 and farm.readings()[0].misalignment_loss == loss
}

// ---- Storms ----

test "a storm stops a turbine, which makes nothing until it has been calm for a minute" {
  var farm = farm_of([site_at(0.0, 0.0)])
  farm.step(westerly(26.0))
  expect farm.readings()[0].is_stopped and farm.readings()[0].power == 0
  farm.run(westerly(22.0), 100)
  farm.run(westerly(15.0), 60)
  expect farm.readings()[0].is_stopped and farm.readings()[0].power == 0
  farm.step(westerly(15.0))
  expect not farm.readings()[0].is_stopped and farm.readings()[0].power == 5_000_000
}

test "all that's possible is storm loss until the restart, however the turbine is turned" {
  var farm = farm_of([site_at(0.0, 0.0)])
  farm.steer(0, 30.0)
  for (speed, possible) in [(26.0, 3_000_000), (9.0, 2_500_000)] {
    farm.run(westerly(speed), 60)
    reading = farm.readings()[0]
    expect reading.possible == possible and reading.storm_loss == possible
    expect reading.misalignment_loss == 0
  }
}

test "what a turbine loses by stopping isn't blamed on a wake" {
  var farm = farm_of(pair_of_sites())
  farm.run(westerly(8.0), 200)
  farm.reset_accounts()
  farm.run(westerly(40.0), 10)
  expect farm.readings()[1].wind_speed < 40.0
  expect farm.statement(1) == Statement { ..empty_statement, possible: 8333, storm_loss: 8333 }
  farm.reset_accounts()
  expect farm.statement(1) == empty_statement
}

// ---- Steady wakes ----

test "a steady wake is the same whatever the step, and only slows the turbine behind" {
  var farm = Farm.new([five_megawatts()], pair_of_sites(), steps_of(each(1, 7, 60)))
  farm.run(westerly(8.0), 120)
  [front, back] = farm.readings() else panic("there are two")
  expect front.power == 1_700_000 and front.wake_loss == 0
  expect back.wind_speed.is_near(6.1474, 0.0001) and back.turbulence.is_near(0.115, 0.001)
  expect back.power + back.wake_loss == 1_700_000
}

test "a turbine 3 diameters behind loses at least as much as one 5 behind" {
  wind = each(Wind { ..westerly(8.0), turbulence: 0.04 }, westerly(12.0))
  var near = farm_of([site_at(0.0, 0.0), site_at(360.0, 0.0)])
  var far = farm_of([site_at(0.0, 0.0), site_at(600.0, 0.0)])
  near.run(wind, 100)
  far.run(wind, 100)
  expect near.readings()[1].wake_loss >= far.readings()[1].wake_loss
}

test "steering a wake toward a neighbor that's off to one side hurts it" {
  var toward = farm_of([site_at(0.0, 0.0), site_at(804.0, 60.0)]), away = copy toward
  toward.steer(0, 20.0)
  away.steer(0, -20.0)
  toward.run(westerly(8.0), 150)
  away.run(westerly(8.0), 150)
  expect toward.readings()[1].wake_loss > 2 * away.readings()[1].wake_loss
}

// ---- Delays ----

test "a wake arrives in the first step that starts after it has drifted there" {
  (step_seconds, drift_ratio, expected) = each((1, 1.0, 101), (10, 1.0, 11), (1, 0.5, 201))
  settings = Settings { ..steps_of(step_seconds), drift_ratio }
  var farm = Farm.new([five_megawatts()], pair_of_sites(), settings)
  expect farm.steps_to_change(westerly(8.0), 8.0) == expected
}

test "a wake that needs less than wake_seconds arrives, even if that isn't whole steps" {
  settings = Settings { ..steps_of(60), wake_seconds: each(101, 119, 120) }
  var farm = Farm.new([five_megawatts()], pair_of_sites(), settings)
  expect farm.steps_to_change(westerly(8.0), 8.0) == 2
}

test "steering is felt behind only once its wake arrives, and then it helps" {
  var farm = farm_of(pair_of_sites())
  farm.run(westerly(8.0), 120)
  before = farm.readings()
  farm.steer(0, 20.0)
  expect farm.steps_to_change(westerly(8.0), before[1].wind_speed) == 101
  farm.run(westerly(8.0), 40)
  expect farm.readings().sum(reading => reading.power) > before.sum(reading => reading.power)
}

test "a wake that's on its way waits out a dead calm, unless it gets too old" {
  (calm_steps, expected) = each((1000, 51), (1800, 101))
  var farm = farm_of(pair_of_sites())
  farm.run(westerly(8.0), 50)
  farm.run(westerly(0.0), calm_steps)
  expect farm.steps_to_change(westerly(8.0), 8.0) == expected
}

test "after the wind turns, old wakes drift off sideways and new ones reach other turbines" {
  var farm = farm_of(pair_of_sites() + [site_at(0.0, -804.0)])
  farm.run(westerly(8.0), 200)
  northerly = Wind { ..westerly(8.0), direction: 0.0 }
  farm.run(northerly, 5)
  expect farm.readings()[1].wind_speed < 7.0
  farm.run(northerly, 55)  // The old wake now lies between the two, and the new one is on its way.
  expect farm.readings().all(reading => reading.wind_speed == 8.0)
  farm.run(northerly, 200)
  expect farm.readings()[1].wind_speed == 8.0 and farm.readings()[2].wind_speed < 7.0
}

test "a stopped turbine leaves no new wake, but its old one still arrives" {
  timid = Model {
    ..five_megawatts(),
    storm: StormLimits { stop_speed: 9.0, restart_speed: 7.0, calm_seconds: 60 },
  }

  sites = [Site { ..site_at(0.0, 0.0), model: 1 }, site_at(804.0, 0.0)]
  var farm = Farm.new([five_megawatts(), timid], sites, steps_of(1))
  farm.run(westerly(8.0), 200)
  farm.run(westerly(10.0), 81)
  expect farm.readings()[0].is_stopped and farm.readings()[1].wake_loss > 0
  farm.step(westerly(10.0))
  expect farm.readings()[1].wind_speed == 10.0
}

// ---- Statements ----

test "in a row, the last turbine blames both of those ahead, and the nearer one more" {
  var farm = farm_of(pair_of_sites() + [site_at(1608.0, 0.0), site_at(0.0, 2000.0)])
  farm.run(westerly(8.0), 400)
  farm.reset_accounts()
  farm.run(westerly(8.0), 3600)
  expect farm.statement(0)
    == Statement { produced: 1_700_000, wake_loss: 0, shares: [], possible: 1_700_000 }

  last = farm.statement(2)
  expect last.produced == farm.readings()[2].power
  expect last.produced + last.wake_loss == 1_700_000
  [far, near] = last.shares else panic("two turbines are ahead")
  expect far.source == 0 and near.source == 1 and near.watt_hours > far.watt_hours
  expect far.watt_hours + near.watt_hours == last.wake_loss
  expect farm.statement(4) fails :unknown_turbine(4)
}

test "where the power curve falls, a wake is a gain, and it's credited" {
  var farm = farm_of(pair_of_sites())
  farm.run(westerly(23.0), 100)
  statement = farm.statement(1)
  expect statement.wake_loss < 0
  expect statement.shares.map(share => (share.source, share.watt_hours))
    == [(0, statement.wake_loss)]
}

// ---- Groups ----

test "a group's shares name turbines inside it and outside it, but none that cost it nothing" {
  var farm = farm_of([site_at(0.0, 2000.0)] + pair_of_sites() + [site_at(1608.0, 0.0)])
  farm.run(westerly(8.0), 400)
  farm.reset_accounts()
  farm.run(westerly(8.0), 3600)
  (middle, last) = (farm.statement(2), farm.statement(3))
  group = farm.group_statement([3, 0, 2])
  expect group.produced == 1_700_000 + middle.produced + last.produced
  expect group.shares.map(share => (share.source, share.watt_hours))
    == [(1, middle.wake_loss + last.shares[0].watt_hours), (2, last.shares[1].watt_hours)]
}

test "an empty group has all zeros, even in an empty farm" {
  var farm = farm_of(each(pair_of_sites(), []))
  farm.run(westerly(8.0), 200)
  expect farm.group_statement([]) == empty_statement
}

// ---- Limits and service stops ----

test "a limit that takes no power away, or has been lifted, leaves the wake as it is" {
  var farm = farm_of(pair_of_sites()), limited = copy farm, lifted = copy farm
  limited.limit_power(0, each(2.5e6, 1e9))
  lifted.limit_power(0, 0.0)
  for turbine in [0, 0, 1] { lifted.lift_limit(turbine) }
  expect behave_alike(limited, farm) and behave_alike(lifted, farm)
}

test "a rotor that makes no power keeps its wake under any limit but 0" {
  (limit, has_wake) = each((0.0, false), (0.9, false), (1.0, true))
  var model = five_megawatts()
  for edit point in model.curve { point.power = 0.0 }
  var farm = Farm.new([model], pair_of_sites(), steps_of(10))
  farm.limit_power(0, limit)
  farm.run(westerly(8.0), 20)
  expect (farm.readings()[1].wind_speed < 8.0) == has_wake
}

test "a limit scales the thrust after it's capped" {
  var halved = five_megawatts()
  halved.curve[0].thrust = 0.45  // It was 1.1, which is capped at 0.9.
  var limited = farm_of(pair_of_sites()), twin = Farm.new([halved], pair_of_sites(), steps_of(1))
  limited.limit_power(0, 25e3)
  limited.run(westerly(3.0), 300)
  twin.run(westerly(3.0), 300)
  speed = limited.readings()[1].wind_speed
  expect speed < 3.0 and speed == twin.readings()[1].wind_speed
}

test "near the thrust cap, a slight limit can cost the turbine behind" {
  (thrust, is_worse) = each((0.9, true), (0.8, false))
  var model = five_megawatts()
  model.curve[3].thrust = thrust  // This is at 8 m/s.
  var free = Farm.new([model], [site_at(0.0, 0.0), site_at(420.0, 0.0)], steps_of(10))
  var limited = copy free
  limited.limit_power(0, 0.92 * 1700e3)
  free.run(westerly(8.0), 10)
  limited.run(westerly(8.0), 10)
  expect (limited.readings()[1].power < free.readings()[1].power) == is_worse
}

test "a limit hides what a wake would gain above it, and that isn't limit loss" {
  var farm = farm_of(pair_of_sites())
  farm.limit_power(1, 3_800_100.0)
  farm.run(westerly(23.0), 100)
  behind = farm.readings()[1]
  expect (behind.possible, behind.power) == (3_800_000, 3_800_100)
  expect (behind.wake_loss, behind.limit_loss) == (-100, 0)
}

test "one release ends any number of service stops, and a needless one changes nothing" {
  var farm = farm_of(pair_of_sites()), released = copy farm
  for _ in 0..2 { released.stop_for_service(0) }
  for turbine in [0, 1] { released.release_from_service(turbine) }
  expect behave_alike(released, farm)
}

test "a turbine that's stopped for service is still sheltered from a storm, and blames nobody" {
  var farm = farm_of(pair_of_sites())
  farm.stop_for_service(1)
  farm.run(westerly(8.0), 200)
  farm.step(westerly(26.0))
  expect farm.readings()[0].is_stopped and not farm.readings()[1].is_stopped
  farm.run(westerly(26.0), 40)
  expect farm.readings()[1].is_stopped and farm.readings()[1].is_stopped_for_service

  statement = farm.statement(1)
  expect statement.service_loss == statement.possible and statement.shares.is_empty()
}

// ---- Forks ----

test "a fork carries on as its original would, and a trial on it leaves the original alone" {
  var farm = farm_of(pair_of_sites()), twin = farm_of(pair_of_sites())
  farm.run(westerly(8.0), 50)
  twin.run(westerly(8.0), 50)
  expect behave_alike(farm.fork(), twin)

  var trial = farm.fork()
  trial.steer(0, 25.0)
  trial.run(westerly(30.0), 50)
  trial.reset_accounts()
  expect farm.statement(0) == twin.statement(0) and behave_alike(farm, twin)
}

test "a fork and a reset keep limits and service stops" {
  var farm = farm_of(pair_of_sites())
  farm.stop_for_service(0)
  farm.limit_power(1, 1e6)
  farm.run(westerly(8.0), 10)

  var fork = farm.fork()
  fork.reset_accounts()
  for turbine in 0..2 { expect fork.statement(turbine) == empty_statement }

  fork.step(westerly(8.0))
  expect fork.readings().map(reading => reading.power) == [0, 1_000_000]
}

// ---- Refusals ----

test "bad settings are refused" {
  expect Farm.new([], [], steps_of(each(0, -1, 61, 3601))) fails :bad_argument(:step_seconds)
  good = steps_of(10)
  expect Farm.new([], [], Settings { ..good, wake_seconds: 0 }) fails :bad_argument(:wake_seconds)
  expect Farm.new([], [], Settings { ..good, drift_ratio: 0.0 }) fails :bad_argument(:drift_ratio)
  expect Farm.new([], [], Settings { ..good, wake_seconds: 9 }) fails :step_outlasts_wakes
}

test "a bad model is refused, with a message that says where and why" {
  models = [five_megawatts(), Model { ..five_megawatts(), yaw_rate: 0.0 }]
  _ = Farm.new(models, [], steps_of(1)) catch problem {
    expect problem.message() == "model 1: yaw_rate must be from 0.001 to 180"
    return
  }

  panic("it was accepted")
}

test "a bad wind is refused, and changes nothing" {
  var farm = farm_of([site_at(0.0, 0.0)])
  good = westerly(9.0)
  farm.step(good)
  before = copy farm
  bad = each(-999.0, 999.0, F64.nan())
  expect farm.step(Wind { ..good, speed: bad }) fails :bad_argument(:wind_speed)
  expect farm.step(Wind { ..good, direction: bad }) fails :bad_argument(:wind_direction)
  expect farm.step(Wind { ..good, turbulence: bad }) fails :bad_argument(:turbulence)
  expect behave_alike(farm, before)
}

test "a bad command is refused, and changes nothing" {
  var farm = farm_of([site_at(0.0, 0.0)])
  before = copy farm
  expect farm.steer(1, 0.0) fails :unknown_turbine(1)
  expect farm.steer(-1, 0.0) fails :unknown_turbine(-1)
  expect farm.steer(0, each(90.1, -90.1, F64.nan())) fails :bad_argument(:offset)
  for turbine in [-1, 1] {
    expect farm.limit_power(turbine, 0.0) fails :unknown_turbine(_)
    expect farm.lift_limit(turbine) fails :unknown_turbine(_)
    expect farm.stop_for_service(turbine) fails :unknown_turbine(_)
    expect farm.release_from_service(turbine) fails :unknown_turbine(_)
  }

  for limit in [-0.5, 1e9 + 0.5, F64.nan(), F64.infinity()] {
    expect farm.limit_power(0, limit) fails :bad_argument(:power_limit)
  }

  expect behave_alike(farm, before)
}

test "a group is refused for the first unknown turbine in its list" {
  farm = farm_of(pair_of_sites())
  expect farm.group_statement([0, 2, -1]) fails :unknown_turbine(2)
  expect farm.group_statement([1, 1, -1, 2]) fails :unknown_turbine(-1)
  expect farm_of([]).group_statement([0]) fails :unknown_turbine(0)
}

test "full accounts refuse a step until they're reset" {
  var farm = farm_of(pair_of_sites())
  farm.accounted_seconds = account.max_seconds - 1
  farm.step(westerly(8.0))
  expect farm.step(westerly(8.0)) fails :accounts_full
  farm.reset_accounts()
  expect farm.step(westerly(8.0)) succeeds
}
