import ./farm/samples { five_megawatts, site_at, steps_of, westerly }

fn farm_of(sites: [Site]) -> Farm { Farm.new([five_megawatts()], sites, steps_of(1)) }

fn Farm.run(edit self, wind: Wind, steps: Int) {
  for _ in 0..steps { @step(wind) }
}

// Whether two farms give the same readings, now and for some minutes to come.
fn behave_alike(take first: Farm, take second: Farm) -> Bool {
  for _ in 0..200 {
    if first.readings() != second.readings() { return false }
    first.step(westerly(9.0))
    second.step(westerly(9.0))
  }

  true
}

test "a lone turbine follows its power curve" {
  var farm = farm_of([site_at(0.0, 0.0)])
  expect farm.readings()[0].power == 0
  farm.step(westerly(9.0))
  expect farm.readings()[0].wind_speed == 9.0 and farm.readings()[0].power == 2_500_000
}

test "a farm may be empty" {
  var farm = farm_of([])
  farm.step(westerly(9.0))
  expect farm.readings().is_empty()
}

test "a bad wind is refused, and changes nothing" {
  var farm = farm_of([site_at(0.0, 0.0)])
  good = westerly(9.0)
  farm.step(good)
  before = copy farm
  bad = each(-999.0, 999.0, F64.nan())
  expect farm.step(Wind { ..good, speed: bad }) fails :bad_argument(:wind_speed)
  expect farm.step(Wind { ..good, direction: bad }) fails :bad_argument(:wind_direction)
  expect farm.step(Wind { ..good, turbulence: bad }) fails :bad_argument(:turbulence)
  expect behave_alike(farm, before)
}

test "a steered turbine turns at its yaw rate, stops at its offset, and makes less power" {
  var farm = Farm.new([five_megawatts()], [site_at(0.0, 0.0)], steps_of(4))
  farm.steer(0, -25.0)
  farm.run(westerly(9.0), 12)
  expect farm.readings()[0].heading == 246.0 and farm.readings()[0].misalignment == -24.0
  farm.run(westerly(9.0), each(1, 50))
  expect farm.readings()[0].heading == 245.0
  expect farm.readings()[0].power == 2_042_945  // 9 m/s times cos(25)^(2/3) is 8.4287 m/s.
}

test "a turbine keeps its offset as the wind veers past north" {
  var farm = farm_of([Site { ..site_at(0.0, 0.0), heading: 350.0 }])
  farm.steer(0, 10.0)
  farm.run(Wind { ..westerly(9.0), direction: 20.0 }, 30)
  expect farm.readings()[0].heading == 5.0 and farm.readings()[0].misalignment == -15.0
  farm.run(Wind { ..westerly(9.0), direction: 20.0 }, 60)
  expect farm.readings()[0].heading == 30.0
}

test "a turbine makes nothing while the wind is behind it" {
  var farm = farm_of([Site { ..site_at(0.0, 0.0), heading: 90.0 }])
  farm.run(westerly(9.0), 180)
  expect farm.readings()[0].power == 0
  farm.run(westerly(9.0), 180)
  expect farm.readings()[0].power == 2_500_000
}

test "a bad command is refused, and changes nothing" {
  var farm = farm_of([site_at(0.0, 0.0)])
  before = copy farm
  expect farm.steer(1, 0.0) fails :unknown_turbine(1)
  expect farm.steer(-1, 0.0) fails :unknown_turbine(-1)
  expect farm.steer(0, each(90.1, -90.1, F64.nan())) fails :bad_argument(:offset)
  expect behave_alike(farm, before)
}

test "bad settings are refused" {
  expect Farm.new([], [], steps_of(each(0, -1, 3601))) fails :bad_argument(:step_seconds)
}

test "a storm stops a turbine, which makes nothing until it has been calm for a minute" {
  var farm = farm_of([site_at(0.0, 0.0)])
  farm.step(westerly(26.0))
  expect farm.readings()[0].is_stopped and farm.readings()[0].power == 0
  farm.run(westerly(22.0), 100)
  farm.run(westerly(15.0), 60)
  expect farm.readings()[0].is_stopped and farm.readings()[0].power == 0
  farm.step(westerly(15.0))
  expect not farm.readings()[0].is_stopped and farm.readings()[0].power == 5_000_000
}
