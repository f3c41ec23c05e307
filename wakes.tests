import ./farm/samples { five_megawatts, site_at, westerly }

fn farm_of(sites: [Site]) -> Farm { Farm.new([five_megawatts()], sites) }

test "a lone turbine follows its power curve" {
  var farm = farm_of([site_at(0.0, 0.0)])
  expect farm.readings()[0].power == 0
  farm.step(westerly(9.0))
  expect farm.readings()[0].wind_speed == 9.0 and farm.readings()[0].power == 2_500_000
}

test "a farm may be empty" {
  var farm = farm_of([])
  farm.step(westerly(9.0))
  expect farm.readings().is_empty()
}

test "a bad wind is refused, and changes nothing" {
  var farm = farm_of([site_at(0.0, 0.0)])
  good = westerly(9.0)
  farm.step(good)
  before = copy farm
  bad = each(-999.0, 999.0, F64.nan())
  expect farm.step(Wind { ..good, speed: bad }) fails :bad_argument(:wind_speed)
  expect farm.step(Wind { ..good, direction: bad }) fails :bad_argument(:wind_direction)
  expect farm.step(Wind { ..good, turbulence: bad }) fails :bad_argument(:turbulence)
  expect farm == before
}
