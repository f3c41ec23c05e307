import ./samples { five_megawatts }

test "a curve is read at its points, and in a straight line between them" {
  model = five_megawatts()
  expect model.power(3.0) == 50_000 and model.power(8.0) == 1_700_000
  expect model.power(9.0) == 2_500_000
  expect model.thrust(11.0).is_near(0.65, 1e-12)
}

test "a turbine idles below its curve, and keeps the last point's values above it" {
  model = five_megawatts()
  expect model.power(2.999) == 0 and model.thrust(2.999) == 0.0
  expect model.power(40.0) == 3_000_000 and model.thrust(40.0) == 0.05
}

test "a curve needs two points, and speeds that rise" {
  var model = five_megawatts()
  expect model.validate(4) succeeds
  model.curve[1].speed = each(3.0, 2.0)
  expect model.validate(4) fails :bad_curve(4)
  model.curve.truncate(each(0, 1))
  expect model.validate(4) fails :bad_curve(4)
}

test "a number that's out of range is named" {
  bad = each(-1.0, 2e9, F64.nan(), F64.infinity())
  good = five_megawatts()
  expect Model { ..good, rotor_diameter: bad }.bad_field() == :rotor_diameter
  expect Model { ..good, hub_height: bad }.bad_field() == :hub_height
  expect Model { ..good, yaw_rate: bad }.bad_field() == :yaw_rate
  expect Model { ..good, yaw_exponent: bad }.bad_field() == :yaw_exponent

  point = good.curve[0]
  expect Model { ..good, curve: [CurvePoint { ..point, speed: bad }] }.bad_field() == :curve_speed
  expect Model { ..good, curve: [CurvePoint { ..point, power: bad }] }.bad_field() == :curve_power
  expect Model { ..good, curve: [CurvePoint { ..point, thrust: bad }] }.bad_field() == :curve_thrust
}

test "the power in the wind that a misaligned rotor can use falls as the cosine squared" {
  model = five_megawatts()
  expect model.usable_wind(0.0) == 1.0
  expect model.usable_wind(each(60.0, -60.0)).powi(3).is_near(0.25, 1e-12)
  expect model.usable_wind(each(90.0, -90.0, 180.0)) == 0.0
}

test "storm limits have to make sense" {
  good = five_megawatts()
  nan = F64.nan()
  expect Model { ..good, storm: StormLimits { ..good.storm, stop_speed: nan } }.bad_field()
    == :stop_speed
  expect Model { ..good, storm: StormLimits { ..good.storm, restart_speed: nan } }.bad_field()
    == :restart_speed
  expect Model { ..good, storm: StormLimits { ..good.storm, calm_seconds: -1 } }.bad_field()
    == :calm_seconds
  expect Model { ..good, storm: StormLimits { ..good.storm, restart_speed: 25.1 } }.validate(
    2
  ) fails :restart_above_stop(2)
}
