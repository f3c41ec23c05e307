import ./samples { westerly }

fn hit(deficit: F64, turbulence: F64) -> Hit {
  Hit.of(0, Effect { deficit, turbulence }) else panic("it's strong enough")
}

test "deficits add as squares, and only the roughest wake adds turbulence" {
  wind = waked(westerly(10.0), [hit(0.3, 0.08), hit(0.4, 0.05)])
  expect wind.speed.is_near(5.0, 1e-6) and wind.turbulence.is_near(0.1, 1e-12)
}

test "many deep wakes stop the air, and don't reverse it" {
  expect waked(westerly(10.0), List.filled(9, hit(0.6, 0.1))).speed == 0.0
}

expect waked(westerly(10.0), []) == westerly(10.0)
expect Hit.of(0, Effect { deficit: 0.00003, turbulence: 0.0 }) is none
