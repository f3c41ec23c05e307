// Returns a letter for each step of 10 seconds: r if the turbine ran, and s if it was stopped.
fn states(calm_seconds: Int, winds: [F64]) -> Text {
  limits = StormLimits { stop_speed: 25.0, restart_speed: 20.0, calm_seconds }
  var watch = StormWatch.new(limits, 10), letters = ""
  for wind in winds {
    watch.observe(wind)
    letters.add(if watch.is_stopped { "s" } else { "r" })
  }

  letters
}

test "a turbine stops only above its limit" { expect states(30, [24.0, 25.0, 25.01]) == "rrs" }

test "it restarts as soon as a full calm period has passed" {
  expect states(30, [26.0, 20.0, 20.0, 20.0, 20.0, 24.0]) == "ssssrr"
  expect states(0, [26.0, 21.0, 20.0]) == "ssr"
}

test "a period that isn't a whole number of steps is rounded up" {
  expect states(21, [26.0, 9.0, 9.0, 9.0, 9.0]) == "ssssr"
}

test "a gust starts the period again, even at its last moment" {
  gust = each(20.01, 26.0)
  expect states(20, [26.0, 9.0, gust, 9.0, 9.0, 9.0]) == "sssssr"
  expect states(20, [26.0, 9.0, 9.0, gust, 9.0, 9.0, 9.0]) == "ssssssr"
}

test "a calm before the storm doesn't count" {
  expect states(20, [9.0, 9.0, 26.0, 9.0, 9.0, 9.0, 26.0, 9.0, 9.0, 9.0]) == "rrsssrsssr"
}
