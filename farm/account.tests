import ./statement { Share, Statement, Totals }

fn hit(source: Size, weight: inflow.Weight) -> Hit { Hit { source, weight, turbulence: 0.0 } }

fn Account.statement(self) -> Statement { Totals.of(self).statement() }

test "a loss is shared by the wakes' weights, among just the turbines that made them" {
  var account = Account.new(4)
  for _ in 0..60 {
    account.record(2000, 400, [hit(3, 1), hit(0, 3)], 60, NonWakeLosses {})
  }

  for _ in 0..30 { account.record(1000, 0, [], 60, NonWakeLosses {}) }
  expect account.statement() == Statement {
    produced: 2500,
    wake_loss: 400,
    shares: [Share { source: 0, watt_hours: 300 }, Share { source: 3, watt_hours: 100 }],
    possible: 2900,
  }
}

test "losses of far less than a watt-hour a step still add up" {
  var account = Account.new(2)
  for _ in 0..7200 {
    account.record(1, 3, [hit(0, 2), hit(1, 1)], 1, NonWakeLosses {})
  }

  expect account.statement() == Statement {
    produced: 2,
    wake_loss: 6,
    shares: [Share { source: 0, watt_hours: 4 }, Share { source: 1, watt_hours: 2 }],
    possible: 8,
  }
}

test "the largest loss and weights don't overflow" {
  var account = Account.new(2)
  loss = each(1_000_000_000, -1_000_000_000)
  for _ in 0..60 {
    account.record(0, loss, [hit(0, 1 << 30), hit(1, 1 << 30)], 60, NonWakeLosses {})
  }

  expect account.statement().shares.map(share => share.watt_hours) == [loss / 2, loss / 2]
}

test "a statement adds up to within a watt-hour of the possible, however its parts round" {
  (power, loss) = (each(1800, 3600, 5399), each(-1800, 0, 1799, 1800))
  losses = NonWakeLosses {
    service: each(0, 1800),
    storm: each(0, 1, 1800, 3599),
    limit: each(0, 1801),
    misalignment: each(0, 1799, 3600),
  }

  var account = Account.new(1)
  account.record(power, loss, [hit(0, 1)], 1, losses)

  statement = account.statement()
  var joules = power + loss, watt_hours = statement.produced + statement.wake_loss
  for (exact, rounded) in [
    (losses.service, statement.service_loss),
    (losses.storm, statement.storm_loss),
    (losses.limit, statement.limit_loss),
    (losses.misalignment, statement.misalignment_loss),
  ] {
    expect exact / 3600 <= rounded <= exact.ceil_div(3600)
    (joules, watt_hours) = (joules + exact, watt_hours + rounded)
  }

  expect statement.possible == watt_hours and (watt_hours * 3600 - joules).abs() <= 3600
}

test "the largest farm's accounts add up, even after a century at the highest power" {
  joules = max_watts * max_seconds
  watt_hours = max_watts * 36_525 * 24 * max_turbines
  nothing = Statement { produced: 0, wake_loss: 0, shares: [], possible: 0 }
  (full, expected) = each(
    (
      Account { wake_loss_to: [0], non_wake_losses: NonWakeLosses { storm: joules } },
      Statement { ..nothing, possible: watt_hours, storm_loss: watt_hours },
    ),
    (
      Account { produced: joules, wake_loss: -joules, wake_loss_to: [-joules] },
      Statement {
        produced: watt_hours,
        wake_loss: -watt_hours,
        shares: [Share { source: 0, watt_hours: -watt_hours }],
        possible: 0,
      },
    ),
  )

  var totals = Totals.new()
  for _ in 0..max_turbines { totals.add(full) }
  expect totals.statement() == expected
}
