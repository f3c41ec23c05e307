import ./inflow { Hit }
import ./losses { NonWakeLosses }
import ./model { Watts }
import ./problem { max_turbines }
import ./samples { empty_statement }

// One second of a turbine that only `source` has cost anything.
fn second_of(
  power: Watts,
  loss: Int,
  source: Size,
  losses: NonWakeLosses = NonWakeLosses {},
) -> Account {
  var books = Account.new(3)
  books.record(power, loss, [Hit { source, weight: 1, turbulence: 0.0 }], 1, losses)
  books
}

fn statement_of(accounts: [Account]) -> Statement {
  var totals = Totals.new()
  for books in accounts { totals.add(books) }
  totals.statement()
}

test "amounts that each turbine's own statement rounds away still add up in a group" {
  small =
    second_of(180, 360, 1, NonWakeLosses { service: 9, storm: 18, limit: 27, misalignment: 36 })
  expect Totals.of(small).statement().possible == 0
  expect statement_of(List.filled(max_turbines, small)) == Statement {
    produced: 100,
    wake_loss: 200,
    shares: [Share { source: 1, watt_hours: 200 }],
    possible: 350,
    service_loss: 5,
    storm_loss: 10,
    limit_loss: 15,
    misalignment_loss: 20,
  }
}

test "a share is a turbine's cost less its gain, so it may be negative, or cancel and be left out" {
  total = statement_of([
    second_of(0, 7200, 0),
    second_of(7200, -7200, 0),
    second_of(0, 3600, 2),
    second_of(10_800, -10_800, 2),
  ])

  expect total.wake_loss == -2 and total.shares == [Share { source: 2, watt_hours: -2 }]
}

test "a statement adds up to within a watt-hour of the possible, however its parts round" {
  (power, loss) = (each(1800, 3600, 5399), each(-1800, 0, 1799, 1800))
  losses = NonWakeLosses {
    service: each(0, 1800),
    storm: each(0, 1, 1800, 3599),
    limit: each(0, 1801),
    misalignment: each(0, 1799, 3600),
  }

  statement = Totals.of(second_of(power, loss, 0, losses)).statement()
  var joules = power + loss, watt_hours = statement.produced + statement.wake_loss
  for (exact, rounded) in [
    (losses.service, statement.service_loss),
    (losses.storm, statement.storm_loss),
    (losses.limit, statement.limit_loss),
    (losses.misalignment, statement.misalignment_loss),
  ] {
    expect exact / 3600 <= rounded <= exact.ceil_div(3600)
    (joules, watt_hours) = (joules + exact, watt_hours + rounded)
  }

  expect statement.possible == watt_hours and (watt_hours * 3600 - joules).abs() <= 3600
}

test "the largest farm's accounts add up, even after a century at the highest power" {
  watt_hours = max_watts * 36_525 * 24 * max_turbines
  (full, expected) = each(
    (
      account.century_of_storms(),
      Statement { ..empty_statement, possible: watt_hours, storm_loss: watt_hours },
    ),
    (
      account.century_of_wake_gain(),
      Statement {
        produced: watt_hours,
        wake_loss: -watt_hours,
        shares: [Share { source: 0, watt_hours: -watt_hours }],
        possible: 0,
      },
    ),
  )

  expect statement_of(List.filled(max_turbines, full)) == expected
}
