import ./inflow { Hit }
import ./losses { NonWakeLosses }
import ./model { Watts }
import ./problem { max_turbines }

// One second of a turbine that only `source` has cost anything.
fn second_of(
  power: Watts,
  loss: Int,
  source: Size,
  losses: NonWakeLosses = NonWakeLosses {},
) -> Account {
  var books = Account.new(3)
  books.record(power, loss, [Hit { source, weight: 1, turbulence: 0.0 }], 1, losses)
  books
}

fn statement_of(accounts: [Account]) -> Statement {
  var totals = Totals.new()
  for books in accounts { totals.add(books) }
  totals.statement()
}

test "amounts that each turbine's own statement rounds away still add up in a group" {
  small =
    second_of(180, 360, 1, NonWakeLosses { service: 9, storm: 18, limit: 27, misalignment: 36 })
  expect Totals.of(small).statement().possible == 0
  expect statement_of(List.filled(max_turbines, small)) == Statement {
    produced: 100,
    wake_loss: 200,
    shares: [Share { source: 1, watt_hours: 200 }],
    possible: 350,
    service_loss: 5,
    storm_loss: 10,
    limit_loss: 15,
    misalignment_loss: 20,
  }
}

test "a share is a turbine's cost less its gain, so it may be negative, or cancel and be left out" {
  total = statement_of([
    second_of(0, 7200, 0),
    second_of(7200, -7200, 0),
    second_of(0, 3600, 2),
    second_of(10_800, -10_800, 2),
  ])

  expect total.wake_loss == -2 and total.shares == [Share { source: 2, watt_hours: -2 }]
}
