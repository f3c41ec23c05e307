import ./statement { Share, Statement, Totals }

fn hit(source: Size, weight: inflow.Weight) -> Hit { Hit { source, weight, turbulence: 0.0 } }

fn Account.statement(self) -> Statement { Totals.of(self).statement() }

test "a loss is shared by the wakes' weights, among just the turbines that made them" {
  var account = Account.new(4)
  for _ in 0..60 {
    account.record(2000, 400, [hit(3, 1), hit(0, 3)], 60, NonWakeLosses {})
  }

  for _ in 0..30 { account.record(1000, 0, [], 60, NonWakeLosses {}) }
  expect account.statement() == Statement {
    produced: 2500,
    wake_loss: 400,
    shares: [Share { source: 0, watt_hours: 300 }, Share { source: 3, watt_hours: 100 }],
    possible: 2900,
  }
}

test "losses of far less than a watt-hour a step still add up" {
  var account = Account.new(2)
  for _ in 0..7200 {
    account.record(1, 3, [hit(0, 2), hit(1, 1)], 1, NonWakeLosses {})
  }

  expect account.statement() == Statement {
    produced: 2,
    wake_loss: 6,
    shares: [Share { source: 0, watt_hours: 4 }, Share { source: 1, watt_hours: 2 }],
    possible: 8,
  }
}

test "the largest loss and weights don't overflow" {
  var account = Account.new(2)
  loss = each(1_000_000_000, -1_000_000_000)
  for _ in 0..60 {
    account.record(0, loss, [hit(0, 1 << 30), hit(1, 1 << 30)], 60, NonWakeLosses {})
  }

  expect account.statement().shares.map(share => share.watt_hours) == [loss / 2, loss / 2]
}
