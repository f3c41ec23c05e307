// Rounds exact totals in joules to a statement in watt-hours.

import ./account { Account, max_seconds }
import ./losses { NonWakeLosses }
import ./model { max_watts }
import ./problem { max_turbines }
import ./shares

const joules_per_watt_hour = 3600
const max_joules = i128(max_watts) * max_seconds * max_turbines

// The part of a wake loss that one turbine caused.
pub data Share { source: Int, watt_hours: Int }

// A turbine's or a group's energy since the farm was made, or since its accounts were last reset.
pub data Statement {
  produced: Int,        // In watt-hours.
  wake_loss: Int,       // In watt-hours.
  shares: List<Share>,  // In the order of the sites, without zeros. They add up to wake_loss.
  // The readings' figures of the same names, in watt-hours. Each loss is rounded up or down, and
  // possible is within 1 Wh, so that produced, wake_loss and these losses add up to it exactly.
  possible: Int,
  service_loss: Int = 0,
  storm_loss: Int = 0,
  limit_loss: Int = 0,
  misalignment_loss: Int = 0,
}

// Whether every possible watt-hour is accounted for, and only a wake is ever a gain.
pub spec fn Statement.adds_up(self) -> Bool {
  @produced + @wake_loss + @service_loss + @storm_loss + @limit_loss + @misalignment_loss
      == @possible
    and @possible >= 0
    and @service_loss >= 0
    and @storm_loss >= 0
    and @limit_loss >= 0
    and @misalignment_loss >= 0
}

// Whether it gives these accounts' exact totals, rounded once. The energy produced and the wake
// loss are to the nearest watt-hour, each other loss is rounded up or down, and the possible is
// within one.
pub spec fn Statement.is_rounded_from(self, accounts: [Account]) -> Bool {
  (@produced * 3600 - accounts.sum(each => each.produced)).abs() <= 1800
    and (@wake_loss * 3600 - accounts.sum(each => each.wake_loss)).abs() <= 1800
    and (@possible * 3600 - accounts.sum(each => each.possible())).abs() <= 3600
    and (@service_loss * 3600 - accounts.sum(each => each.non_wake_losses.service)).abs() < 3600
    and (@storm_loss * 3600 - accounts.sum(each => each.non_wake_losses.storm)).abs() < 3600
    and (@limit_loss * 3600 - accounts.sum(each => each.non_wake_losses.limit)).abs() < 3600
    and (@misalignment_loss * 3600 - accounts.sum(each => each.non_wake_losses.misalignment)).abs()
      < 3600
}

// Whether its shares have each turbine that these accounts charged a watt-hour or more in all, once
// and to within one, and none that they didn't charge.
pub spec fn Statement.lists_the_charges_of(self, accounts: [Account], turbines: Int) -> Bool {
  every share in @shares {
    0 <= share.source < turbines
      and share.watt_hours != 0
      and charged(accounts, share.source) != 0
      and (share.watt_hours * 3600 - charged(accounts, share.source)).abs() < 3600
  }
    and every at in 1..@shares.size { @shares[at - 1].source < @shares[at].source }
    and every source in 0..turbines {
      charged(accounts, source).abs() < 3600 or @shares.any(share => share.source == source)
    }
}

spec fn charged(accounts: [Account], source: Int) -> Int {
  accounts.sum(each => each.wake_loss_to.get(source) else 0)
}

// The joules in some accounts together. An Int holds a century of them for one turbine, but not for
// three.
pub type Totals {
  produced: i128 = 0,
  wake_loss: i128 = 0,
  wake_loss_to: List<i128> = [],  // By the turbine that caused it, once there's an account.
  non_wake_losses: NonWakeLosses<i128> = NonWakeLosses {},
  pub readonly accounts: ProofOnly<List<Account>>,
}
  claim @produced == @accounts.sum(each => each.produced)
    and @wake_loss == @accounts.sum(each => each.wake_loss)
    and are_summed_from(@non_wake_losses, @accounts)
    and @produced + @wake_loss + @non_wake_losses.amounts().sum()
      == @accounts.sum(each => each.possible())
  claim every source, joules in @wake_loss_to { joules == charged(@accounts, source) }
  claim @wake_loss_to.sum() == @wake_loss and @produced + @wake_loss >= 0
  claim @accounts.size <= max_turbines and @are_within(max_watts * max_seconds * @accounts.size)

spec fn are_summed_from(joules: NonWakeLosses<i128>, accounts: [Account]) -> Bool {
  joules.service == accounts.sum(each => each.non_wake_losses.service)
    and joules.storm == accounts.sum(each => each.non_wake_losses.storm)
    and joules.limit == accounts.sum(each => each.non_wake_losses.limit)
    and joules.misalignment == accounts.sum(each => each.non_wake_losses.misalignment)
}

spec fn Totals.are_within(self, most: Int) -> Bool {
  0 <= @produced <= most
    and -most <= @wake_loss <= most
    and losses.are_within(@non_wake_losses.amounts(), most)
    and @produced + @wake_loss + @non_wake_losses.amounts().sum() <= most
    and every joules in @wake_loss_to { -most <= joules <= most }
}

pub spec fn Totals.are_of(self, accounts: [Account], turbines: Int) -> Bool {
  identical(@accounts, accounts)
    and @wake_loss_to.size == if accounts.size == 0 { 0 } else { turbines }
}

pub proof fn depend_only_on_their_accounts(a: Totals, b: Totals, turbines: Int) {
  require a.are_of(b.accounts, turbines), b.are_of(a.accounts, turbines)

  claim identical(a, b)
}

pub fn Totals.new() -> Totals {
  claim every turbines: Size { result.are_of([], turbines) }

  Totals { accounts: proof_only([]) }
}

pub fn Totals.of(account: Account) -> Totals {
  proved require account.spans_at_most(max_seconds)

  claim result.are_of([account], account.wake_loss_to.size)

  var totals = Totals.new()
  totals.add(account)
  totals
}

pub fn Totals.add(edit self, account: Account) {
  proved require account.spans_at_most(max_seconds), @are_of(@accounts, account.wake_loss_to.size)
  proved require @accounts.size < max_turbines

  claim @are_of(old @accounts + [account], account.wake_loss_to.size)

  @produced += account.produced
  @wake_loss += account.wake_loss
  @non_wake_losses.add(account.non_wake_losses.map(joules => i128(joules)))

  // Copying the first account's charges is faster than adding them to zeros.
  charges = account.wake_loss_to
  if @wake_loss_to.is_empty() {
    @wake_loss_to = charges.map(joules => i128(joules))
  } else {
    for source, edit total in @wake_loss_to {
      invariant @wake_loss_to.sum() == old @wake_loss + charges[..source].sum()
      invariant every other, joules in @wake_loss_to {
        joules == (old @wake_loss_to)[other] + if other < source { charges[other] } else { 0 }
      }

      total += charges[source]
    }
  }

  @accounts = proof_only(@accounts + [account])
}

pub fn Totals.statement(self) -> Statement {
  claim result.shares.sum(share => share.watt_hours) == result.wake_loss and result.adds_up()
  claim result.is_rounded_from(@accounts)
  claim result.lists_the_charges_of(@accounts, @wake_loss_to.size)

  (produced, wake_loss) = (nearest_watt_hours(@produced), nearest_watt_hours(@wake_loss))
  NonWakeLosses { service, storm, limit, misalignment } = @balanced_non_wake_losses()
  Statement {
    produced,
    wake_loss,
    shares: listed_shares(shares.rounded(@wake_loss_to, joules_per_watt_hour)),
    possible: produced + wake_loss + service + storm + limit + misalignment,
    service_loss: service,
    storm_loss: storm,
    limit_loss: limit,
    misalignment_loss: misalignment,
  }
}

// Returns them in watt-hours. The energy produced and the wake loss may be a whole watt-hour off
// between them, so these are rounded the other way.
fn Totals.balanced_non_wake_losses(self) -> NonWakeLosses {
  stated = i128(nearest_watt_hours(@produced) + nearest_watt_hours(@wake_loss))
  left_over = Int(@produced + @wake_loss - stated * joules_per_watt_hour)
  rounded = shares.rounded(@non_wake_losses.list(), joules_per_watt_hour, left_over)
  prove every watt_hours in rounded { 0 <= watt_hours < 1 << 61 }
  losses.from_list(rounded)
}

// Returns a share for each turbine that's charged anything. The charges are in watt-hours.
fn listed_shares(charges: [Int]) -> List<Share> {
  var listed = List<Share>()
  listed.reserve(charges.count(watt_hours => watt_hours != 0))
  for source, watt_hours in charges {
    if watt_hours != 0 { listed.push(Share { source, watt_hours }) }
  }

  listed
}

fn nearest_watt_hours(joules: i128) -> Int {
  proved require -max_joules <= joules <= max_joules

  Int((joules + joules_per_watt_hour / 2).floor_div(joules_per_watt_hour))
}
