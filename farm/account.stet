// Adds up one turbine's energy, and attributes its wake loss to the turbines that caused it.
//
// A watt for a second is a joule, so the sums are exact in joules. They're only rounded to
// watt-hours in a statement, and so rounding never builds up, however long the farm runs.

import ./inflow { Hit }
import ./losses { NonWakeLosses }
import ./model { Watts, max_watts }
import ./problem { max_turbines }
import ./settings { StepSeconds }
import ./shares

// A century. At the highest power that a curve may have, an Int holds 292 years of joules.
pub const max_seconds = 36_525 * 24 * 3600

// All of these are in joules.
pub type Account {
  pub readonly produced: Int = 0,
  pub readonly wake_loss: Int = 0,
  pub readonly wake_loss_to: List<Int>,  // By the turbine that caused it.
  pub readonly non_wake_losses: NonWakeLosses = NonWakeLosses {},
}
  claim @wake_loss_to.sum() == @wake_loss
  claim @produced + @wake_loss >= 0

pub fn Account.new(turbines: Size) -> Account { Account { wake_loss_to: List.filled(turbines, 0) } }

pub spec fn Account.possible(self) -> Int {
  @produced + @wake_loss + @non_wake_losses.amounts().sum()
}

pub spec fn Account.is_empty(self) -> Bool {
  @produced == 0
    and @wake_loss == 0
    and losses.are_within(@non_wake_losses.amounts(), 0)
    and every joules in @wake_loss_to { joules == 0 }
}

// Whether it holds no more than the highest power could add up to in this time.
pub spec fn Account.spans_at_most(self, seconds: Int) -> Bool {
  most = max_watts * seconds
  0 <= @produced <= most
    and @wake_loss.abs() <= most
    and losses.are_within(@non_wake_losses.amounts(), most)
    and @possible() <= most
    and every joules in @wake_loss_to { joules.abs() <= most }
}

pub spec fn Account.grew_by_at_most(self, before: Account, seconds: Int) -> Bool {
  every so_far: Size {
    if before.spans_at_most(so_far) { @spans_at_most(so_far + seconds) }
  }
}

// Whether each of its non-wake losses is that of before, and these watts for this long.
pub spec fn Account.booked_by_cause(
  self,
  before: Account,
  watts: NonWakeLosses,
  seconds: Int,
) -> Bool {
  (now, earlier) = (@non_wake_losses, before.non_wake_losses)
  now.service == earlier.service + watts.service * seconds
    and now.storm == earlier.storm + watts.storm * seconds
    and now.limit == earlier.limit + watts.limit * seconds
    and now.misalignment == earlier.misalignment + watts.misalignment * seconds
}

// Booking each loss by its cause books their total.
pub proof fn books_the_total(now: Account, before: Account, watts: NonWakeLosses, seconds: Int) {
  require now.booked_by_cause(before, watts, seconds)

  claim now.non_wake_losses.amounts().sum()
    == before.non_wake_losses.amounts().sum() + watts.amounts().sum() * seconds
}

// Whether each wake's turbine was charged its part of the loss, by weight and to within a watt, and
// no other turbine was charged anything.
pub spec fn Account.split_fairly(
  self,
  before: Account,
  loss: Int,
  hits: [Hit],
  seconds: Int,
) -> Bool {
  weights = hits.sum(hit => hit.weight)
  @wake_loss_to.size == before.wake_loss_to.size
    and every hit in hits {
      hit.source < @wake_loss_to.size
        and is_part(
          @wake_loss_to[hit.source] - before.wake_loss_to[hit.source],
          loss,
          hit.weight,
          weights,
          seconds,
        )
    }
    and every source, joules in @wake_loss_to {
      joules == before.wake_loss_to[source] or hits.any(hit => hit.source == source)
    }
}

// Whether `joules` is `weight / weights` of the loss for this long, to within a watt.
spec fn is_part(joules: Int, loss: Int, weight: Int, weights: Int, seconds: Int) -> Bool {
  (joules * weights - loss * weight * seconds).abs() < weights * seconds
}

proof fn stays_a_part(watts: Int, loss: Int, weight: Int, weights: Int, seconds: Int) {
  require seconds >= 1, (watts * weights - loss * weight).abs() < weights

  claim is_part(watts * seconds, loss, weight, weights, seconds)
}

// Records one step's power, wake loss and other losses, in watts. The wake loss is split as the
// wakes were combined, by the squares of their deficits.
pub fn Account.record(
  edit self,
  power: Watts,
  wake_loss: Int,
  hits: [Hit],
  seconds: StepSeconds,
  non_wake_losses: NonWakeLosses,
) {
  proved require wake_loss == 0 or not hits.is_empty(), power + wake_loss >= 0
  proved require inflow.are_separate(hits, @wake_loss_to.size), hits.size <= max_turbines
  proved require wake_loss.abs() <= max_watts,
    losses.are_within(non_wake_losses.amounts(), max_watts)
  proved require power + wake_loss + non_wake_losses.amounts().sum() <= max_watts
  proved require @spans_at_most(max_seconds - seconds)

  claim @produced == old @produced + power * seconds
    and @wake_loss == old @wake_loss + wake_loss * seconds
  claim @booked_by_cause(old self, non_wake_losses, seconds)
  claim @split_fairly(old self, wake_loss, hits, seconds)
  claim @grew_by_at_most(old self, seconds)

  @produced += power * seconds
  @non_wake_losses.add(non_wake_losses.map(watts => watts * seconds))
  if wake_loss == 0 { return }

  @wake_loss += wake_loss * seconds
  parts = shares.split(wake_loss, hits.map(hit => Int(hit.weight)))
  spec weights = hits.sum(hit => hit.weight)
  prove hits.map(hit => Int(hit.weight)).sum() == weights
  prove every at, hit in hits {
    is_part(parts[at] * seconds, wake_loss, hit.weight, weights, seconds)
  } by {
    stays_a_part(parts[at], wake_loss, hit.weight, weights, seconds)
  }

  for at, part in parts {
    invariant @wake_loss_to.sum() == old @wake_loss + parts[..at].sum() * seconds
    invariant every other, hit in hits {
      @wake_loss_to[hit.source] - (old @wake_loss_to)[hit.source]
        == if other < at { parts[other] * seconds } else { 0 }
    }

    @wake_loss_to[hits[at].source] += part * seconds
  }
}
