// Adds up one turbine's energy, and attributes its wake loss to the turbines that caused it.
//
// A watt for a second is a joule, so the sums are exact in joules. They're only rounded to
// watt-hours in a statement, and so rounding never builds up, however long the farm runs.

import ./inflow { Hit }
import ./losses { Losses }
import ./model { Watts, max_watts }
import ./problem { max_turbines }
import ./settings { StepSeconds }
import ./shares

// A century. At the highest power that a curve may have, an Int holds 292 years of joules.
pub const max_seconds = 36_525 * 24 * 3600

// All of these are in joules.
pub type Account {
  pub readonly produced: Int = 0,
  pub readonly lost: Int = 0,
  pub readonly lost_to: List<Int>,  // By the turbine that caused it.
  pub readonly losses: Losses = Losses {},
}
  claim @lost_to.sum() == @lost
  claim @produced + @lost >= 0

pub fn Account.new(turbines: Size) -> Account { Account { lost_to: List.filled(turbines, 0) } }

pub spec fn Account.possible(self) -> Int { @produced + @lost + @losses.total() }

pub spec fn Account.is_empty(self) -> Bool {
  @produced == 0
    and @lost == 0
    and @losses.are_within(0)
    and every joules in @lost_to { joules == 0 }
}

// Whether it holds no more than the highest power could add up to in this time.
pub spec fn Account.spans_at_most(self, seconds: Int) -> Bool {
  most = max_watts * seconds
  0 <= @produced <= most
    and @lost.abs() <= most
    and @losses.are_within(most)
    and @possible() <= most
    and every joules in @lost_to { joules.abs() <= most }
}

pub spec fn Account.grew_by_at_most(self, before: Account, seconds: Int) -> Bool {
  every so_far: Size {
    if before.spans_at_most(so_far) { @spans_at_most(so_far + seconds) }
  }
}

// Whether each wake's turbine was charged its part of the loss, by weight and to within a watt, and
// no other turbine was charged anything.
pub spec fn Account.split_fairly(
  self,
  before: Account,
  loss: Int,
  hits: [Hit],
  seconds: Int,
) -> Bool {
  weights = hits.sum(hit => hit.weight)
  @lost_to.size == before.lost_to.size
    and every hit in hits {
      hit.source < @lost_to.size
        and is_part(
          @lost_to[hit.source] - before.lost_to[hit.source],
          loss,
          hit.weight,
          weights,
          seconds,
        )
    }
    and every source, joules in @lost_to {
      joules == before.lost_to[source] or hits.any(hit => hit.source == source)
    }
}

// Whether `joules` is `weight / weights` of the loss for this long, to within a watt.
spec fn is_part(joules: Int, loss: Int, weight: Int, weights: Int, seconds: Int) -> Bool {
  (joules * weights - loss * weight * seconds).abs() < weights * seconds
}

proof fn stays_a_part(watts: Int, loss: Int, weight: Int, weights: Int, seconds: Int) {
  require seconds >= 1, (watts * weights - loss * weight).abs() < weights

  claim is_part(watts * seconds, loss, weight, weights, seconds)
}

// Records one step's power, wake loss and other losses, in watts. The wake loss is split as the
// wakes were combined, by the squares of their deficits.
pub fn Account.record(
  edit self,
  power: Watts,
  loss: Int,
  hits: [Hit],
  seconds: StepSeconds,
  losses: Losses = Losses {},
) {
  proved require loss == 0 or not hits.is_empty(), power + loss >= 0
  proved require inflow.are_separate(hits, @lost_to.size), hits.size <= max_turbines
  proved require loss.abs() <= max_watts, losses.are_within(max_watts)
  proved require power + loss + losses.total() <= max_watts
  proved require @spans_at_most(max_seconds - seconds)

  claim @produced == old @produced + power * seconds and @lost == old @lost + loss * seconds
  claim @losses.grew_by(old @losses, losses, seconds)
  claim @split_fairly(old self, loss, hits, seconds)
  claim @grew_by_at_most(old self, seconds)

  @produced += power * seconds
  @losses.add(losses, seconds)
  if loss == 0 { return }

  @lost += loss * seconds
  parts = shares.split(loss, hits.map(hit => Int(hit.weight)))
  spec weights = hits.sum(hit => hit.weight)
  prove hits.map(hit => Int(hit.weight)).sum() == weights
  prove every at, hit in hits {
    is_part(parts[at] * seconds, loss, hit.weight, weights, seconds)
  } by {
    stays_a_part(parts[at], loss, hit.weight, weights, seconds)
  }

  for at, part in parts {
    invariant @lost_to.sum() == old @lost + parts[..at].sum() * seconds
    invariant every other, hit in hits {
      @lost_to[hit.source] - (old @lost_to)[hit.source]
        == if other < at { parts[other] * seconds } else { 0 }
    }

    @lost_to[hits[at].source] += part * seconds
  }
}
