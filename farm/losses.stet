// What a turbine would lose even in the free wind, by cause. Wakes account for the rest.

import ./model { max_watts }
import ./settings { StepSeconds }

// These are watts in a step, and joules in an account.
pub data Losses { storm: Int = 0, limit: Int = 0, misalignment: Int = 0 }

pub spec fn Losses.total(self) -> Int { @storm + @limit + @misalignment }

pub spec fn Losses.are_within(self, most: Int) -> Bool {
  0 <= @storm <= most and 0 <= @limit <= most and 0 <= @misalignment <= most
}

// Whether these joules are those of before, and these watts for this long.
pub spec fn Losses.grew_by(self, before: Losses, watts: Losses, seconds: Int) -> Bool {
  @storm == before.storm + watts.storm * seconds
    and @limit == before.limit + watts.limit * seconds
    and @misalignment == before.misalignment + watts.misalignment * seconds
}

pub fn Losses.add(edit self, watts: Losses, seconds: StepSeconds) {
  proved require watts.are_within(max_watts), @are_within(Int.max_value() - max_watts * seconds)

  claim @grew_by(old self, watts, seconds)

  @storm += watts.storm * seconds
  @limit += watts.limit * seconds
  @misalignment += watts.misalignment * seconds
}
