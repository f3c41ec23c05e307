// What a turbine would lose even in the free wind, by cause. Wakes account for the rest.

import ./model { max_watts }
import ./settings { StepSeconds }

// These are watts in a step, and joules in an account.
pub data NonWakeLosses { service: Int = 0, storm: Int = 0, limit: Int = 0, misalignment: Int = 0 }

pub spec fn NonWakeLosses.total(self) -> Int { @service + @storm + @limit + @misalignment }

pub spec fn NonWakeLosses.are_within(self, most: Int) -> Bool {
  0 <= @service <= most
    and 0 <= @storm <= most
    and 0 <= @limit <= most
    and 0 <= @misalignment <= most
}

// Whether these joules are those of before, and these watts for this long.
pub spec fn NonWakeLosses.grew_by(
  self,
  before: NonWakeLosses,
  watts: NonWakeLosses,
  seconds: Int,
) -> Bool {
  @service == before.service + watts.service * seconds
    and @storm == before.storm + watts.storm * seconds
    and @limit == before.limit + watts.limit * seconds
    and @misalignment == before.misalignment + watts.misalignment * seconds
}

pub fn NonWakeLosses.add(edit self, watts: NonWakeLosses, seconds: StepSeconds) {
  proved require watts.are_within(max_watts), @are_within(Int.max_value() - max_watts * seconds)

  claim @grew_by(old self, watts, seconds)

  @service += watts.service * seconds
  @storm += watts.storm * seconds
  @limit += watts.limit * seconds
  @misalignment += watts.misalignment * seconds
}
