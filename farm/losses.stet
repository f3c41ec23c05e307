// What a turbine would lose even in the free wind, by cause. Wakes account for the rest.

// These are watts in a step, and joules in an account.
pub data Losses { storm: Int = 0, misalignment: Int = 0 }

pub spec fn Losses.total(self) -> Int { @storm + @misalignment }

pub spec fn Losses.are_within(self, most: Int) -> Bool {
  0 <= @storm <= most and 0 <= @misalignment <= most
}
