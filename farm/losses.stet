// What a turbine would lose even in the free wind, by cause. Wakes account for the rest.

// These are watts in a step, joules in an account, and watt-hours in a statement. A group's joules
// need an i128.
pub data NonWakeLosses<N: Number = Int> {
  service: N = 0,
  storm: N = 0,
  limit: N = 0,
  misalignment: N = 0,
}

// It's inline so that each caller proves that its own sums fit.
pub inline fn NonWakeLosses.add(edit self, more: NonWakeLosses<N>) {
  @service += more.service
  @storm += more.storm
  @limit += more.limit
  @misalignment += more.misalignment
}

pub fn NonWakeLosses.map<N: Number, M: Number>(self, convert: fn(N) -> M) -> NonWakeLosses<M> {
  NonWakeLosses {
    service: convert(@service),
    storm: convert(@storm),
    limit: convert(@limit),
    misalignment: convert(@misalignment),
  }
}

// A statement carries its rounding from one loss to the next, in this order.
pub fn NonWakeLosses.list(self) -> [N; 4] { [@service, @storm, @limit, @misalignment] }

pub fn from_list(amounts: [Int]) -> NonWakeLosses {
  proved require amounts.size == 4

  NonWakeLosses {
    service: amounts[0],
    storm: amounts[1],
    limit: amounts[2],
    misalignment: amounts[3],
  }
}

// Claims go through this, since a generic method's own arithmetic would have to fit in an N.
pub spec fn NonWakeLosses.amounts(self) -> [N] { [@service, @storm, @limit, @misalignment] }

pub spec fn are_within(amounts: [Int], most: Int) -> Bool {
  every amount in amounts { 0 <= amount <= most }
}
