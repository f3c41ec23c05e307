// Adds up the accounts of a group of turbines.

part of wakes

// Returns the exact totals of the group's turbines, each counted once. It fails at the first
// unknown turbine in the list.
fn Farm.totals_of(self, group: [Int]) -> Totals fails Problem {
  claim if succeeds {
    result.are_of(@accounts_of(group, @turbines.size), @turbines.size)
  }

  var is_member = List.filled(@turbines.size, false)
  for at, turbine in group {
    invariant every other, is_named in is_member { is_named == group[..at].has(other) }

    if not (0 <= turbine < @turbines.size) { fail :unknown_turbine(turbine) }
    is_member[turbine] = true
  }

  var totals = Totals.new()
  for at, turbine in @turbines {
    invariant totals.are_of(@accounts_of(group, at), @turbines.size) and totals.accounts.size <= at

    if is_member[at] { totals.add(turbine.account) }
  }

  totals
}

// The accounts of the group's turbines among the first `count`, each once.
spec fn Farm.accounts_of(self, group: [Int], count: Int) -> List<Account> {
  decreases count

  if not (0 < count <= @turbines.size) { return [] }
  earlier = @accounts_of(group, count - 1)
  if group.has(count - 1) { earlier + [@turbines[count - 1].account] } else { earlier }
}
