// The rules that compare a group's statement with another. Nothing calls these functions, which are
// here to be proved. Each shows that the two statements are rounded from identical totals.

part of wakes

// A group of one gives exactly that turbine's own statement.
pub fn is_its_own_group(farm: Farm, turbine: Size) -> Bool {
  proved require turbine < farm.turbines.size

  claim succeeds and result

  spec count = farm.turbines.size
  proof has_one_account(farm, turbine, count)
  together = farm.totals_of([turbine])
  proof statement.depend_only_on_their_accounts(
    together,
    Totals.of(farm.turbines[turbine].account),
    count,
  )
  farm.group_statement([turbine]) == farm.statement(turbine)
}

// The same turbines give the same statement, in any order and however often each is named.
pub fn are_the_same_group(farm: Farm, a: [Int], b: [Int]) -> Bool {
  proved require every turbine in a { 0 <= turbine < farm.turbines.size and b.has(turbine) }
  proved require every turbine in b { a.has(turbine) }

  claim succeeds and result

  spec count = farm.turbines.size
  proof have_the_same_accounts(farm, a, b, count)
  (first, second) = (farm.totals_of(a), farm.totals_of(b))
  proof statement.depend_only_on_their_accounts(first, second, count)
  farm.group_statement(a) == farm.group_statement(b)
}

proof fn has_one_account(farm: Farm, turbine: Size, count: Size) {
  require count <= farm.turbines.size
  decreases count

  claim if turbine < count {
    identical(farm.accounts_of([turbine], count), [farm.turbines[turbine].account])
  } else {
    farm.accounts_of([turbine], count).size == 0
  }

  if count > 0 { has_one_account(farm, turbine, count - 1) }
}

proof fn have_the_same_accounts(farm: Farm, a: [Int], b: [Int], count: Size) {
  require every turbine in a { b.has(turbine) }, every turbine in b { a.has(turbine) }
  decreases count

  claim identical(farm.accounts_of(a, count), farm.accounts_of(b, count))

  if count > 0 { have_the_same_accounts(farm, a, b, count - 1) }
}
