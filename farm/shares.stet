// Rounds shares to whole numbers without changing their total.

// Divides each amount by `divisor`. What's lost in rounding one is carried to the next, so the
// results add up to the amounts' own total, divided and rounded to the nearest.
//
// `left_over` is what was lost in rounding other parts of a larger total. Up to half of the divisor
// of it is made up for, as any more could move a result by a whole 1.
pub fn rounded(amounts: [i128], divisor: Int, left_over: Int = 0) -> List<Int> {
  require divisor > 0
  proved require every amount in amounts { -(1 << 62) * divisor <= amount <= (1 << 62) * divisor }

  claim result.size == amounts.size
  spec made_up = left_over.clamp(-(divisor / 2), (divisor - 1) / 2)
  claim 0 <= amounts.sum() + made_up + divisor / 2 - result.sum() * divisor < divisor

  // Each is less than 1 from its exact value, so 0 stays 0 and no sign is reversed.
  claim every at, amount in amounts { -divisor < result[at] * divisor - amount < divisor }

  first_carry = divisor / 2 + left_over.clamp(-(divisor / 2), (divisor - 1) / 2)
  var shares = List.filled(amounts.size, 0), carry = first_carry
  for at, amount in amounts {
    invariant 0 <= carry < divisor
    invariant shares.sum() * divisor + carry == amounts[..at].sum() + first_carry

    if amount == 0 { continue }  // Most are in a large farm, and dividing an i128 is slow.
    due = amount + carry
    shares[at] = Int(due.floor_div(divisor))
    carry = Int(due.floor_mod(divisor))
  }

  shares
}

// Splits `total` in proportion to the weights.
pub fn split(total: Int, weights: [Int]) -> List<Int> {
  require not weights.is_empty(), weights.all(weight => weight > 0)
  proved require weights.sum() <= 1 << 62
  proved require every weight in weights { (total * weight).abs() < 1 << 62 }

  claim result.size == weights.size and result.sum() == total
  claim every at, weight in weights {
    (result[at] * weights.sum() - total * weight).abs() < weights.sum()
  }

  claim every share in result { share.abs() <= total.abs() }

  rounded(weights.map(weight => i128(total * weight)), weights.sum())
}
