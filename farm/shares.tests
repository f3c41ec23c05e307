test "rounding keeps the total, where rounding each share alone wouldn't" {
  expect rounded([14, 14, 14, 0], 10) == [1, 2, 1, 0]
  expect rounded([15, 15], 10) == [2, 1]
  expect rounded([-14, -14, 0, 30], 10) == [-1, -2, 0, 3]
  expect rounded([], 10).is_empty()
}

test "what other rounding left over is made up for, but never by moving a whole amount" {
  expect rounded([14], 10, left_over: 1) == [2]
  expect rounded([15], 10, left_over: -1) == [1]
  expect rounded([0, 20, 11], 10, left_over: 9) == [0, 2, 2]
  expect rounded([0, 20, 19], 10, left_over: -10) == [0, 2, 1]
}

test "amounts that are too large for an Int round as small ones do" {
  large: i128 = 10_000_000_000_000_000_000
  whole = 1_000_000_000_000_000_000
  expect rounded([large + 14, 0, large + 14, -large - 14], 10)
    == [whole + 1, 0, whole + 2, -whole - 2]
}

test "a split follows the weights, for a gain as for a loss" {
  expect split(100, [3, 1]) == [75, 25]
  expect split(100, [1, 1, 1]) == [33, 34, 33]
  expect split(-100, [1, 1, 1]) == [-33, -34, -33]
}
