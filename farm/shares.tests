test "rounding keeps the total, where rounding each share alone wouldn't" {
  expect rounded([14, 14, 14, 0], 10) == [1, 2, 1, 0]
  expect rounded([15, 15], 10) == [2, 1]
  expect rounded([-14, -14, 0, 30], 10) == [-1, -2, 0, 3]
  expect rounded([], 10).is_empty()
}

test "a split follows the weights, for a gain as for a loss" {
  expect split(100, [3, 1]) == [75, 25]
  expect split(100, [1, 1, 1]) == [33, 34, 33]
  expect split(-100, [1, 1, 1]) == [-33, -34, -33]
}
