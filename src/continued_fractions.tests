fn simplest(low: i128, high: i128, scale: i128) -> (i128, i128) {
  found = simplest_in(Interval { low, high, scale })
  (found.top, found.bottom)
}

// These are the well-known approximations of pi, less 3.
expect simplest(1400, 1430, 10_000) == (1, 7)
expect simplest(1_415_920, 1_415_930, 10_000_000) == (16, 113)

test "an interval includes its ends, but never 0 or 1" {
  expect simplest(50, 51, 100) == (1, 2) and simplest(49, 50, 100) == (1, 2)
  expect simplest(0, 1, 100) == (1, 100) and simplest(99, 100, 100) == (99, 100)
  expect simplest(0, 1, 1) == (1, 2)
}

test "the longest run and the most runs are both quick" {
  huge = i128.max_value() / 2
  expect simplest(1, 1, huge) == (1, huge)

  var small: i128 = 1, large: i128 = 2
  while small + large < huge { (small, large) = (large, small + large) }
  expect simplest(small, small, large) == (small, large)
}
