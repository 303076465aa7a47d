fn tenths(counts: [Int], percent: Int) -> List<Int>? {
  share_out(Whole(counts), [:absolute(Ratio(percent, 100))], 10)
}

test "the numerators add up, and the larger count wins a tie" {
  expect tenths([45, 35, 20], 5) == [5, 3, 2]
  expect tenths([20, 35, 45], 5) == [2, 3, 5]
}

test "a share may get the farther numerator, but only within the tolerance" {
  expect tenths([44, 33, 23], 6) == [5, 3, 2]
  expect tenths([44, 33, 23], 5) is none
}

test "equal counts stay equal, and an exact share stays exact" {
  expect tenths([36, 28, 36], 100) == [4, 2, 4]
  expect tenths([35, 30, 35], 100) is none
}

test "a smaller count doesn't pass a larger one to use up a part" {
  expect tenths([34, 34, 32], 100) is none
}

test "a small share isn't hidden, and a large one only gives way to a neighboring numerator" {
  expect tenths([57, 41, 2, 0], 100) == [5, 4, 1, 0]
  expect tenths([96, 3, 1, 0], 100) is none
}

test "each share keeps to all of the limits" {
  loose: Tolerance = :absolute(Ratio(1, 1))
  expect share_out(Whole([4, 1, 1]), [loose], 1000) == [666, 167, 167]
  expect share_out(Whole([4, 1, 1]), [loose, :relative(Ratio(1, 1000))], 1000) is none
}
