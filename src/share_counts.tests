test "equal counts are gathered, from the smallest up" {
  whole = Whole([7, 0, 3, 7, 7, 0])
  expect whole.share(1) == Ratio(3, 24)
  expect whole.tallies.map(each => (each.count, each.times)) == [(0, 2), (3, 1), (7, 3)]
  expect whole.ranks == [2, 0, 1, 2, 2, 0]
}

test "the total has to be from 1 to the largest Int" {
  most = Int.max_value()
  expect Whole([]) fails :zero_total
  expect Whole([0, 0]) fails :zero_total
  expect Whole([0, 1]).total == 1 and Whole([most - 1, 1]).total == most
  expect Whole([most, 1]) fails :total_too_large
  expect Whole([most, most, 3]) fails :total_too_large
}

test "a negative count is reported first, wherever it is" {
  most = Int.max_value()
  expect Whole([5, -5]) fails :negative_count
  expect Whole([most, most, -1]) fails :negative_count
  expect Whole([Int.min_value(), -1]) fails :negative_count
}
