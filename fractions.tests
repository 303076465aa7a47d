const one_percent: Tolerance = :absolute(Ratio { numerator: 1, denominator: 100 })

fn parts(shown: Approximation) -> (i128, Int, Hedge) {
  (shown.numerator, shown.denominator, shown.hedge)
}

test "the smallest listed denominator wins, wherever it is in the list" {
  shown = approximate(Ratio(6643, 10_000), one_percent, :one_of([12, 2, 6, 3, 3]))
  expect parts(shown) == (2, 3, :just_under) and not shown.is_decimal
}

test "a fraction isn't reduced to a denominator that isn't allowed" {
  expect parts(approximate(Ratio(1, 2), :exact, :one_of([10]))) == (5, 10, :exact)
}

test "it falls back to a decimal" {
  denominators = each(Denominators.one_of([2, 4, 8]), Denominators.one_of([]))
  shown = approximate(Ratio(6643, 10_000), one_percent, denominators)
  expect parts(shown) == (66, 100, :just_over) and shown.is_decimal
}

test "none and all are passed over, though they're within the tolerance" {
  denominators: Denominators = :one_of([1, 2, 10])
  expect parts(approximate(Ratio(1, 1000), one_percent, denominators)) == (1, 1000, :exact)
  expect parts(approximate(Ratio(999, 1000), one_percent, denominators)) == (999, 1000, :exact)
  expect parts(approximate(Ratio(1001, 1000), one_percent, denominators)) == (1, 1, :just_over)
}
