expect Ratio(3, 4) == Ratio { numerator: 3, denominator: 4 }
expect Ratio(3, -4) == Ratio(-3, 4)
expect Ratio(-3, -4) == Ratio(3, 4)
expect Ratio(Int.min_value(), 1).numerator == Int.min_value()
expect Ratio(1, 0) fails :zero_denominator
expect Ratio(Int.min_value(), -1) fails :too_large
expect Ratio(1, Int.min_value()) fails :too_large

expect Ratio(1, 1000).is_partial() and Ratio(999, 1000).is_partial()
expect not Ratio(each(-1, -999), 1000).is_partial()
expect not Ratio(each(-8, -7, 0, 7, 8), 7).is_partial()

test "a relative tolerance is a share of the value, and an absolute one isn't" {
  value = Ratio(-3, 5)
  expect allowance(value, :absolute(Ratio(1, 10))) == Allowance { size: 5, parts: 10 }
  expect allowance(value, :relative(Ratio(1, 10))) == Allowance { size: 3, parts: 10 }
  expect allowance(value, :exact).size == 0
}

test "a failure says what's wrong with the ratio" {
  expect "{RatioError.zero_denominator}" == "a ratio's denominator can't be 0"
  expect "{RatioError.too_large}".starts_with("the ratio doesn't fit in 64 bits")
}
