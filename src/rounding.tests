expect round(Ratio(6643, 10_000), 3) == Rounding { numerator: 2, excess: -71 }
expect round(Ratio(3, 8), 4).numerator == 2
expect round(Ratio(-3, 8), 4).numerator == -2

test "a partial value is never rounded to none or to all" {
  expect round_honestly(Ratio(1, 1000), :chance, 10).numerator == 1
  expect round_honestly(Ratio(999, 1000), :chance, 10).numerator == 9
  expect round_honestly(Ratio(1001, 1000), :chance, 10).numerator == 10
  expect not fits(Ratio(1, 1000), :chance, :absolute(Ratio(5, 1)), 1)
}

test "a negative value is rounded in the usual way" {
  expect round_honestly(Ratio(-1, 1000), :chance, 10).numerator == 0
  expect round_honestly(Ratio(each(-999, -1001), 1000), :chance, 10).numerator == -10
  expect fits(Ratio(-1, 1000), :chance, :absolute(Ratio(5, 1)), 1)
}

test "a fraction at the very edge of the tolerance fits" {
  expect fits(Ratio(49, 100), :chance, :absolute(Ratio(1, 100)), 2)
  expect not fits(Ratio(49, 100), :chance, :absolute(Ratio(1, 101)), 2)
  expect fits(Ratio(49, 100), :chance, :relative(Ratio(1, 49)), 2)
  expect not fits(Ratio(49, 100), :chance, :relative(Ratio(1, 50)), 2)
  expect fits(Ratio(50, 100), :chance, :exact, 2) and not fits(Ratio(49, 100), :chance, :exact, 2)
}

test "the largest numbers don't overflow" {
  most = Int.max_value()
  expect round(Ratio(Int.min_value(), 1), most).numerator == i128(Int.min_value()) * most
  expect fits(Ratio(Int.min_value(), most), :chance, :relative(Ratio(most, most)), most - 1)
  expect not fits(Ratio(most - 1, most), :chance, :exact, most - 1)
}
