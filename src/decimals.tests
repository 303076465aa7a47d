import ../tests/helpers { one_in }

test "a decimal has the fewest places that are within the tolerance" {
  expect denominator_for([Ratio(3001, 1000)], :chance, one_in(100)) == 1
  expect denominator_for([Ratio(305, 1000)], :chance, one_in(100)) == 10
  expect denominator_for([Ratio(345, 1000)], :chance, one_in(100)) == 100
  expect denominator_for([Ratio(1, 1024)], :chance, :exact) == 10_000_000_000
}

test "a decimal has enough places to tell it from none and from all" {
  expect denominator_for([Ratio(each(1, 9999), 10_000)], :chance, one_in(100)) == 10_000
  expect denominator_for([Ratio(each(-1, -9999), 10_000)], :chance, one_in(100)) == 1
}

test "a decimal that can't be exact has about three digits" {
  tolerance = each(Tolerance.exact, Tolerance.absolute(Ratio(0, 1)))
  expect denominator_for([Ratio(1, 3)], :chance, tolerance) == 1000
  expect denominator_for([Ratio(1, 3000)], :chance, tolerance) == 1_000_000
}

test "if one of several can't be exact, they all get the places that 0.1% needs" {
  expect denominator_for([Ratio(1, 1024), Ratio(1, 8)], :chance, :exact) == 10_000_000_000
  expect denominator_for([Ratio(1, 1024), Ratio(1, 3)], :chance, :exact) == 1_000_000
}

test "a decimal stops at 18 places" {
  expect denominator_for([Ratio(1, 3)], :chance, :absolute(Ratio(1, Int.max_value()))) == finest
  expect denominator_for([Ratio(1, Int.max_value())], :chance, each(one_in(100), Tolerance.exact))
    == finest
}
