import ./tests/helpers { one_in, texts }

fn parts(shown: Approximation) -> (i128, Int, Hedge) {
  (shown.numerator, shown.denominator, shown.hedge)
}

test "the smallest listed denominator wins, wherever it is in the list" {
  shown = approximate(Ratio(6643, 10_000), one_in(100), :one_of([12, 2, 6, 3, 3]))
  expect parts(shown) == (2, 3, :just_under) and not shown.is_decimal
}

test "a fraction isn't reduced to a denominator that isn't allowed" {
  expect parts(approximate(Ratio(1, 2), :exact, :one_of([10]))) == (5, 10, :exact)
}

test "a value that no allowed denominator suits falls back to a decimal" {
  denominators = each(Denominators.one_of([2, 4, 8]), Denominators.one_of([]))
  shown = approximate(Ratio(6643, 10_000), one_in(100), denominators)
  expect parts(shown) == (66, 100, :just_over) and shown.is_decimal
}

test "none and all are passed over, though they're within the tolerance" {
  denominators: Denominators = :one_of([1, 2, 10])
  expect parts(approximate(Ratio(1, 1000), one_in(100), denominators)) == (1, 1000, :exact)
  expect parts(approximate(Ratio(999, 1000), one_in(100), denominators)) == (999, 1000, :exact)
  expect parts(approximate(Ratio(1001, 1000), one_in(100), denominators)) == (1, 1, :just_over)
}

test "a negative value isn't a chance, so it can be shown as -1 or 0" {
  denominators = each(Denominators.up_to(10), Denominators.up_to(100), Denominators.one_of([2, 1]))
  expect "{approximate(Ratio(-999, 1000), one_in(100), denominators)}" == "just above -1"
  expect "{approximate(Ratio(-1, 1000), one_in(100), denominators)}" == "less than 0"
  expect texts(approximate_together([Ratio(-999, 1000), Ratio(1, 2)], one_in(100), denominators))
    == ["just above -1", "1/2"]
}

test "a tie goes away from zero, unless that would read as all" {
  sign = each(1, -1)
  (value, denominator, numerator) = each(
    (Ratio(sign * 3, 8), 4, 2),
    (Ratio(sign * 5, 8), 4, 3),
    (Ratio(sign * 5, 2), 1, 3),
    (Ratio(sign * 1, 8), 4, 1),
    (Ratio(sign * 7, 8), 4, if sign > 0 { 3 } else { 4 }),
    (Ratio(sign * 9, 8), 4, 5),
  )

  expect approximate(value, one_in(2), :one_of([denominator])).numerator == sign * numerator
}

test "a decimal's tie goes away from zero" {
  values = [Ratio(25, 100), Ratio(-1, 4), Ratio(35, 100)]
  expect texts(approximate_together(values, one_in(2), :one_of([])))
    == ["nearly 0.3", "just above -0.3", "nearly 0.4"]
}

test "a largest denominator allows all that are no larger" {
  pi = Ratio(3_141_592_653_589_793, 1_000_000_000_000_000)
  expect parts(approximate(pi, one_in(100), :up_to(7))) == (22, 7, :just_under)
  expect parts(approximate(pi, one_in(100), :up_to(6))) == (314, 100, :just_over)
  expect parts(approximate(pi, one_in(1_000_000), :up_to(1000))) == (355, 113, :just_under)
}

test "the smallest denominator needn't be a convergent's" {
  // The convergents of 0.13 are 1/7, 1/8, 3/23 and 13/100.
  tolerance: Tolerance = :absolute(Ratio(4, 1000))
  expect parts(approximate(Ratio(13, 100), tolerance, :up_to(100))) == (2, 15, :just_under)
}

test "the largest denominator of all takes no time to reach" {
  most = Int.max_value()
  expect parts(approximate(Ratio(most - 1, most), :exact, :up_to(most))) == (most - 1, most, :exact)
  expect approximate(Ratio(Int.min_value(), most), :exact, :up_to(most)).denominator == most
}

test "several values share the smallest denominator that suits them all" {
  values = [Ratio(501, 1000), Ratio(1, 4), Ratio(66, 100), Ratio(7, 4)]
  denominators = each(Denominators.up_to(12), Denominators.one_of([24, 4, 12, 3]))
  expect texts(approximate_together(values, one_in(100), denominators))
    == ["just over 6/12", "3/12", "nearly 8/12", "1 9/12"]
}

test "if one value needs a decimal, they all get one, with the same places" {
  values = [Ratio(1, 2), Ratio(1, 1000), Ratio(2, 1)]
  expect texts(approximate_together(values, one_in(100), :up_to(10))) == ["0.500", "0.001", "2.000"]
}

test "comparing no values gives no results" {
  denominators = each(Denominators.up_to(10), Denominators.one_of([]))
  expect approximate_together([], one_in(100), denominators).is_empty()
}

test "exact values get their least common denominator at once, however large" {
  tolerance = each(Tolerance.exact, Tolerance.relative(Ratio(0, 5)))
  expect texts(approximate_together([Ratio(2, 8), Ratio(-1, 6)], tolerance, :up_to(12)))
    == ["3/12", "-2/12"]
  expect texts(approximate_together([Ratio(2, 8), Ratio(-1, 6)], tolerance, :up_to(11)))
    == ["0.2500", "just above -0.1667"]

  primes = [Ratio(1, 1_000_000_007), Ratio(1, 998_244_353)]
  any_at_all: Denominators = :up_to(Int.max_value())
  expect approximate_together(primes, tolerance, any_at_all)[0].denominator
    == 1_000_000_007 * 998_244_353
  expect approximate_together(primes + [Ratio(1, 11)], tolerance, any_at_all)[0].is_decimal
}

test "two lotteries' odds get their denominator at once" {
  odds = [Ratio(1, 292_201_338), Ratio(1, 302_575_350)]
  expect texts(approximate_together(odds, :relative(Ratio(1, 100)), :up_to(1_000_000_000_000)))
    == ["nearly 19/5496856854", "just over 18/5496856854"]
}

test "a large value that can't be exact keeps its fraction" {
  expect "{approximate(Ratio(3001, 3), :exact, :one_of([2, 4]))}" == "just over 1000.333"
  expect "{approximate(Ratio(-3001, 3), :exact, :one_of([2, 4]))}" == "just below -1000.333"
  expect texts(approximate_together([Ratio(3001, 3), Ratio(2001, 2)], :exact, :one_of([2, 4])))
    == ["just over 1000.333", "1000.500"]
}

test "a small value that can't be exact keeps three digits, and a decimal that can be exact is" {
  expect "{approximate(Ratio(1, 3), :exact, :one_of([2, 4]))}" == "just over 0.333"
  expect "{approximate(Ratio(1, 3000), :exact, :one_of([2, 4]))}" == "just over 0.000333"
  expect "{approximate(Ratio(16_001, 16), :exact, :one_of([2, 4]))}" == "1000.0625"
}

test "a negative half is counted in words, and a positive one isn't" {
  expect approximate(Ratio(1, 2), one_in(50), :up_to(2)).write(:words) == "half"
  expect approximate(Ratio(49, 100), one_in(50), :up_to(2)).write(:words) == "nearly half"

  (value, text) = each(
    (Ratio(-1, 2), "minus one half"),
    (Ratio(-49, 100), "just above minus one half"),
    (Ratio(-3, 2), "minus one and a half"),
  )

  expect approximate(value, one_in(50), :up_to(2)).write(each(Style.words, Style.chance)) == text
}

test "an amount may be shown as 1, and a chance still isn't" {
  cup = approximate(Ratio(239, 240), one_in(50), :up_to(100), :amount)
  expect cup.denominator == 1 and "{cup}" == "nearly 1" and cup.write(:words) == "nearly one"
  expect "{approximate(Ratio(239, 240), one_in(50), :up_to(100))}" == "more than 41/42"
}

test "nearly a cup doesn't turn the amounts beside it into decimals, or give them more places" {
  cups = [Ratio(239, 240), Ratio(1, 2), Ratio(3, 4)]
  expect texts(approximate_together(cups, one_in(50), :one_of([2, 3, 4, 8]), :amount))
    == ["nearly 1", "2/4", "3/4"]

  with_a_third = [Ratio(239, 240), Ratio(1, 3)]
  expect texts(approximate_together(with_a_third, one_in(50), :one_of([2, 4]), :amount))
    == ["nearly 1.00", "just over 0.33"]
}

test "a pinch isn't nothing, however small it is or loose the tolerance" {
  pinch = Ratio(1, 240)
  expect "{approximate(pinch, one_in(50), :one_of([2, 3, 4, 8]), :amount)}" == "just over 0.004"
  expect "{approximate(pinch, one_in(1), :up_to(8), :amount)}" == "less than 1"
  expect texts(approximate_together([Ratio(1, Int.max_value())], one_in(50), :up_to(8), :amount))
    == ["less than 0.000000000000000001"]
}

test "the distance to 1 plays no part in whether an amount's miss is near" {
  expect "{approximate(Ratio(91, 100), one_in(20), :one_of([8]), :amount)}" == "just over 7/8"
  expect "{approximate(Ratio(91, 100), one_in(20), :one_of([8]))}" == "more than 7/8"
}

test "in the chance style, an amount is written in words" {
  (value, text) = each(
    (Ratio(239, 240), "nearly one"),
    (Ratio(0, 1), "zero"),
    (Ratio(1, 1), "one"),
    (Ratio(2, 3), "two thirds"),
    (Ratio(-1, 2), "minus one half"),
  )

  expect approximate(value, one_in(50), :up_to(100), :amount).write(:chance) == text
  expect approximate(Ratio(91, 100), one_in(20), :one_of([8]), :amount).write(:chance)
    == "just over seven eighths"
}

test "a result splits into the sign, whole part and fraction of the number that's shown" {
  expect approximate(Ratio(-3001, 3), :exact, :one_of([2, 4])).split()
    == Mixed { is_negative: true, whole: 1000, numerator: 333, denominator: 1000 }
  expect approximate(Ratio(-1, 1000), one_in(100), :up_to(10)).split()
    == Mixed { is_negative: false, whole: 0, numerator: 0, denominator: 1 }
  expect approximate(Ratio(1999, 1000), one_in(100), :one_of([4])).split()
    == Mixed { is_negative: false, whole: 2, numerator: 0, denominator: 4 }
}

test "amounts that are compared keep their denominator in words, but not as percentages" {
  values = [Ratio(239, 240), Ratio(-3, 8), Ratio(661, 240)]
  amounts = approximate_together(values, one_in(50), :one_of([2, 3, 4, 8]), :amount)
  expect texts(amounts, :words)
    == ["nearly one", "minus three eighths", "just over two and six eighths"]
  expect texts(amounts, :percent) == ["nearly 100%", "just above -38%", "just over 275%"]
}
