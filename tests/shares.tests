// Shares of one whole, as a caller sees them.

import fractions {
  CountsError, Denominators, Ratio, Tolerance, approximate_shares, approximate_together,
}
import ./helpers { one_in, texts }

const hundredths: Denominators = :one_of([100])
const tenths_or_hundredths: Denominators = :one_of([100, 10])
const halves_or_quarters: Denominators = :one_of([2, 4])

test "a poll adds up to ten in ten, in any order" {
  poll = [(45, "nearly 5/10"), (35, "just over 3/10"), (20, "2/10")]
  order = each([0, 1, 2], [0, 2, 1], [1, 0, 2], [1, 2, 0], [2, 0, 1], [2, 1, 0])
  shares = approximate_shares(order.map(at => poll[at].0), one_in(20), tenths_or_hundredths)
  expect texts(shares.parts) == order.map(at => "{poll[at].1}")
  expect shares.adds_up
}

test "adding up may take a larger denominator than comparing does" {
  loose = approximate_shares([44, 33, 23], one_in(10), tenths_or_hundredths)
  tight = approximate_shares([44, 33, 23], one_in(20), tenths_or_hundredths)
  expect texts(loose.parts) == ["nearly 5/10", "just over 3/10", "just over 2/10"]
  expect texts(tight.parts) == ["44/100", "33/100", "23/100"]
  expect loose.adds_up and tight.adds_up

  values = [Ratio(44, 100), Ratio(33, 100), Ratio(23, 100)]
  expect approximate_together(values, one_in(20), tenths_or_hundredths)[0].denominator == 10
}

test "a tie is never split, and an exact share never moves" {
  tied = approximate_shares([36, 36, 28], one_in(10), tenths_or_hundredths)
  one_exact = approximate_shares([35, 35, 30], one_in(10), tenths_or_hundredths)
  expect texts(tied.parts) == ["nearly 4/10", "nearly 4/10", "more than 2/10"]
  expect texts(one_exact.parts) == ["35/100", "35/100", "30/100"]
  expect tied.adds_up and one_exact.adds_up
}

test "a small share is never hidden" {
  small = approximate_shares([57, 41, 2, 0], one_in(5), tenths_or_hundredths)
  two_small = approximate_shares([96, 3, 1, 0], one_in(5), tenths_or_hundredths)
  unanimous = approximate_shares([0, 7], one_in(5), tenths_or_hundredths)
  expect texts(small.parts, :chance)
    == ["just over five in ten", "just over four in ten", "less than one in ten", "none"]
  expect texts(two_small.parts, :chance) == ["96 in 100", "3 in 100", "1 in 100", "none"]
  expect texts(unanimous.parts, :chance) == ["none", "all"]
  expect small.adds_up and two_small.adds_up and unanimous.adds_up
}

test "shares that are decimals add up, and have the places that ordinary rounding needs" {
  even = approximate_shares([334, 333, 333], one_in(100), halves_or_quarters)
  uneven = approximate_shares([9997, 3], one_in(100), halves_or_quarters)
  expect texts(even.parts) == ["nearly 0.34", "just over 0.33", "just over 0.33"]
  expect texts(uneven.parts) == ["0.9997", "0.0003"]
  expect even.adds_up and uneven.adds_up
}

test "decimals that add up win over fractions that don't" {
  shares = approximate_shares([44, 33, 23], one_in(20), :one_of([10]))
  expect texts(shares.parts) == ["0.44", "0.33", "0.23"]
  expect shares.adds_up
}

test "shares that can't be exact add up within 0.1% and 0.001" {
  tolerance = each(Tolerance.exact, :relative(Ratio(0, 1)))
  shares = approximate_shares([4, 1, 1], tolerance, halves_or_quarters)
  expect texts(shares.parts) == ["just over 0.6666", "nearly 0.1667", "nearly 0.1667"]
  expect shares.adds_up
}

test "three equal counts add up in thirds, and are said not to in hundredths" {
  in_thirds = approximate_shares([1, 1, 1], one_in(100), :up_to(100))
  in_hundredths = approximate_shares([1, 1, 1], one_in(100), hundredths)
  expect texts(in_thirds.parts) == ["1/3", "1/3", "1/3"]
  expect texts(in_hundredths.parts) == List.filled(3, "just over 33/100")
  expect in_thirds.adds_up and not in_hundredths.adds_up
}

test "shares that can't be shared out are still said to add up if they do" {
  shares = approximate_shares([1, 2], one_in(Int.max_value()), halves_or_quarters)
  expect texts(shares.parts) == ["just over 0.333333333333333333", "nearly 0.666666666666666667"]
  expect shares.adds_up
}

test "shares that would need many more places to add up are only compared" {
  (tolerance, denominators, small, large) = each(
    (one_in(100), hundredths, "just over 4/100", "just over 17/100"),
    (one_in(100), halves_or_quarters, "just over 0.04", "just over 0.17"),
    (Tolerance.exact, hundredths, "nearly 0.0435", "just over 0.1739"),
  )

  shares = approximate_shares(List.filled(19, 1) + [4], tolerance, denominators)
  expect texts(shares.parts) == List<Text>.filled(19, small) + [large]
  expect not shares.adds_up and not shares.percentages_add_up
}

test "adding up may cost two more places, but not three" {
  two_more = approximate_shares([3, 3, 3, 8], one_in(100), hundredths)
  expect texts(two_more.parts, :percent)
    == ["nearly 17.65%", "nearly 17.65%", "nearly 17.65%", "just over 47.05%"]
  expect two_more.adds_up and two_more.percentages_add_up

  three_more = approximate_shares([2, 7, 7, 7], one_in(100), hundredths)
  expect texts(three_more.parts, :percent)
    == ["nearly 9%", "just over 30%", "just over 30%", "just over 30%"]
  expect not three_more.adds_up and not three_more.percentages_add_up
}

test "places that the shares need anyway are kept" {
  tiny = approximate_shares([10_000_000_000, 1, 1], one_in(100), :up_to(10_000))
  expect texts(tiny.parts, :percent)
    == ["just over 99.99999998%", "nearly 0.00000001%", "nearly 0.00000001%"]
  expect tiny.adds_up and tiny.percentages_add_up

  exact = approximate_shares([1023, 1], :exact, hundredths)
  expect texts(exact.parts, :percent) == ["99.90234375%", "0.09765625%"]
  expect exact.adds_up and exact.percentages_add_up
}

test "counts that make no whole are a failure that says why" {
  expect approximate_shares([], :exact, :up_to(10)) fails :zero_total
  expect approximate_shares([0, 0], :exact, :up_to(10)) fails :zero_total
  expect approximate_shares([5, -5], :exact, :up_to(10)) fails :negative_count
  expect approximate_shares([3, -1], :exact, :up_to(10)) fails :negative_count
  expect approximate_shares([Int.max_value(), 1], :exact, :up_to(10)) fails :total_too_large
}

test "each failure for counts has a text that says what's wrong" {
  expect "{CountsError.negative_count}" == "a count can't be negative"
  expect "{CountsError.zero_total}" == "the counts add up to 0, so they have no shares"
  expect "{CountsError.total_too_large}"
    == "the counts add up to more than 9,223,372,036,854,775,807"
}

test "a count that's the whole total is all, unless it's a decimal" {
  alone = approximate_shares([7], one_in(100), :up_to(10))
  expect texts(alone.parts, :chance) == ["all"] and texts(alone.parts, :percent) == ["100%"]
  expect alone.adds_up and alone.percentages_add_up

  decimals = approximate_shares([0, 7], one_in(100), :one_of([]))
  expect decimals.parts.all(part => part.is_decimal)
  expect texts(decimals.parts, :chance) == ["0", "1"]
  expect texts(decimals.parts, :percent) == ["0%", "100%"]
  expect decimals.adds_up and decimals.percentages_add_up
}

test "equal shares are exact decimals only if that costs two more places at most" {
  eight = approximate_shares(List.filled(8, 1), one_in(100), hundredths)
  expect texts(eight.parts, :percent) == List.filled(8, "12.5%")
  expect eight.adds_up and eight.percentages_add_up

  thirty_two = approximate_shares(List.filled(32, 1), one_in(100), hundredths)
  expect texts(thirty_two.parts, :percent) == List.filled(32, "just over 3%")
  expect not thirty_two.adds_up and not thirty_two.percentages_add_up
}

test "thirds that can't be exact add up as decimals, unless all three are tied" {
  unequal = approximate_shares([1, 2], :exact, hundredths)
  expect texts(unequal.parts, :percent) == ["just over 33.3%", "nearly 66.7%"]
  expect unequal.adds_up and unequal.percentages_add_up

  tied = approximate_shares([1, 1, 1], :exact, hundredths)
  expect texts(tied.parts, :percent) == List.filled(3, "just over 33.3%")
  expect not tied.adds_up and not tied.percentages_add_up
}

test "a relative tolerance can need thousandths, whose percentages needn't add up" {
  round_numbers: Denominators = :one_of([10, 100, 1000])
  absolute = approximate_shares([900, 85, 15], one_in(20), round_numbers)
  expect absolute.parts.all(part => part.denominator == 100 and not part.is_decimal)
  expect texts(absolute.parts, :percent) == ["90%", "nearly 9%", "more than 1%"]
  expect absolute.adds_up and absolute.percentages_add_up

  relative = approximate_shares([900, 85, 15], :relative(Ratio(1, 20)), round_numbers)
  expect relative.parts.all(part => part.denominator == 1000 and not part.is_decimal)
  expect texts(relative.parts, :percent) == ["90%", "nearly 9%", "less than 2%"]
  expect relative.adds_up and not relative.percentages_add_up
}
