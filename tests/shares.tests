// Shares of one whole, as a caller sees them.

import fractions {
  Denominators, Ratio, Shares, Style, Tolerance, approximate_shares, approximate_together,
}

const hundredths: Denominators = :one_of([100])
const tenths_or_hundredths: Denominators = :one_of([100, 10])
const halves_or_quarters: Denominators = :one_of([2, 4])

fn one_in(parts: Int) -> Tolerance { :absolute(Ratio(1, parts)) }

// Returns the texts of shares that are said to add up.
fn texts(
  counts: [Int],
  tolerance: Tolerance,
  denominators: Denominators,
  style: Style = :mixed,
) -> List<Text> {
  shares = approximate_shares(counts, tolerance, denominators)
  expect shares.adds_up
  shares.parts.map(part => part.write(style))
}

test "a poll adds up to ten in ten, in any order" {
  poll = [(45, "nearly 5/10"), (35, "just over 3/10"), (20, "2/10")]
  order = each([0, 1, 2], [0, 2, 1], [1, 0, 2], [1, 2, 0], [2, 0, 1], [2, 1, 0])
  expect texts(order.map(at => poll[at].0), one_in(20), tenths_or_hundredths)
    == order.map(at => "{poll[at].1}")
}

test "adding up may take a larger denominator than comparing does" {
  expect texts([44, 33, 23], one_in(10), tenths_or_hundredths)
    == ["nearly 5/10", "just over 3/10", "just over 2/10"]
  expect texts([44, 33, 23], one_in(20), tenths_or_hundredths) == ["44/100", "33/100", "23/100"]

  values = [Ratio(44, 100), Ratio(33, 100), Ratio(23, 100)]
  expect approximate_together(values, one_in(20), tenths_or_hundredths)[0].denominator == 10
}

test "a tie is never split, and an exact share never moves" {
  expect texts([36, 36, 28], one_in(10), tenths_or_hundredths)
    == ["nearly 4/10", "nearly 4/10", "more than 2/10"]
  expect texts([35, 35, 30], one_in(10), tenths_or_hundredths) == ["35/100", "35/100", "30/100"]
}

test "a small share is never hidden" {
  expect texts([57, 41, 2, 0], one_in(5), tenths_or_hundredths, :chance)
    == ["just over five in ten", "just over four in ten", "less than one in ten", "none"]
  expect texts([96, 3, 1, 0], one_in(5), tenths_or_hundredths, :chance)
    == ["96 in 100", "3 in 100", "1 in 100", "none"]
  expect texts([0, 7], one_in(5), tenths_or_hundredths, :chance) == ["none", "all"]
}

test "decimals add up too, and have the places that ordinary rounding needs" {
  expect texts([334, 333, 333], one_in(100), halves_or_quarters)
    == ["nearly 0.34", "just over 0.33", "just over 0.33"]
  expect texts([9997, 3], one_in(100), halves_or_quarters) == ["0.9997", "0.0003"]
}

test "decimals that add up win over fractions that don't" {
  expect texts([44, 33, 23], one_in(20), :one_of([10])) == ["0.44", "0.33", "0.23"]
}

test "shares that can't be exact add up within 0.1% and 0.001" {
  expect texts([4, 1, 1], each(Tolerance.exact, :relative(Ratio(0, 1))), halves_or_quarters)
    == ["just over 0.6666", "nearly 0.1667", "nearly 0.1667"]
}

test "three equal counts add up in thirds, and are said not to in hundredths" {
  expect texts([1, 1, 1], one_in(100), :up_to(100)) == ["1/3", "1/3", "1/3"]

  shares = approximate_shares([1, 1, 1], one_in(100), :one_of([100]))
  expect not shares.adds_up
  expect shares.parts.size == 3 and shares.parts.all(part => "{part}" == "just over 33/100")
}

test "shares that can't be shared out are still said to add up if they do" {
  expect texts([1, 2], one_in(Int.max_value()), halves_or_quarters)
    == ["just over 0.333333333333333333", "nearly 0.666666666666666667"]
}

// Returns the different texts, and then whether the shares add up, and whether their percentages
// do.
fn summary(shares: Shares, style: Style) -> (List<Text>, Bool, Bool) {
  var different = shares.parts.map(part => part.write(style))
  different.dedup()
  (different, shares.adds_up, shares.percentages_add_up)
}

test "shares that would need many more places to add up are only compared" {
  (tolerance, denominators, small, large) = each(
    (one_in(100), hundredths, "just over 4/100", "just over 17/100"),
    (one_in(100), halves_or_quarters, "just over 0.04", "just over 0.17"),
    (Tolerance.exact, hundredths, "nearly 0.0435", "just over 0.1739"),
  )

  shares = approximate_shares(List.filled(19, 1) + [4], tolerance, denominators)
  expect summary(shares, :mixed) == ([small, large], false, false)
}

test "adding up may cost two more places, but not three" {
  expect summary(approximate_shares([3, 3, 3, 8], one_in(100), hundredths), :percent)
    == (["nearly 17.65%", "just over 47.05%"], true, true)
  expect summary(approximate_shares([2, 7, 7, 7], one_in(100), hundredths), :percent)
    == (["nearly 9%", "just over 30%"], false, false)
}

test "places that the shares need anyway are kept" {
  expect summary(approximate_shares([10_000_000_000, 1, 1], one_in(100), :up_to(10_000)), :percent)
    == (["just over 99.99999998%", "nearly 0.00000001%"], true, true)
  expect summary(approximate_shares([1023, 1], :exact, hundredths), :percent)
    == (["99.90234375%", "0.09765625%"], true, true)
}

test "counts that make no whole are a failure that says why" {
  expect texts([], :exact, :up_to(10)) fails :zero_total
  expect texts([0, 0], :exact, :up_to(10)) fails :zero_total
  expect texts([5, -5], :exact, :up_to(10)) fails :negative_count
  expect texts([9_223_372_036_854_775_807, 1], :exact, :up_to(10)) fails :total_too_large
}
