// Percentages, as a caller sees them.

import fractions { Denominators, Hedging, Kind, Ratio, approximate, approximate_shares }
import ./helpers { one_in, texts }

fn exactly(value: Ratio, denominators: Denominators, kind: Kind = :chance) -> Text {
  approximate(value, :exact, denominators, kind).write(:percent)
}

test "hundredths are written as they were chosen" {
  (value, directed, about) = each(
    (Ratio(6643, 10_000), "just over 66%", "about 66%"),
    (Ratio(1, 4), "25%", "25%"),
    (Ratio(0, 1), "0%", "0%"),
    (Ratio(1, 1), "100%", "100%"),
  )

  shown = approximate(value, one_in(100), :one_of([100]))
  expect shown.write(:percent) == directed and shown.write(:percent, :about) == about
}

test "a fraction is rounded to a whole percentage, and a tie goes away from zero" {
  expect exactly(Ratio(2, 3), :up_to(10)) == "nearly 67%"
  expect exactly(Ratio(1, 8), :up_to(10)) == "nearly 13%"
  expect exactly(Ratio(-1, 8), :up_to(10)) == "just above -13%"
  expect exactly(Ratio(11, 4), :up_to(10)) == "275%"
}

test "the hedge compares the true value with the percentage" {
  (value, text) = each((Ratio(668, 1000), "nearly 67%"), (Ratio(67, 100), "67%"))
  shown = approximate(value, one_in(100), :up_to(10))
  expect shown.write(:mixed) == "just over 2/3" and shown.write(:percent) == text
}

test "it's the chosen number that's rounded, and not the value" {
  shown = approximate(Ratio(3, 10), one_in(4), :up_to(10))
  expect shown.write(:percent) == "less than 50%"
}

test "rounding to a percentage can be a far miss" {
  expect approximate(Ratio(1, 70), :exact, :one_of([70])).write(:percent, each(Hedging.all))
    == "more than 1%"
  expect exactly(Ratio(69, 70), :one_of([70])) == "less than 99%"
  expect exactly(Ratio(69, 70), :one_of([70]), :amount) == "nearly 99%"
}

test "shares add up by the numbers that were chosen" {
  poll = approximate_shares([612, 355, 237], one_in(100), :one_of([100]))
  expect texts(poll.parts, :percent) == ["nearly 51%", "just over 29%", "nearly 20%"]

  thirds = approximate_shares([1, 1, 1], each(one_in(100), :exact), :up_to(10))
  expect texts(thirds.parts, :percent) == List.filled(3, "just over 33%")
  expect poll.adds_up and thirds.adds_up
}

test "shares that add up are told when their percentages don't" {
  fortieths = approximate_shares(List.filled(40, 1), :exact, :up_to(100))
  thirds = approximate_shares([1, 1, 1], :exact, :up_to(100))
  eighths = approximate_shares([1, 3, 4], :exact, :up_to(100))
  expect texts(fortieths.parts, :percent) == List.filled(40, "nearly 3%")
  expect texts(eighths.parts, :percent) == ["nearly 13%", "nearly 38%", "50%"]
  for shares in [fortieths, thirds, eighths] {
    expect shares.adds_up and not shares.percentages_add_up
  }
}

test "percentages add up if their roundings cancel" {
  shares = approximate_shares([1, 2], :exact, :up_to(100))
  expect texts(shares.parts, :percent) == ["just over 33%", "nearly 67%"]
  expect shares.adds_up and shares.percentages_add_up
}

test "hedges play no part in the sum of the percentages" {
  two = approximate_shares([999, 1], :exact, :one_of([1000]))
  expect texts(two.parts, :percent) == ["more than 99%", "less than 1%"]
  expect two.adds_up and two.percentages_add_up

  three = approximate_shares([998, 1, 1], :exact, :one_of([1000]))
  expect three.adds_up and not three.percentages_add_up
}

test "percentages can add up though their shares don't" {
  shares = approximate_shares([3, 7, 7, 7], one_in(1000), :one_of([1000]))
  expect texts(shares.parts) == ["125/1000"] + List<Text>.filled(3, "nearly 292/1000")
  expect texts(shares.parts, :percent) == ["nearly 13%"] + List<Text>.filled(3, "just over 29%")
  expect not shares.adds_up and shares.percentages_add_up
}

test "a decimal's point moves two places, and it keeps those that are left" {
  (value, text) = each(
    (Ratio(1, 2), "50%"),
    (Ratio(1, 4), "25%"),
    (Ratio(1, 16), "6.25%"),
    (Ratio(1, 125), "0.8%"),
    (Ratio(-1, 2000), "-0.05%"),
    (Ratio(1, 7), "nearly 14.3%"),
  )

  expect exactly(value, :one_of([3])) == text
}

test "decimals that are compared keep the same places" {
  both = fractions.approximate_together([Ratio(1, 8), Ratio(1, 2)], :exact, :one_of([3]))
  expect texts(both, :percent) == ["12.5%", "50.0%"]
}

test "the largest and smallest numbers are written in full" {
  most = Int.max_value()
  expect exactly(Ratio(most, 1), :one_of([most])) == "922337203685477580700%"
  expect exactly(Ratio(Int.min_value(), 1), :one_of([most])) == "-922337203685477580800%"

  both = fractions.approximate_together([Ratio(most, 1), Ratio(1, most)], :exact, :one_of([]))
  expect texts(both, :percent)
    == ["922337203685477580700.0000000000000000%", "less than 0.0000000000000001%"]
}

test "a small chance isn't 0%, nor a large one 100%" {
  hedging = each(Hedging.all)
  (thousandths, text) =
    each((1, "less than 1%"), (4, "less than 1%"), (995, "more than 99%"), (999, "more than 99%"))

  expect approximate(Ratio(thousandths, 1000), :exact, :up_to(1000)).write(:percent, hedging)
    == text
}

test "an amount may be 100%, but isn't 0%" {
  expect exactly(Ratio(999, 1000), :up_to(1000), :amount) == "nearly 100%"
  expect exactly(Ratio(1, 1000), :up_to(1000), :amount) == "less than 1%"
}

test "a value that can't be a chance is rounded in the usual way" {
  expect exactly(Ratio(1001, 1000), :up_to(1000)) == "just over 100%"
  expect exactly(Ratio(1999, 1000), :up_to(1000)) == "nearly 200%"
  expect exactly(Ratio(-999, 1000), :up_to(1000)) == "just above -100%"
}

test "zero has no minus sign, nor a negative number's hedge" {
  expect exactly(Ratio(-1, 1000), :up_to(1000)) == "less than 0%"

  both =
    fractions.approximate_together([Ratio(-1, 10_000), Ratio(1, 1000)], one_in(100), :one_of([]))
  expect texts(both, :percent) == ["less than 0.0%", "0.1%"]
}
