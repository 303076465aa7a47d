// Searches whose answers are far too large to count up to, or that have long lists of values,
// counts or denominators. A slow one fails by running out of time.

import fractions { Denominator, Denominators, Kind, Ratio, Tolerance }
import random
import ./helpers { one_in }

type Thousandths = Int where 1 <= it <= 1000
type Whole = Int where -3 <= it <= 3
type Offset = Int where -100 <= it <= 100

test "a short list of values is quick to compare within 0.1% or more" (
  values: List<Ratio>,
  thousandths: Thousandths,
  largest: Denominator,
) {
  margin = Ratio(thousandths, 1000)
  for tolerance in [Tolerance.absolute(margin), Tolerance.relative(margin)] {
    for kind in Kind.all {
      all = fractions.approximate_together(values, tolerance, :up_to(largest), kind)
      expect all.size == values.size
    }
  }
}

const scales = [1000, 1_000_000_000, 1_000_000_000_000_000]

// The values have one denominator already, so the answer is a fraction with no larger a one.
fn check(values: [Ratio], tolerance: Tolerance) {
  for kind in Kind.all {
    for shown in fractions.approximate_together(values, tolerance, :up_to(Int.max_value()), kind) {
      expect not shown.is_decimal and shown.denominator <= shown.value.denominator
    }
  }
}

test "small values of either sign are quick to compare, however small" (
  offsets: List<Offset>,
  thousandths: Thousandths,
) {
  for scale in scales {
    check(offsets.map(offset => Ratio(offset, scale)), :relative(Ratio(thousandths, 1000)))
  }
}

test "values next to whole numbers are quick to compare, within a share of their distance" (
  parts: List<(Whole, Offset)>,
  thousandths: Thousandths,
) {
  for scale in scales {
    values = parts.map(((whole, offset)) => Ratio(whole * scale + offset, scale))
    check(values, :absolute(Ratio(thousandths, 1000 * scale)))
  }
}

// Chances from about one in 10^15 up, spread evenly over this many powers of two.
fn many_chances(seed: u64, powers: Int) -> List<Ratio> {
  var rng = random.new(seed), chances = List<Ratio>()
  for at in 0..5000 {
    least = 1 << (49 - at % powers)
    chances.push(Ratio(1, least + rng.below(least)))
  }

  chances
}

fn check_many(chances: [Ratio]) {
  tolerance: Tolerance = :relative(Ratio(1, 1000))
  all = fractions.approximate_together(chances, tolerance, :up_to(Int.max_value()), each(Kind.all))
  expect all.size == chances.size and not all[0].is_decimal
}

test "a long table of chances is quick to compare, with the likeliest first" {
  check_many(many_chances(1, 49).sorted_by(chance => chance.denominator))
}

type Order = drawn | likeliest_first | likeliest_last

test "a long table of chances is quick to compare in any order, however they're spread" {
  var chances = many_chances(each(2, 3), each(1, 12, 49))
  match each(Order.all) {
    :drawn => {}
    :likeliest_first => chances.sort_by(chance => chance.denominator)
    :likeliest_last => chances.sort_by(chance => -chance.denominator)
  }

  check_many(chances)
}

test "a thousand close, small chances are quick to compare, though each pass gains little" {
  check_many(List.filled_by(1000, at => {
    Ratio { numerator: 100_000_000 + 1000 * at, denominator: 100_000_000_000_000 }
  }))
}

test "an amount just short of 1 is quick to compare, whether or not 1 is close enough" {
  trillion = 1_000_000_000_000
  values = [Ratio(trillion - 2, trillion), Ratio(1, 2)]
  (leeway, denominator) = each((2, 2), (1, 333_333_333_334))
  tolerance: Tolerance = :absolute(Ratio(leeway, trillion))
  all = fractions.approximate_together(values, tolerance, :up_to(Int.max_value()), :amount)
  expect all[0].denominator == denominator
}

const anything: Tolerance = :absolute(Ratio { numerator: 1, denominator: 1 })

test "a hundred shares are quick, though their ties rule out thousands of denominators" {
  times = each(2, 4, 10, 100)
  counts = List.filled_by(100, at => 1000 + (at / times).pow(2))
  listed = List
    .filled_by(10_000, at => Denominator(at + 1))
    .filter(denominator => denominator % times != 0 or denominator == 10_000)
  shares = fractions.approximate_shares(counts, anything, :one_of(listed))
  expect shares.adds_up and shares.parts[0].denominator == 10_000 and not shares.parts[0].is_decimal
}

test "a hundred shares are quick, though no denominator can spare parts for the small ones" {
  counts = List.filled_by(99, at => at + 1) + [1_000_000_000]
  shares = fractions.approximate_shares(counts, anything, :up_to(10_000))
  expect shares.adds_up and shares.parts[0].is_decimal
}

test "exact shares are quick, however large their total" {
  most = Int.max_value()
  shares = fractions.approximate_shares([1, most - 3, 2], :exact, :up_to(most))
  expect shares.adds_up and shares.parts[0].denominator == most
}

test "a long list of shares is quick if it has few different counts" {
  counts = List.filled_by(20_000, at => 1 + at % 7)
  expect fractions.approximate_shares(counts, anything, :up_to(100_000)).adds_up
}

// The same denominators as `:up_to(largest)`, in a drawn order.
fn shuffled_up_to(largest: Size) -> Denominators {
  var listed = List.filled_by(largest, at => Denominator(at + 1)), rng = random.new(1)
  rng.shuffle(edit listed)
  :one_of(listed)
}

// Any denominator suits a whole number, so a search mustn't go through those again for each one.
test "a long list of denominators is quick, wherever the values that rule them out are" {
  var rng = random.new(2), drawn = List<Ratio>()
  for _ in 0..each(3, 30_000) { drawn.push(Ratio(rng.below(120_000) - 30_000, 30_000)) }
  wholes = List.filled_by(30_000, at => Ratio { numerator: at, denominator: 1 })
  values = each(drawn + wholes, wholes + drawn)

  tolerance = each(Tolerance.exact, one_in(50_000), :relative(Ratio(1, 1000)))
  expect fractions.approximate_together(values, tolerance, shuffled_up_to(100_000))
    == fractions.approximate_together(values, tolerance, :up_to(100_000))
}

test "shares are quick with a long list of denominators, and get what :up_to gives" {
  counts = List.filled_by(each(3, 30_000), at => 1 + at % 7) + [each(1, 1_000_000_000)]
  tolerance = each(Tolerance.exact, one_in(100))
  expect fractions.approximate_shares(counts, tolerance, shuffled_up_to(100_000))
    == fractions.approximate_shares(counts, tolerance, :up_to(100_000))
}

test "a long list of denominators is quick when a few values take turns to rule it out" {
  values = List.filled(30_000, Ratio(1, 1)) + [Ratio(1, 2), Ratio(1, 3)]
  listed = List
    .filled_by(60_000, at => Denominator(at + 1))
    .filter(denominator => denominator % 6 != 0 or denominator == 60_000)
  expect fractions.approximate_together(values, :exact, :one_of(listed))[0].denominator == 60_000
}
