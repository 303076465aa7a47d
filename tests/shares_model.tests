// Compares `approximate_shares` with trying every way to round. This is written from the rules for
// sharing out, and only uses the package to compare, which model.tests checks.

import fractions { Denominator, Denominators, Ratio, Tolerance }
import random

data Limit { thousandths: Size, is_relative: Bool }

fn Limit.tolerance(self) -> Tolerance {
  margin = Ratio { numerator: @thousandths, denominator: 1000 }
  if @is_relative { :relative(margin) } else { :absolute(margin) }
}

// Each share's miss, times the total and the denominator.
fn misses(counts: [Int], tops: [Int], bottom: Int) -> List<i128> {
  total = i128(counts.sum())
  List.filled_by(counts.size, at => (tops[at] * total - i128(counts[at]) * bottom).abs())
}

fn hides(counts: [Int], count: Int, top: i128, bottom: Int) -> Bool {
  0 < count < counts.sum() and (top == 0 or top == bottom)
}

fn is_way(counts: [Int], limits: [Limit], tops: [Int], bottom: Int) -> Bool {
  if tops.sum() != bottom { return false }
  for at, miss in misses(counts, tops, bottom) {
    if miss >= counts.sum() or hides(counts, counts[at], tops[at], bottom) { return false }
    for limit in limits {
      base: i128 = if limit.is_relative { counts[at] } else { counts.sum() }
      if miss * 1000 > base * limit.thousandths * bottom { return false }
    }

    for other, count in counts {
      if count < counts[at] and tops[other] > tops[at] { return false }
      if count == counts[at] and tops[other] != tops[at] { return false }
    }
  }

  true
}

// The counts are sorted from the largest down, which is the order in which a tie is broken.
fn best_way(counts: [Int], limits: [Limit], bottom: Int) -> List<Int>? {
  floors = counts.map(count => Int(i128(count) * bottom / counts.sum()))
  var ways = List<List<Int>>()
  for ups in 0..1 << counts.size {
    tops = List.filled_by(counts.size, at => floors[at] + ((ups >> at) & 1))
    if is_way(counts, limits, tops, bottom) { ways.push(tops) }
  }

  ways.min_by(tops => (misses(counts, tops, bottom).sum(), tops.map(top => -top)))
}

fn places_to_compare(counts: [Int], limit: Limit) -> Int {
  values = counts.map(count => Ratio(count, counts.sum()))
  compared = fractions.approximate_together(values, limit.tolerance(), :one_of([]))
  "{compared[0].denominator}".size - 1
}

fn decimal_bottoms(counts: [Int], limit: Limit) -> List<Int> {
  total = i128(counts.sum())
  most = min(places_to_compare(counts, limit) + 2, 18)
  List.filled_by(most + 1, places => 10.pow(places)).filter(bottom => counts.all(count => {
    not hides(counts, count, (2 * i128(count) * bottom + total) / (2 * total), bottom)
  }))
}

data Choice { tops: List<Int>, bottom: Int, is_decimal: Bool }

fn first_way(counts: [Int], limits: [Limit], bottoms: [Int], is_decimal: Bool) -> Choice? {
  for bottom in bottoms {
    if best_way(counts, limits, bottom) is some(tops) { return Choice { tops, bottom, is_decimal } }
  }

  none
}

fn slow_choice(counts: [Int], limit: Limit, denominators: Denominators) -> Choice? {
  allowed = match denominators {
    :one_of(listed) => listed.map(bottom => Int(bottom)).sorted()
    :up_to(largest) => List.filled_by(largest, at => at + 1)
  }

  if first_way(counts, [limit], allowed, false) is some(found) { return found }

  powers = decimal_bottoms(counts, limit)
  if first_way(counts, [limit], powers, true) is some(found) { return found }
  if limit.thousandths > 0 { return none }
  rough = [true, false].map(is_relative => Limit { thousandths: 1, is_relative })
  first_way(counts, rough, powers, true)
}

fn check(counts: [Int], limit: Limit, denominators: Denominators) {
  shares = fractions.approximate_shares(counts, limit.tolerance(), denominators)
  values = counts.map(count => Ratio(count, counts.sum()))
  expect shares.parts.map(part => part.value) == values
  expect shares.adds_up == (shares.parts.sum(part => part.numerator) == shares.parts[0].denominator)

  falling = counts.sorted().reversed()
  expected = slow_choice(falling, limit, denominators) else {
    expect shares.parts == fractions.approximate_together(values, limit.tolerance(), denominators)
    return
  }

  for at, part in shares.parts {
    rank = falling.find(counts[at]) else panic("sorting lost a count")
    expect part.numerator == expected.tops[rank]
    expect (part.denominator, part.is_decimal) == (expected.bottom, expected.is_decimal)
  }
}

test "every three small counts are shared out as a slow search does it" {
  limit = Limit { thousandths: each(0, 10, 100, 1000), is_relative: each(false, true) }
  denominators = each(Denominators.up_to(9), :one_of([10, 4]), :one_of([]))
  for digits in 1..1000 {
    check([digits / 100, digits / 10 % 10, digits % 10], limit, denominators)
  }
}

test "longer lists, with tied counts and tied misses, are shared out as a slow search does it" {
  limit = Limit { thousandths: each(0, 5, 50, 300, 9000), is_relative: each(false, true) }
  var rng = random.new(u64(limit.thousandths))
  for _ in 0..300 {
    spread = [5, 12, 40, 1000][rng.below(4)]
    pool = List.filled_by(2 + rng.below(6), _ => rng.below(spread))
    counts =
      List.filled_by(1 + rng.below(7), _ => pool[rng.below(pool.size)]) + [1 + rng.below(spread)]
    check(counts, limit, :up_to(1 + rng.below(30)))
    check(counts, limit, :one_of(List.filled_by(3, _ => Denominator(1 + rng.below(100)))))
  }
}
