// Finds the smallest denominator, or the fewest decimal places, that can be shared out, and turns
// that into results.

import ./approximation { Approximation }
import ./decimals
import ./denominator_search { Denominators }
import ./meaning
import ./percentage
import ./ratio { Denominator, Ratio, Tolerance }
import ./share_counts { Whole }
import ./share_meaning
import ./share_rounding { share_out }

// A denominator that has been shared out, with a numerator for each count.
pub data Way { numerators: List<Int>, denominator: Denominator }

pub fn as_fractions(whole: Whole, tolerance: Tolerance, denominators: Denominators) -> Way? {
  claim (result is not none)
    == share_meaning.has_allowed_way(whole.shares, [tolerance], denominators)
  claim if result is some(way) {
    share_meaning.is_best_allowed_way(
      whole.shares,
      [tolerance],
      denominators,
      way.numerators,
      way.denominator,
    )
  }

  match denominators {
    :one_of(listed) => smallest_of(whole, [tolerance], listed)
    :up_to(largest) => smallest_up_to(whole, tolerance, largest)
  }
}

pub fn as_decimals(whole: Whole, tolerance: Tolerance) -> Way? {
  spec limits = share_meaning.decimal_limits(whole.shares, tolerance)
  claim (result is not none) == share_meaning.has_decimal_way(whole.shares, tolerance, limits)
  claim if result is some(way) {
    share_meaning.is_best_decimal_way(
      whole.shares, tolerance, limits, way.numerators, way.denominator,
    )
  }

  if shortest(whole, tolerance, [tolerance]) is some(found) { return found }
  if not tolerance.is_zero() { return none }
  shortest(whole, tolerance, [decimals.a_tenth_of_a_percent, decimals.a_thousandth])
}

fn shortest(whole: Whole, tolerance: Tolerance, limits: [Tolerance]) -> Way? {
  claim (result is not none) == share_meaning.has_decimal_way(whole.shares, tolerance, limits)
  claim if result is some(way) {
    share_meaning.is_best_decimal_way(
      whole.shares, tolerance, limits, way.numerators, way.denominator,
    )
  }

  smallest_of(whole, limits, powers_to_try(whole.shares, tolerance))
}

// Adding up may cost two more places than comparing the shares does.
fn powers_to_try(shares: [Ratio], tolerance: Tolerance) -> List<Denominator> {
  claim every power: Denominator {
    result.has(power)
      == (meaning.is_honest_power(shares, power)
        and share_meaning.is_short_enough(shares, tolerance, power))
  }

  compared = decimals.denominator_for(shares, :chance, tolerance)

  // No other number of places is right for comparing.
  proof share_meaning.short_enough_means(shares, tolerance, compared)
  decimals.honest_powers(shares).filter(power => power <= 100 * i128(compared))
}

fn smallest_of(whole: Whole, tolerances: [Tolerance], listed: [Denominator]) -> Way? {
  claim if result is some(way) {
    listed.has(way.denominator)
      and share_meaning.is_best_way(whole.shares, tolerances, way.numerators, way.denominator)
  }

  claim every other in listed {
    if share_meaning.can_share_out(whole.shares, tolerances, other) {
      result is some(way) and way.denominator <= other
    }
  }

  for denominator in listed.sorted() {
    if share_out(whole, tolerances, denominator) is some(numerators) {
      return Way { numerators, denominator }
    }
  }

  none
}

// A denominator can only be shared out if it suits each share, so this starts at the first that
// does.
fn smallest_up_to(whole: Whole, tolerance: Tolerance, largest: Denominator) -> Way? {
  claim (result is not none)
    == share_meaning.has_allowed_way(whole.shares, [tolerance], :up_to(largest))
  claim if result is some(way) {
    share_meaning.is_best_allowed_way(
      whole.shares,
      [tolerance],
      :up_to(largest),
      way.numerators,
      way.denominator,
    )
  }

  prove every other: Denominator {
    every tops: List<Int> {
      if share_meaning.is_way(whole.shares, [tolerance], tops, other) {
        meaning.suits_all(whole.shares, :chance, tolerance, other)
      }
    }
  }

  first = try denominator_search.smallest(whole.shares, :chance, tolerance, :up_to(largest))
  for denominator in first..=largest {
    if share_out(whole, [tolerance], denominator) is some(numerators) {
      return Way { numerators, denominator }
    }
  }

  none
}

pub fn show(whole: Whole, way: Way, is_decimal: Bool) -> List<Approximation> {
  proved require share_meaning.is_way(whole.shares, [], way.numerators, way.denominator)
  proved require if is_decimal { meaning.is_power_of_ten(way.denominator) }
  claim result.size == whole.shares.size and tops_of(result) == way.numerators
  claim every at, part in result {
    part.value == whole.shares[at]
      and part.kind == :chance
      and part.denominator == way.denominator
      and part.is_decimal == is_decimal
  }

  List.filled_by(whole.shares.size, at => {
    approximation.of_share(whole.shares[at], way.numerators[at], way.denominator, is_decimal)
  })
}

pub spec fn tops_of(parts: [Approximation]) -> [Int] {
  claim result.size == parts.size and every at, part in parts { result[at] == part.numerator }

  parts.map(part => Int(part.numerator))
}

// Whether these chances, which have one denominator, are shown as adding up to 1.
pub fn add_up(parts: [Approximation]) -> Bool {
  proved require parts.size > 0 and every part in parts { 0 <= part.numerator <= part.denominator }
  claim result == (tops_of(parts).sum() == parts[0].denominator)

  var sum: i128 = 0
  for at, part in parts {
    invariant sum == tops_of(parts)[..at].sum() and 0 <= sum <= at * (1 << 63)

    sum += part.numerator
  }

  sum == parts[0].denominator
}

// The percentages have the same number of places, and their sum is 100.
pub spec fn make_a_hundred(parts: [Approximation]) -> Bool {
  opaque

  every part in parts {
    parts.sum(each => percentage.of(each).numerator) == 100 * percentage.of(part).denominator
  }
}

// Whether the percentages that are written for these chances, which are from one call, make 100.
pub fn percentages_add_up(parts: [Approximation]) -> Bool {
  proved require parts.size > 0 and every part in parts { 0 <= part.numerator <= part.denominator }
  proved require every part in parts {
    part.denominator == parts[0].denominator and part.is_decimal == parts[0].is_decimal
  }

  claim result == make_a_hundred(parts)

  hundred = 100 * i128(percentage.of(parts[0]).denominator)
  var sum: i128 = 0
  for at, part in parts {
    invariant sum == parts[..at].sum(each => percentage.of(each).numerator)
    invariant 0 <= sum <= at * (1 << 63)

    sum += percentage.of(part).numerator
  }

  sum == hundred
}
