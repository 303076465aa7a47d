// What a caller gets for shares: a result for each count, and whether those add up, both as the
// numbers that were chosen and as percentages.

import ./approximation { Approximation }
import ./meaning
import ./percentage
import ./ratio { Ratio }
import ./share_counts { Whole }
import ./share_meaning
import ./share_search { Way }

pub data Shares {
  // There's a result for each count.
  parts: List<Approximation>,
  // The numbers that were chosen add up to exactly 1.
  adds_up: Bool,
  // The numbers that `:percent` writes for them add up to exactly 100, whatever their hedges.
  percentages_add_up: Bool,
}

pub spec fn Shares.values(self) -> [Ratio] { @parts.map(part => part.value) }
pub spec fn Shares.tops(self) -> [Int] { tops_of(@parts) }

pub spec fn Shares.bottom(self) -> Int {
  if @parts.size > 0 { @parts[0].denominator } else { 0 }
}

pub spec fn Shares.are_decimals(self) -> Bool { @parts.size > 0 and @parts[0].is_decimal }

pub spec fn are_parts_of(whole: Whole, parts: [Approximation]) -> Bool {
  parts.size == whole.shares.size and every at, part in parts { part.value == whole.shares[at] }
}

// Returns the parts, which are from one call, with whether they and their percentages add up.
pub fn with_sums(take parts: List<Approximation>) -> Shares {
  proved require parts.size > 0 and every part in parts {
    0 <= part.value.numerator <= part.value.denominator
      and part.denominator == parts[0].denominator
      and part.is_decimal == parts[0].is_decimal
  }

  claim result.parts == old parts
  claim result.adds_up == (result.tops().sum() == result.bottom())
  claim result.percentages_add_up == make_a_hundred(result.parts)

  Shares { adds_up: add_up(parts), percentages_add_up: percentages_add_up(parts), parts }
}

// Returns a result for each count, with the numerator that the way gives it.
pub fn show(whole: Whole, way: Way, is_decimal: Bool) -> List<Approximation> {
  proved require share_meaning.is_way(whole.shares, [], way.numerators, way.denominator)
  proved require if is_decimal { meaning.is_power_of_ten(way.denominator) }
  claim result.size == whole.shares.size and tops_of(result) == way.numerators
  claim every at, part in result {
    part.value == whole.shares[at]
      and part.kind == :chance
      and part.denominator == way.denominator
      and part.is_decimal == is_decimal
  }

  List.filled_by(whole.shares.size, at => {
    approximation.of_share(whole.shares[at], way.numerators[at], way.denominator, is_decimal)
  })
}

pub spec fn tops_of(parts: [Approximation]) -> [Int] {
  claim result.size == parts.size and every at, part in parts { result[at] == part.numerator }

  parts.map(part => Int(part.numerator))
}

// Whether these chances, which have one denominator, are shown as adding up to 1.
fn add_up(parts: [Approximation]) -> Bool {
  proved require parts.size > 0 and every part in parts { 0 <= part.numerator <= part.denominator }
  claim result == (tops_of(parts).sum() == parts[0].denominator)

  var sum: i128 = 0
  for at, part in parts {
    invariant sum == tops_of(parts)[..at].sum() and 0 <= sum <= at * (1 << 63)

    sum += part.numerator
  }

  sum == parts[0].denominator
}

// The percentages have the same number of places, and their sum is 100.
pub spec fn make_a_hundred(parts: [Approximation]) -> Bool {
  opaque

  every part in parts {
    parts.sum(each => percentage.of(each).numerator) == 100 * percentage.of(part).denominator
  }
}

// Whether the percentages that are written for these chances, which are from one call, make 100.
fn percentages_add_up(parts: [Approximation]) -> Bool {
  proved require parts.size > 0 and every part in parts { 0 <= part.numerator <= part.denominator }
  proved require every part in parts {
    part.denominator == parts[0].denominator and part.is_decimal == parts[0].is_decimal
  }

  claim result == make_a_hundred(parts)

  hundred = 100 * i128(percentage.of(parts[0]).denominator)
  var sum: i128 = 0
  for at, part in parts {
    invariant sum == parts[..at].sum(each => percentage.of(each).numerator)
    invariant 0 <= sum <= at * (1 << 63)

    sum += percentage.of(part).numerator
  }

  sum == hundred
}
