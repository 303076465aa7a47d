// Puts a value over a given denominator.

import ./meaning
import ./ratio { Denominator, Kind, Ratio, Tolerance, allowance }

// `excess` is what the value has over the fraction, in parts of the product of their denominators.
pub data Rounding { numerator: i128, excess: i128 }
  where -(1 << 126) <= numerator <= 1 << 126 and -(1 << 63) < excess < 1 << 63

// Returns the nearest numerator. A tie goes away from zero.
pub fn round(value: Ratio, denominator: Denominator) -> Rounding {
  claim result.excess == meaning.excess(value, result.numerator, denominator)
  claim 2 * meaning.size_of(result.excess) <= value.denominator
  claim if 2 * meaning.size_of(result.excess) == value.denominator {
    (result.excess < 0) == (value.numerator > 0)
  }

  scaled = i128(value.numerator) * denominator
  below = scaled.floor_div(value.denominator)
  rest = scaled.floor_mod(value.denominator)
  if 2 * rest > value.denominator or (2 * rest == value.denominator and scaled > 0) {
    Rounding { numerator: below + 1, excess: rest - value.denominator }
  } else {
    Rounding { numerator: below, excess: rest }
  }
}

// Rounds to the given numerator, which is one of the two that are next to the value.
pub fn round_to(value: Ratio, numerator: Int, denominator: Denominator) -> Rounding {
  proved require meaning.size_of(meaning.excess(value, numerator, denominator)) < value.denominator
  claim result.numerator == numerator
    and result.excess == meaning.excess(value, numerator, denominator)

  excess = i128(value.numerator) * denominator - i128(numerator) * value.denominator
  Rounding { numerator, excess }
}

// Whether this numerator would make a partial value read as none, or a partial chance as all.
pub fn is_misleading(value: Ratio, kind: Kind, numerator: i128, denominator: Denominator) -> Bool {
  value.is_partial() and (numerator == 0 or (kind == :chance and numerator == denominator))
}

// Returns the nearest numerator that isn't misleading. A partial chance has none over 1.
pub fn round_honestly(value: Ratio, kind: Kind, denominator: Denominator) -> Rounding {
  require denominator > 1 or not value.is_partial_chance(kind)
  claim result.excess == meaning.excess(value, result.numerator, denominator)
  claim meaning.is_honest(value, kind, result.numerator, denominator)
  claim meaning.is_closest(value, kind, result.numerator, denominator)
  claim meaning.breaks_ties_outward(value, kind, result.numerator, denominator)

  nearest = round(value, denominator)
  if not is_misleading(value, kind, nearest.numerator, denominator) { return nearest }

  // The next numerator on the value's side is the closest one that's left.
  if nearest.excess > 0 {
    Rounding { numerator: nearest.numerator + 1, excess: nearest.excess - value.denominator }
  } else {
    Rounding { numerator: nearest.numerator - 1, excess: nearest.excess + value.denominator }
  }
}

// Whether some fraction with this denominator is within the tolerance, and isn't misleading.
pub fn fits(value: Ratio, kind: Kind, tolerance: Tolerance, denominator: Denominator) -> Bool {
  claim result == meaning.suits(value, kind, tolerance, denominator)

  if denominator == 1 and value.is_partial_chance(kind) { return false }
  is_within(value, tolerance, round_honestly(value, kind, denominator), denominator)
}

pub inline fn is_within(
  value: Ratio,
  tolerance: Tolerance,
  rounded: Rounding,
  denominator: Denominator,
) -> Bool {
  proved require rounded.excess == meaning.excess(value, rounded.numerator, denominator)
  claim result == meaning.is_within(value, tolerance, rounded.numerator, denominator)

  allowed = allowance(value, tolerance)
  gap = rounded.excess.abs()

  // A product that overflows is larger than any gap.
  limit = allowed.size.checked_mul(denominator) else return true
  gap * allowed.parts <= limit
}
