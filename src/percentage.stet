// Turns the number that was chosen into a percentage, which gets a hedge of its own.

part proofs/percentage

import ./approximation { Approximation, Hedge, hedge_for, miss_cannot_overflow, is_right_hedge }
import ./meaning
import ./ratio { Denominator, Kind, Ratio }
import ./rounding { round, round_honestly }

// The number before the "%" is `numerator / denominator`, so 12.5% is 125/10.
pub data Percentage { numerator: i128, denominator: Denominator, hedge: Hedge }
  where -(1 << 126) <= numerator <= 1 << 126

pub fn of(shown: Approximation) -> Percentage {
  spec value = shown.value
  spec bottom = 100 * result.denominator

  // It's hedged just when it isn't the true value, and never the wrong way.
  claim is_right_hedge(result.hedge, value, shown.kind, result.numerator, bottom)

  // A decimal is the same number with two places fewer. Anything else is a whole percentage.
  claim meaning.is_power_of_ten(result.denominator)
  claim if shown.is_decimal {
    bottom == max(shown.denominator, 100)
      and result.numerator * shown.denominator == shown.numerator * bottom
  } else {
    result.denominator == 1
      and meaning.is_nearest_percent(
        value, shown.kind, result.numerator, shown.numerator, shown.denominator,
      )
  }

  // Nothing above 0 reads as 0%, nor a chance below 1 as 100%, and the sign is never wrong or lost.
  claim (value.numerator > 0) == (result.numerator > 0)
  claim if shown.kind == :chance and value.numerator < value.denominator {
    result.numerator < bottom
  }

  claim (value.numerator < 0)
    == (result.numerator < 0 or (result.numerator == 0 and result.hedge == :well_under))

  // A number from 0 to 1 gets a percentage from 0 to 100.
  claim if 0 <= shown.numerator <= shown.denominator { 0 <= result.numerator <= bottom }

  // Moving the point doesn't change the number, so the hedge stays. A decimal with fewer places is
  // already a whole percentage.
  if shown.is_decimal and shown.denominator > 100 {
    denominator = shown.denominator / 100
    return Percentage { numerator: shown.numerator, denominator, hedge: shown.hedge }
  }

  numerator = whole_percent(shown)
  proof two_misses_cannot_overflow(shown.value, shown.numerator, shown.denominator, numerator)
  Percentage {
    numerator,
    denominator: 1,
    hedge: hedge_for(shown.value, shown.kind, numerator, 100),
  }
}

// Returns the whole percentage that's nearest to the chosen number, and isn't misleading. So 1/1000
// gets 1%, since 0% would read as none.
fn whole_percent(shown: Approximation) -> i128 {
  claim meaning.is_honest(shown.value, shown.kind, result, 100)
  claim meaning.is_nearest_percent(
    shown.value, shown.kind, result, shown.numerator, shown.denominator,
  )
  claim meaning.size_of(100 * shown.numerator - result * shown.denominator) < shown.denominator

  // The whole part is split off first, since 100 times the numerator could overflow.
  parts = shown.split()
  fraction = Ratio { numerator: parts.numerator, denominator: parts.denominator }
  if parts.whole == 0 and not parts.is_negative {
    prove fraction.numerator == shown.numerator
    prove if shown.numerator > 0 { shown.value.is_partial() }
    return round_honestly(fraction, shown.kind, 100).numerator
  }

  prove parts.whole <= 1 << 64
  size = 100 * parts.whole + round(fraction, 100).numerator
  percent = if parts.is_negative { -size } else { size }
  proof rounding_is_nearest(shown.value, shown.kind, percent, shown.numerator, shown.denominator)
  percent
}

// Of two results that are compared or shared out, the smaller never gets the larger percentage, and
// equal ones get the same.
pub proof fn keeps_order(a: Approximation, b: Approximation) {
  require a.kind == b.kind and a.denominator == b.denominator and a.is_decimal == b.is_decimal
  claim of(a).denominator == of(b).denominator
  claim if a.numerator <= b.numerator { of(a).numerator <= of(b).numerator }

  low = of(a).numerator
  high = of(b).numerator
  scaling_keeps_order(low, high, a.denominator)
  if a.is_decimal {
    scaling_keeps_order(a.numerator, b.numerator, 100 * of(a).denominator)
  } else if a.numerator <= b.numerator and low > high {
    stays_at_least_one(b.value, b.numerator, b.denominator)
    prove if b.value.numerator >= b.value.denominator { high >= 100 }

    // Each could have had the other's percentage.
    prove meaning.is_honest(a.value, a.kind, high, 100)
    prove meaning.is_honest(b.value, b.kind, low, 100)
  }
}
