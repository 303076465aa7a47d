// Turns the number that was chosen into a percentage, which gets a hedge of its own.

import ./approximation { Approximation, Hedge, hedge_for }
import ./ratio { Denominator, Ratio }
import ./rounding { round, round_honestly }

// The number before the "%" is `numerator / denominator`, so 12.5% is 125/10.
pub data Percentage { numerator: i128, denominator: Denominator, hedge: Hedge }
  where -(1 << 126) <= numerator <= 1 << 126

pub fn of(shown: Approximation) -> Percentage {
  // Moving the point doesn't change the number, so the hedge stays. A decimal with fewer places is
  // already a whole percentage.
  if shown.is_decimal and shown.denominator > 100 {
    denominator = shown.denominator / 100
    return Percentage { numerator: shown.numerator, denominator, hedge: shown.hedge }
  }

  numerator = whole_percent(shown)
  Percentage {
    numerator,
    denominator: 1,
    hedge: hedge_for(shown.value, shown.kind, numerator, 100),
  }
}

// Returns the whole percentage that's nearest to the chosen number, and isn't misleading. So 1/1000
// gets 1%, since 0% would read as none.
fn whole_percent(shown: Approximation) -> i128 {
  // The whole part is split off first, since 100 times the numerator could overflow.
  parts = shown.split()
  fraction = Ratio { numerator: parts.numerator, denominator: parts.denominator }
  if parts.whole == 0 and not parts.is_negative {
    return round_honestly(fraction, shown.kind, 100).numerator
  }

  size = 100 * parts.whole + round(fraction, 100).numerator
  if parts.is_negative { -size } else { size }
}
