// Writes exact ratios the way that people like to read them, such as "nearly two thirds".

pub module

must only panic explicitly

import ./src/approximation
import ./src/decimals
import ./src/denominators as choosing
import ./src/meaning
import ./src/ratio
import ./src/wording

pub type Ratio = ratio.Ratio
pub type RatioError = ratio.RatioError
pub type Denominator = ratio.Denominator
pub type Margin = ratio.Margin
pub type Tolerance = ratio.Tolerance
pub type Denominators = choosing.Denominators
pub type Approximation = approximation.Approximation
pub type Hedge = approximation.Hedge
pub type Mixed = approximation.Mixed
pub type Style = wording.Style
pub type Hedging = wording.Hedging

// Returns the value over the smallest allowed denominator that's within the tolerance, or as a
// decimal if there's none. A value between 0 and 1 is never shown as either.
pub fn approximate(
  value: Ratio,
  tolerance: Tolerance,
  denominators: Denominators,
) -> Approximation {
  claim result.value == value

  // A fraction has an allowed denominator, and is within the tolerance.
  claim if not result.is_decimal {
    choosing.allows(denominators, result.denominator)
      and meaning.is_within(value, tolerance, result.numerator, result.denominator)
  }

  // If any allowed denominator would do, the result is a fraction, and its own is no larger.
  claim every other: Denominator {
    if choosing.allows(denominators, other) and meaning.suits(value, tolerance, other) {
      not result.is_decimal and result.denominator <= other
    }
  }

  // A decimal is within the tolerance too, if 18 places are enough for that.
  claim if meaning.suits(value, tolerance, 1_000_000_000_000_000_000) {
    meaning.is_within(value, tolerance, result.numerator, result.denominator)
  }

  found = choosing.smallest(value, tolerance, denominators)
  denominator = found else decimals.denominator_for(value, tolerance)
  approximation.over(value, denominator, is_decimal: found is none)
}
