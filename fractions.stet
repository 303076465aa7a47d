// Writes exact ratios the way that people like to read them, such as "nearly two thirds".

pub module

must not panic

import ./src/approximation
import ./src/decimals
import ./src/denominators as choosing
import ./src/meaning
import ./src/ratio
import ./src/shares
import ./src/whole as counting
import ./src/wording

pub type Ratio = ratio.Ratio
pub type RatioError = ratio.RatioError
pub type CountsError = counting.CountsError
pub type Denominator = ratio.Denominator
pub type Kind = ratio.Kind
pub type Margin = ratio.Margin
pub type Tolerance = ratio.Tolerance
pub type Denominators = choosing.Denominators
pub type Approximation = approximation.Approximation
pub type Hedge = approximation.Hedge
pub type Mixed = approximation.Mixed
pub type Style = wording.Style
pub type Hedging = wording.Hedging

// Returns the value over the smallest allowed denominator that's within the tolerance, or as a
// decimal if there's none. A value between 0 and 1 is never shown as 0, nor as 1 unless it's an
// amount.
pub fn approximate(
  value: Ratio,
  tolerance: Tolerance,
  denominators: Denominators,
  kind: Kind = :chance,
) -> Approximation {
  claim terminates
  claim result.value == value and result.kind == kind

  // It's the closest that its denominator can honestly come, and a tie goes away from zero.
  claim meaning.is_closest(value, kind, result.numerator, result.denominator)
  claim meaning.breaks_ties_outward(value, kind, result.numerator, result.denominator)

  // A fraction has an allowed denominator, and is within the tolerance.
  claim if not result.is_decimal {
    choosing.allows(denominators, result.denominator)
      and meaning.is_within(value, tolerance, result.numerator, result.denominator)
  }

  // If any allowed denominator would do, the result is a fraction, and its own is no larger.
  claim every other: Denominator {
    if choosing.allows(denominators, other) and meaning.suits(value, kind, tolerance, other) {
      not result.is_decimal and result.denominator <= other
    }
  }

  // Only a value between 0 and 1 ever passes over a fraction that's within the tolerance, and an
  // amount only passes over one that isn't above 0.
  claim every other: Denominator {
    every top: i128 {
      if choosing.allows(denominators, other)
          and meaning.is_within(value, tolerance, top, other)
          and (result.is_decimal or other < result.denominator) {
        0 < value.numerator < value.denominator and (kind == :chance or top <= 0)
      }
    }
  }

  // A decimal is within the tolerance too, if 18 places are enough for that.
  claim if meaning.suits(value, kind, tolerance, 1_000_000_000_000_000_000) {
    meaning.is_within(value, tolerance, result.numerator, result.denominator)
  }

  // It has the fewest places that are enough.
  claim if result.is_decimal {
    meaning.has_right_places([value], kind, tolerance, result.denominator)
  }

  spec rough = meaning.a_tenth_of_a_percent()

  // Asking for an exact result never gets one that's over 0.1% out, if 18 places can prevent that.
  claim if meaning.allows_no_miss(tolerance)
      and meaning.suits(value, kind, rough, 1_000_000_000_000_000_000) {
    meaning.is_within(value, rough, result.numerator, result.denominator)
  }

  // Nor is it ever over 0.001 out, however large the value is.
  claim if meaning.allows_no_miss(tolerance) {
    meaning.is_within(value, meaning.a_thousandth(), result.numerator, result.denominator)
  }

  found = choosing.smallest([value], kind, tolerance, denominators)
  denominator = found else decimals.denominator_for([value], kind, tolerance)
  shown = approximation.over(value, kind, denominator, is_decimal: found is none)

  // Without this step, the proof takes a long search.
  proof meaning.closest_is_within(value, kind, tolerance, shown.numerator, denominator)
  shown
}

// Returns the values, in the same order, over the smallest allowed denominator that suits them all.
// If there's none, they're all decimals with the same number of places. They're all of one kind.
//
// With `:up_to`, several values and a tiny tolerance, this may try each denominator in turn.
pub fn approximate_together(
  values: [Ratio],
  tolerance: Tolerance,
  denominators: Denominators,
  kind: Kind = :chance,
) -> List<Approximation> {
  claim terminates
  claim result.size == values.size and every at, shown in result { shown.value == values[at] }
  claim every shown in result { shown.kind == kind }

  // They share one denominator, and either all are decimals or none is.
  claim every shown in result {
    shown.denominator == result[0].denominator and shown.is_decimal == result[0].is_decimal
  }

  // Each is the closest that the denominator can honestly come, and a tie goes away from zero.
  claim every shown in result {
    meaning.is_closest(shown.value, kind, shown.numerator, shown.denominator)
      and meaning.breaks_ties_outward(shown.value, kind, shown.numerator, shown.denominator)
  }

  // Fractions have an allowed denominator, and are within the tolerance.
  claim every shown in result {
    if not shown.is_decimal {
      choosing.allows(denominators, shown.denominator)
        and meaning.is_within(shown.value, tolerance, shown.numerator, shown.denominator)
    }
  }

  // If any allowed denominator would do for all, they're fractions, and their own is no larger.
  claim every other: Denominator {
    if choosing.allows(denominators, other) and meaning.suits_all(values, kind, tolerance, other) {
      every shown in result { not shown.is_decimal and shown.denominator <= other }
    }
  }

  // Decimals are within the tolerance too, if 18 places are enough for that.
  claim if meaning.suits_all(values, kind, tolerance, 1_000_000_000_000_000_000) {
    every shown in result {
      meaning.is_within(shown.value, tolerance, shown.numerator, shown.denominator)
    }
  }

  // They have the fewest places that are enough for all.
  claim every shown in result {
    if shown.is_decimal {
      meaning.has_right_places(values, kind, tolerance, shown.denominator)
    }
  }

  spec rough = meaning.a_tenth_of_a_percent()

  // Asking for exact results never gets one that's over 0.1% out, if 18 places can prevent that.
  claim if meaning.allows_no_miss(tolerance)
      and meaning.suits_all(values, kind, rough, 1_000_000_000_000_000_000) {
    every shown in result {
      meaning.is_within(shown.value, rough, shown.numerator, shown.denominator)
    }
  }

  // Nor is one ever over 0.001 out, however large its value is.
  claim if meaning.allows_no_miss(tolerance) {
    every shown in result {
      meaning.is_within(shown.value, meaning.a_thousandth(), shown.numerator, shown.denominator)
    }
  }

  // The smaller of two values never looks larger, and equal ones look alike.
  claim every a in result {
    every b in result {
      if meaning.excess(a.value, b.value.numerator, b.value.denominator) <= 0 {
        a.numerator <= b.numerator
      }
    }
  }

  found = choosing.smallest(values, kind, tolerance, denominators)
  denominator = found else decimals.denominator_for(values, kind, tolerance)
  all = values.map(value => approximation.over(value, kind, denominator, is_decimal: found is none))

  prove every shown in all {
    every limit: Tolerance {
      if meaning.suits(shown.value, kind, limit, denominator) {
        meaning.is_within(shown.value, limit, shown.numerator, denominator)
      }
    }
  } by {
    meaning.closest_is_within(shown.value, kind, limit, shown.numerator, denominator)
  }

  prove every a in all {
    every b in all {
      if meaning.excess(a.value, b.value.numerator, b.value.denominator) <= 0 {
        a.numerator <= b.numerator
      }
    }
  } by {
    meaning.closest_keeps_order(kind, a.value, a.numerator, b.value, b.numerator, denominator)
  }

  all
}

// A result for each count, and whether the numbers that are shown add up to exactly 1.
pub data Shares { parts: List<Approximation>, adds_up: Bool }

// Returns each count's share of their total, in the same order, over the smallest allowed
// denominator that can be shared out so that they add up to 1. A share may be rounded the farther
// way for that. If there's no such denominator, they're decimals, and if those can't be shared out
// either, they're what `approximate_together` gives.
//
// With `:up_to`, this may try each denominator in turn. README.md says which searches are slow.
pub fn approximate_shares(counts: [Int], tolerance: Tolerance, denominators: Denominators) -> Shares
    fails CountsError {
  whole = counting.Whole(counts)
  found = shares.as_fractions(whole, tolerance, denominators)
  way = (found else shares.as_decimals(whole, tolerance)) else {
    parts = approximate_together(whole.shares, tolerance, denominators)
    return Shares { adds_up: parts.sum(part => part.numerator) == parts[0].denominator, parts }
  }

  parts = List.filled_by(counts.size, at => {
    approximation.of_share(
      whole.shares[at],
      way.numerators[at],
      way.denominator,
      is_decimal: found is none,
    )
  })

  Shares { parts, adds_up: true }
}
