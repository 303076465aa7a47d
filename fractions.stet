// Writes exact ratios the way that people like to read them, such as "nearly two thirds".

pub module

must not panic

part src/proofs/fractions

import ./src/approximation
import ./src/decimals
import ./src/denominator_search { allows }
import ./src/meaning
import ./src/mixed_number
import ./src/ratio
import ./src/share_counts
import ./src/share_meaning
import ./src/share_results
import ./src/share_search
import ./src/wording

pub type Ratio = ratio.Ratio
pub type RatioError = ratio.RatioError
pub type CountsError = share_counts.CountsError
pub type Denominator = ratio.Denominator
pub type Kind = ratio.Kind
pub type Margin = ratio.Margin
pub type Tolerance = ratio.Tolerance
pub type Denominators = denominator_search.Denominators
pub type Approximation = approximation.Approximation
pub type Shares = share_results.Shares
pub type Hedge = approximation.Hedge
pub type Mixed = mixed_number.Mixed
pub type Style = wording.Style
pub type Hedging = wording.Hedging

// Returns the value over the smallest allowed denominator that's within the tolerance, or as a
// decimal if there's none. A value between 0 and 1 is never shown as 0, nor as 1 unless it's an
// amount.
pub fn approximate(
  value: Ratio,
  tolerance: Tolerance,
  denominators: Denominators,
  kind: Kind = :chance,
) -> Approximation {
  claim terminates
  claim result.value == value and result.kind == kind

  // It's the closest that its denominator can honestly come, and a tie goes away from zero.
  claim meaning.is_closest(value, kind, result.numerator, result.denominator)
  claim meaning.breaks_ties_outward(value, kind, result.numerator, result.denominator)

  // A fraction has an allowed denominator, and is within the tolerance.
  claim if not result.is_decimal {
    allows(denominators, result.denominator)
      and meaning.is_within(value, tolerance, result.numerator, result.denominator)
  }

  // If any allowed denominator would do, the result is a fraction, and its own is no larger.
  claim every other: Denominator {
    if allows(denominators, other) and meaning.suits(value, kind, tolerance, other) {
      not result.is_decimal and result.denominator <= other
    }
  }

  // Only a value between 0 and 1 ever passes over a fraction that's within the tolerance, and an
  // amount only passes over one that isn't above 0.
  claim every other: Denominator {
    every top: i128 {
      if allows(denominators, other)
          and meaning.is_within(value, tolerance, top, other)
          and (result.is_decimal or other < result.denominator) {
        0 < value.numerator < value.denominator and (kind == :chance or top <= 0)
      }
    }
  }

  // A decimal is within the tolerance too, if 18 places are enough for that.
  claim if meaning.suits(value, kind, tolerance, meaning.eighteen_places()) {
    meaning.is_within(value, tolerance, result.numerator, result.denominator)
  }

  // It has the fewest places that are enough.
  claim if result.is_decimal {
    meaning.has_right_places([value], kind, tolerance, result.denominator)
  }

  spec rough = meaning.a_tenth_of_a_percent()

  // Asking for an exact result never gets one that's over 0.1% out, if 18 places can prevent that.
  claim if meaning.allows_no_miss(tolerance)
      and meaning.suits(value, kind, rough, meaning.eighteen_places()) {
    meaning.is_within(value, rough, result.numerator, result.denominator)
  }

  // Nor is it ever over 0.001 out, however large the value is.
  claim if meaning.allows_no_miss(tolerance) {
    meaning.is_within(value, meaning.a_thousandth(), result.numerator, result.denominator)
  }

  found = denominator_search.smallest([value], kind, tolerance, denominators)
  denominator = found else decimals.denominator_for([value], kind, tolerance)
  shown = approximation.over(value, kind, denominator, is_decimal: found is none)

  // Without this step, the proof takes a long search.
  proof meaning.closest_is_within(value, kind, tolerance, shown.numerator, denominator)
  shown
}

// Returns the values, in the same order, over the smallest allowed denominator that suits them all.
// If there's none, they're all decimals with the same number of places. They're all of one kind.
//
// With `:up_to`, several values and a tiny tolerance, this may try each denominator in turn.
// README.md says which searches are slow.
pub fn approximate_together(
  values: [Ratio],
  tolerance: Tolerance,
  denominators: Denominators,
  kind: Kind = :chance,
) -> List<Approximation> {
  claim terminates
  claim result.size == values.size and every at, shown in result { shown.value == values[at] }
  claim every shown in result { shown.kind == kind }

  // They share one denominator, and either all are decimals or none is.
  claim every shown in result {
    shown.denominator == result[0].denominator and shown.is_decimal == result[0].is_decimal
  }

  // Each is the closest that the denominator can honestly come, and a tie goes away from zero.
  claim every shown in result {
    meaning.is_closest(shown.value, kind, shown.numerator, shown.denominator)
      and meaning.breaks_ties_outward(shown.value, kind, shown.numerator, shown.denominator)
  }

  // Fractions have an allowed denominator, and are within the tolerance.
  claim every shown in result {
    if not shown.is_decimal {
      allows(denominators, shown.denominator)
        and meaning.is_within(shown.value, tolerance, shown.numerator, shown.denominator)
    }
  }

  // If any allowed denominator would do for all, they're fractions, and their own is no larger.
  claim every other: Denominator {
    if allows(denominators, other) and meaning.suits_all(values, kind, tolerance, other) {
      every shown in result { not shown.is_decimal and shown.denominator <= other }
    }
  }

  // Decimals are within the tolerance too, if 18 places are enough for that.
  claim if meaning.suits_all(values, kind, tolerance, meaning.eighteen_places()) {
    every shown in result {
      meaning.is_within(shown.value, tolerance, shown.numerator, shown.denominator)
    }
  }

  // They have the fewest places that are enough for all.
  claim every shown in result {
    if shown.is_decimal {
      meaning.has_right_places(values, kind, tolerance, shown.denominator)
    }
  }

  spec rough = meaning.a_tenth_of_a_percent()

  // Asking for exact results never gets one that's over 0.1% out, if 18 places can prevent that.
  claim if meaning.allows_no_miss(tolerance)
      and meaning.suits_all(values, kind, rough, meaning.eighteen_places()) {
    every shown in result {
      meaning.is_within(shown.value, rough, shown.numerator, shown.denominator)
    }
  }

  // Nor is one ever over 0.001 out, however large its value is.
  claim if meaning.allows_no_miss(tolerance) {
    every shown in result {
      meaning.is_within(shown.value, meaning.a_thousandth(), shown.numerator, shown.denominator)
    }
  }

  // The smaller of two values never looks larger, and equal ones look alike.
  claim every a in result {
    every b in result {
      if meaning.excess(a.value, b.value.numerator, b.value.denominator) <= 0 {
        a.numerator <= b.numerator
      }
    }
  }

  found = denominator_search.smallest(values, kind, tolerance, denominators)
  denominator = found else decimals.denominator_for(values, kind, tolerance)

  // No whole number suits a chance between 0 and 1.
  prove every value in values { denominator > 1 or not value.is_partial_chance(kind) }

  // An exact fraction is within any tolerance.
  prove if found is not none and meaning.allows_no_miss(tolerance) {
    meaning.suits_all(values, kind, rough, denominator)
      and meaning.suits_all(values, kind, meaning.a_thousandth(), denominator)
  }

  approximation.all_over(values, kind, denominator, is_decimal: found is none)
}

// Returns each count's share of their total, in the same order, over the smallest allowed
// denominator that can be shared out so that they add up to 1. A share may be rounded the farther
// way for that. If there's no such denominator, they're decimals, with at most two more places than
// comparing them would take. If those can't be shared out either, they're what
// `approximate_together` gives.
//
// With `:up_to`, this may try each denominator in turn. README.md says which searches are slow.
pub fn approximate_shares(counts: [Int], tolerance: Tolerance, denominators: Denominators) -> Shares
    fails CountsError {
  claim terminates
  claim if counts.any(count => count < 0) {
    fails :negative_count
  } else if counts.sum() == 0 {
    fails :zero_total
  } else if counts.sum() > 9_223_372_036_854_775_807 {
    fails :total_too_large
  } else {
    succeeds
  }

  // Each count has a chance, in order. They have one denominator, and all are decimals or none is.
  claim if succeeds {
    result.parts.size == counts.size and every at, part in result.parts {
      part.value.numerator == counts[at]
        and part.value.denominator == counts.sum()
        and part.kind == :chance
        and part.denominator == result.bottom()
        and part.is_decimal == result.are_decimals()
    }
  }

  // The caller is told truly whether they add up, and whether their percentages do.
  claim if succeeds { result.adds_up == (result.tops().sum() == result.bottom()) }
  claim if succeeds {
    result.percentages_add_up == share_results.make_a_hundred(result.parts)
  }

  // If an allowed denominator can be shared out, the smallest one is, in the best way. If not, the
  // fewest decimal places are. If none that are few enough can be, the shares are just compared.
  claim if succeeds {
    values = result.values()
    limits = share_meaning.decimal_limits(values, tolerance)
    if share_meaning.has_allowed_way(values, tolerance, denominators) {
      result.adds_up
        and not result.are_decimals()
        and share_meaning.is_best_allowed_way(
          values,
          tolerance,
          denominators,
          result.tops(),
          result.bottom(),
        )
    } else if share_meaning.has_decimal_way(values, tolerance, limits) {
      result.adds_up
        and result.are_decimals()
        and share_meaning.is_best_decimal_way(
          values,
          tolerance,
          limits,
          result.tops(),
          result.bottom(),
        )
    } else {
      result.parts == approximate_together(values, tolerance, denominators)
    }
  }

  // Adding up never costs a decimal more than two places.
  claim if succeeds and result.are_decimals() {
    every compared in approximate_together(result.values(), tolerance, :one_of([])) {
      result.bottom() <= 100 * compared.denominator
    }
  }

  // Whether or not they add up, fractions have an allowed denominator and are within the tolerance.
  claim if succeeds and not result.are_decimals() {
    allows(denominators, result.bottom()) and every part in result.parts {
      meaning.is_within(part.value, tolerance, part.numerator, part.denominator)
    }
  }

  // Two counts are never reversed, and a tie is never split.
  claim if succeeds {
    every a in result.parts {
      every b in result.parts {
        if a.value.numerator <= b.value.numerator { a.numerator <= b.numerator }
      }
    }
  }

  // Asking for exact results never gets one that's over 0.001 out.
  claim if succeeds and meaning.allows_no_miss(tolerance) {
    every part in result.parts {
      meaning.is_within(part.value, meaning.a_thousandth(), part.numerator, part.denominator)
    }
  }

  whole = share_counts.Whole(counts)
  parts = if share_search.as_fractions(whole, tolerance, denominators) is some(way) {
    share_results.show(whole, way, is_decimal: false)
  } else if share_search.as_decimals(whole, tolerance) is some(way) {
    share_results.show(whole, way, is_decimal: true)
  } else {
    approximate_together(whole.shares, tolerance, denominators)
  }

  // These lead from what each branch claims to the promises above. Without them, a caller's release
  // needs a long search, which may not finish.
  proof {
    parts_stand_for_the_shares(whole, parts)
    counts_are_ordered_as_values(whole, parts)
    exact_is_within_a_thousandth(parts, tolerance)
    places_cost_two_at_most(whole.shares, tolerance, parts[0].denominator)
  }

  share_results.with_sums(parts)
}
