// Finds the smallest denominator, or the fewest decimal places, that can be shared out.

import ./decimals
import ./denominator_search { Denominators }
import ./meaning
import ./ratio { Denominator, Ratio, Tolerance }
import ./share_counts { Whole }
import ./share_meaning
import ./share_rounding { share_out }

// What a search finds: a denominator that has been shared out, with a numerator for each count.
pub data Way { numerators: List<Int>, denominator: Denominator }

pub fn as_fractions(whole: Whole, tolerance: Tolerance, denominators: Denominators) -> Way? {
  claim (result is not none) == share_meaning.has_allowed_way(whole.shares, tolerance, denominators)
  claim if result is some(way) {
    share_meaning.is_best_allowed_way(
      whole.shares, tolerance, denominators, way.numerators, way.denominator,
    )
  }

  match denominators {
    :one_of(listed) => share_out_listed(whole, [tolerance], listed)
    :up_to(largest) => share_out_up_to(whole, tolerance, largest)
  }
}

pub fn as_decimals(whole: Whole, tolerance: Tolerance) -> Way? {
  spec kept = share_meaning.decimal_limits(whole.shares, tolerance)
  claim (result is not none) == share_meaning.has_decimal_way(whole.shares, tolerance, kept)
  claim if result is some(way) {
    share_meaning.is_best_decimal_way(
      whole.shares, tolerance, kept, way.numerators, way.denominator,
    )
  }

  powers = powers_to_try(whole.shares, tolerance)
  decimals.try_limits(tolerance, limits => share_out_listed(whole, limits, powers))
}

// Adding up may cost two more places than comparing the shares does. That goes by the caller's
// tolerance, whichever limits the shares then keep to.
fn powers_to_try(shares: [Ratio], tolerance: Tolerance) -> List<Denominator> {
  claim every power: Denominator {
    result.has(power)
      == (meaning.is_honest_power(shares, power)
        and share_meaning.is_short_enough(shares, tolerance, power))
  }

  compared = decimals.denominator_for(shares, :chance, tolerance)

  // No other number of places is right for comparing.
  proof share_meaning.short_enough_means(shares, tolerance, compared)
  decimals.honest_powers(shares).filter(power => power <= 100 * i128(compared))
}

fn share_out_listed(whole: Whole, limits: [Tolerance], listed: [Denominator]) -> Way? {
  claim if result is some(way) {
    listed.has(way.denominator)
      and share_meaning.is_best_way(whole.shares, limits, way.numerators, way.denominator)
  }

  claim every other in listed {
    if share_meaning.can_share_out(whole.shares, limits, other) {
      result is some(way) and way.denominator <= other
    }
  }

  for denominator in listed.sorted() {
    if share_out(whole, limits, denominator) is some(numerators) {
      return Way { numerators, denominator }
    }
  }

  none
}

// A denominator can only be shared out if it suits each share, so this starts at the first that
// does.
fn share_out_up_to(whole: Whole, tolerance: Tolerance, largest: Denominator) -> Way? {
  claim (result is not none)
    == share_meaning.has_allowed_way(whole.shares, tolerance, :up_to(largest))
  claim if result is some(way) {
    share_meaning.is_best_allowed_way(
      whole.shares,
      tolerance,
      :up_to(largest),
      way.numerators,
      way.denominator,
    )
  }

  prove every other: Denominator {
    every tops: List<Int> {
      if share_meaning.is_way(whole.shares, [tolerance], tops, other) {
        meaning.suits_all(whole.shares, :chance, tolerance, other)
      }
    }
  }

  first = try denominator_search.smallest(whole.shares, :chance, tolerance, :up_to(largest))
  for denominator in first..=largest {
    if share_out(whole, [tolerance], denominator) is some(numerators) {
      return Way { numerators, denominator }
    }
  }

  none
}
