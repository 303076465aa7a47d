// Finds the smallest denominator, or the fewest decimal places, that can be shared out.

import ./decimals
import ./denominators as choosing { Denominators }
import ./ratio { Denominator, Tolerance }
import ./sharing { share_out }
import ./whole as counting { Whole }

// A denominator that has been shared out, with a numerator for each count.
pub data Way { numerators: List<Int>, denominator: Denominator }

pub fn as_fractions(whole: Whole, tolerance: Tolerance, denominators: Denominators) -> Way? {
  match denominators {
    :one_of(listed) => smallest_of(whole, [tolerance], listed)
    :up_to(largest) => smallest_up_to(whole, tolerance, largest)
  }
}

pub fn as_decimals(whole: Whole, tolerance: Tolerance) -> Way? {
  if shortest(whole, [tolerance]) is some(found) { return found }
  if not tolerance.is_zero() { return none }
  shortest(whole, [decimals.a_tenth_of_a_percent, decimals.a_thousandth])
}

fn shortest(whole: Whole, tolerances: [Tolerance]) -> Way? {
  smallest_of(whole, tolerances, decimals.all_that_read_well(whole.shares, :chance, tolerances))
}

fn smallest_of(whole: Whole, tolerances: [Tolerance], listed: [Denominator]) -> Way? {
  for denominator in listed.sorted() {
    if share_out(whole, tolerances, denominator) is some(numerators) {
      return Way { numerators, denominator }
    }
  }

  none
}

// A denominator can only be shared out if it suits each share, so this starts at the first that
// does.
fn smallest_up_to(whole: Whole, tolerance: Tolerance, largest: Denominator) -> Way? {
  first = try choosing.smallest(whole.shares, :chance, tolerance, :up_to(largest))
  for denominator in first..=largest {
    if share_out(whole, [tolerance], denominator) is some(numerators) {
      return Way { numerators, denominator }
    }
  }

  none
}
