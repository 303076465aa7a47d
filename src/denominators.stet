// Finds the smallest denominator that the caller allows, and that's close enough.

import ./meaning
import ./ratio { Denominator, Ratio, Tolerance }
import ./rounding { fits }

// The denominators that a result may have. A list can be in any order.
pub type Denominators = one_of(List<Denominator>)

pub spec fn allows(denominators: Denominators, denominator: Int) -> Bool {
  match denominators {
    :one_of(listed) => any each in listed { each == denominator }
  }
}

pub fn smallest(value: Ratio, tolerance: Tolerance, denominators: Denominators) -> Denominator? {
  claim if result is some(found) {
    allows(denominators, found) and meaning.suits(value, tolerance, found)
  }

  claim every other: Denominator {
    if allows(denominators, other) and meaning.suits(value, tolerance, other) {
      result is some(found) and found <= other
    }
  }

  match denominators {
    :one_of(listed) => listed.filter(denominator => fits(value, tolerance, denominator)).min()
  }
}
