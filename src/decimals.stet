// Chooses how many places a decimal has, when no allowed denominator will do.

import ./meaning
import ./ratio { Denominator, Kind, Ratio, Tolerance }
import ./rounding { fits, is_misleading, round }

// This is the largest power of ten that a denominator can be.
pub const finest = 1_000_000_000_000_000_000

const powers_of_ten: List<Denominator> = List.filled_by(19, places => Denominator(10.pow(places)))

// No decimal is exactly 1/3, and 18 threes would help nobody, so it keeps to both of these. The
// first gives a small value about three digits, and the second keeps a large one's fraction.
pub const a_tenth_of_a_percent: Tolerance = :relative(Ratio { numerator: 1, denominator: 1000 })
pub const a_thousandth: Tolerance = :absolute(Ratio { numerator: 1, denominator: 1000 })

// Returns the power of ten that all of the values are to be written over.
pub fn denominator_for(values: [Ratio], kind: Kind, tolerance: Tolerance) -> Denominator {
  claim meaning.is_power_of_ten(result)
  claim meaning.has_right_places(values, kind, tolerance, result)
  claim result > 1 or not values.any(value => value.is_partial_chance(kind))
  claim if meaning.suits_all(values, kind, tolerance, finest) {
    meaning.suits_all(values, kind, tolerance, result)
  }

  claim if tolerance.is_zero() and meaning.suits_all(values, kind, a_tenth_of_a_percent, finest) {
    meaning.suits_all(values, kind, a_tenth_of_a_percent, result)
  }

  claim if tolerance.is_zero() { meaning.suits_all(values, kind, a_thousandth, result) }

  if fewest_places(values, kind, [tolerance]) is some(found) { return found }
  if not tolerance.is_zero() { return finest }

  prove every value in values { meaning.suits(value, kind, a_thousandth, finest) } by {
    meaning.suits_within_a_thousandth(value, kind, finest)
  }

  fewest_places(values, kind, [a_tenth_of_a_percent, a_thousandth]) else finest
}

// Returns the smallest power of ten at which each value meets all of the tolerances.
fn fewest_places(values: [Ratio], kind: Kind, tolerances: [Tolerance]) -> Denominator? {
  claim if meaning.is_enough_places(values, kind, tolerances, finest) { result is not none }
  claim if result is some(found) { meaning.is_enough_places(values, kind, tolerances, found) }
  claim every other: Denominator {
    if meaning.is_enough_places(values, kind, tolerances, other) {
      result is some(found) and found <= other
    }
  }

  proof powers_are_listed()
  powers_of_ten.first_where(power => all_read_well(values, kind, tolerances, power))
}

fn all_read_well(values: [Ratio], kind: Kind, tolerances: [Tolerance], power: Denominator) -> Bool {
  claim if meaning.is_power_of_ten(power) {
    result == meaning.is_enough_places(values, kind, tolerances, power)
  }

  tolerances.all(tolerance => values.all(value => reads_well(value, kind, tolerance, power)))
}

// People take a decimal to be rounded in the usual way. So 0.0001 gets more places, and isn't
// pushed up to 0.01, even if that's within the tolerance.
fn reads_well(value: Ratio, kind: Kind, tolerance: Tolerance, denominator: Denominator) -> Bool {
  claim if tolerance.is_zero() and meaning.suits(value, kind, tolerance, denominator) { result }
  claim result == meaning.rounds_well(value, kind, tolerance, denominator)

  not is_misleading(value, kind, round(value, denominator).numerator, denominator)
    and fits(value, kind, tolerance, denominator)
}

// Returns the powers of ten at which ordinary rounding takes no chance between 0 and 1 to 0 or 1.
pub fn honest_powers(chances: [Ratio]) -> List<Denominator> {
  claim every power: Denominator { result.has(power) == meaning.is_honest_power(chances, power) }

  proof powers_are_listed()
  powers_of_ten.filter(power => all_round_honestly(chances, power))
}

fn all_round_honestly(chances: [Ratio], power: Denominator) -> Bool {
  claim result == every chance in chances { meaning.rounds_honestly(chance, power) }

  chances.all(chance => rounds_honestly(chance, power))
}

fn rounds_honestly(chance: Ratio, power: Denominator) -> Bool {
  claim result == meaning.rounds_honestly(chance, power)

  not is_misleading(chance, :chance, round(chance, power).numerator, power)
}

proof fn powers_are_listed() {
  claim every power in powers_of_ten { meaning.is_power_of_ten(power) }
  claim every power: Denominator { powers_of_ten.has(power) == meaning.is_power_of_ten(power) }

  prove every places in 0..=18 { powers_of_ten[places] == meaning.ten_to(places) }
}
