// Chooses how many places a decimal has, when no allowed denominator will do.
//
// Here and in the modules for shares, `tolerance` is the one that the caller gave, and `limits` are
// those that one try has to keep to. They only differ on the second try of `try_limits`.

import ./meaning
import ./ratio { Denominator, Kind, Ratio, Tolerance }
import ./rounding { fits, is_misleading, round }

// This is the largest power of ten that a denominator can be.
pub const finest = 1_000_000_000_000_000_000

const powers_of_ten: List<Denominator> = List.filled_by(19, places => Denominator(10.pow(places)))

// No decimal is exactly 1/3, and 18 threes would help nobody, so it keeps to both of these. The
// first gives a small value about three digits, and the second keeps a large one's fraction.
const a_tenth_of_a_percent: Tolerance = :relative(Ratio { numerator: 1, denominator: 1000 })
const a_thousandth: Tolerance = :absolute(Ratio { numerator: 1, denominator: 1000 })

// Searches within the caller's tolerance. If that's 0 and nothing is found, it tries again within
// both 0.1% and 0.001.
pub inline fn try_limits<Found: Owned>(
  tolerance: Tolerance,
  search: fn([Tolerance]) -> Found?,
) -> Found? {
  if search([tolerance]) is some(found) { return found }
  if not tolerance.is_zero() { return none }
  search([a_tenth_of_a_percent, a_thousandth])
}

// Returns the power of ten that all of the values are to be written over.
pub fn denominator_for(values: [Ratio], kind: Kind, tolerance: Tolerance) -> Denominator {
  claim meaning.is_power_of_ten(result)
  claim meaning.has_right_places(values, kind, tolerance, result)
  claim result > 1 or not values.any(value => value.is_partial_chance(kind))
  claim if meaning.suits_all(values, kind, tolerance, finest) {
    meaning.suits_all(values, kind, tolerance, result)
  }

  claim if tolerance.is_zero() and meaning.suits_all(values, kind, a_tenth_of_a_percent, finest) {
    meaning.suits_all(values, kind, a_tenth_of_a_percent, result)
  }

  claim if tolerance.is_zero() { meaning.suits_all(values, kind, a_thousandth, result) }

  prove every value in values { meaning.suits(value, kind, a_thousandth, finest) } by {
    meaning.suits_within_a_thousandth(value, kind, finest)
  }

  try_limits(tolerance, limits => fewest_places(values, kind, limits)) else finest
}

// Returns the smallest power of ten at which each value meets all of the limits.
fn fewest_places(values: [Ratio], kind: Kind, limits: [Tolerance]) -> Denominator? {
  claim if meaning.is_enough_places(values, kind, limits, finest) { result is not none }
  claim if result is some(found) { meaning.is_enough_places(values, kind, limits, found) }
  claim every other: Denominator {
    if meaning.is_enough_places(values, kind, limits, other) {
      result is some(found) and found <= other
    }
  }

  proof powers_are_listed()
  powers_of_ten.first_where(power => all_read_well(values, kind, limits, power))
}

fn all_read_well(values: [Ratio], kind: Kind, limits: [Tolerance], power: Denominator) -> Bool {
  claim if meaning.is_power_of_ten(power) {
    result == meaning.is_enough_places(values, kind, limits, power)
  }

  limits.all(limit => values.all(value => reads_well(value, kind, limit, power)))
}

fn reads_well(value: Ratio, kind: Kind, limit: Tolerance, power: Denominator) -> Bool {
  claim if limit.is_zero() and meaning.suits(value, kind, limit, power) { result }
  claim result == meaning.rounds_well(value, kind, limit, power)

  rounds_honestly(value, kind, power) and fits(value, kind, limit, power)
}

// People take a decimal to be rounded in the usual way. So 0.0001 gets more places, and isn't
// pushed up to 0.01, even if that's within the tolerance.
fn rounds_honestly(value: Ratio, kind: Kind, power: Denominator) -> Bool {
  claim result == meaning.rounds_honestly(value, kind, power)

  not is_misleading(value, kind, round(value, power).numerator, power)
}

// Returns the powers of ten at which ordinary rounding takes no chance between 0 and 1 to 0 or 1.
pub fn honest_powers(chances: [Ratio]) -> List<Denominator> {
  claim every power: Denominator { result.has(power) == meaning.is_honest_power(chances, power) }

  proof powers_are_listed()
  powers_of_ten.filter(power => all_round_honestly(chances, power))
}

fn all_round_honestly(chances: [Ratio], power: Denominator) -> Bool {
  claim result == every chance in chances { meaning.rounds_honestly(chance, :chance, power) }

  chances.all(chance => rounds_honestly(chance, :chance, power))
}

proof fn powers_are_listed() {
  claim every power in powers_of_ten { meaning.is_power_of_ten(power) }
  claim every power: Denominator { powers_of_ten.has(power) == meaning.is_power_of_ten(power) }

  prove every places in 0..=18 { powers_of_ten[places] == meaning.ten_to(places) }
}
