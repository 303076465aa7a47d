// The terms that the claims are written in. None of this is compiled, and it calls none of the code
// that it judges. Each function compares a value with the fraction `top / bottom`.

part proofs/meaning

import ./ratio { Denominator, Kind, Ratio, Tolerance }

// The value minus the fraction, times both of their denominators.
pub spec fn excess(value: Ratio, top: Int, bottom: Int) -> Int {
  value.numerator * bottom - top * value.denominator
}

pub spec fn size_of(number: Int) -> Int { max(number, -number) }

pub spec fn is_within(value: Ratio, tolerance: Tolerance, top: Int, bottom: Int) -> Bool {
  gap = size_of(excess(value, top, bottom))
  match tolerance {
    :exact => gap == 0
    :absolute(margin) => gap * margin.denominator <= margin.numerator * value.denominator * bottom
    :relative(margin) =>
      gap * margin.denominator <= margin.numerator * size_of(value.numerator) * bottom
  }
}

// A value between 0 and 1 is shown as more than 0, and if it's a chance, as less than 1.
pub spec fn is_honest(value: Ratio, kind: Kind, top: Int, bottom: Int) -> Bool {
  if 0 < value.numerator < value.denominator { 0 < top and (kind == :amount or top < bottom) }
}

pub spec fn is_acceptable(
  value: Ratio,
  kind: Kind,
  tolerance: Tolerance,
  top: Int,
  bottom: Int,
) -> Bool {
  is_honest(value, kind, top, bottom) and is_within(value, tolerance, top, bottom)
}

// Whether the value can be shown over this denominator at all.
pub spec fn suits(value: Ratio, kind: Kind, tolerance: Tolerance, bottom: Int) -> Bool {
  any top: i128 { is_acceptable(value, kind, tolerance, top, bottom) }
}

pub spec fn suits_all(values: [Ratio], kind: Kind, tolerance: Tolerance, bottom: Int) -> Bool {
  every value in values { suits(value, kind, tolerance, bottom) }
}

// No honest fraction with this denominator is closer to the value.
pub spec fn is_closest(value: Ratio, kind: Kind, top: Int, bottom: Int) -> Bool {
  every other: i128 {
    if is_honest(value, kind, other, bottom) {
      size_of(excess(value, top, bottom)) <= size_of(excess(value, other, bottom))
    }
  }
}

// No honest fraction with this denominator is just as close, and farther from zero.
pub spec fn breaks_ties_outward(value: Ratio, kind: Kind, top: Int, bottom: Int) -> Bool {
  every other: i128 {
    if is_honest(value, kind, other, bottom) and size_of(other) > size_of(top) {
      size_of(excess(value, top, bottom)) < size_of(excess(value, other, bottom))
    }
  }
}

// No honest whole percentage is closer to the fraction, or just as close and farther from zero.
pub spec fn is_nearest_percent(
  value: Ratio,
  kind: Kind,
  percent: Int,
  top: Int,
  bottom: Int,
) -> Bool {
  gap = size_of(100 * top - percent * bottom)
  every other: i128 {
    if is_honest(value, kind, other, 100) {
      other_gap = size_of(100 * top - other * bottom)
      gap < other_gap or (gap == other_gap and size_of(other) <= size_of(percent))
    }
  }
}

// The miss is at most a fifth of the distance from the fraction to 0, and for a chance between 0
// and 1, to 1 too.
pub spec fn is_near(value: Ratio, kind: Kind, top: Int, bottom: Int) -> Bool {
  five_misses = 5 * size_of(excess(value, top, bottom))
  five_misses <= size_of(top) * value.denominator
    and if kind == :chance and 0 < value.numerator < value.denominator {
      five_misses <= size_of(top - bottom) * value.denominator
    }
}

// The denominator of a decimal that has from 0 to 18 places.
pub spec fn is_power_of_ten(bottom: Int) -> Bool {
  any places in 0..=18 { bottom == ten_to(places) }
}

// The denominator of the longest decimal.
pub spec fn eighteen_places() -> Int { 1_000_000_000_000_000_000 }

pub spec fn ten_to(places: Int) -> Int {
  if places <= 0 { 1 } else { 10 * ten_to(places - 1) }
}

// The value is rounded in the usual way: to the nearest numerator, with a tie going away from zero.
spec fn is_rounded(value: Ratio, top: Int, bottom: Int) -> Bool {
  twice = 2 * excess(value, top, bottom)
  if value.numerator > 0 {
    -value.denominator <= twice < value.denominator
  } else {
    -value.denominator < twice <= value.denominator
  }
}

// Rounding in the usual way is within the tolerance, and is honest.
pub spec fn rounds_well(value: Ratio, kind: Kind, tolerance: Tolerance, bottom: Int) -> Bool {
  any top: i128 {
    is_rounded(value, top, bottom) and is_acceptable(value, kind, tolerance, top, bottom)
  }
}

pub spec fn rounds_honestly(value: Ratio, kind: Kind, bottom: Int) -> Bool {
  any top: i128 {
    is_rounded(value, top, bottom) and is_honest(value, kind, top, bottom)
  }
}

// At this many places, rounding in the usual way takes no chance between 0 and 1 to 0 or 1.
pub spec fn is_honest_power(chances: [Ratio], bottom: Int) -> Bool {
  is_power_of_ten(bottom) and every chance in chances { rounds_honestly(chance, :chance, bottom) }
}

// Every value rounds well at this many places, for each of the limits.
pub spec fn is_enough_places(
  values: [Ratio],
  kind: Kind,
  limits: [Tolerance],
  bottom: Int,
) -> Bool {
  is_power_of_ten(bottom) and every limit in limits {
    every value in values { rounds_well(value, kind, limit, bottom) }
  }
}

// Either these places are enough or there are 18 of them, and no fewer would be enough.
spec fn is_fewest_places(values: [Ratio], kind: Kind, limits: [Tolerance], bottom: Int) -> Bool {
  (is_enough_places(values, kind, limits, bottom) or bottom == eighteen_places())
    and every other: Denominator {
      if is_enough_places(values, kind, limits, other) { bottom <= other }
    }
}

pub spec fn allows_no_miss(tolerance: Tolerance) -> Bool {
  match tolerance {
    :exact => true
    :absolute(margin) | :relative(margin) => margin.numerator == 0
  }
}

pub spec fn a_tenth_of_a_percent() -> Tolerance {
  :relative(Ratio { numerator: 1, denominator: 1000 })
}

pub spec fn a_thousandth() -> Tolerance { :absolute(Ratio { numerator: 1, denominator: 1000 }) }

// Decimals have the fewest places that are enough. If they have to be exact and can't be, they have
// the fewest that are enough for both 0.1% and 0.001.
pub spec fn has_right_places(
  values: [Ratio],
  kind: Kind,
  tolerance: Tolerance,
  bottom: Int,
) -> Bool {
  opaque

  is_possible = any other: Denominator { is_enough_places(values, kind, [tolerance], other) }
  if allows_no_miss(tolerance) and not is_possible {
    is_fewest_places(values, kind, [a_tenth_of_a_percent(), a_thousandth()], bottom)
  } else {
    is_fewest_places(values, kind, [tolerance], bottom)
  }
}
