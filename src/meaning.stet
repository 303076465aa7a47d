// The terms that the claims are written in. None of this is compiled, and it calls none of the code
// that it judges. Each function compares a value with the fraction `top / bottom`.

part proofs/meaning

import ./ratio { Denominator, Ratio, Tolerance }

// The value minus the fraction, times both of their denominators.
pub spec fn excess(value: Ratio, top: Int, bottom: Int) -> Int {
  value.numerator * bottom - top * value.denominator
}

pub spec fn size_of(number: Int) -> Int { max(number, -number) }

pub spec fn is_within(value: Ratio, tolerance: Tolerance, top: Int, bottom: Int) -> Bool {
  gap = size_of(excess(value, top, bottom))
  match tolerance {
    :exact => gap == 0
    :absolute(margin) => gap * margin.denominator <= margin.numerator * value.denominator * bottom
    :relative(margin) =>
      gap * margin.denominator <= margin.numerator * size_of(value.numerator) * bottom
  }
}

// A value between none and all is shown between them too, and so is one between 0 and -1.
pub spec fn is_honest(value: Ratio, top: Int, bottom: Int) -> Bool {
  (if 0 < value.numerator < value.denominator { 0 < top < bottom })
    and (if -value.denominator < value.numerator < 0 { -bottom < top < 0 })
}

pub spec fn is_acceptable(value: Ratio, tolerance: Tolerance, top: Int, bottom: Int) -> Bool {
  is_honest(value, top, bottom) and is_within(value, tolerance, top, bottom)
}

// Whether the value can be shown over this denominator at all.
pub spec fn suits(value: Ratio, tolerance: Tolerance, bottom: Int) -> Bool {
  any top: i128 { is_acceptable(value, tolerance, top, bottom) }
}

pub spec fn suits_all(values: [Ratio], tolerance: Tolerance, bottom: Int) -> Bool {
  every value in values { suits(value, tolerance, bottom) }
}

// No honest fraction with this denominator is closer to the value.
pub spec fn is_closest(value: Ratio, top: Int, bottom: Int) -> Bool {
  every other: i128 {
    if is_honest(value, other, bottom) {
      size_of(excess(value, top, bottom)) <= size_of(excess(value, other, bottom))
    }
  }
}

// No honest fraction with this denominator is just as close, and farther from zero.
pub spec fn breaks_ties_outward(value: Ratio, top: Int, bottom: Int) -> Bool {
  every other: i128 {
    if is_honest(value, other, bottom) and size_of(other) > size_of(top) {
      size_of(excess(value, top, bottom)) < size_of(excess(value, other, bottom))
    }
  }
}

// The miss is at most a fifth of the distance from the fraction to 0, and for a value between -1
// and 1, to each of those too.
pub spec fn is_near(value: Ratio, top: Int, bottom: Int) -> Bool {
  five_misses = 5 * size_of(excess(value, top, bottom))
  five_misses <= size_of(top) * value.denominator
    and if size_of(value.numerator) < value.denominator {
      five_misses <= size_of(top - bottom) * value.denominator
        and five_misses <= size_of(top + bottom) * value.denominator
    }
}

// The denominator of a decimal that has from 0 to 18 places.
pub spec fn is_power_of_ten(bottom: Int) -> Bool {
  any places in 0..=18 { bottom == ten_to(places) }
}

spec fn ten_to(places: Int) -> Int {
  if places <= 0 { 1 } else { 10 * ten_to(places - 1) }
}
