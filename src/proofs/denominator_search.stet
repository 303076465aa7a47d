// Why the search's answer is the smallest denominator that suits the value.

part of denominator_search

spec fn whole_below(value: Ratio) -> Int { value.numerator.floor_div(value.denominator) }

// The interval is the allowance on each side of the value's fractional part, cut off at 0 and 1.
spec fn is_window(interval: Interval, value: Ratio, allowed: Allowance) -> Bool {
  middle = (value.numerator - whole_below(value) * value.denominator) * allowed.parts
  interval.scale == value.denominator * allowed.parts
    and interval.low == max(middle - allowed.size, 0)
    and interval.high == min(middle + allowed.size, interval.scale)
}

// So searching the interval is the same as searching every acceptable fraction.
proof fn interval_is_what_is_acceptable(
  value: Ratio,
  kind: Kind,
  tolerance: Tolerance,
  interval: Interval,
  top: i128,
  bottom: Denominator,
) {
  require not meaning.suits(value, kind, tolerance, 1)
  require is_window(interval, value, allowance(value, tolerance))
  claim interval.contains(top - whole_below(value) * bottom, bottom)
    == meaning.is_acceptable(value, kind, tolerance, top, bottom)

  allowed = allowance(value, tolerance)
  whole = whole_below(value)
  part = top - whole * bottom
  rest = value.numerator - whole * value.denominator
  middle = rest * allowed.parts
  prove 0 <= rest < value.denominator
  within_means(value, tolerance, allowed, whole, top, bottom)
  within_means(value, tolerance, allowed, whole, whole, 1)
  within_means(value, tolerance, allowed, whole, i128(whole) + 1, 1)
  prove not meaning.is_acceptable(value, kind, tolerance, whole, 1)
  prove not meaning.is_acceptable(value, kind, tolerance, whole + 1, 1)
  prove interval.low * bottom == max((middle - allowed.size) * bottom, 0)
  prove interval.high * bottom == min((middle + allowed.size) * bottom, interval.scale * bottom)
  prove part * interval.scale == part * value.denominator * allowed.parts
  prove if 0 < part < bottom {
    interval.contains(part, bottom) == meaning.is_within(value, tolerance, top, bottom)
  }
}

// Restates `is_within` as two bounds on the fraction, less a whole number.
proof fn within_means(
  value: Ratio,
  tolerance: Tolerance,
  allowed: Allowance,
  whole: Int,
  top: i128,
  bottom: Denominator,
) {
  require allowed == allowance(value, tolerance)

  spec middle = (value.numerator - whole * value.denominator) * allowed.parts
  spec scaled = (top - whole * bottom) * value.denominator * allowed.parts
  claim meaning.is_within(value, tolerance, top, bottom)
    == ((middle - allowed.size) * bottom <= scaled <= (middle + allowed.size) * bottom)
}

spec fn gap(value: Ratio, top: Int, bottom: Int) -> Int {
  meaning.size_of(meaning.excess(value, top, bottom))
}

// A fraction over a larger denominator, less the nearest whole number for each step back, is one
// over the smaller denominator. That can't be closer than the closest.
proof fn gap_closes_slowly(
  value: Ratio,
  kind: Kind,
  whole: i128,
  top: i128,
  bottom: Denominator,
  later_top: i128,
  later_bottom: Denominator,
) {
  require 2 * gap(value, whole, 1) <= value.denominator and 1 < bottom <= later_bottom
  require meaning.is_closest(value, kind, top, bottom)
  require meaning.is_honest(value, kind, later_top, later_bottom)

  spec drift = (later_bottom - bottom) * gap(value, whole, 1)
  claim gap(value, top, bottom) <= gap(value, later_top, later_bottom) + drift

  back = later_top - whole * (later_bottom - bottom)
  prove gap(value, back, bottom) <= gap(value, later_top, later_bottom) + drift

  // That numerator may be misleading or out of range, but then a closer one isn't.
  if 0 < value.numerator < value.denominator {
    prove whole == 0 or whole == 1
    if whole == 0 and back >= bottom and kind == :chance {
      between_is_closer(value, bottom - 1, back, bottom)
    } else if back < 1 {
      between_is_closer(value, 1, back, bottom)
    }
  } else if back > 1 << 126 {
    between_is_closer(value, 1 << 126, back, bottom)
  } else if back < -(1 << 126) {
    between_is_closer(value, -(1 << 126), back, bottom)
  }
}

proof fn between_is_closer(value: Ratio, near: Int, far: Int, bottom: Denominator) {
  require if near < far {
    meaning.excess(value, near, bottom) <= 0
  } else {
    meaning.excess(value, near, bottom) >= 0
  }

  claim gap(value, near, bottom) <= gap(value, far, bottom)
}

// If some other denominator were exact, its remainder would be too, and that's smaller.
proof fn exact_denominators_are_multiples(
  value: Ratio,
  kind: Kind,
  tolerance: Tolerance,
  least: Denominator,
  other: Denominator,
) {
  require tolerance.is_zero() and meaning.suits(value, kind, tolerance, least)
  require every each: Denominator {
    if meaning.suits(value, kind, tolerance, each) { least <= each }
  }

  claim meaning.suits(value, kind, tolerance, other) == (other % least == 0)

  exact_means(value, kind, tolerance, least)
  exact_means(value, kind, tolerance, other)
  rest = other % least
  times = other / least
  top = value.numerator * least / value.denominator
  if rest == 0 {
    // A multiple of an exact denominator is exact.
    multiple_divides(value.numerator * other, times * top, value.denominator)
  } else if meaning.suits(value, kind, tolerance, other) {
    exact_means(value, kind, tolerance, rest)
    other_top = value.numerator * other / value.denominator
    multiple_divides(value.numerator * rest, other_top - times * top, value.denominator)
  }
}

proof fn exact_means(value: Ratio, kind: Kind, tolerance: Tolerance, bottom: Denominator) {
  require tolerance.is_zero()
  claim meaning.suits(value, kind, tolerance, bottom)
    == (value.numerator * bottom % value.denominator == 0)

  if value.numerator * bottom % value.denominator == 0 {
    quotient = value.numerator * bottom / value.denominator
    prove meaning.excess(value, quotient, bottom) == 0
  }
}

proof fn multiple_divides(multiple: Int, times: Int, divisor: Int) {
  require divisor >= 1 and multiple == times * divisor
  claim multiple % divisor == 0
}

proof fn divides_in_turn(large: Int, middle: Int, small: Int) {
  require middle >= 1 and small >= 1 and large % middle == 0 and middle % small == 0
  claim large % small == 0
}

spec fn divides_both(divisor: Int, a: Int, b: Int) -> Bool {
  divisor >= 1 and a % divisor == 0 and b % divisor == 0
}

// Bézout's identity: some sum of multiples of two numbers divides them both.
spec fn bezout(a: Int, b: Int) -> (Int, Int) {
  decreases max(b, 0)
  claim if a >= 1 and b >= 0 { divides_both(a * result.0 + b * result.1, a, b) }

  if a <= 0 or b <= 0 { return (1, 0) }
  (x, y) = bezout(b, a % b)
  divisor = b * x + a % b * y
  prove a * y + b * (x - a / b * y) == divisor
  proof multiple_divides(a, a / b * (b / divisor) + a % b / divisor, divisor)
  (y, x - a / b * y)
}

proof fn common_multiples(a: Denominator, b: Denominator, divisor: Int, other: Denominator) {
  require divisor == a.gcd(b)

  spec least = a / divisor * b
  claim least >= 1 and (other % least == 0) == (other % a == 0 and other % b == 0)

  // Without these steps, the proof takes a long search, which a caller's release may not finish.
  if other % least == 0 {
    multiple_divides(least, b / divisor, a)
    multiple_divides(least, a / divisor, b)
    divides_in_turn(other, least, a)
    divides_in_turn(other, least, b)
  } else if other % a == 0 and other % b == 0 {
    (x, y) = bezout(a, b)
    sum = a * x + b * y
    prove divisor % sum == 0
    least_divides(a, b, divisor, x * (divisor / sum), y * (divisor / sum), other)
  }
}

// If the divisor is a sum of multiples of a and b, their common multiples are of a * b / divisor.
proof fn least_divides(a: Int, b: Int, divisor: Int, x: Int, y: Int, other: Int) {
  require a >= 1 and b >= 1 and other % a == 0 and other % b == 0
  require divides_both(divisor, a, b) and divisor == a * x + b * y
  claim other % (a / divisor * b) == 0

  times = other / b * x + other / a * y

  // Multiply that sum by `other`.
  prove other * divisor == times * a * b

  // Then cancel the divisor.
  scaling_keeps_order(other, times * (a / divisor * b), divisor)

  // That leaves `other` as a multiple.
  multiple_divides(other, times, a / divisor * b)
}
