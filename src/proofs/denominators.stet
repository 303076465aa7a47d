// Why the search's answer is the smallest denominator that suits the value.

part of denominators

spec fn whole_below(value: Ratio) -> Int { value.numerator.floor_div(value.denominator) }

// The interval is the allowance on each side of the value's fractional part, cut off at 0 and 1.
spec fn is_window(interval: Interval, value: Ratio, allowed: Allowance) -> Bool {
  middle = (value.numerator - whole_below(value) * value.denominator) * allowed.parts
  interval.scale == value.denominator * allowed.parts
    and interval.low == max(middle - allowed.size, 0)
    and interval.high == min(middle + allowed.size, interval.scale)
}

// So searching the interval is the same as searching every acceptable fraction.
proof fn interval_is_what_is_acceptable(
  value: Ratio,
  tolerance: Tolerance,
  interval: Interval,
  top: i128,
  bottom: Denominator,
) {
  require not meaning.suits(value, tolerance, 1)
  require is_window(interval, value, allowance(value, tolerance))
  claim interval.contains(top - whole_below(value) * bottom, bottom)
    == meaning.is_acceptable(value, tolerance, top, bottom)

  allowed = allowance(value, tolerance)
  whole = whole_below(value)
  part = top - whole * bottom
  rest = value.numerator - whole * value.denominator
  middle = rest * allowed.parts
  prove 0 <= rest < value.denominator
  within_means(value, tolerance, allowed, whole, top, bottom)
  within_means(value, tolerance, allowed, whole, whole, 1)
  within_means(value, tolerance, allowed, whole, i128(whole) + 1, 1)
  prove not meaning.is_acceptable(value, tolerance, whole, 1)
  prove not meaning.is_acceptable(value, tolerance, whole + 1, 1)
  prove interval.low * bottom == max((middle - allowed.size) * bottom, 0)
  prove interval.high * bottom == min((middle + allowed.size) * bottom, interval.scale * bottom)
  prove part * interval.scale == part * value.denominator * allowed.parts
  prove if 0 < part < bottom { 0 < part * interval.scale < interval.scale * bottom }
  prove if 0 < part < bottom {
    interval.contains(part, bottom) == meaning.is_within(value, tolerance, top, bottom)
  }

  if value.is_partial() {
    prove whole == if value.numerator > 0 { 0 } else { -1 }
    prove meaning.is_honest(value, top, bottom) == (0 < part < bottom)
  } else {
    prove 0 <= middle <= interval.scale
    prove 0 < middle - allowed.size and middle + allowed.size < interval.scale
    prove if meaning.is_within(value, tolerance, top, bottom) { 0 < part < bottom }
  }
}

// Restates `is_within` as two bounds on the fraction, less a whole number.
proof fn within_means(
  value: Ratio,
  tolerance: Tolerance,
  allowed: Allowance,
  whole: Int,
  top: i128,
  bottom: Denominator,
) {
  require allowed == allowance(value, tolerance)

  spec middle = (value.numerator - whole * value.denominator) * allowed.parts
  spec scaled = (top - whole * bottom) * value.denominator * allowed.parts
  claim meaning.is_within(value, tolerance, top, bottom)
    == ((middle - allowed.size) * bottom <= scaled <= (middle + allowed.size) * bottom)

  excess = meaning.excess(value, top, bottom)
  prove excess * allowed.parts == middle * bottom - scaled
  prove meaning.is_within(value, tolerance, top, bottom)
    == (meaning.size_of(excess) * allowed.parts <= allowed.size * bottom)
}
