// Why the mediant that the search stops at is the simplest fraction in the interval.

part of continued_fractions

// The bounds are neighbors, and the interval lies strictly between them.
spec fn surround(interval: Interval, left: Bound, right: Bound) -> Bool {
  0 <= left.top < left.bottom
    and 0 < right.top <= right.bottom
    and right.top * left.bottom - left.top * right.bottom == 1
    and left.to_low == interval.low * left.bottom - left.top * interval.scale
    and left.to_high == interval.high * left.bottom - left.top * interval.scale
    and right.to_low == right.top * interval.scale - interval.low * right.bottom
    and right.to_high == right.top * interval.scale - interval.high * right.bottom
    and (left.to_low > 0 or left.top == 0)
    and (right.to_high > 0 or right.top == right.bottom)
    and 0 <= left.to_low <= left.to_high
    and 0 < left.to_high
    and 0 <= right.to_high <= right.to_low
    and 0 < right.to_low
    // These two keep every number here within the scale, so that nothing overflows.
    and left.bottom * right.to_low + right.bottom * left.to_low == interval.scale
    and left.bottom * right.to_high + right.bottom * left.to_high == interval.scale
}

// A fraction between two neighbors is made of at least one of each.
proof fn mediant_is_simplest(interval: Interval, left: Bound, right: Bound, top: Int, bottom: Int) {
  require surround(interval, left, right)
  claim if interval.contains(top, bottom) { left.bottom + right.bottom <= bottom }

  if interval.contains(top, bottom) {
    lefts = right.top * bottom - top * right.bottom
    rights = top * left.bottom - left.top * bottom
    prove lefts >= 1
    prove rights >= 1

    // This is where it matters that the bounds are neighbors.
    prove bottom == lefts * left.bottom + rights * right.bottom
  }
}
