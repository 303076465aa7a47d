// Finds the simplest fraction in an interval, by continued fractions.
//
// Two fractions close in on the interval, one from each side. They're always neighbors, so the
// simplest fraction between them is their mediant: the sum of their tops over the sum of their
// bottoms. If that misses the interval, it replaces the one on its side. A run of misses on one
// side is a term of the continued fraction, and is taken in one step, as in Euclid's algorithm.

part proofs/continued_fractions

// The numbers from `low / scale` to `high / scale`, apart from 0 and 1. At least one is left.
pub data Interval { low: i128, high: i128, scale: i128 }
  where 0 <= low <= high <= scale < 1 << 126 and 0 < high and low < scale

pub data Fraction { top: i128, bottom: i128 }

pub spec fn Interval.contains(self, top: Int, bottom: Int) -> Bool {
  0 < top < bottom and @low * bottom <= top * @scale <= @high * bottom
}

// A fraction outside the interval, and its distance from each end, times `bottom * scale`.
data Bound { top: i128, bottom: i128, to_low: i128, to_high: i128 }

// Returns the fraction in the interval that has the smallest denominator.
pub fn simplest_in(interval: Interval) -> Fraction {
  claim interval.contains(result.top, result.bottom)
  claim every top: i128 {
    every bottom: i128 {
      if interval.contains(top, bottom) { result.bottom <= bottom }
    }
  }

  claim terminates

  Interval { low, high, scale } = interval
  var left = Bound { top: 0, bottom: 1, to_low: low, to_high: high }
  var right = Bound { top: 1, bottom: 1, to_low: scale - low, to_high: scale - high }
  loop {
    invariant surround(interval, left, right)
    decreases left.to_low + right.to_high

    if left.to_low > right.to_low {
      left = left.toward(right, (left.to_low - 1) / right.to_low)
    } else if right.to_high > left.to_high {
      right = right.toward(left, (right.to_high - 1) / left.to_high)
    } else {
      prove every top: i128 {
        every bottom: i128 {
          if interval.contains(top, bottom) { left.bottom + right.bottom <= bottom }
        }
      } by {
        mediant_is_simplest(interval, left, right, top, bottom)
      }

      return Fraction { top: left.top + right.top, bottom: left.bottom + right.bottom }
    }
  }
}

// Takes the mediant with the other bound, this many times over.
fn Bound.toward(self, other: Bound, steps: i128) -> Bound {
  // Stating the ranges here keeps the overflow proofs short enough for a user's build to redo.
  proved require steps >= 0 and 0 <= @top <= @bottom and 0 <= other.top <= other.bottom
  proved require @bottom + steps * other.bottom < 1 << 126
  proved require 0 <= steps * other.to_low <= @to_low and 0 <= steps * other.to_high <= @to_high

  Bound {
    top: @top + steps * other.top,
    bottom: @bottom + steps * other.bottom,
    to_low: @to_low - steps * other.to_low,
    to_high: @to_high - steps * other.to_high,
  }
}
