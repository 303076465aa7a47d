// What follows from rounding a value, and then rounding that to a percentage.

part of percentage

// The first rounding misses by less than 1, and the second by less than a hundredth.
proof fn two_misses_cannot_overflow(value: Ratio, top: i128, bottom: Denominator, percent: i128) {
  require meaning.size_of(meaning.excess(value, top, bottom)) < value.denominator
  require meaning.size_of(100 * top - percent * bottom) < bottom
  claim miss_cannot_overflow(value, percent, 100)

  excess = meaning.excess(value, percent, 100)
  second_miss = (100 * top - percent * bottom) * value.denominator

  // The whole miss is the sum of the two.
  prove excess * bottom == 100 * meaning.excess(value, top, bottom) + second_miss

  // The second is at most a hundredth.
  prove meaning.size_of(second_miss) <= bottom * value.denominator

  // So together they miss by at most 101 hundredths.
  prove meaning.size_of(excess) <= 101 * value.denominator
}

proof fn rounding_is_nearest(
  value: Ratio,
  kind: Kind,
  percent: Int,
  top: Int,
  bottom: Denominator,
) {
  require 2 * meaning.size_of(100 * top - percent * bottom) <= bottom
  require if 2 * meaning.size_of(100 * top - percent * bottom) == bottom {
    (100 * top < percent * bottom) == (top > 0)
  }

  claim meaning.is_nearest_percent(value, kind, percent, top, bottom)
}

proof fn stays_at_least_one(value: Ratio, top: Int, bottom: Denominator) {
  require meaning.excess(value, top, bottom) < value.denominator
  claim if value.numerator >= value.denominator { top >= bottom }
}
