// What follows from showing each value as the closest honest fraction.

part of meaning

pub proof fn closest_is_within(
  value: Ratio,
  kind: Kind,
  tolerance: Tolerance,
  top: i128,
  bottom: Denominator,
) {
  claim if is_closest(value, kind, top, bottom) and suits(value, kind, tolerance, bottom) {
    is_within(value, tolerance, top, bottom)
  }
}

pub proof fn closest_keeps_order(
  kind: Kind,
  a: Ratio,
  a_top: i128,
  b: Ratio,
  b_top: i128,
  bottom: Denominator,
) {
  require is_honest(a, kind, a_top, bottom) and is_closest(a, kind, a_top, bottom)
  require is_honest(b, kind, b_top, bottom) and is_closest(b, kind, b_top, bottom)
  require breaks_ties_outward(a, kind, a_top, bottom)
    and breaks_ties_outward(b, kind, b_top, bottom)
  claim if excess(a, b.numerator, b.denominator) <= 0 { a_top <= b_top }

  if excess(a, b.numerator, b.denominator) <= 0 and a_top > b_top {
    stays_on_its_side(b, kind, b_top, bottom)

    // Each could have had the other's numerator.
    prove is_honest(a, kind, b_top, bottom) and is_honest(b, kind, a_top, bottom)

    // So `a` is at least the midpoint of the two fractions, and `b` is at most that.
    prove 2 * a.numerator * bottom >= (a_top + b_top) * a.denominator
    prove 2 * b.numerator * bottom <= (a_top + b_top) * b.denominator

    // So both values are that midpoint, and they'd have broken the tie the same way.
    prove 2 * a.numerator * bottom == (a_top + b_top) * a.denominator
    prove 2 * b.numerator * bottom == (a_top + b_top) * b.denominator
  }
}

// Rounding never carries a value across 0 or 1.
proof fn stays_on_its_side(value: Ratio, kind: Kind, top: i128, bottom: Denominator) {
  require is_honest(value, kind, top, bottom) and is_closest(value, kind, top, bottom)
  claim if value.numerator >= value.denominator { top >= bottom }
  claim if value.numerator <= 0 { top <= 0 }

  if value.numerator >= value.denominator {
    prove size_of(excess(value, top, bottom)) <= size_of(excess(value, bottom, bottom))
  }
}

// One of the two fractions on either side of a value is honest, and neither is over one part away.
pub proof fn suits_within_a_thousandth(value: Ratio, kind: Kind, bottom: Denominator) {
  require bottom >= 1000
  claim suits(value, kind, a_thousandth(), bottom)

  below = (value.numerator * bottom).floor_div(value.denominator)
  top = if below == 0 { 1 } else { below }
  prove is_acceptable(value, kind, a_thousandth(), top, bottom)
}
