// Searches whose answers are far too large to count up to. A slow one fails by running out of time.

import fractions { Denominator, Ratio, Tolerance }

type Thousandths = Int where 1 <= it <= 1000
type Whole = Int where -3 <= it <= 3
type Offset = Int where -100 <= it <= 100

test "any values are quick within 0.1% or more" (
  values: List<Ratio>,
  thousandths: Thousandths,
  largest: Denominator,
) {
  margin = Ratio(thousandths, 1000)
  for tolerance in [Tolerance.absolute(margin), Tolerance.relative(margin)] {
    expect fractions.approximate_together(values, tolerance, :up_to(largest)).size == values.size
  }
}

const scales = [1000, 1_000_000_000, 1_000_000_000_000_000]

// The values have one denominator already, so the answer is a fraction with no larger a one.
fn check(values: [Ratio], tolerance: Tolerance) {
  for shown in fractions.approximate_together(values, tolerance, :up_to(Int.max_value())) {
    expect not shown.is_decimal and shown.denominator <= shown.value.denominator
  }
}

test "so are small ones of either sign, however small" (
  offsets: List<Offset>,
  thousandths: Thousandths,
) {
  for scale in scales {
    check(offsets.map(offset => Ratio(offset, scale)), :relative(Ratio(thousandths, 1000)))
  }
}

test "so are those next to whole numbers, within a share of their distance from them" (
  parts: List<(Whole, Offset)>,
  thousandths: Thousandths,
) {
  for scale in scales {
    values = parts.map(((whole, offset)) => Ratio(whole * scale + offset, scale))
    check(values, :absolute(Ratio(thousandths, 1000 * scale)))
  }
}
