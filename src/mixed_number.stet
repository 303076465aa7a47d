// A number as a sign, a whole part and a proper fraction.

import ./ratio { Denominator }

pub data Mixed { is_negative: Bool, whole: i128, numerator: Int, denominator: Denominator }
  where whole >= 0 and 0 <= numerator < denominator

pub fn to_mixed(numerator: i128, denominator: Denominator) -> Mixed {
  proved require numerator >= -(1 << 126)

  size = numerator.abs()
  Mixed {
    is_negative: numerator < 0,
    whole: size / denominator,
    numerator: Int(size % denominator),
    denominator,
  }
}
