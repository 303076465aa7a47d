// Exact ratios, and how far from one a result may be.

pub type Denominator = Int where it >= 1

// A ratio needn't be in lowest terms, and `==` tells 1/2 from 2/4.
pub data Ratio { numerator: Int, denominator: Denominator }

pub type RatioError = zero_denominator | too_large

RatioError is Shown {
  fn text(self) -> Text {
    match self {
      :zero_denominator => "a ratio's denominator can't be 0"
      :too_large => "the ratio doesn't fit in 64 bits once its denominator is made positive"
    }
  }
}

// Returns numerator / denominator. Either may be negative.
pub fn Ratio.new(numerator: Int, denominator: Int) -> Ratio fails RatioError {
  claim if succeeds {
    result.numerator * denominator == numerator * result.denominator
  }

  claim fails
    == (denominator == 0 or (denominator < 0 and min(numerator, denominator) == Int.min_value()))

  if denominator == 0 { fail :zero_denominator }
  if denominator > 0 { return Ratio { numerator, denominator } }
  if min(numerator, denominator) == Int.min_value() { fail :too_large }
  Ratio { numerator: -numerator, denominator: -denominator }
}

// Whether the ratio is more than none and less than all.
pub fn Ratio.is_partial(self) -> Bool { 0 < @numerator < @denominator }

// What the caller's values stand for. One between 0 and 1 is never shown as 0, and may only be
// shown as 1 if it's an amount.
pub type Kind = chance | amount

// Whether the ratio has to be told from all, as well as from none.
pub fn Ratio.is_partial_chance(self, kind: Kind) -> Bool { kind == :chance and @is_partial() }

pub type Margin = Ratio where it.numerator >= 0

// How far a result may be from the value: not at all, by a fixed amount, or by a share of the
// value. A result that's exactly that far away is within the tolerance.
pub type Tolerance = exact | absolute(Margin) | relative(Margin)

pub fn Tolerance.is_zero(self) -> Bool {
  match self {
    :exact => true
    :absolute(margin) | :relative(margin) => margin.numerator == 0
  }
}

// A tolerance as a distance from one value, which is `size / (parts * value.denominator)`.
pub data Allowance { size: i128, parts: Denominator } where 0 <= size < 1 << 126

pub fn allowance(value: Ratio, tolerance: Tolerance) -> Allowance {
  match tolerance {
    :exact => Allowance { size: 0, parts: 1 }
    :absolute(margin) => Allowance {
      size: i128(margin.numerator) * value.denominator,
      parts: margin.denominator,
    }
    :relative(margin) => Allowance {
      size: i128(margin.numerator) * i128(value.numerator).abs(),
      parts: margin.denominator,
    }
  }
}
