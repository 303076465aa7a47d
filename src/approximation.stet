// A value, the number that's shown for it, and the hedge that goes between them.

import ./meaning
import ./mixed_number { Mixed, to_mixed }
import ./ratio { Denominator, Kind, Ratio, Tolerance }
import ./rounding { round_honestly }
import ./wording { Hedging, Style }

// Where the true value lies from the number that's shown, on the number line.
pub type Hedge = exact | just_under | just_over | well_under | well_over

// The number that's shown is `numerator / denominator`, which includes the whole part and isn't
// reduced.
pub type Approximation {
  pub readonly value: Ratio,
  pub readonly kind: Kind,
  pub readonly numerator: i128,
  pub readonly denominator: Denominator,
  pub readonly hedge: Hedge,
  pub readonly is_decimal: Bool,
} where -(1 << 126) <= numerator <= 1 << 126
  // It's hedged just when it's inexact, in the right direction, and only a near miss is called so.
  claim is_right_hedge(@hedge, @value, @kind, @numerator, @denominator)

  // Someone who takes "nearly" or "about" at its word is never out by over a quarter of the value.
  // Nor, for a chance, by over a quarter of the chance that it doesn't happen.
  claim if @hedge is :just_under | :just_over {
    four_misses = 4 * meaning.size_of(meaning.excess(@value, @numerator, @denominator))
    four_misses <= meaning.size_of(@value.numerator) * @denominator
      and if @kind == :chance and 0 < @value.numerator < @value.denominator {
        four_misses <= (@value.denominator - @value.numerator) * @denominator
      }
  }

  // A small chance or amount isn't shown as none, nor a large chance as all.
  claim meaning.is_honest(@value, @kind, @numerator, @denominator)

  // It's one of the two numerators that are next to the value.
  claim meaning.size_of(meaning.excess(@value, @numerator, @denominator)) < @value.denominator

  // All is shown as all.
  claim if @value.numerator == @value.denominator { @numerator == @denominator }

  // The sign is never wrong or lost. A negative value that's shown as 0 is "less than 0".
  claim (@value.numerator > 0) == (@numerator > 0)
  claim (@value.numerator < 0) == (@numerator < 0 or (@numerator == 0 and @hedge == :well_under))

  // A decimal's denominator is a power of ten.
  claim if @is_decimal { meaning.is_power_of_ten(@denominator) }

Approximation is Equal

// Returns the hedge and the number, as in "just over 2 3/4". A decimal is the same in every style
// but `:percent`. That one rounds a fraction again, so its hedge may not be this result's `hedge`.
pub fn Approximation.write(self, style: Style, hedging: Hedging = :directed) -> Text {
  claim terminates

  wording.write(self, style, hedging)
}

Approximation is Shown {
  fn text(self) -> Text { @write(:mixed) }
}

pub fn over(value: Ratio, kind: Kind, denominator: Denominator, is_decimal: Bool) -> Approximation {
  require denominator > 1 or not value.is_partial_chance(kind)
  proved require if is_decimal { meaning.is_power_of_ten(denominator) }
  claim result.value == value and result.kind == kind and result.denominator == denominator
  claim result.is_decimal == is_decimal
  claim meaning.is_closest(value, kind, result.numerator, denominator)
  claim meaning.breaks_ties_outward(value, kind, result.numerator, denominator)

  numerator = round_honestly(value, kind, denominator).numerator
  hedge = hedge_for(value, kind, numerator, denominator)
  Approximation { value, kind, numerator, denominator, hedge, is_decimal }
}

// Puts each value over the same denominator.
pub fn all_over(
  values: [Ratio],
  kind: Kind,
  denominator: Denominator,
  is_decimal: Bool,
) -> List<Approximation> {
  proved require every value in values { denominator > 1 or not value.is_partial_chance(kind) }
  proved require if is_decimal { meaning.is_power_of_ten(denominator) }
  claim result.size == values.size and every at, shown in result {
    shown.value == values[at]
      and shown.kind == kind
      and shown.denominator == denominator
      and shown.is_decimal == is_decimal
  }

  claim every shown in result {
    meaning.is_closest(shown.value, kind, shown.numerator, denominator)
      and meaning.breaks_ties_outward(shown.value, kind, shown.numerator, denominator)
  }

  claim every limit: Tolerance {
    if meaning.suits_all(values, kind, limit, denominator) {
      every shown in result {
        meaning.is_within(shown.value, limit, shown.numerator, denominator)
      }
    }
  } by {
    prove every shown in result {
      meaning.is_within(shown.value, limit, shown.numerator, denominator)
    } by {
      meaning.closest_is_within(shown.value, kind, limit, shown.numerator, denominator)
    }
  }

  claim every a in result {
    every b in result {
      if meaning.excess(a.value, b.value.numerator, b.value.denominator) <= 0 {
        a.numerator <= b.numerator
      }
    }
  } by {
    meaning.closest_keeps_order(kind, a.value, a.numerator, b.value, b.numerator, denominator)
  }

  values.map(value => over(value, kind, denominator, is_decimal))
}

// Returns a share of a whole with the numerator that it was given, which needn't be the nearest.
pub fn of_share(
  value: Ratio,
  numerator: Int,
  denominator: Denominator,
  is_decimal: Bool,
) -> Approximation {
  proved require 0 <= value.numerator <= value.denominator
  proved require meaning.size_of(meaning.excess(value, numerator, denominator)) < value.denominator
  proved require meaning.is_honest(value, :chance, numerator, denominator)
  proved require if is_decimal { meaning.is_power_of_ten(denominator) }
  claim result.value == value and result.kind == :chance and result.is_decimal == is_decimal
  claim result.numerator == numerator and result.denominator == denominator

  hedge = hedge_for(value, :chance, numerator, denominator)
  Approximation { value, kind: :chance, numerator, denominator, hedge, is_decimal }
}

// Returns the hedge for showing the value as `numerator / denominator`.
pub fn hedge_for(value: Ratio, kind: Kind, numerator: i128, denominator: Denominator) -> Hedge {
  proved require miss_cannot_overflow(value, numerator, denominator)
  proved require meaning.is_honest(value, kind, numerator, denominator)
  claim is_right_hedge(result, value, kind, numerator, denominator)

  excess = i128(value.numerator) * denominator - numerator * value.denominator
  if excess == 0 { return :exact }

  // A loose tolerance can show 1 in 10,000 as 1 in 20, and "nearly" would then be a lie. So a miss
  // is only near if it's at most a fifth of the way from what's shown to none, or for a chance,
  // to all.
  size = numerator.abs()
  room = if value.is_partial_chance(kind) { min(size, denominator - size) } else { size }
  if 5 * excess.abs() <= room * value.denominator {
    if excess < 0 { :just_under } else { :just_over }
  } else {
    if excess < 0 { :well_under } else { :well_over }
  }
}

// The hedge is `:exact` just when the fraction is the value. Otherwise it names the value's side,
// and says truly whether the miss is near.
pub spec fn is_right_hedge(hedge: Hedge, value: Ratio, kind: Kind, top: Int, bottom: Int) -> Bool {
  excess = meaning.excess(value, top, bottom)
  is_near = meaning.is_near(value, kind, top, bottom)
  match hedge {
    :exact => excess == 0
    :just_under => excess < 0 and is_near
    :just_over => excess > 0 and is_near
    :well_under => excess < 0 and not is_near
    :well_over => excess > 0 and not is_near
  }
}

// The fraction is close enough to the value that comparing them can't overflow.
pub spec fn miss_cannot_overflow(value: Ratio, top: Int, bottom: Int) -> Bool {
  meaning.size_of(meaning.excess(value, top, bottom)) <= 1 << 120
}

// Returns the number that's shown, with its whole part split off.
pub fn Approximation.split(self) -> Mixed {
  claim result.denominator == @denominator and result.is_negative == (@numerator < 0)
  claim result.whole * @denominator + result.numerator == meaning.size_of(@numerator)

  to_mixed(@numerator, @denominator)
}
