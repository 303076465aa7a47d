// Puts a hedge and a number together.

import ./approximation { Approximation, Hedge }
import ./digits
import ./mixed_number { Mixed, to_mixed }
import ./percentage
import ./ratio { Ratio }
import ./words

pub type Style =
  | mixed       // 2 3/4
  | characters  // 2¾
  | words       // two and three quarters
  | chance      // three in four
  | percent     // 275%

// How a near miss is worded. A far one always says its direction.
pub type Hedging =
  | directed  // "nearly" or "just over"
  | about     // "about", on either side

pub fn write(shown: Approximation, style: Style, hedging: Hedging) -> Text {
  parts = shown.split()
  number = match style {
    :percent => return percent(shown, hedging)
    _ if shown.is_decimal => digits.decimal(parts)
    :mixed => digits.mixed(parts)
    :characters => digits.characters(parts)
    :words => words.words(parts)
    :chance if shown.kind == :amount => words.words(parts)
    :chance => chance(shown.value, parts) else words.words(parts)
  }

  hedge_words(shown.hedge, hedging, parts.is_negative) + number
}

// "Nearly -3" and "just over -3" could each mean either side, so a negative number gets the words
// that a thermometer does.
table hedge_words(hedge: Hedge, hedging: Hedging, is_negative: Bool) -> Str {
  :exact                    | _         | _     => ""
  :just_under or :just_over | :about    | _     => "about "
  :just_under               | :directed | false => "nearly "
  :just_over                | :directed | false => "just over "
  :well_under               | _         | false => "less than "
  :well_over                | _         | false => "more than "
  :just_under               | :directed | true  => "just below "
  :just_over                | :directed | true  => "just above "
  :well_under               | _         | true  => "below "
  :well_over                | _         | true  => "above "
}

// A percentage may not be the number that was chosen, so it has its own hedge and sign.
fn percent(shown: Approximation, hedging: Hedging) -> Text {
  written = percentage.of(shown)
  parts = to_mixed(written.numerator, written.denominator)
  "{hedge_words(written.hedge, hedging, parts.is_negative)}{digits.decimal(parts)}%"
}

// Returns none for a value that can't be a chance. "None" and "all" are decided by the value, and
// not by what's shown, or 1.001 would be "just over all".
fn chance(value: Ratio, parts: Mixed) -> Text? {
  if value.numerator < 0 or value.numerator > value.denominator { return none }
  if value.numerator == 0 { return "none" }
  if value.numerator == value.denominator { return "all" }
  words.chance(parts.numerator, parts.denominator)
}
