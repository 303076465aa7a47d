// Writes a number in digits, or with fraction characters.

import ./meaning
import ./mixed_number { Mixed }

// As in "2 3/4", "3/4" or "2".
pub fn mixed(number: Mixed) -> Text {
  with_whole(number, " ", "{number.numerator}/{number.denominator}")
}

// As in "2¾". A fraction that has no character of its own is built from raised and lowered digits.
pub fn characters(number: Mixed) -> Text {
  if character(number.numerator, number.denominator) is some(single) {
    return with_whole(number, "", single)
  }

  top = in_digits(number.numerator, raised)
  bottom = in_digits(number.denominator, lowered)
  with_whole(number, "", "{top}\u{2044}{bottom}")
}

// As in "2.75". Each of the denominator's zeros is a place.
pub fn decimal(number: Mixed) -> Text {
  proved require meaning.is_power_of_ten(number.denominator)

  places = "{number.denominator}".size - 1
  whole = "{sign(number)}{number.whole}"
  if places == 0 { whole } else { "{whole}.{number.numerator.zero_pad(places)}" }
}

fn with_whole(number: Mixed, separator: Str, fraction: Str) -> Text {
  if number.numerator == 0 { return "{sign(number)}{number.whole}" }
  if number.whole == 0 { return "{sign(number)}{fraction}" }
  "{sign(number)}{number.whole}{separator}{fraction}"
}

fn sign(number: Mixed) -> Str {
  if number.is_negative { "-" } else { "" }
}

const raised: List<Text> = ["⁰", "¹", "²", "³", "⁴", "⁵", "⁶", "⁷", "⁸", "⁹"]
const lowered: List<Text> = ["₀", "₁", "₂", "₃", "₄", "₅", "₆", "₇", "₈", "₉"]

fn in_digits(number: Int, digits: [Text]) -> Text {
  require number >= 0 and digits.size == 10

  var text = copy digits[number % 10], rest = number / 10
  while rest > 0 {
    text = digits[rest % 10] + text
    rest /= 10
  }

  text
}

table character(numerator: Int, denominator: Int) -> Str? {
  1 | 2  => "½"
  1 | 3  => "⅓"
  2 | 3  => "⅔"
  1 | 4  => "¼"
  3 | 4  => "¾"
  1 | 5  => "⅕"
  2 | 5  => "⅖"
  3 | 5  => "⅗"
  4 | 5  => "⅘"
  1 | 6  => "⅙"
  5 | 6  => "⅚"
  1 | 7  => "⅐"
  1 | 8  => "⅛"
  3 | 8  => "⅜"
  5 | 8  => "⅝"
  7 | 8  => "⅞"
  1 | 9  => "⅑"
  1 | 10 => "⅒"
  _ | _  => none
}
