// Writes a number in English words. One that has a part of 100 or more is left in digits, since
// "two hundred tenths" and the like are hard to read, and can be read in two ways.

import ./digits
import ./mixed_number { Mixed }

type Small = Int where 0 <= it < 100

// As in "two and three quarters".
pub fn words(number: Mixed) -> Text {
  spelled = spell(number) else return digits.mixed(number)
  if number.is_negative { "minus {spelled}" } else { spelled }
}

// As in "one in seven" or "3 in 1,000".
pub fn chance(numerator: Int, denominator: Int) -> Text {
  if Small.of(numerator) is some(top) and Small.of(denominator) is some(bottom) {
    "{cardinal(top)} in {cardinal(bottom)}"
  } else {
    "{numerator.with_commas()} in {denominator.with_commas()}"
  }
}

fn spell(number: Mixed) -> Text? {
  whole = try Small.of(number.whole)
  if number.numerator == 0 { return cardinal(whole) }
  count = try Small.of(number.numerator)
  part = part_name(try Small.of(number.denominator))
  if whole == 0 and part == "half" and not number.is_negative { return part }
  if whole > 0 and count == 1 { return "{cardinal(whole)} and {article(part)} {part}" }

  fraction = "{cardinal(count)} {part}{if count > 1 { "s" } else { "" }}"
  if whole == 0 { fraction } else { "{cardinal(whole)} and {fraction}" }
}

// Only the names that begin with "eigh" or "eleven" begin with a vowel.
fn article(part: Str) -> Str {
  if part.starts_with("e") { "an" } else { "a" }
}

fn part_name(denominator: Small) -> Text {
  match denominator {
    2 => "half"
    4 => "quarter"
    else => ordinal(denominator)
  }
}

fn cardinal(number: Small) -> Text {
  if number < 20 { return cardinals[number] }
  stem = tens_stems[number / 10 - 2]
  if number % 10 == 0 { "{stem}y" } else { "{stem}y-{cardinals[number % 10]}" }
}

fn ordinal(number: Small) -> Text {
  if number < 20 { return ordinals[number] }
  stem = tens_stems[number / 10 - 2]
  if number % 10 == 0 { "{stem}ieth" } else { "{stem}y-{ordinals[number % 10]}" }
}

const cardinals: List<Text> = [
  "zero", "one", "two", "three", "four", "five", "six", "seven", "eight", "nine", "ten", "eleven",
  "twelve", "thirteen", "fourteen", "fifteen", "sixteen", "seventeen", "eighteen", "nineteen",
]

const ordinals: List<Text> = [
  "zeroth", "first", "second", "third", "fourth", "fifth", "sixth", "seventh", "eighth", "ninth",
  "tenth", "eleventh", "twelfth", "thirteenth", "fourteenth", "fifteenth", "sixteenth",
  "seventeenth", "eighteenth", "nineteenth",
]

const tens_stems: List<Text> = [
  "twent", "thirt", "fort", "fift", "sixt", "sevent", "eight", "ninet",
]
