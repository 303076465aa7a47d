import unicode
import ./approximation { over }
import ./ratio { Denominator, Ratio }

// Writes a fraction as it's given, without reducing it.
fn exactly(numerator: Int, denominator: Denominator, style: Style) -> Text {
  over(Ratio { numerator, denominator }, :chance, denominator, false).write(style)
}

test "the mixed style writes a sign, a whole part and a fraction in digits" {
  expect exactly(3, 4, :mixed) == "3/4"
  expect exactly(11, 4, :mixed) == "2 3/4"
  expect exactly(-11, 4, :mixed) == "-2 3/4"
  expect exactly(-2, 4, :mixed) == "-2/4"
  expect exactly(8, 4, :mixed) == "2"
  expect exactly(0, 4, :mixed) == "0"
  expect exactly(Int.min_value(), 1, :mixed) == "-9223372036854775808"
}

test "the characters style uses a fraction's own character, or raised and lowered digits" {
  expect exactly(11, 4, :characters) == "2¾"
  expect exactly(-1, 2, :characters) == "-½"
  expect exactly(2, 4, :characters) == "²\u{2044}₄"
  expect exactly(17, 12, :characters) == "1⁵\u{2044}₁₂"
  expect exactly(1_234_567_890, 9_876_543_210, :characters) == "¹²³⁴⁵⁶⁷⁸⁹⁰\u{2044}₉₈₇₆₅₄₃₂₁₀"
  expect exactly(8, 4, :characters) == "2"
}

test "the words style spells a number out in English" {
  expect exactly(1, 2, :words) == "half"
  expect exactly(1, 3, :words) == "one third"
  expect exactly(2, 4, :words) == "two quarters"
  expect exactly(5, 12, :words) == "five twelfths"
  expect exactly(21, 32, :words) == "twenty-one thirty-seconds"
  expect exactly(30, 40, :words) == "thirty fortieths"
  expect exactly(5, 2, :words) == "two and a half"
  expect exactly(9, 8, :words) == "one and an eighth"
  expect exactly(12, 11, :words) == "one and an eleventh"
  expect exactly(-11, 4, :words) == "minus two and three quarters"
  expect exactly(0, 4, :words) == "zero"
  expect exactly(99 * 250, 250, :words) == "ninety-nine"
}

test "a number that's too long for words is left in digits" {
  expect exactly(3, 100, :words) == "3/100"
  expect exactly(-201, 2, :words) == "-100 1/2"
  expect exactly(3, 100, :chance) == "3 in 100"
  expect exactly(1, 25_000, :chance) == "1 in 25,000"
  expect exactly(24_999, 25_000, :chance) == "24,999 in 25,000"
}

test "the chance style writes none, all, or so many in so many" {
  expect exactly(1, 7, :chance) == "one in seven"
  expect exactly(19, 20, :chance) == "nineteen in twenty"
  expect exactly(0, 7, :chance) == "none"
  expect exactly(7, 7, :chance) == "all"
}

test "a value that can't be a chance is written in words" {
  expect exactly(3, 2, :chance) == "one and a half"
  expect exactly(-1, 3, :chance) == "minus one third"
  expect over(Ratio(1001, 1000), :chance, 1, false).write(:chance) == "just over one"
}

test "a decimal keeps all of its places, in every style but percent" {
  style = each(Style.all.filter(other => other != :percent))
  expect over(Ratio(-1, 20), :chance, 1000, true).write(style) == "-0.050"
  expect over(Ratio(1999, 1000), :chance, 10, true).write(style) == "nearly 2.0"
  expect over(Ratio(3, 1), :chance, 1, true).write(style) == "3"
}

test "as a percentage, a decimal keeps all but two of its places" {
  expect over(Ratio(-1, 20), :chance, 1000, true).write(:percent) == "-5.0%"
  expect over(Ratio(1999, 1000), :chance, 10, true).write(:percent) == "nearly 200%"
  expect over(Ratio(3, 1), :chance, 1, true).write(:percent) == "300%"
}

fn in_halves(hundredths: [Int], hedging: Hedging) -> List<Text> {
  hundredths.map(numerator => {
    over(Ratio { numerator, denominator: 100 }, :chance, 2, false).write(:mixed, hedging)
  })
}

test "each hedge has its words" {
  expect in_halves([30, 49, 50, 51, 70], :directed)
    == ["less than 1/2", "nearly 1/2", "1/2", "just over 1/2", "more than 1/2"]
  expect in_halves([-70, -51, -50, -49, -30], :directed)
    == ["below -1/2", "just below -1/2", "-1/2", "just above -1/2", "above -1/2"]
}

test "only a near miss can be called about" {
  expect in_halves([30, 49, 50, 51, 70, -49, -30], :about) == [
    "less than 1/2", "about 1/2", "1/2", "about 1/2", "more than 1/2", "about -1/2", "above -1/2",
  ]
}

expect "{over(Ratio(276, 100), :chance, 4, false)}" == "just over 2 3/4"

test "every fraction character means what Unicode says that it does" {
  var singles = 0
  for denominator in 2..=20 {
    for numerator in 1..denominator {
      text = exactly(numerator, denominator, :characters)
      expect unicode.nfkc(text) == "{numerator}\u{2044}{denominator}"
      if text.char_count() == 1 { singles += 1 }
    }
  }

  expect singles == 18
}
