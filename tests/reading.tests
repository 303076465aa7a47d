// Reads each text back as a person would, and checks that it tells the truth about the value.

import big { Integer }
import fractions { Approximation, Denominators, Hedging, Kind, Ratio, Style, Tolerance }
import random
import unicode

// `side` is 1 if the words say that the value is larger than the number, -1 if smaller, and 0 if
// they don't say. A text with no hedge is read as `plain`.
table Phrase | words: Str    | side: Int | is_near: Bool | is_for_negatives: Bool {
  nearly     | "nearly "     | -1        | true          | false
  just_over  | "just over "  | 1         | true          | false
  less_than  | "less than "  | -1        | false         | false
  more_than  | "more than "  | 1         | false         | false
  just_below | "just below " | -1        | true          | true
  just_above | "just above " | 1         | true          | true
  below      | "below "      | -1        | false         | true
  above      | "above "      | 1         | false         | true
  about      | "about "      | 0         | true          | false
  plain      | ""            | 0         | true          | false
}

data Reading { phrase: Phrase, top: i128, bottom: i128 }

fn read_text(text: Str) -> Reading {
  phrase = Phrase.all.first_where(each => text.starts_with(each.words)) else Phrase.plain
  signed = text.trim_prefix(phrase.words)
  unsigned = signed.trim_prefix("-").trim_prefix("minus ")
  if signed.starts_with("minus ") { expect begins_with_a_count(unsigned) }
  (top, bottom) = read_number(unsigned)
  if top == 0 { expect unsigned == signed }
  Reading { phrase, top: if unsigned == signed { top } else { -top }, bottom }
}

// Its first word is one such as "one" or "twenty", and not "a", "half" or "all".
fn begins_with_a_count(text: Str) -> Bool {
  first = text.cut(' ').0.cut('-').0
  vocabulary.split(',').any(entry => entry.words().get(1) == first)
}

fn read_number(text: Str) -> (i128, i128) {
  if text == "none" { return (0, 1) }
  if text == "all" { return (1, 1) }
  if text == "half" { return (1, 2) }
  if text.strip_suffix("%") is some(percent) {
    (top, bottom) = read_number(percent)
    return (top, 100 * bottom)
  }

  if text.cut_text(" in ") is (top, some(bottom)) { return (count(top), count(bottom)) }
  if text.cut_text(" and ") is (whole, some(rest)) { return plus(count(whole), read_number(rest)) }
  if text.cut('.') is (whole, some(places)) {
    return plus(count(whole), (count(places), 10.pow(places.size)))
  }

  if text.bytes.find_where(byte => byte >= 128) is some(at) {
    fraction = unicode.nfkc(text[at..])
    (top, bottom) = fraction.cut_text("\u{2044}")
    whole = if at == 0 { 0 } else { count(text[..at]) }
    return plus(whole, (count(top), count(bottom else panic("can't read {text}"))))
  }

  match (text.cut(' '), text.cut('/')) {
    ((whole, some(rest)), (_, some(_))) => plus(count(whole), read_number(rest))
    (_, (top, some(bottom))) => (count(top), count(bottom))
    ((top, some(part)), _) => {
      expect part.ends_with("s") == (count(top) > 1)
      if top == "a" or top == "an" { expect (top == "an") == "aeiou".has(part[0]) }
      (count(top), parts_in_a_whole(part.trim_suffix("s")))
    }
    else => (count(text), 1)
  }
}

fn plus(whole: i128, fraction: (i128, i128)) -> (i128, i128) {
  (top, bottom) = fraction
  expect 0 <= top < bottom
  (whole * bottom + top, bottom)
}

// Each entry is a number, its word, and then the names of that part of a whole.
const vocabulary = """
  0 zero,1 one first,2 two second half,3 three third,4 four fourth quarter,5 five fifth,
  6 six sixth,7 seven seventh,8 eight eighth,9 nine ninth,10 ten tenth,11 eleven eleventh,
  12 twelve twelfth,13 thirteen thirteenth,14 fourteen fourteenth,15 fifteen fifteenth,
  16 sixteen sixteenth,17 seventeen seventeenth,18 eighteen eighteenth,19 nineteen nineteenth,
  20 twenty twentieth,30 thirty thirtieth,40 forty fortieth,50 fifty fiftieth,60 sixty sixtieth,
  70 seventy seventieth,80 eighty eightieth,90 ninety ninetieth
  """

fn count(text: Str) -> i128 {
  if text[0].is_digit() {
    var number: i128 = 0
    for byte in text.replace(",", "").bytes {
      number = 10 * number + (byte.to_digit(10) else panic("can't read {text}"))
    }

    return number
  }

  if text == "a" or text == "an" { return 1 }
  if text.cut('-') is (tens, some(ones)) { return count(tens) + count(ones) }
  look_up(text, is_count: true)
}

fn parts_in_a_whole(name: Str) -> i128 {
  (tens, some(ones)) = name.cut('-') else return look_up(name, is_count: false)
  count(tens) + look_up(ones, is_count: false)
}

fn look_up(word: Str, is_count: Bool) -> i128 {
  entry = vocabulary.split(',').first_where(each => each.words().has(word))
    else panic("can't read {word}")
  words = entry.words().list()
  expect (word == words[1]) == is_count
  count(words[0])
}

fn compare(top: i128, bottom: i128, other_top: i128, other_bottom: i128) -> Int {
  left = Integer.from_i128(top).mul(Integer.from_i128(other_bottom))
  left.compare(Integer.from_i128(other_top).mul(Integer.from_i128(bottom)))
}

fn is_near(value: Ratio, kind: Kind, top: i128, bottom: i128) -> Bool {
  // The miss and each distance are multiplied by both denominators.
  scale = Integer.from_i128(value.denominator)
  number = Integer.from_i128(top).mul(scale)
  miss = Integer.from_i128(value.numerator * bottom).sub(number).abs()
  is_chance = kind == :chance and 0 < value.numerator < value.denominator
  landmarks: List<i128> = if is_chance { [0, 1] } else { [0] }
  landmarks.all(landmark => {
    distance = Integer.from_i128(top - landmark * bottom).mul(scale).abs()
    miss.mul(Integer.from_i128(5)).compare(distance) <= 0
  })
}

fn check_hedge(reading: Reading, value: Ratio, kind: Kind, hedging: Hedging) {
  Reading { phrase, top, bottom } = reading
  side = compare(value.numerator, value.denominator, top, bottom)
  expect phrase.is_near == is_near(value, kind, top, bottom)
  if side == 0 {
    expect phrase == :plain
  } else if hedging == :about and phrase.is_near {
    expect phrase == :about
  } else {
    expect phrase.side == side and phrase.is_for_negatives == (top < 0)
  }
}

fn has_digits(text: Str) -> Bool { text.bytes.any(byte => byte.is_digit()) }

// The reader takes any style, so this checks that the text is in the one that was asked for.
fn check_style(shown: Approximation, style: Style) {
  text = shown.write(style)
  if shown.is_decimal and style != :percent {
    expect text == shown.write(:mixed) and read_text(text).bottom == shown.denominator
    expect text.contains(".") == (shown.denominator > 1) and not text.contains("/")
    return
  }

  Ratio { numerator, denominator } = shown.value
  has_fraction = shown.numerator % shown.denominator != 0
  is_long =
    shown.numerator.abs() / shown.denominator >= 100 or (has_fraction and shown.denominator >= 100)

  match style {
    :mixed => expect has_digits(text) and text.contains("/") == has_fraction
    :characters => expect text.is_ascii() != has_fraction
    :words if is_long => expect text == shown.write(:mixed)
    :words => expect not has_digits(text)
    :chance if shown.kind == :amount => expect text == shown.write(:words)
    :chance if numerator == 0 => expect text == "none"
    :chance if numerator == denominator => expect text == "all"
    :chance if 0 < numerator < denominator =>
      expect text.contains(" in ") and has_digits(text) == is_long
    :chance => expect text == shown.write(:words)
    :percent => {
      Reading { phrase, bottom, .. } = read_text(text)
      expect bottom == if shown.is_decimal { max(shown.denominator, 100) } else { 100 }

      marks =
        text.trim_prefix(phrase.words).trim_prefix("-").bytes.filter(byte => not byte.is_digit())
      expect marks.utf8_lossy() == if bottom > 100 { ".%" } else { "%" }
    }
  }
}

// The chosen number times 100, rounded in the usual way, unless that would read as none or all.
fn whole_percent(shown: Approximation) -> Integer {
  rounded = Integer.from_i128(shown.numerator)
      .mul_int(100)
      .div_rounded(Integer.from_int(shown.denominator), :half_up)
    else panic("the denominator is 0")

  if 0 < shown.value.numerator < shown.value.denominator {
    if rounded.is_zero() { return Integer.from_int(1) }
    if rounded.to_int() == 100 and shown.kind == :chance { return Integer.from_int(99) }
  }

  rounded
}

fn check(shown: Approximation) {
  Ratio { numerator, denominator } = shown.value
  for style in Style.all {
    check_style(shown, style)
    for hedging in Hedging.all {
      reading = read_text(shown.write(style, hedging))
      Reading { top, bottom, .. } = reading
      if style == :percent and not shown.is_decimal {
        expect Integer.from_i128(top) == whole_percent(shown) and bottom == 100
      } else {
        expect compare(top, bottom, shown.numerator, shown.denominator) == 0
      }

      if style != :percent { expect top % bottom == 0 or bottom == shown.denominator }
      if numerator > 0 { expect top > 0 }
      if shown.kind == :chance and 0 < numerator < denominator { expect top < bottom }
      check_hedge(reading, shown.value, shown.kind, hedging)
    }
  }
}

test "any text says the number that was chosen, the side that the value is on, and how far" (
  value: Ratio,
  tolerance: Tolerance,
  denominators: Denominators,
  kind: Kind,
) {
  check(fractions.approximate(value, tolerance, denominators, kind))
}

test "each number that has words reads back truly, as do the first that don't" {
  kind = each(Kind.all)
  for denominator in 1..=101 {
    for whole in [0, 1, -1, -denominator] {
      for part in 0..denominator {
        value = Ratio(whole * denominator + part, denominator)
        check(fractions.approximate(value, :exact, :one_of([denominator]), kind))
      }
    }
  }
}

test "each miss reads back truly, on both sides of the line between near and far" {
  denominators = each(Denominators.one_of([]), :one_of([1, 2]), :one_of([4]), :one_of([10]))
  kind = each(Kind.all)
  for two_hundredths in -500..=500 {
    value = Ratio(two_hundredths, 200)
    check(fractions.approximate(value, :absolute(Ratio(1, 1)), denominators, kind))
  }
}

test "the most extreme values read back truly" {
  kind = each(Kind.all)
  most = Int.max_value()
  value = Ratio(each(Int.min_value(), -1, 1, most - 1, most), each(1, 3, most - 1, most))
  margin = each(Ratio(0, 1), Ratio(1, most), Ratio(1, 100), Ratio(most, 1))
  for tolerance in [Tolerance.absolute(margin), Tolerance.relative(margin)] {
    for denominators in [Denominators.up_to(1), :up_to(most), :one_of([]), :one_of([most])] {
      check(fractions.approximate(value, tolerance, denominators, kind))
    }
  }
}

fn check_shares(counts: [Int], tolerance: Tolerance, denominators: Denominators) {
  shares = fractions.approximate_shares(counts, tolerance, denominators)
  denominator = shares.parts[0].denominator
  var sum: i128 = 0
  for part in shares.parts {
    check(part)
    reading = read_text("{part}")
    sum += reading.top * denominator / reading.bottom
  }

  expect shares.adds_up == (sum == denominator)

  finest = 10.pow(18)
  percentages = shares.parts.map(part => read_text(part.write(:percent)))
  expect shares.percentages_add_up
    == (percentages.sum(each => each.top * (finest / each.bottom)) == finest)
}

test "tied shares read back truly, and add up just when they're said to" {
  denominators = each(Denominators.one_of([]), :one_of([4]), :one_of([10]), :up_to(10))
  for first in 0..=20 {
    for tied in 1..=20 {
      check_shares([first, tied, tied], :absolute(Ratio(1, 4)), denominators)
    }
  }
}

test "the shares of drawn surveys read back truly, as fractions and as decimals" {
  denominators = each(Denominators.up_to(20), :one_of([100]), :one_of([1000]), :one_of([]))
  tolerance = each(Tolerance.absolute(Ratio(1, 50)), :absolute(Ratio(1, 5000)), :exact)
  var rng = random.new(1)
  for _ in 0..60 {
    spread = [4, 30, 1000][rng.below(3)]
    counts = List.filled_by(2 + rng.below(5), _ => 1 + rng.below(spread))
    check_shares(counts, tolerance, denominators)
  }
}

test "the shares of the most extreme counts read back truly" {
  most = Int.max_value()
  lists: List<List<Int>> = [
    [most],
    [0, most],
    [most - 1, 1],
    [1, most - 2, 1],
    [most / 2, most / 2, 1],
  ]
  counts = each(lists)
  margin = each(Ratio(0, 1), Ratio(1, most), Ratio(1, 100), Ratio(most, 1))
  for tolerance in [Tolerance.absolute(margin), Tolerance.relative(margin)] {
    for denominators in [
      Denominators.up_to(100),
      :one_of([]),
      :one_of([most - 1]),
      :one_of([most]),
    ] {
      check_shares(counts, tolerance, denominators)
    }
  }
}
