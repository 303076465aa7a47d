// Reads each text back as a person would, and checks that it tells the truth about the value.

import big { Integer }
import fractions { Approximation, Denominators, Ratio, Style, Tolerance }
import unicode

// `side` is 1 if the text says that the value is larger than the number, and -1 if smaller.
data Reading { side: Int, top: i128, bottom: i128 }

const hedges: List<(Text, Int)> = [
  ("nearly ", -1),
  ("less than ", -1),
  ("just below ", -1),
  ("below ", -1),
  ("just over ", 1),
  ("more than ", 1),
  ("just above ", 1),
  ("above ", 1),
]

fn read_text(text: Str) -> Reading {
  (hedge, side) = hedges.first_where(((words, _)) => text.starts_with(words)) else ("", 0)
  signed = text.trim_prefix(hedge)
  unsigned = signed.trim_prefix("-").trim_prefix("minus ")
  (top, bottom) = read_number(unsigned)
  Reading { side, top: if unsigned == signed { top } else { -top }, bottom }
}

fn read_number(text: Str) -> (i128, i128) {
  if text == "none" { return (0, 1) }
  if text == "all" { return (1, 1) }
  if text == "half" { return (1, 2) }
  if text.cut_text(" in ") is (top, some(bottom)) { return (count(top), count(bottom)) }
  if text.cut_text(" and ") is (whole, some(rest)) { return plus(count(whole), read_number(rest)) }
  if text.cut('.') is (whole, some(places)) {
    return plus(count(whole), (count(places), 10.pow(places.size)))
  }

  if text.bytes.find_where(byte => byte >= 128) is some(at) {
    fraction = unicode.nfkc(text[at..])
    (top, bottom) = fraction.cut_text("\u{2044}")
    whole = if at == 0 { 0 } else { count(text[..at]) }
    return plus(whole, (count(top), count(bottom else panic("can't read {text}"))))
  }

  match (text.cut(' '), text.cut('/')) {
    ((whole, some(rest)), (_, some(_))) => plus(count(whole), read_number(rest))
    (_, (top, some(bottom))) => (count(top), count(bottom))
    ((top, some(part)), _) => {
      expect part.ends_with("s") == (count(top) > 1)
      (count(top), count(part.trim_suffix("s")))
    }
    else => (count(text), 1)
  }
}

fn plus(whole: i128, fraction: (i128, i128)) -> (i128, i128) {
  (top, bottom) = fraction
  expect 0 <= top < bottom
  (whole * bottom + top, bottom)
}

const vocabulary = """
  0 zero,1 one a an first,2 two second half,3 three third,4 four fourth quarter,5 five fifth,
  6 six sixth,7 seven seventh,8 eight eighth,9 nine ninth,10 ten tenth,11 eleven eleventh,
  12 twelve twelfth,13 thirteen thirteenth,14 fourteen fourteenth,15 fifteen fifteenth,
  16 sixteen sixteenth,17 seventeen seventeenth,18 eighteen eighteenth,19 nineteen nineteenth,
  20 twenty twentieth,30 thirty thirtieth,40 forty fortieth,50 fifty fiftieth,60 sixty sixtieth,
  70 seventy seventieth,80 eighty eightieth,90 ninety ninetieth
  """

fn count(text: Str) -> i128 {
  if text[0].is_digit() {
    return text.replace(",", "").to_u64() else panic("can't read {text}")
  }

  if text.cut('-') is (tens, some(ones)) { return count(tens) + count(ones) }
  entry = vocabulary.split(',').first_where(each => each.words().has(text))
  count(entry?.words().first() else panic("can't read {text}"))
}

fn compare(top: i128, bottom: i128, other_top: i128, other_bottom: i128) -> Int {
  left = Integer.from_i128(top).mul(Integer.from_i128(other_bottom))
  left.compare(Integer.from_i128(other_top).mul(Integer.from_i128(bottom)))
}

fn check(shown: Approximation) {
  Ratio { numerator, denominator } = shown.value
  for style in Style.all {
    Reading { side, top, bottom } = read_text(shown.write(style))
    expect compare(top, bottom, shown.numerator, shown.denominator) == 0
    expect top % bottom == 0 or bottom == shown.denominator
    expect side == compare(numerator, denominator, top, bottom)
    if 0 < numerator < denominator { expect 0 < top < bottom }
  }
}

test "any text says the number that was chosen, and the side that the value is on" (
  value: Ratio,
  tolerance: Tolerance,
  denominators: Denominators,
) {
  check(fractions.approximate(value, tolerance, denominators))
}

test "so does the text of each number that has words, and of the first that don't" {
  for denominator in 1..=101 {
    for whole in [0, 1, -denominator] {
      for part in 0..denominator {
        value = Ratio(whole * denominator + part, denominator)
        check(fractions.approximate(value, :exact, :one_of([denominator])))
      }
    }
  }
}

test "so does the text of the most extreme values" {
  most = Int.max_value()
  value = Ratio(each(Int.min_value(), -1, 1, most - 1, most), each(1, 3, most - 1, most))
  margin = each(Ratio(0, 1), Ratio(1, most), Ratio(1, 100), Ratio(most, 1))
  for tolerance in [Tolerance.absolute(margin), Tolerance.relative(margin)] {
    for denominators in [Denominators.up_to(1), :up_to(most), :one_of([]), :one_of([most])] {
      check(fractions.approximate(value, tolerance, denominators))
    }
  }
}
