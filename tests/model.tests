// Compares the package with a slow search that's written from the spec, and shares no code with it.

import fractions { Approximation, Denominator, Denominators, Hedge, Kind, Ratio, Tolerance }

type Top = Int where -60 <= it <= 60
type Bottom = Int where 1 <= it <= 40
type Leeway = Int where 0 <= it <= 300

data Value { top: Top, bottom: Bottom }
data Limit { thousandths: Leeway, is_relative: Bool }

fn Limit.tolerance(self) -> Tolerance {
  margin = Ratio { numerator: @thousandths, denominator: 1000 }
  if @is_relative { :relative(margin) } else { :absolute(margin) }
}

// The distance from the value to the fraction, times both of their denominators.
fn gap(value: Value, top: Int, bottom: Int) -> Int {
  (top * value.bottom - value.top * bottom).abs()
}

fn misleads(value: Value, kind: Kind, top: Int, bottom: Int) -> Bool {
  match kind {
    :chance => 0 < value.top < value.bottom and (top <= 0 or top >= bottom)
    :amount => value.top > 0 and top <= 0
  }
}

fn would_do(value: Value, kind: Kind, limit: Limit, top: Int, bottom: Int) -> Bool {
  base = if limit.is_relative { value.top.abs() } else { value.bottom }
  not misleads(value, kind, top, bottom)
    and gap(value, top, bottom) * 1000 <= limit.thousandths * base * bottom
}

fn tops_around(value: Value, bottom: Int) -> List<Int> {
  List.filled_by(5, at => value.top * bottom / value.bottom - 2 + at)
}

fn nearest(value: Value, tops: [Int], bottom: Int) -> Int {
  tops.min_by(top => (gap(value, top, bottom), -top.abs())) else panic("there's no numerator")
}

fn any_would_do(value: Value, kind: Kind, limit: Limit, bottom: Int) -> Bool {
  tops_around(value, bottom).any(top => would_do(value, kind, limit, top, bottom))
}

fn slow_smallest(values: [Value], kind: Kind, limit: Limit, allowed: [Int]) -> Int? {
  allowed.sorted()
    .first_where(bottom => values.all(value => any_would_do(value, kind, limit, bottom)))
}

// Five places are enough for these values, if any number is: 1/32 needs the most.
fn slow_decimal(values: [Value], kind: Kind, limits: [Limit]) -> Int? {
  [1, 10, 100, 1000, 10_000, 100_000].first_where(bottom => values.all(value => {
    top = nearest(value, tops_around(value, bottom), bottom)
    limits.all(limit => would_do(value, kind, limit, top, bottom))
  }))
}

// The result keeps to all of `limits`, which are 0.1% and 0.001 if it should be exact and can't be.
data Choice { bottom: Int, is_decimal: Bool, limits: List<Limit> }

fn slow_choice(values: [Value], kind: Kind, limit: Limit, allowed: [Int]) -> Choice {
  if slow_smallest(values, kind, limit, allowed) is some(bottom) {
    return Choice { bottom, is_decimal: false, limits: [limit] }
  }

  if slow_decimal(values, kind, [limit]) is some(bottom) {
    return Choice { bottom, is_decimal: true, limits: [limit] }
  }

  expect limit.thousandths == 0
  rough = [true, false].map(is_relative => Limit { thousandths: 1, is_relative })
  bottom = slow_decimal(values, kind, rough) else panic("five places aren't enough")
  Choice { bottom, is_decimal: true, limits: rough }
}

fn check(shown: Approximation, value: Value, kind: Kind, expected: Choice) {
  expect (shown.denominator, shown.is_decimal) == (expected.bottom, expected.is_decimal)
  for limit in expected.limits {
    expect would_do(value, kind, limit, Int(shown.numerator), shown.denominator)
  }

  honest = tops_around(value, shown.denominator)
    .filter(top => not misleads(value, kind, top, shown.denominator))
  expect shown.numerator == nearest(value, honest, shown.denominator)

  expect shown.hedge == slow_hedge(value, kind, Int(shown.numerator), shown.denominator)
}

fn slow_hedge(value: Value, kind: Kind, top: Int, bottom: Int) -> Hedge {
  landmarks: List<Int> = if kind == :chance and 0 < value.top < value.bottom { [0, 1] } else { [0] }
  is_near = landmarks.all(landmark => {
    5 * gap(value, top, bottom) <= (top - landmark * bottom).abs() * value.bottom
  })

  hedge_for((value.top * bottom - top * value.bottom).sign(), is_near)
}

table hedge_for(side: Int, is_near: Bool) -> Hedge {
  0  | _     => :exact
  -1 | true  => :just_under
  -1 | false => :well_under
  _  | true  => :just_over
  _  | false => :well_over
}

test "every small ratio gets the denominator that a slow search finds" {
  limit = Limit { thousandths: each(0, 1, 10, 25, 100, 300), is_relative: each(false, true) }
  largest = each(1, 7, 40)
  kind = each(Kind.all)
  allowed = List.filled_by(largest, at => at + 1)
  for bottom in 1..=40 {
    for top in -60..=60 {
      value = Value { top, bottom }
      shown = fractions.approximate(Ratio(top, bottom), limit.tolerance(), :up_to(largest), kind)
      check(shown, value, kind, slow_choice([value], kind, limit, allowed))
    }
  }
}

fn check_together(
  values: [Value],
  kind: Kind,
  limit: Limit,
  denominators: Denominators,
  allowed: [Int],
) {
  ratios = values.map(value => Ratio { numerator: value.top, denominator: value.bottom })
  all = fractions.approximate_together(ratios, limit.tolerance(), denominators, kind)
  expected = slow_choice(values, kind, limit, allowed)
  expect all.size == values.size
  for at, shown in all { check(shown, values[at], kind, expected) }
  if ratios is [ratio] {
    expect fractions.approximate(ratio, limit.tolerance(), denominators, kind) == all[0]
  }
}

test "several values get what a slow search finds, up to a largest denominator" (
  values: List<Value>,
  limit: Limit,
  largest: Bottom,
) {
  check_together(
    values,
    each(Kind.all),
    limit,
    :up_to(largest),
    List.filled_by(largest, at => at + 1),
  )
}

test "several values get what a slow search finds in a list of denominators" (
  values: List<Value>,
  limit: Limit,
  listed: List<Bottom>,
) {
  denominators: Denominators = :one_of(listed.map(bottom => Denominator(bottom)))
  check_together(values, each(Kind.all), limit, denominators, listed.map(bottom => Int(bottom)))
}

fn check_pairs(values: [Value], kind: Kind, limit: Limit, largest: Denominator) {
  for a in values {
    for b in values {
      check_together([a, b], kind, limit, :up_to(largest), List.filled_by(largest, at => at + 1))
    }
  }
}

// Generated lists are seldom short enough, or their tolerance tight enough, to reach every case.
test "every small pair gets what a slow search finds, as fractions and as decimals" {
  limit = Limit { thousandths: each(0, 1, 50, 300), is_relative: each(false, true) }
  largest = each(1, 12)
  var values = List<Value>()
  for top in [-5, -1, 0, 1, 2, 7, 39, 60] {
    for bottom in [1, 3, 4, 8, 32, 39, 40] { values.push(Value { top, bottom }) }
  }

  check_pairs(values, each(Kind.all), limit, largest)
}

test "pairs next to whole numbers get what a slow search finds, despite the long steps" {
  limit = Limit { thousandths: each(1, 10, 50), is_relative: each(false, true) }
  largest = each(100, 400)
  var values = List<Value>()
  for bottom in [17, 23, 37, 40] {
    for top in [-bottom - 1, -1, 1, bottom - 1, bottom + 1] { values.push(Value { top, bottom }) }
  }

  check_pairs(values, each(Kind.all), limit, largest)
}
