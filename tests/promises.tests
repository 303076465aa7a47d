// What README.md tells a user, apart from its example, which test/readme.sh runs.

import fractions { Denominators, Ratio, Style, Tolerance }
import sim
import tasks

fn in_every_style(value: Ratio) -> List<Text> {
  shown = fractions.approximate(value, :exact, :up_to(12))
  Style.all.map(style => shown.write(style))
}

test "each style writes what README.md's table shows" {
  expect in_every_style(Ratio(2, 3)) == ["2/3", "⅔", "two thirds", "two in three", "nearly 67%"]
  expect in_every_style(Ratio(11, 4))
    == ["2 3/4", "2¾", "two and three quarters", "two and three quarters", "275%"]
  expect in_every_style(Ratio(5, 12))
    == ["5/12", "⁵\u{2044}₁₂", "five twelfths", "five in twelve", "nearly 42%"]
}

test "the smallest denominator wins, even if a larger one is exact" {
  shown = fractions.approximate(Ratio(1, 1000), :relative(Ratio(5, 100)), :up_to(1000))
  expect shown.write(:chance) == "nearly 1 in 953"
}

test "a decimal stops at 18 places, and is hedged, though it's outside the tolerance" {
  value = Ratio(1, 30_000_000_000_000_000)
  shown = fractions.approximate(value, :relative(Ratio(1, 1000)), :up_to(10))
  expect "{shown}" == "just over 0.000000000000000033"
}

fn third_within(percent: Int, is_relative: Bool, denominator: Int, is_listed: Bool) -> Text {
  margin = Ratio { numerator: percent, denominator: 100 }
  tolerance: Tolerance = if is_relative { :relative(margin) } else { :absolute(margin) }
  denominators: Denominators = if is_listed { :one_of([denominator]) } else { :up_to(denominator) }
  "{fractions.approximate(Ratio { numerator: 1, denominator: 3 }, tolerance, denominators)}"
}

test "a negative tolerance panics, and so does a denominator below 1" {
  sim.allow_panics(1)
  is_relative = each(false, true)
  is_listed = each(false, true)
  expect third_within(0, is_relative, 3, is_listed) == "1/3"

  (percent, denominator) = each((-1, 3), (0, 0), (0, -3))
  expect tasks.isolated(
    () => third_within(percent, is_relative, denominator, is_listed)
  ) fails tasks.StopReport { reason: :panic, .. }
}
