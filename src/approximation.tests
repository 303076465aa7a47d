fn hedge_of(thousandths: Int, denominator: Denominator) -> Hedge {
  over(Ratio(thousandths, 1000), :chance, denominator, false).hedge
}

test "the hedge says where the value is on the number line" {
  expect hedge_of(500, 2) == :exact
  expect hedge_of(499, 2) == :just_under and hedge_of(501, 2) == :just_over
  expect hedge_of(-499, 2) == :just_over and hedge_of(-501, 2) == :just_under
}

test "a miss is near up to a fifth of the way to none or to all" {
  expect hedge_of(80, 10) == :just_under and hedge_of(79, 10) == :well_under
  expect hedge_of(920, 10) == :just_over and hedge_of(921, 10) == :well_over
  expect hedge_of(880, 10) == :just_under and hedge_of(879, 10) == :well_under
  expect hedge_of(1200, 1) == :just_over and hedge_of(1201, 1) == :well_over
}

test "the whole part is split off, whatever the sign" {
  is_negative = each(false, true)
  value = Ratio(if is_negative { -11 } else { 11 }, 4)
  expect over(value, :chance, 8, false).split()
    == Mixed { is_negative, whole: 2, numerator: 6, denominator: 8 }
}
