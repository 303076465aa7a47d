fn free(size: Size, overshoot: Size) -> Group {
  Group { size, may_go_down: true, may_go_up: true, overshoot, is_level: false }
}

test "the shares that overshoot least go up" {
  groups = [free(1, 3), free(1, 9), free(1, 5)]
  expect choose(groups, 0) == [false, false, false]
  expect choose(groups, 1) == [true, false, false]
  expect choose(groups, 2) == [true, false, true]
  expect choose(groups, 4) is none
}

test "a group goes up whole, and each of its shares counts" {
  expect choose([free(2, 1), free(2, 1)], 3) is none
  expect choose([free(2, 1), free(3, 9)], 3) == [false, true]
  expect choose([free(2, 4), free(1, 1), free(1, 6)], 2) == [false, true, true]
}

test "a tie goes to the last group on which the choices differ" {
  expect choose([free(1, 5), free(1, 5)], 1) == [false, true]
  expect choose([free(1, 3), free(2, 5), free(1, 7)], 2) == [true, false, true]
}

test "a group only goes the ways that it may" {
  expect choose([Group { ..free(1, 9), may_go_down: false }, free(1, 1)], 1) == [true, false]
  expect choose([Group { ..free(1, 1), may_go_up: false }, free(1, 9)], 1) == [false, true]
}

test "a group never passes one that it's level with" {
  groups = [free(1, 9), Group { ..free(2, 8), is_level: true }]
  expect choose(groups, 1) is none
  expect choose(groups, 3) == [true, true]
}

test "rows that weren't kept are worked out again" {
  groups = List.filled_by(300, at => free(1, at * 7 % 300))
  expect choose(groups, 120) == groups.map(group => group.overshoot < 120)
}
