// What the table holds, and why reading it backward gives the best choice.

part of knapsack

// The least overshoot with which the first `covered` groups can use this many parts. The last of
// them may only go up if it has room.
spec fn least(groups: [Group], covered: Int, parts: Int, has_room: Bool) -> Int? {
  decreases max(covered, 0)
  claim if result is some(total) { 0 <= parts and 0 <= total <= parts * (1 << 63) }

  if covered <= 0 or covered > groups.size {
    return if parts == 0 { 0 } else { none }
  }

  group = groups[covered - 1]
  down = if group.may_go_down {
    least(groups, covered - 1, parts, not group.is_level)
  } else {
    none
  }

  if not has_room or not group.may_go_up { return down }
  rest = least(groups, covered - 1, parts - group.size, true) else return down
  up = rest + group.size * group.overshoot
  if down is some(total) and total < up { down } else { up }
}

spec fn is_right_cell(groups: [Group], covered: Int, parts: Int, cell: Cell) -> Bool {
  is_same(cell.least, least(groups, covered, parts, true))
    and is_same(cell.least_if_down, least(groups, covered, parts, false))
}

spec fn is_same(stored: i128?, exact: Int?) -> Bool {
  if stored is some(number) { exact is some(other) and number == other } else { exact is none }
}

spec fn is_right_row(groups: [Group], row: Row) -> Bool {
  every parts, cell in row.cells { is_right_cell(groups, row.covered, parts, cell) }
}

// The first row is always kept, and each is a row of the table.
spec fn are_right_rows(groups: [Group], rows: [Row], width: Int) -> Bool {
  rows.size > 0
    and rows[0].covered == 0
    and every row in rows { row.cells.size == width and is_right_row(groups, row) }
}

// Whether the last of these groups can go up and still have the least overshoot.
spec fn ends_up(groups: [Group], covered: Int, parts: Int, has_room: Bool) -> Bool {
  0 < covered <= groups.size
    and has_room
    and groups[covered - 1].may_go_up
    and least(groups, covered - 1, parts - groups[covered - 1].size, true) is some(rest)
    and least(groups, covered, parts, has_room) is some(total)
    and total == rest + groups[covered - 1].size * groups[covered - 1].overshoot
}

// The choice that's read from the table.
spec fn read_back(groups: [Group], covered: Int, parts: Int, has_room: Bool) -> [Bool] {
  decreases max(covered, 0)
  claim if 0 <= covered <= groups.size { result.size == covered }

  if covered <= 0 or covered > groups.size { return [] }
  group = groups[covered - 1]
  if ends_up(groups, covered, parts, has_room) {
    read_back(groups, covered - 1, parts - group.size, true) + [true]
  } else {
    read_back(groups, covered - 1, parts, not group.is_level) + [false]
  }
}

spec fn keeps_to(ups: [Bool], has_room: Bool) -> Bool {
  has_room or ups.size == 0 or not ups[ups.size - 1]
}

proof fn reading_back_is_allowed(groups: [Group], covered: Int, parts: Int, has_room: Bool) {
  require 0 <= covered <= groups.size and least(groups, covered, parts, has_room) is not none
  decreases covered

  spec ups = read_back(groups, covered, parts, has_room)
  claim is_allowed(groups, ups) and keeps_to(ups, has_room) and parts_used(groups, ups) == parts
  claim least(groups, covered, parts, has_room) is some(total) and total == overshoot(groups, ups)

  if covered > 0 {
    group = groups[covered - 1]
    is_up = ends_up(groups, covered, parts, has_room)
    left = if is_up { parts - group.size } else { parts }
    reading_back_is_allowed(groups, covered - 1, left, is_up or not group.is_level)
  }
}

proof fn reading_back_is_best(groups: [Group], other: [Bool], has_room: Bool) {
  require is_allowed(groups, other) and keeps_to(other, has_room)
  decreases other.size

  spec parts = parts_used(groups, other)
  spec ups = read_back(groups, other.size, parts, has_room)
  claim least(groups, other.size, parts, has_room) is some(total)
    and total <= overshoot(groups, other)
    and (total < overshoot(groups, other) or wins_a_tie(ups, other))

  if other.size > 0 {
    last = other.size - 1
    before = other[..last]
    leaves_room = other[last] or not groups[last].is_level
    reading_back_is_best(groups, before, leaves_room)
  }
}
