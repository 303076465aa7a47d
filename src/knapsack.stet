// Chooses which shares to round up, to use the parts that are spare once all are rounded down.
//
// Taking the largest remainders first won't do. Equal shares have to go up together, so a group
// may use too many parts, or leave a number that no others can use. That's a knapsack problem, and
// it's solved with a table: a row for each group, and a cell for each number of spare parts.

part proofs/knapsack

// Shares that are equal, and so are rounded alike. Groups are listed from the smallest share up.
pub data Group {
  size: Size,
  may_go_down: Bool,
  may_go_up: Bool,
  // How far each share misses by if it goes up.
  overshoot: Int,
  // It rounds down to the same numerator as the group before, so it has to go up if that one does.
  is_level: Bool,
} where overshoot >= 0

// A choice says whether each group goes up. These terms also cover one for just the first groups.
pub spec fn is_allowed(groups: [Group], ups: [Bool]) -> Bool {
  ups.size <= groups.size and every at, is_up in ups {
    if is_up {
      groups[at].may_go_up
    } else {
      groups[at].may_go_down and not (at > 0 and groups[at].is_level and ups[at - 1])
    }
  }
}

pub spec fn parts_used(groups: [Group], ups: [Bool]) -> Int {
  if ups.size == 0 or ups.size > groups.size { return 0 }
  last = ups.size - 1
  parts_used(groups, ups[..last]) + if ups[last] { groups[last].size } else { 0 }
}

pub spec fn overshoot(groups: [Group], ups: [Bool]) -> Int {
  if ups.size == 0 or ups.size > groups.size { return 0 }
  last = ups.size - 1
  overshoot(groups, ups[..last])
    + if ups[last] { groups[last].size * groups[last].overshoot } else { 0 }
}

// It raises the last group on which the two differ, if there's one.
pub spec fn wins_a_tie(ups: [Bool], other: [Bool]) -> Bool {
  if ups.size == 0 or ups.size != other.size { return true }
  last = ups.size - 1
  if ups[last] == other[last] { wins_a_tie(ups[..last], other[..last]) } else { ups[last] }
}

pub spec fn is_choice(groups: [Group], spare: Int, ups: [Bool]) -> Bool {
  ups.size == groups.size and is_allowed(groups, ups) and parts_used(groups, ups) == spare
}

pub spec fn is_as_good(groups: [Group], ups: [Bool], other: [Bool]) -> Bool {
  overshoot(groups, ups) < overshoot(groups, other)
    or (overshoot(groups, ups) == overshoot(groups, other) and wins_a_tie(ups, other))
}

// The least total overshoot with which some groups can use up a number of parts, if they can: in
// any way, and in one that leaves the last of them down.
data Cell { least: i128?, least_if_down: i128? }

// The cells for the first `covered` groups, by the number of parts.
data Row { covered: Size, cells: List<Cell> }

// Returns whether each group goes up, so that just `spare` shares do, with the least overshoot. Of
// two choices that tie, it takes the one that raises the last group on which they differ.
pub fn choose(groups: [Group], spare: Int) -> List<Bool>? {
  proved require groups.size > 0 and groups.sum(group => group.size) <= 1 << 48
  claim if result is some(found) { is_choice(groups, spare, found) }
  claim every other: List<Bool> {
    if is_choice(groups, spare, other) {
      result is some(found) and is_as_good(groups, found, other)
    }
  }

  spec best = read_back(groups, groups.size, spare, true)
  spec fewest = least(groups, groups.size, spare, true)
  prove every other: List<Bool> {
    if is_choice(groups, spare, other) { fewest is not none and is_as_good(groups, best, other) }
  } by {
    reading_back_is_best(groups, other, true)
    reading_back_is_allowed(groups, groups.size, spare, true)
  }

  // What's read from the table is a choice, if the table has one.
  prove if fewest is not none { is_choice(groups, spare, best) } by {
    // This spares each caller a search.
    reading_back_is_allowed(groups, groups.size, spare, true)
  }

  // Without equal shares, this turns down nearly all that the table would, and far sooner.
  if not could_use_spare(groups, spare) { return none }

  var rows: List<Row> = [first_row(spare)]
  var ups = List.filled(groups.size, false), left = spare, has_room = true
  for at, group in reverse groups {
    invariant are_right_rows(groups, rows, spare + 1) and ups.size == groups.size
    invariant 0 <= left <= spare
    invariant if at == groups.size {
      left == spare and has_room
    } else {
      fewest is not none and least(groups, at, left, has_room) is not none
    }

    invariant best == read_back(groups, at, left, has_room) + ups[at..]

    seek(edit rows, groups, at)
    is_up = try rows[rows.size - 1].raises_next(groups, left, has_room)
    ups[at] = is_up
    if is_up { left -= group.size }

    // The group before can't go up past this one.
    has_room = is_up or not group.is_level
  }

  ups
}

// Whether `spare` is between the number of shares that must go up and the number that may.
fn could_use_spare(groups: [Group], spare: Int) -> Bool {
  proved require groups.sum(group => group.size) <= 1 << 48
  claim if result { 0 <= spare <= 1 << 48 }
  claim every ups: List<Bool> {
    if is_choice(groups, spare, ups) { result }
  }

  fewest = groups.sum(group => if group.may_go_down { 0 } else { i128(group.size) })
  most = groups.sum(group => if group.may_go_up { i128(group.size) } else { 0 })
  fewest <= spare <= most
}

// Whether the group after this row goes up, if it and those before it have to use this many parts.
fn Row.raises_next(self, groups: [Group], parts: Size, has_room: Bool) -> Bool? {
  proved require @covered < groups.size and parts < @cells.size and is_right_row(groups, self)
  claim (result is none) == (least(groups, @covered + 1, parts, has_room) is none)
  claim if result is some(is_up) { is_up == ends_up(groups, @covered + 1, parts, has_room) }

  group = groups[@covered]
  goes_up(if_down(group, @cells, parts), if has_room { if_up(group, @cells, parts) } else { none })
}

// Picks the lesser overshoot, and a tie goes up. Returns none if neither way is possible.
fn goes_up(down: i128?, up: i128?) -> Bool? {
  match (down, up) {
    (none, none) => none
    (some(if_lowered), some(if_raised)) => if_raised <= if_lowered
    else => down is none
  }
}

// These two give the least overshoot for a group and all before it, from the cells of those.
fn if_down(group: Group, cells: [Cell], parts: Size) -> i128? {
  proved require parts < cells.size

  if not group.may_go_down { return none }
  if group.is_level { cells[parts].least_if_down } else { cells[parts].least }
}

fn if_up(group: Group, cells: [Cell], parts: Size) -> i128? {
  proved require parts < cells.size
  proved require if parts >= group.size and cells[parts - group.size].least is some(rest) {
    0 <= rest <= 1 << 120
  }

  if not group.may_go_up or parts < group.size { return none }
  (try cells[parts - group.size].least) + i128(group.size) * group.overshoot
}

fn first_row(spare: Size) -> Row {
  var cells = List.filled(spare + 1, Cell { least: none, least_if_down: none })
  cells[0] = Cell { least: 0, least_if_down: 0 }
  Row { covered: 0, cells }
}

fn Row.advance(edit self, groups: [Group]) {
  proved require @covered < groups.size and is_right_row(groups, self)
  claim @covered == old @covered + 1
    and @cells.size == old @cells.size
    and is_right_row(groups, self)

  group = groups[@covered]

  // A cell is made from those that aren't after it, so the row can be rewritten from its end.
  for parts in reverse 0..@cells.size {
    // The cells before `parts` are still this row's, and the rest are the next row's.
    invariant every at, cell in @cells {
      is_right_cell(groups, if at < parts { @covered } else { @covered + 1 }, at, cell)
    }

    down = if_down(group, @cells, parts)
    up = if_up(group, @cells, parts)
    @cells[parts] = Cell {
      least: if goes_up(down, up) == true { up } else { down },
      least_if_down: down,
    }
  }

  @covered += 1
}

// Makes the last of `rows` the one that covers this many groups.
//
// The table is filled forward and read backward, and all of it would take gigabytes for 10,000
// counts. So only a few rows are kept, closer together near the one that's wanted, and those
// between them are worked out again.
fn seek(edit rows: List<Row>, groups: [Group], covered: Size) {
  proved require covered <= groups.size
  proved require rows.size > 0 and are_right_rows(groups, rows, rows[0].cells.size)

  spec width = (old rows)[0].cells.size
  claim are_right_rows(groups, rows, width) and rows[rows.size - 1].covered == covered

  while rows[rows.size - 1].covered > covered {
    decreases rows.size

    _ = rows.pop()
  }

  while rows[rows.size - 1].covered < covered {
    decreases covered - rows[rows.size - 1].covered

    var row = copy rows[rows.size - 1]
    stop = row.covered + (covered - row.covered).ceil_div(8)
    while row.covered < stop {
      decreases stop - row.covered

      row.advance(groups)
    }

    rows.push(row)
  }
}
