// Chooses which shares to round up, to use the parts that are spare once all are rounded down.
//
// Taking the largest remainders first won't do. Equal shares have to go up together, so a group
// may use too many parts, or leave a number that no others can use. That's a knapsack problem, and
// it's solved with a table: a row for each group, and a cell for each number of spare parts.

// Shares that are equal, and so are rounded alike. Groups are listed from the smallest share up.
pub data Group {
  size: Size,
  may_go_down: Bool,
  may_go_up: Bool,
  // How far each share misses by if it goes up.
  overshoot: Int,
  // It rounds down to the same numerator as the group before, so it has to go up if that one does.
  is_level: Bool,
} where overshoot >= 0

// The least total overshoot with which some groups can use up a number of parts, if they can: in
// any way, and in one that leaves the last of them down.
data Cell { least: i128?, least_if_down: i128? }

// The cells for the first `covered` groups, by the number of parts.
data Row { covered: Size, cells: List<Cell> }

// Returns whether each group goes up, so that just `spare` shares do, with the least overshoot. Of
// two choices that tie, it takes the one that raises the last group on which they differ.
pub fn choose(groups: [Group], spare: Int) -> List<Bool>? {
  // Without equal shares, this turns down nearly all that the table would, and far sooner.
  if not is_in_reach(groups, spare) { return none }

  var rows: List<Row> = [first_row(spare)]
  var ups = List.filled(groups.size, false), left = spare
  for at, group in reverse groups {
    seek(edit rows, groups, at)
    cells = rows[rows.size - 1].cells
    ups[at] = try goes_up(
      if_down(group, cells, left),
      if has_room_above(groups, ups, at) { if_up(group, cells, left) } else { none },
    )

    if ups[at] { left -= group.size }
  }

  ups
}

// Whether `spare` is between the number of shares that must go up and the number that may.
fn is_in_reach(groups: [Group], spare: Int) -> Bool {
  fewest = groups.sum(group => if group.may_go_down { 0 } else { group.size })
  most = groups.sum(group => if group.may_go_up { group.size } else { 0 })
  fewest <= spare <= most
}

// Whether the group can go up without passing the next one, which has been settled.
fn has_room_above(groups: [Group], ups: [Bool], at: Size) -> Bool {
  at + 1 == groups.size or ups[at + 1] or not groups[at + 1].is_level
}

// Picks the lesser overshoot, and a tie goes up. Returns none if neither way is possible.
fn goes_up(down: i128?, up: i128?) -> Bool? {
  match (down, up) {
    (none, none) => none
    (some(if_lowered), some(if_raised)) => if_raised <= if_lowered
    else => down is none
  }
}

// These two give the least overshoot for a group and all before it, from the cells of those.
fn if_down(group: Group, cells: [Cell], parts: Size) -> i128? {
  if not group.may_go_down { return none }
  if group.is_level { cells[parts].least_if_down } else { cells[parts].least }
}

fn if_up(group: Group, cells: [Cell], parts: Size) -> i128? {
  if not group.may_go_up or parts < group.size { return none }
  (try cells[parts - group.size].least) + i128(group.size) * group.overshoot
}

fn first_row(spare: Size) -> Row {
  var cells = List.filled(spare + 1, Cell { least: none, least_if_down: none })
  cells[0] = Cell { least: 0, least_if_down: 0 }
  Row { covered: 0, cells }
}

fn Row.cover(edit self, group: Group) {
  // A cell is made from those that aren't after it, so the row can be rewritten from its end.
  for parts in reverse 0..@cells.size {
    down = if_down(group, @cells, parts)
    up = if_up(group, @cells, parts)
    @cells[parts] = Cell {
      least: if goes_up(down, up) == true { up } else { down },
      least_if_down: down,
    }
  }

  @covered += 1
}

// Makes the last of `rows` the one that covers this many groups.
//
// The table is filled forward and read backward, and all of it would take gigabytes for 10,000
// counts. So only a few rows are kept, closer together near the one that's wanted, and those
// between them are worked out again.
fn seek(edit rows: List<Row>, groups: [Group], covered: Size) {
  rows.retain(row => row.covered <= covered)
  while rows[rows.size - 1].covered < covered {
    var row = copy rows[rows.size - 1]
    stop = row.covered + (covered - row.covered).ceil_div(8)
    for group in groups[row.covered..stop] { row.cover(group) }
    rows.push(row)
  }
}
