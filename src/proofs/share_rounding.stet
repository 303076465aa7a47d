// Why the ways to share out a denominator are just the choices of groups to round up, and the best
// choice is the best way.

part of share_rounding

spec fn count_at(whole: Whole, rank: Int) -> Int {
  claim 0 <= result <= whole.total

  if 0 <= rank < whole.tallies.size { whole.tallies[rank].count } else { 0 }
}

spec fn floor_at(whole: Whole, bottom: Denominator, rank: Int) -> Int {
  opaque

  claim 0 <= result <= bottom
  claim 0 <= count_at(whole, rank) * bottom - result * whole.total < whole.total

  count_at(whole, rank) * bottom / whole.total
}

// The position of the first count that has this rank.
spec fn first_of(whole: Whole, rank: Int) -> Int {
  opaque

  claim if 0 <= rank < whole.tallies.size {
    0 <= result < whole.ranks.size and whole.ranks[result] == rank
  }

  prove if 0 <= rank < whole.tallies.size { whole.tallies[rank].times > 0 }
  prove if 0 <= rank < whole.tallies.size { whole.ranks.count(other => other == rank) > 0 }

  whole.ranks.find_where(other => other == rank) else 0
}

spec fn is_right_group(
  whole: Whole,
  limits: [Tolerance],
  bottom: Denominator,
  rank: Int,
  group: Group,
) -> Bool {
  if not (0 <= rank < whole.tallies.size) { return false }
  share = Ratio { numerator: whole.tallies[rank].count, denominator: whole.total }
  below = floor_at(whole, bottom, rank)
  group.size == whole.tallies[rank].times
    and group.may_go_down == share_meaning.is_option(share, limits, below, bottom)
    and group.may_go_up == share_meaning.is_option(share, limits, below + 1, bottom)
    and group.overshoot == -meaning.excess(share, below + 1, bottom)
    and group.is_level == (rank > 0 and below == floor_at(whole, bottom, rank - 1))
}

spec fn are_right_groups(
  whole: Whole,
  limits: [Tolerance],
  bottom: Denominator,
  groups: [Group],
) -> Bool {
  groups.size == whole.tallies.size
    and every rank, group in groups { is_right_group(whole, limits, bottom, rank, group) }
}

spec fn top_at(whole: Whole, bottom: Denominator, ups: [Bool], rank: Int) -> Int {
  floor_at(whole, bottom, rank) + if 0 <= rank < ups.size and ups[rank] { 1 } else { 0 }
}

spec fn tops_for(whole: Whole, bottom: Denominator, ups: [Bool]) -> [Int] {
  opaque

  claim result.size == whole.ranks.size
  claim every at in 0..result.size { result[at] == top_at(whole, bottom, ups, whole.ranks[at]) }

  whole.ranks.map(rank => top_at(whole, bottom, ups, rank))
}

// The sums below are over the first `size` counts.
spec fn sum_of_floors(whole: Whole, bottom: Denominator, size: Int) -> Int {
  floors_below_rank(whole, bottom, whole.tallies.size, size)
}

spec fn floors_below_rank(whole: Whole, bottom: Denominator, limit: Int, size: Int) -> Int {
  decreases max(size, 0)
  claim result >= 0

  if size <= 0 or size > whole.ranks.size { return 0 }
  rank = whole.ranks[size - 1]
  floors_below_rank(whole, bottom, limit, size - 1)
    + if rank < limit { floor_at(whole, bottom, rank) } else { 0 }
}

proof fn floors_add_up_by_rank(whole: Whole, bottom: Denominator, rank: Int, size: Int) {
  require 0 <= size <= whole.ranks.size
  decreases size
  claim floors_below_rank(whole, bottom, rank + 1, size)
    == floors_below_rank(whole, bottom, rank, size)
      + whole.ranks[..size].count(other => other == rank) * floor_at(whole, bottom, rank)
  claim floors_below_rank(whole, bottom, rank + 1, size) <= sum_of_floors(whole, bottom, size)

  if size > 0 { floors_add_up_by_rank(whole, bottom, rank, size - 1) }
}

proof fn floors_fit(whole: Whole, bottom: Denominator, size: Int) {
  require 0 <= size <= whole.ranks.size
  decreases size
  claim sum_of_floors(whole, bottom, size) * whole.total
    <= whole.shares[..size].sum(share => share.numerator) * bottom
  claim if size == whole.ranks.size { sum_of_floors(whole, bottom, size) <= bottom }

  if size > 0 { floors_fit(whole, bottom, size - 1) }
}

proof fn options_are_down_and_up(
  whole: Whole,
  limits: [Tolerance],
  bottom: Denominator,
  at: Int,
  group: Group,
  top: Int,
) {
  require 0 <= at < whole.ranks.size
    and is_right_group(whole, limits, bottom, whole.ranks[at], group)

  spec below = floor_at(whole, bottom, whole.ranks[at])
  claim share_meaning.is_option(whole.shares[at], limits, top, bottom)
    == ((top == below and group.may_go_down) or (top == below + 1 and group.may_go_up))
}

proof fn floors_rise(whole: Whole, bottom: Denominator, rank: Int) {
  require 0 < rank < whole.tallies.size
  claim floor_at(whole, bottom, rank - 1) <= floor_at(whole, bottom, rank)
}

proof fn tops_rise(
  whole: Whole,
  limits: [Tolerance],
  bottom: Denominator,
  groups: [Group],
  ups: [Bool],
  low: Int,
  high: Int,
) {
  require are_right_groups(whole, limits, bottom, groups)
  require ups.size == groups.size
    and knapsack.is_allowed(groups, ups)
    and 0 <= low <= high < groups.size
  decreases high
  claim top_at(whole, bottom, ups, low) <= top_at(whole, bottom, ups, high)

  if low < high {
    floors_rise(whole, bottom, high)
    tops_rise(whole, limits, bottom, groups, ups, low, high - 1)
  }
}

spec fn raise_at(ups: [Bool], rank: Int) -> Int {
  if 0 <= rank < ups.size and ups[rank] { 1 } else { 0 }
}

spec fn overshoot_at(groups: [Group], ups: [Bool], rank: Int) -> Int {
  if 0 <= rank < ups.size <= groups.size and ups[rank] { groups[rank].overshoot } else { 0 }
}

proof fn sizes_add_up(ranks: [Size], groups: [Group]) {
  require every rank, group in groups { group.size == ranks.count(other => other == rank) }
  decreases groups.size
  claim groups.sum(group => group.size) == ranks.count(other => other < groups.size)

  if groups.size > 0 { sizes_add_up(ranks, groups[..groups.size - 1]) }
}

// Adding up group by group gives the same as adding up count by count.
proof fn groups_add_up(ranks: [Size], groups: [Group], ups: [Bool]) {
  require ups.size <= groups.size
  require every rank, group in groups { group.size == ranks.count(other => other == rank) }
  decreases ups.size
  claim knapsack.parts_used(groups, ups) == ranks.sum(rank => raise_at(ups, rank))
  claim knapsack.overshoot(groups, ups) == ranks.sum(rank => overshoot_at(groups, ups, rank))

  if ups.size > 0 {
    groups_add_up(ranks, groups, ups[..ups.size - 1])
    last_group_adds(ranks, groups, ups)
  }
}

proof fn last_group_adds(ranks: [Size], groups: [Group], ups: [Bool]) {
  require 0 < ups.size <= groups.size
  decreases ranks.size

  spec last = ups.size - 1
  spec raised = if ups[last] { ranks.count(other => other == last) } else { 0 }
  claim ranks.sum(rank => raise_at(ups, rank))
    == ranks.sum(rank => raise_at(ups[..last], rank)) + raised
  claim ranks.sum(rank => overshoot_at(groups, ups, rank))
    == ranks.sum(rank => overshoot_at(groups, ups[..last], rank)) + raised * groups[last].overshoot

  if ranks.size > 0 { last_group_adds(ranks[..ranks.size - 1], groups, ups) }
}

// The misses on the two sides cancel once the numerators add up, which leaves twice the overshoot.
proof fn counts_add_up(
  whole: Whole,
  limits: [Tolerance],
  bottom: Denominator,
  groups: [Group],
  ups: [Bool],
  size: Int,
) {
  require are_right_groups(whole, limits, bottom, groups) and ups.size == groups.size
  require 0 <= size <= whole.ranks.size
  decreases size

  spec tops = tops_for(whole, bottom, ups)[..size]
  claim tops.sum()
    == sum_of_floors(whole, bottom, size) + whole.ranks[..size].sum(rank => raise_at(ups, rank))
  claim share_meaning.total_miss(whole.shares, tops, bottom)
    == 2 * whole.ranks[..size].sum(rank => overshoot_at(groups, ups, rank))
      + whole.shares[..size].sum(share => share.numerator) * bottom
      - tops.sum() * whole.total

  if size > 0 {
    last = size - 1
    counts_add_up(whole, limits, bottom, groups, ups, last)
    prove meaning.size_of(meaning.excess(whole.shares[last], tops[last], bottom))
      == 2 * overshoot_at(groups, ups, whole.ranks[last])
        + whole.shares[last].numerator * bottom
        - tops[last] * whole.total
  }
}

spec fn is_choice(whole: Whole, bottom: Denominator, groups: [Group], ups: [Bool]) -> Bool {
  knapsack.is_choice(groups, bottom - sum_of_floors(whole, bottom, whole.ranks.size), ups)
}

proof fn choice_is_a_way(
  whole: Whole,
  limits: [Tolerance],
  bottom: Denominator,
  groups: [Group],
  ups: [Bool],
) {
  require are_right_groups(whole, limits, bottom, groups) and is_choice(whole, bottom, groups, ups)

  spec tops = tops_for(whole, bottom, ups)
  claim share_meaning.is_way(whole.shares, limits, tops, bottom)
  claim share_meaning.total_miss(whole.shares, tops, bottom) == 2 * knapsack.overshoot(groups, ups)

  groups_add_up(whole.ranks, groups, ups)
  counts_add_up(whole, limits, bottom, groups, ups, whole.ranks.size)
  prove every at, share in whole.shares {
    share_meaning.is_option(share, limits, tops[at], bottom)
  } by {
    options_are_down_and_up(whole, limits, bottom, at, groups[whole.ranks[at]], tops[at])
  }

  prove every a in 0..tops.size {
    every b in 0..tops.size {
      if whole.shares[a].numerator <= whole.shares[b].numerator { tops[a] <= tops[b] }
    }
  } by {
    tops_rise(whole, limits, bottom, groups, ups, whole.ranks[a], whole.ranks[b])
  }
}

spec fn ups_for(whole: Whole, bottom: Denominator, tops: [Int]) -> [Bool] {
  opaque

  claim result.size == whole.tallies.size
  claim every rank in 0..result.size {
    result[rank]
      == (tops.get(first_of(whole, rank)) is some(top) and top > floor_at(whole, bottom, rank))
  }

  range_list(0, whole.tallies.size).map(
    rank => tops.get(first_of(whole, rank)) is some(top) and top > floor_at(whole, bottom, rank)
  )
}

proof fn way_is_a_choice(
  whole: Whole,
  limits: [Tolerance],
  bottom: Denominator,
  groups: [Group],
  tops: [Int],
) {
  require are_right_groups(whole, limits, bottom, groups)
    and share_meaning.is_way(whole.shares, limits, tops, bottom)

  spec ups = ups_for(whole, bottom, tops)
  claim is_choice(whole, bottom, groups, ups) and tops == tops_for(whole, bottom, ups)

  prove every rank in 0..groups.size {
    tops[first_of(whole, rank)] == top_at(whole, bottom, ups, rank)
      and if ups[rank] { groups[rank].may_go_up } else { groups[rank].may_go_down }
  } by {
    at = first_of(whole, rank)
    options_are_down_and_up(whole, limits, bottom, at, groups[rank], tops[at])
  }

  prove tops == tops_for(whole, bottom, ups)
  prove every rank in 1..groups.size {
    top_at(whole, bottom, ups, rank - 1) <= top_at(whole, bottom, ups, rank)
  }

  groups_add_up(whole.ranks, groups, ups)
  counts_add_up(whole, limits, bottom, groups, ups, whole.ranks.size)
}

// The last group that one choice raises and another doesn't.
spec fn decider(ups: [Bool], other: [Bool]) -> Int {
  decreases ups.size
  claim if ups.size == other.size and knapsack.wins_a_tie(ups, other) {
    every rank in 0..ups.size {
      if other[rank] and not ups[rank] {
        rank < result < ups.size and ups[result] and not other[result]
      }
    }
  }

  if ups.size == 0 or ups.size != other.size { return 0 }
  last = ups.size - 1
  if ups[last] == other[last] { decider(ups[..last], other[..last]) } else { last }
}

proof fn ties_go_to_larger_counts(whole: Whole, bottom: Denominator, ups: [Bool], other: [Bool]) {
  require ups.size == whole.tallies.size
    and other.size == ups.size
    and knapsack.wins_a_tie(ups, other)

  spec tops = tops_for(whole, bottom, ups)
  spec other_tops = tops_for(whole, bottom, other)
  claim share_meaning.favors_larger_counts(whole.shares, tops, other_tops)

  b = first_of(whole, decider(ups, other))
  prove every a in 0..tops.size {
    if other_tops[a] > tops[a] {
      0 <= b < tops.size
        and whole.shares[b].numerator > whole.shares[a].numerator
        and tops[b] > other_tops[b]
    }
  } by {
    prove other[whole.ranks[a]] and not ups[whole.ranks[a]]
  }
}

proof fn no_way_beats_the_best_choice(
  whole: Whole,
  limits: [Tolerance],
  bottom: Denominator,
  groups: [Group],
  chosen: List<Bool>?,
  tops: [Int],
) {
  require are_right_groups(whole, limits, bottom, groups)
    and share_meaning.is_way(whole.shares, limits, tops, bottom)
  require groups.size <= 1 << 48
  require if chosen is some(ups) { is_choice(whole, bottom, groups, ups) }
  require every other: List<Bool> {
    if is_choice(whole, bottom, groups, other) {
      chosen is some(ups) and knapsack.is_as_good(groups, ups, other)
    }
  }

  claim chosen is some(ups)
    and share_meaning.is_as_good(whole.shares, tops_for(whole, bottom, ups), tops, bottom)

  other = ups_for(whole, bottom, tops)
  way_is_a_choice(whole, limits, bottom, groups, tops)
  choice_is_a_way(whole, limits, bottom, groups, other)
  if chosen is some(ups) {
    choice_is_a_way(whole, limits, bottom, groups, ups)
    if knapsack.wins_a_tie(ups, other) { ties_go_to_larger_counts(whole, bottom, ups, other) }
  }
}
