// Shares out one denominator among the counts of a whole.

import ./knapsack { Group }
import ./ratio { Denominator, Ratio, Tolerance }
import ./rounding { is_misleading, is_within, round_to }
import ./whole as counting { Whole }

// Returns a numerator for each count, by the best way to share out the denominator, if there's one.
pub fn share_out(whole: Whole, tolerances: [Tolerance], denominator: Denominator) -> List<Int>? {
  var groups = List<Group>(), spare = Int(denominator)
  for rank, tally in whole.tallies {
    group = group_for(whole, rank, tolerances, denominator)
    if not group.may_go_down and not group.may_go_up { return none }
    groups.push(group)
    spare -= tally.times * round_down(whole.share(rank), denominator)
  }

  ups = try knapsack.choose(groups, spare)
  whole.ranks.map(rank => round_down(whole.share(rank), denominator) + Int(ups[rank]))
}

fn group_for(whole: Whole, rank: Size, tolerances: [Tolerance], denominator: Denominator) -> Group {
  share = whole.share(rank)
  below = round_down(share, denominator)
  rest = Int(round_to(share, below, denominator).excess)
  Group {
    size: whole.tallies[rank].times,
    may_go_down: may_show(share, tolerances, below, denominator),
    may_go_up: rest > 0 and may_show(share, tolerances, below + 1, denominator),
    overshoot: whole.total - rest,
    is_level: rank > 0 and below == round_down(whole.share(rank - 1), denominator),
  }
}

fn round_down(share: Ratio, denominator: Denominator) -> Int {
  Int(i128(share.numerator) * denominator / share.denominator)
}

fn may_show(
  share: Ratio,
  tolerances: [Tolerance],
  numerator: Int,
  denominator: Denominator,
) -> Bool {
  rounded = round_to(share, numerator, denominator)
  not is_misleading(share, :chance, numerator, denominator)
    and tolerances.all(tolerance => is_within(share, tolerance, rounded, denominator))
}
