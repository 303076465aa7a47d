// Shares out one denominator among the counts of a whole, by rounding each share down or up. Each
// has to stay within all of the `limits`.

part proofs/share_rounding

import ./knapsack { Group }
import ./meaning
import ./ratio { Denominator, Ratio, Tolerance }
import ./rounding { is_misleading, is_within, round_to }
import ./share_counts { Whole }
import ./share_meaning

// Returns a numerator for each count, by the best way to share out the denominator, if there's one.
pub fn share_out(whole: Whole, limits: [Tolerance], denominator: Denominator) -> List<Int>? {
  claim if result is some(tops) {
    share_meaning.is_best_way(whole.shares, limits, tops, denominator)
  } else {
    not share_meaning.can_share_out(whole.shares, limits, denominator)
  }

  groups = try groups_for(whole, limits, denominator)
  spare = spare_parts(whole, denominator)
  proof sizes_add_up(whole.ranks, groups)
  chosen = knapsack.choose(groups, spare)
  prove every other: List<Int> {
    if share_meaning.is_way(whole.shares, limits, other, denominator) {
      chosen is some(found)
        and share_meaning.is_as_good(
          whole.shares,
          tops_for(whole, denominator, found),
          other,
          denominator,
        )
    }
  } by {
    no_way_beats_the_best_choice(whole, limits, denominator, groups, chosen, other)
  }

  ups = try chosen
  prove every rank, is_up in ups {
    if is_up { floor_at(whole, denominator, rank) < denominator }
  }

  numerators = whole.ranks.map(rank => numerator_for(whole, rank, denominator, ups[rank]))
  proof choice_is_a_way(whole, limits, denominator, groups, ups)
  prove numerators == tops_for(whole, denominator, ups)
  numerators
}

// Returns a group for each tally, or none as soon as one can't be rounded either way.
fn groups_for(whole: Whole, limits: [Tolerance], denominator: Denominator) -> List<Group>? {
  claim if result is some(found) {
    are_right_groups(whole, limits, denominator, found)
  } else {
    not share_meaning.can_share_out(whole.shares, limits, denominator)
  }

  var groups = List<Group>()
  for rank in 0..whole.tallies.size {
    invariant groups.size == rank
    invariant every at, each in groups { is_right_group(whole, limits, denominator, at, each) }

    group = group_for(whole, rank, limits, denominator)
    if not group.may_go_down and not group.may_go_up {
      prove every tops: List<Int> {
        not share_meaning.is_way(whole.shares, limits, tops, denominator)
      } by {
        if share_meaning.is_way(whole.shares, limits, tops, denominator) {
          at = first_of(whole, rank)
          options_are_down_and_up(whole, limits, denominator, at, group, tops[at])
        }
      }

      return none
    }

    groups.push(group)
  }

  groups
}

fn group_for(whole: Whole, rank: Size, limits: [Tolerance], denominator: Denominator) -> Group {
  proved require rank < whole.tallies.size
  claim is_right_group(whole, limits, denominator, rank, result)

  share = whole.share(rank)
  below = round_down(whole, rank, denominator)
  rest = Int(round_to(share, below, denominator).excess)
  Group {
    size: whole.tallies[rank].times,
    may_go_down: may_show(share, limits, below, denominator),
    may_go_up: rest > 0 and may_show(share, limits, below + 1, denominator),
    overshoot: whole.total - rest,
    is_level: rank > 0 and below == round_down(whole, rank - 1, denominator),
  }
}

// Returns what's left of the denominator when every share is rounded down.
fn spare_parts(whole: Whole, denominator: Denominator) -> Int {
  claim result == denominator - sum_of_floors(whole, denominator, whole.ranks.size)

  var spare = Int(denominator)
  for rank, tally in whole.tallies {
    invariant spare == denominator - floors_below_rank(whole, denominator, rank, whole.ranks.size)

    proof floors_add_up_by_rank(whole, denominator, rank, whole.ranks.size)
    proof floors_fit(whole, denominator, whole.ranks.size)
    spare -= tally.times * round_down(whole, rank, denominator)
  }

  spare
}

fn numerator_for(whole: Whole, rank: Size, denominator: Denominator, is_up: Bool) -> Int {
  proved require rank < whole.tallies.size
  proved require if is_up { floor_at(whole, denominator, rank) < denominator }
  claim result == floor_at(whole, denominator, rank) + Int(is_up)

  round_down(whole, rank, denominator) + Int(is_up)
}

fn round_down(whole: Whole, rank: Size, denominator: Denominator) -> Int {
  proved require rank < whole.tallies.size
  claim result == floor_at(whole, denominator, rank)

  Int(i128(whole.tallies[rank].count) * denominator / whole.total)
}

fn may_show(share: Ratio, limits: [Tolerance], numerator: Int, denominator: Denominator) -> Bool {
  proved require 0 <= numerator <= denominator
  proved require meaning.size_of(meaning.excess(share, numerator, denominator)) < share.denominator
  claim result == share_meaning.is_option(share, limits, numerator, denominator)

  rounded = round_to(share, numerator, denominator)
  not is_misleading(share, :chance, numerator, denominator)
    and limits.all(limit => is_within(share, limit, rounded, denominator))
}
