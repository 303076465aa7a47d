// Checks the counts that make up one whole, and gathers the equal ones.

import ./ratio { Denominator, Ratio }

pub type CountsError = negative_count | zero_total | total_too_large

CountsError is Shown {
  fn text(self) -> Text {
    match self {
      :negative_count => "a count can't be negative"
      :zero_total => "the counts add up to 0, so they have no shares"
      :total_too_large => "the counts add up to more than 9,223,372,036,854,775,807"
    }
  }
}

// A count, and how many times it's in the list.
pub data Tally { count: Int, times: Size }

// `shares` and `ranks` have an item for each count, and a rank is the position of its tally.
pub type Whole {
  pub readonly total: Denominator,
  pub readonly shares: List<Ratio>,
  pub readonly ranks: List<Size>,
  pub readonly tallies: List<Tally>,
}
  claim @shares.sum(share => share.numerator) == @total
  claim @ranks.size == @shares.size and every at, rank in @ranks {
    rank < @tallies.size
      and @shares[at].numerator == @tallies[rank].count
      and @shares[at].denominator == @total
  }

  // Each different count has one tally, from the smallest up.
  claim is_rising(@tallies)
  claim every rank, each in @tallies {
    0 <= each.count <= @total
      and 0 < each.times
      and each.times == @ranks.count(other => other == rank)
  }

pub spec fn is_rising(tallies: [Tally]) -> Bool {
  every later in 0..tallies.size {
    every earlier in 0..later { tallies[earlier].count < tallies[later].count }
  }
}

pub fn Whole.new(counts: [Int]) -> Whole fails CountsError {
  claim if counts.any(count => count < 0) {
    fails :negative_count
  } else if counts.sum() == 0 {
    fails :zero_total
  } else if counts.sum() > Int.max_value() {
    fails :total_too_large
  } else {
    succeeds
  }

  claim if succeeds {
    result.total == counts.sum()
      and result.shares.size == counts.size
      and every at, share in result.shares { share.numerator == counts[at] }
  }

  if counts.any(count => count < 0) { fail :negative_count }

  sum = counts.sum(count => i128(count))
  if sum == 0 { fail :zero_total }
  if sum > Int.max_value() { fail :total_too_large }

  total = Denominator(sum)
  tallies = tally(counts.sorted())
  prove every each in tallies { each.times == counts.count(count => count == each.count) }
  prove every each in tallies { counts.has(each.count) }
  prove every count in counts { count <= total }

  ranks = counts.map(count => rank_of(count, tallies))
  prove every at, rank in ranks {
    0 <= rank < tallies.size and tallies[rank].count == counts[at]
  }

  shares = counts.map(count => Ratio { numerator: count, denominator: total })
  Whole { total, shares, ranks, tallies }
}

fn tally(sorted: [Int]) -> List<Tally> {
  proved require every later in 0..sorted.size {
    every earlier in 0..later { sorted[earlier] <= sorted[later] }
  }

  claim is_tally_of(result, sorted)

  var tallies = List<Tally>()
  for count in sorted {
    if tallies.last()?.count == count {
      tallies[tallies.size - 1].times += 1
    } else {
      tallies.push(Tally { count, times: 1 })
    }
  }

  tallies
}

spec fn is_tally_of(tallies: [Tally], counts: [Int]) -> Bool {
  is_rising(tallies)
    and (every each in tallies {
      0 < each.times and each.times == counts.count(count => count == each.count)
    })
    and every count in counts {
      any each in tallies { each.count == count }
    }
}

fn rank_of(count: Int, tallies: [Tally]) -> Size {
  claim if is_rising(tallies) and (any each in tallies { each.count == count }) {
    0 <= result < tallies.size and tallies[result].count == count
  }

  tallies.partition_point(each => each.count < count)
}

// Returns the share of the counts that have this rank.
pub fn Whole.share(self, rank: Size) -> Ratio {
  require rank < @tallies.size

  Ratio { numerator: @tallies[rank].count, denominator: @total }
}
