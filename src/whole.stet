// Checks the counts that make up one whole, and gathers the equal ones.

import ./ratio { Denominator, Ratio }

pub type CountsError = negative_count | zero_total | total_too_large

CountsError is Shown {
  fn text(self) -> Text {
    match self {
      :negative_count => "a count can't be negative"
      :zero_total => "the counts add up to 0, so they have no shares"
      :total_too_large => "the counts add up to more than 9,223,372,036,854,775,807"
    }
  }
}

// A count, and how many times it's in the list.
pub data Tally { count: Int, times: Size }

// `tallies` has each different count once, from the smallest up.
pub type Whole {
  pub readonly counts: List<Int>,
  pub readonly total: Denominator,
  pub readonly tallies: List<Tally>,
}

pub fn Whole.new(counts: [Int]) -> Whole fails CountsError {
  if counts.any(count => count < 0) { fail :negative_count }

  var total: i128 = 0
  for count in counts {
    total += count
    if total > Int.max_value() { fail :total_too_large }
  }

  if total == 0 { fail :zero_total }
  Whole { counts, total: Denominator(total), tallies: tally(counts.sorted()) }
}

fn tally(sorted: [Int]) -> List<Tally> {
  var tallies = List<Tally>()
  for count in sorted {
    if tallies.last()?.count == count {
      tallies[tallies.size - 1].times += 1
    } else {
      tallies.push(Tally { count, times: 1 })
    }
  }

  tallies
}

pub fn Whole.share(self, count: Int) -> Ratio { Ratio { numerator: count, denominator: @total } }

pub fn Whole.shares(self) -> List<Ratio> { @counts.map(count => @share(count)) }

// Returns the position of this count's tally.
pub fn Whole.rank(self, count: Int) -> Size { @tallies.partition_point(each => each.count < count) }
