// What it means to share out a denominator. Like meaning.stet, this is only for claims, and calls
// none of the code that it judges. The shares are counts over their total, and `tops` has a
// numerator for each.

import ./denominator_search { Denominators, allows }
import ./meaning
import ./ratio { Denominator, Ratio, Tolerance }

// The share is rounded down or up, or stays exact. It isn't hidden, and is within each limit.
pub spec fn is_option(share: Ratio, limits: [Tolerance], top: Int, bottom: Int) -> Bool {
  meaning.size_of(meaning.excess(share, top, bottom)) < share.denominator
    and meaning.is_honest(share, :chance, top, bottom)
    and every limit in limits { meaning.is_within(share, limit, top, bottom) }
}

// A smaller count never gets a larger numerator, and equal counts get the same.
pub spec fn keeps_order(shares: [Ratio], tops: [Int]) -> Bool {
  tops.size == shares.size and every a in 0..shares.size {
    every b in 0..shares.size {
      if shares[a].numerator <= shares[b].numerator { tops[a] <= tops[b] }
    }
  }
}

pub spec fn is_way(shares: [Ratio], limits: [Tolerance], tops: [Int], bottom: Int) -> Bool {
  tops.size == shares.size
    and tops.sum() == bottom
    and keeps_order(shares, tops)
    and every at, share in shares { is_option(share, limits, tops[at], bottom) }
}

pub spec fn can_share_out(shares: [Ratio], limits: [Tolerance], bottom: Int) -> Bool {
  any tops: List<Int> { is_way(shares, limits, tops, bottom) }
}

// The sum of the sizes of the misses, times the total and the denominator.
pub spec fn total_miss(shares: [Ratio], tops: [Int], bottom: Int) -> Int {
  if tops.size == 0 or tops.size > shares.size { return 0 }
  last = tops.size - 1
  total_miss(shares, tops[..last], bottom)
    + meaning.size_of(meaning.excess(shares[last], tops[last], bottom))
}

// Wherever `other` gives a count more, `tops` gives a larger count more.
pub spec fn favors_larger_counts(shares: [Ratio], tops: [Int], other: [Int]) -> Bool {
  tops.size == shares.size and other.size == shares.size and every a in 0..shares.size {
    if other[a] > tops[a] {
      any b in 0..shares.size {
        shares[b].numerator > shares[a].numerator and tops[b] > other[b]
      }
    }
  }
}

pub spec fn is_as_good(shares: [Ratio], tops: [Int], other: [Int], bottom: Int) -> Bool {
  miss = total_miss(shares, tops, bottom)
  other_miss = total_miss(shares, other, bottom)
  miss < other_miss or (miss == other_miss and favors_larger_counts(shares, tops, other))
}

pub spec fn is_best_way(shares: [Ratio], limits: [Tolerance], tops: [Int], bottom: Int) -> Bool {
  is_way(shares, limits, tops, bottom) and every other: List<Int> {
    if is_way(shares, limits, other, bottom) { is_as_good(shares, tops, other, bottom) }
  }
}

pub spec fn has_allowed_way(
  shares: [Ratio],
  tolerance: Tolerance,
  denominators: Denominators,
) -> Bool {
  any bottom: Denominator {
    allows(denominators, bottom) and can_share_out(shares, [tolerance], bottom)
  }
}

// It's the best way to share out the smallest allowed denominator that can be.
pub spec fn is_best_allowed_way(
  shares: [Ratio],
  tolerance: Tolerance,
  denominators: Denominators,
  tops: [Int],
  bottom: Int,
) -> Bool {
  allows(denominators, bottom)
    and is_best_way(shares, [tolerance], tops, bottom)
    and every other: Denominator {
      if allows(denominators, other) and can_share_out(shares, [tolerance], other) {
        bottom <= other
      }
    }
}

// This has at most two more places than comparing the shares as decimals would give.
pub spec fn is_short_enough(shares: [Ratio], tolerance: Tolerance, bottom: Int) -> Bool {
  opaque

  any compared: Denominator {
    meaning.has_right_places(shares, :chance, tolerance, compared) and bottom <= 100 * compared
  }
}

// Only one number of places is right for comparing.
pub proof fn short_enough_means(shares: [Ratio], tolerance: Tolerance, compared: Denominator) {
  require meaning.has_right_places(shares, :chance, tolerance, compared)
  claim every bottom: Denominator {
    is_short_enough(shares, tolerance, bottom) == (bottom <= 100 * compared)
  }
}

// These decimal places can be shared out within the limits, and aren't passed over. The caller's
// own tolerance decides how many are too many.
pub spec fn can_share_places(
  shares: [Ratio],
  tolerance: Tolerance,
  limits: [Tolerance],
  bottom: Int,
) -> Bool {
  meaning.is_honest_power(shares, bottom)
    and is_short_enough(shares, tolerance, bottom)
    and can_share_out(shares, limits, bottom)
}

pub spec fn has_decimal_way(shares: [Ratio], tolerance: Tolerance, limits: [Tolerance]) -> Bool {
  any bottom: Denominator { can_share_places(shares, tolerance, limits, bottom) }
}

// It's the best way to share out the fewest places that can be.
pub spec fn is_best_decimal_way(
  shares: [Ratio],
  tolerance: Tolerance,
  limits: [Tolerance],
  tops: [Int],
  bottom: Int,
) -> Bool {
  meaning.is_honest_power(shares, bottom)
    and is_short_enough(shares, tolerance, bottom)
    and is_best_way(shares, limits, tops, bottom)
    and every other: Denominator {
      if can_share_places(shares, tolerance, limits, other) { bottom <= other }
    }
}

// Decimals keep to the tolerance, unless it's 0 and they can't. Then they keep to 0.1% and 0.001.
pub spec fn decimal_limits(shares: [Ratio], tolerance: Tolerance) -> [Tolerance] {
  if meaning.allows_no_miss(tolerance) and not has_decimal_way(shares, tolerance, [tolerance]) {
    [meaning.a_tenth_of_a_percent(), meaning.a_thousandth()]
  } else {
    [tolerance]
  }
}
