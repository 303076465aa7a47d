// Why the promises about shares hold, whether they were shared out or only compared.

part of fractions

// Over one total, the smaller count is the smaller value. So an order by value is one by count.
proof fn counts_are_ordered_as_values(whole: share_counts.Whole, parts: [Approximation]) {
  require share_results.are_parts_of(whole, parts)
  claim every a in parts {
    every b in parts {
      if a.value.numerator <= b.value.numerator {
        meaning.excess(a.value, b.value.numerator, b.value.denominator) <= 0
      }
    }
  }
}

// The promises speak of the results' values, and the searches speak of the whole's shares.
proof fn parts_stand_for_the_shares(whole: share_counts.Whole, parts: [Approximation]) {
  require share_results.are_parts_of(whole, parts)
  claim parts.map(part => part.value) == whole.shares
}

// The second try keeps to 0.001 by its limits. This covers shares that didn't need one.
proof fn exact_is_within_a_thousandth(parts: [Approximation], tolerance: Tolerance) {
  claim every part in parts {
    if meaning.allows_no_miss(tolerance)
        and meaning.is_within(part.value, tolerance, part.numerator, part.denominator) {
      meaning.is_within(part.value, meaning.a_thousandth(), part.numerator, part.denominator)
    }
  }
}

// Shared decimals are short enough, and compared ones cost no more places at all.
proof fn places_cost_two_at_most(shares: [Ratio], tolerance: Tolerance, bottom: Denominator) {
  claim every compared: Denominator {
    if meaning.has_right_places(shares, :chance, tolerance, compared)
        and (share_meaning.is_short_enough(shares, tolerance, bottom)
          or meaning.has_right_places(shares, :chance, tolerance, bottom)) {
      bottom <= 100 * compared
    }
  } by {
    // Only one number of places is right for comparing. These steps spare each caller that search.
    share_meaning.short_enough_means(shares, tolerance, compared)
    if meaning.has_right_places(shares, :chance, tolerance, bottom) {
      // The shares were only compared, so that number is their own.
      share_meaning.short_enough_means(shares, tolerance, bottom)
    }
  }
}
