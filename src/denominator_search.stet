// Finds the smallest denominator that the caller allows, and that's close enough.

part proofs/denominator_search

import ./continued_fractions { Interval, simplest_in }
import ./meaning
import ./ratio { Allowance, Denominator, Kind, Ratio, Tolerance, allowance }
import ./rounding { fits, round, round_honestly }

// The denominators that a result may have. A list can be in any order.
pub type Denominators = one_of(List<Denominator>) | up_to(Denominator)

pub spec fn allows(denominators: Denominators, denominator: Int) -> Bool {
  match denominators {
    :one_of(listed) => any each in listed { each == denominator }
    :up_to(largest) => 1 <= denominator <= largest
  }
}

// Returns the smallest allowed denominator that suits every value.
pub fn smallest(
  values: [Ratio],
  kind: Kind,
  tolerance: Tolerance,
  denominators: Denominators,
) -> Denominator? {
  claim is_smallest(result, values, kind, tolerance, denominators)

  match denominators {
    :one_of(listed) => smallest_listed(values, kind, tolerance, listed)
    :up_to(largest) if tolerance.is_zero() => least_common(values, kind, tolerance, largest)
    :up_to(largest) => smallest_up_to(values, kind, tolerance, largest)
  }
}

spec fn is_smallest(
  answer: Denominator?,
  values: [Ratio],
  kind: Kind,
  tolerance: Tolerance,
  denominators: Denominators,
) -> Bool {
  (if answer is some(found) {
    allows(denominators, found) and meaning.suits_all(values, kind, tolerance, found)
  })
    and every other: Denominator {
      if allows(denominators, other) and meaning.suits_all(values, kind, tolerance, other) {
        answer is some(found) and found <= other
      }
    }
}

// Trying each denominator from the first value on would be slow if both lists were long.
fn smallest_listed(
  values: [Ratio],
  kind: Kind,
  tolerance: Tolerance,
  listed: [Denominator],
) -> Denominator? {
  claim if result is some(found) {
    listed.has(found) and meaning.suits_all(values, kind, tolerance, found)
  }

  claim every other in listed {
    if meaning.suits_all(values, kind, tolerance, other) {
      result is some(found) and found <= other
    }
  }

  var left = copy listed
  while not left.is_empty() {
    invariant every each in left { listed.has(each) }
    invariant every each in listed {
      if meaning.suits_all(values, kind, tolerance, each) { left.has(each) }
    }

    decreases left.size

    left.sort()
    next = try move_up(values, kind, tolerance, left)
    found = left[next]
    if next == 0 { return found }

    // A later value may have moved it to one that doesn't suit an earlier value. That value then
    // rules out all that it can, or the two could take turns through the whole list.
    misfit = values.first_where(value => not fits(value, kind, tolerance, found)) else return found
    left.retain(each => fits(misfit, kind, tolerance, each))
  }

  none
}

// Each value in turn moves a position up the list, to the next denominator that suits it. Returns
// where that ends, or none if the list runs out.
fn move_up(values: [Ratio], kind: Kind, tolerance: Tolerance, listed: [Denominator]) -> Int? {
  proved require listed.size > 0
  claim if result is some(stop) {
    0 <= stop < listed.size and (stop > 0 or meaning.suits_all(values, kind, tolerance, listed[0]))
  }

  claim every at, other in listed {
    if meaning.suits_all(values, kind, tolerance, other) { result is some(stop) and stop <= at }
  }

  var next = 0
  for value in values {
    // Each denominator that has been passed was ruled out by some value.
    invariant every passed in 0..next {
      not meaning.suits_all(values, kind, tolerance, listed[passed])
    }

    next += try listed[next..].find_where(each => fits(value, kind, tolerance, each))
  }

  next
}

// Continued fractions answer this for one value, so the first try then succeeds. No such shortcut
// is known for several, and the tries go on from the most that any of them needs alone.
fn smallest_up_to(
  values: [Ratio],
  kind: Kind,
  tolerance: Tolerance,
  largest: Denominator,
) -> Denominator? {
  claim is_smallest(result, values, kind, tolerance, :up_to(largest))

  var denominator: Denominator = 1
  for value in values {
    denominator = max(denominator, smallest_alone(value, kind, tolerance))
  }

  if denominator > largest { return none }

  loop {
    invariant every other: Denominator {
      if meaning.suits_all(values, kind, tolerance, other) { denominator <= other }
    }

    decreases largest - denominator

    // Going back to the first value after each move would be slow for a long, sorted list.
    before = denominator
    for at, value in values {
      invariant before <= denominator <= largest
      invariant denominator > before or meaning.suits_all(values[..at], kind, tolerance, before)

      denominator = try next_to_suit(value, kind, tolerance, denominator, largest)
    }

    if denominator == before { return denominator }
  }
}

// Returns the smallest denominator from `first` to `largest` that suits the value.
fn next_to_suit(
  value: Ratio,
  kind: Kind,
  tolerance: Tolerance,
  first: Denominator,
  largest: Denominator,
) -> Denominator? {
  proved require first <= largest
  claim if result is some(found) {
    first <= found <= largest and meaning.suits(value, kind, tolerance, found)
  }

  claim every other: Denominator {
    if first <= other <= largest and meaning.suits(value, kind, tolerance, other) {
      result is some(found) and found <= other
    }
  }

  var denominator = first
  while not fits(value, kind, tolerance, denominator) {
    // No step has passed a denominator that suits the value.
    invariant every other: Denominator {
      if first <= other < denominator { not meaning.suits(value, kind, tolerance, other) }
    }

    decreases largest - denominator

    step = safe_step(value, kind, tolerance, denominator)
    if step > largest - denominator { return none }
    denominator += Int(step)
  }

  denominator
}

// Returns how far a denominator that doesn't suit the value can go up, and pass none that does.
//
// Adding 1 to it changes the value's gap by at most its distance from a whole number, and adds one
// allowance to the gap that's allowed. Both are tiny for a small chance, so its steps are long.
fn safe_step(value: Ratio, kind: Kind, tolerance: Tolerance, denominator: Denominator) -> i128 {
  proved require not meaning.suits(value, kind, tolerance, denominator)
  claim result >= 1
  claim every other: Denominator {
    if denominator <= other < denominator + result {
      not meaning.suits(value, kind, tolerance, other)
    }
  }

  rest = value.numerator.floor_mod(value.denominator)
  drift = min(rest, value.denominator - rest)

  // Far from a whole number, a step is too short to be worth working out.
  if denominator == 1 or drift > value.denominator / 16 { return 1 }

  allowed = allowance(value, tolerance)
  nearest = round_honestly(value, kind, denominator)
  prove not meaning.is_acceptable(value, kind, tolerance, nearest.numerator, denominator)
  shortfall = nearest.excess.abs() * allowed.parts - allowed.size * denominator
  gain = i128(drift) * allowed.parts + allowed.size

  spec whole = round(value, 1).numerator
  prove drift == gap(value, whole, 1)
  prove shortfall > 0
  prove not meaning.is_acceptable(value, kind, tolerance, whole * denominator, denominator)
  prove gain > 0

  // A later denominator only suits the value once its gains have made up the shortfall.
  prove every other: Denominator {
    every top: i128 {
      if denominator <= other and meaning.is_acceptable(value, kind, tolerance, top, other) {
        shortfall <= (other - denominator) * gain
      }
    }
  } by {
    if denominator <= other and meaning.is_acceptable(value, kind, tolerance, top, other) {
      gap_closes_slowly(value, kind, whole, nearest.numerator, denominator, top, other)
      prove gap(value, top, other) * allowed.parts <= allowed.size * other
      prove nearest.excess.abs() <= gap(value, top, other) + (other - denominator) * drift
      prove nearest.excess.abs() * allowed.parts
        <= (gap(value, top, other) + (other - denominator) * drift) * allowed.parts
    }
  }

  (shortfall - 1) / gain + 1
}

// With no tolerance, the answer is a least common multiple, which may be far too large to count to.
fn least_common(
  values: [Ratio],
  kind: Kind,
  tolerance: Tolerance,
  largest: Denominator,
) -> Denominator? {
  proved require tolerance.is_zero()
  claim is_smallest(result, values, kind, tolerance, :up_to(largest))

  var common: Denominator = 1
  for at, value in values {
    invariant common <= largest
    invariant every other: Denominator {
      meaning.suits_all(values[..at], kind, tolerance, other) == (other % common == 0)
    }

    own = smallest_alone(value, kind, tolerance)
    multiple = least_common_multiple(common, own)
    prove every other: Denominator {
      meaning.suits(value, kind, tolerance, other) == (other % own == 0)
    } by {
      exact_denominators_are_multiples(value, kind, tolerance, own, other)
    }

    if multiple > largest { return none }
    common = Denominator(multiple)
  }

  common
}

fn least_common_multiple(a: Denominator, b: Denominator) -> i128 {
  claim result >= 1
  claim every other: Denominator { (other % result == 0) == (other % a == 0 and other % b == 0) }

  divisor = a.gcd(b)
  prove every other: Denominator {
    (other % (a / divisor * b) == 0) == (other % a == 0 and other % b == 0)
  } by {
    common_multiples(a, b, divisor, other)
  }

  i128(a / divisor) * b
}

// There's always one, since the value's own denominator will do.
fn smallest_alone(value: Ratio, kind: Kind, tolerance: Tolerance) -> Denominator {
  claim meaning.suits(value, kind, tolerance, result)
  claim every other: Denominator {
    if meaning.suits(value, kind, tolerance, other) { result <= other }
  }

  if fits(value, kind, tolerance, 1) { return 1 }

  // No whole number will do, so the answer lies between the two that are next to the value.
  interval = fractional_parts(value, kind, tolerance)
  found = simplest_in(interval)

  spec whole = whole_below(value)
  prove found.bottom <= value.denominator by {
    interval_is_what_is_acceptable(
      value, kind, tolerance, interval, value.numerator, value.denominator,
    )
  }

  spec top = whole * found.bottom + found.top
  prove meaning.is_acceptable(value, kind, tolerance, top, found.bottom) by {
    interval_is_what_is_acceptable(value, kind, tolerance, interval, top, found.bottom)
  }

  // The search has missed nothing.
  prove every other: Denominator {
    every other_top: i128 {
      if meaning.is_acceptable(value, kind, tolerance, other_top, other) { found.bottom <= other }
    }
  } by {
    // Every acceptable fraction is in the interval.
    interval_is_what_is_acceptable(value, kind, tolerance, interval, other_top, other)
  }

  Denominator(found.bottom)
}

// Returns the numbers that are within the tolerance, less the whole number below the value.
fn fractional_parts(value: Ratio, kind: Kind, tolerance: Tolerance) -> Interval {
  proved require not meaning.suits(value, kind, tolerance, 1)
  claim is_window(result, value, allowance(value, tolerance))

  prove not meaning.is_acceptable(value, kind, tolerance, whole_below(value), 1)
  allowed = allowance(value, tolerance)
  scale = i128(value.denominator) * allowed.parts
  middle = i128(value.numerator.floor_mod(value.denominator)) * allowed.parts
  Interval { low: max(middle - allowed.size, 0), high: min(middle + allowed.size, scale), scale }
}
