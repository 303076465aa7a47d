// Compares a million values, with the denominators 1 to 10,000 listed in each of three orders.

import fractions { Denominator, Ratio }
import random

fn main() {
  values = List.filled_by(1_000_000, at => Ratio { numerator: at + 1, denominator: 1_000_000 })
  upward = List.filled_by(10_000, at => Denominator(at + 1))
  var shuffled = copy upward, rng = random.new(1)
  rng.shuffle(edit shuffled)

  compare(values, "upward", upward)
  compare(values, "downward", upward.reversed())
  compare(values, "shuffled", shuffled)
}

data TooSlow { took: Duration }

fn compare(values: [Ratio], order: Str, listed: List<Denominator>) {
  start = Clock.monotonic()
  all = fractions.approximate_together(values, :absolute(Ratio(1, 100)), :one_of(listed))
  took = Clock.monotonic() - start

  Log.line("{order} took {took}")
  if took > 2s { fail TooSlow { took } }
  Console.print("{order}: from {all[0]} to {all[all.size - 1]}")
}
