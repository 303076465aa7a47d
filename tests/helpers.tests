// What the tests of examples have in common. The slow models use none of it.

import fractions { Approximation, Denominator, Ratio, Style, Tolerance }

// An absolute tolerance, so `one_in(100)` allows a miss of 0.01.
pub fn one_in(parts: Denominator) -> Tolerance {
  :absolute(Ratio { numerator: 1, denominator: parts })
}

pub fn texts(results: [Approximation], style: Style = :mixed) -> List<Text> {
  results.map(shown => shown.write(style))
}
