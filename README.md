# fractions

A Stet package that writes exact ratios the way that people like to read them: `2 3/4`, `⅔`,
`nearly two thirds` or `about one in seven`. It picks the smallest denominator that you allow and
that's within your tolerance, and falls back to a decimal if there's none.

Add it with `stet add DIR scope/fractions`, where DIR is this folder. Then:

```stet
import scope/fractions { Ratio, Tolerance }

fn main() {
  close: Tolerance = :absolute(Ratio(1, 100))

  share = fractions.approximate(Ratio(6643, 10_000), close, :up_to(10))
  Console.print(share.write(:words))          // nearly two thirds
  Console.print(share.write(:words, :about))  // about two thirds

  cups = fractions.approximate(Ratio(661, 240), close, :one_of([2, 3, 4]))
  Console.print(cups.write(:characters))  // just over 2¾

  risk = fractions.approximate(Ratio(3, 10_000), close, :up_to(10))
  Console.print(risk.write(:chance))  // 0.0003

  for each in fractions.approximate_together([Ratio(1, 4), Ratio(66, 100)], close, :up_to(20)) {
    Console.print("{each}")  // 3/12, and then nearly 8/12
  }
}
```

demo/main.stet is a longer program to start from.

## What you pass
| Argument | Choices |
|-|-|
| A ratio | `Ratio(numerator, denominator)`, of any two Ints. It fails if the denominator is 0, or if moving a minus sign to the numerator overflows. |
| A tolerance | `:absolute(ratio)`, `:relative(ratio)` for a share of the value, or `:exact`. A negative one is a caller's bug, and panics. |
| The denominators | `:one_of([2, 4, 8])` in any order, or `:up_to(12)`. One below 1 panics too. |

For small chances, use a relative tolerance and a list of round denominators. The smallest
denominator wins even if a larger one is exact, so 1/1000 within 5% is otherwise `nearly 1 in 953`.

## What you get
`write(style)` returns the text, and `"{result}"` uses the first style.

| Style | 2/3 | 11/4 | 5/12 |
|-|-|-|-|
| `:mixed` | 2/3 | 2 3/4 | 5/12 |
| `:characters` | ⅔ | 2¾ | ⁵⁄₁₂ |
| `:words` | two thirds | two and three quarters | five twelfths |
| `:chance` | two in three | two and three quarters | five in twelve |

| The value is | The hedge | Before a negative number | With `write(style, :about)` |
|-|-|-|-|
| a little less | nearly | just below | about |
| a little more | just over | just above | about |
| much less | less than | below | unchanged |
| much more | more than | above | unchanged |

To word a result yourself, read its `numerator`, `denominator`, `hedge` and `is_decimal`, or call
`split()` for its sign, whole part and proper fraction.

One value takes under a microsecond with `:up_to`, however large the numbers are. Several values
with `:up_to` and a tolerance above 0 may try every denominator up to your largest, at about 50
million tries a second, so limit that number if it comes from outside.

## What's proved
These hold for every input, for one value or several:
- A fraction has an allowed denominator, and is within the tolerance.
- No smaller allowed denominator is within the tolerance, leaving aside fractions that the fourth
  rule forbids. You only get a decimal if no allowed denominator is.
- A result's `hedge` is `:exact` just when it's exact, and otherwise names the value's true side.
- A value between 0 and 1 is shown as a number between them. Only 0 is shown as 0, and the sign is
  never wrong.
- A decimal is within the tolerance too, whenever 18 places are enough for every value.
- Several values come back in order, over one denominator, and a smaller one never gets a larger
  numerator.
- `split()` adds back up to the number that's shown.

The proofs are about a result's fields. **Turning those into text is only tested,** by reading each
style back and comparing it with the value. So are the line between a near miss and a far one, and
that a decimal's denominator is the right power of ten. The choice of fraction is also tested
against a slow search.
