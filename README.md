# fractions

This Stet package writes exact ratios the way that people like to read them, such as `2 3/4`, `⅔`,
`about one in seven` or `just over 66%`. It picks the smallest denominator that you allow and that's
within your tolerance, and falls back to a decimal if there's none. If the result isn't exact, it adds
a *hedge*, which is a word such as "nearly".

This program writes 0.6643 to within 1/100, with a denominator of 10 at most:

```stet
import scope/fractions { Ratio }

fn main() {
  share = fractions.approximate(Ratio(6643, 10_000), :absolute(Ratio(1, 100)), :up_to(10))
  Console.print(share.write(:words))  // nearly two thirds
}
```

To run it, make a project and add the package. DIR is the full path of this folder.

```sh
stet new hello tool empty
cd hello
stet add DIR scope/fractions
# Save the program above as src/main.stet, and then:
stet run src/main.stet
```

Read [Limits](#limits) before you pass it long lists, or numbers from outside. The last two sections
say [what's proved](#whats-proved) and [what's only tested](#whats-only-tested).

## The three calls
- `approximate` chooses a fraction for one value.
- `approximate_together` puts several values over one denominator, so that readers can compare them.
- `approximate_shares` does that for the shares of one whole, and makes them add up if it can.

```stet
import scope/fractions { Ratio, Tolerance }

fn main() {
  close: Tolerance = :absolute(Ratio(1, 100))

  // One result can be written in several ways.
  share = fractions.approximate(Ratio(6643, 10_000), close, :up_to(10))
  Console.print(share.write(:words, :about))  // about two thirds
  Console.print(share.write(:percent))        // nearly 67%

  hundredths = fractions.approximate(Ratio(6643, 10_000), close, :one_of([100]))
  Console.print(hundredths.write(:percent))  // just over 66%

  // An amount may be shown as 1, but a chance is never rounded to all or to none.
  cups = fractions.approximate(Ratio(661, 240), close, :one_of([2, 3, 4]), :amount)
  Console.print(cups.write(:characters))  // just over 2¾

  milk = fractions.approximate(Ratio(239, 240), close, :one_of([2, 3, 4]), :amount)
  Console.print("{milk}")  // nearly 1

  risk = fractions.approximate(Ratio(3, 10_000), close, :up_to(10))
  Console.print(risk.write(:chance))  // 0.0003

  for each in fractions.approximate_together([Ratio(1, 4), Ratio(66, 100)], close, :up_to(20)) {
    Console.print("{each}")  // 3/12, and then nearly 8/12
  }

  poll = fractions.approximate_shares([45, 35, 20], :absolute(Ratio(1, 20)), :one_of([10, 100]))
  for part in poll.parts {
    Console.print("{part}")  // nearly 5/10, and then just over 3/10, and then 2/10
  }

  if not poll.adds_up { Console.print("These don't add up, because of rounding.") }
}
```

demo/main.stet uses the package for a news story, a recipe and a poll.

## What you pass
| Argument | Choices |
|-|-|
| A ratio | `Ratio(numerator, denominator)`, of any two Ints. It fails if the denominator is 0, or if moving a minus sign to the numerator overflows. |
| A tolerance | `:absolute(ratio)`, `:relative(ratio)` for a share of the value, or `:exact`. A negative one is a caller's bug, and panics. |
| The denominators | `:one_of([2, 4, 8])` in any order, or `:up_to(12)`. One below 1 panics too. |
| The kind, if you like | `:chance`, which is the default, or `:amount`. It covers all of the call's values. |

A value between 0 and 1 is taken to be a chance, and is never shown as 0 or as 1. If you say that it's
an amount, it may be shown as 1, but still never as 0: a pinch isn't nothing. In the `:chance` style,
an amount is written just as in `:words`.

If you ask for an exact result, and neither a fraction nor a decimal can give it, you get a decimal
that's within both 0.1% and 0.001. So without thirds, 3001/3 is `just over 1000.333`.

For small chances, use a relative tolerance and a list of round denominators. The smallest
denominator wins even if a larger one is exact, so 1/1000 within 5% is otherwise `nearly 1 in 953`.

## What you get
`write(style)` returns the text, and `"{result}"` uses the first style.

| Style | 2/3 | 11/4 | 5/12 |
|-|-|-|-|
| `:mixed` | 2/3 | 2 3/4 | 5/12 |
| `:characters` | ⅔ | 2¾ | ⁵⁄₁₂ |
| `:words` | two thirds | two and three quarters | five twelfths |
| `:chance` | two in three | two and three quarters | five in twelve |
| `:percent` | nearly 67% | 275% | nearly 42% |

| The value is | The hedge | Before a negative number | With `write(style, :about)` |
|-|-|-|-|
| a little less | nearly | just below | about |
| a little more | just over | just above | about |
| much less | less than | below | unchanged |
| much more | more than | above | unchanged |

To word a result yourself, read its `numerator`, `denominator`, `hedge`, `is_decimal` and `kind`, or
call `split()` for its sign, whole part and proper fraction.

## Percentages
`:percent` rounds a second time: a fraction that was chosen is written as the nearest whole
percentage, with a tie going away from zero. **Allowing only 100, with `:one_of([100])`, avoids the
second rounding.**
- A decimal isn't rounded again, and keeps any places that are left: 0.125 is `12.5%`, and 0.500 is
  `50.0%`.
- A value above 0 is never written as 0%, nor a chance below 1 as 100%. So the fraction 1/1000 is
  `less than 1%`, and 999/1000 is `more than 99%`, or as an amount, `nearly 100%`.
- The hedge compares the true value with the percentage, so it may not be the result's `hedge`.
- The tolerance, even `:exact`, and `adds_up` speak of the numbers that were chosen. Three exact
  thirds add up, though each is `just over 33%`.
- **For a footnote under percentages, check `percentages_add_up`.** It says whether the percentages
  that are written for the shares add up to exactly 100. Hedges play no part, so `less than 1%` counts
  as 1. Either it or `adds_up` can be true without the other.

## Shares of one whole
`approximate_shares` takes whole counts, such as votes or cents, and rounds their shares so that they
add up to 1. Its `parts` are a result for each count, in order and over one denominator. They're
chances. `adds_up` says whether the numbers that were chosen add up to exactly 1, and
`percentages_add_up` whether their percentages add up to exactly 100. The call fails with a
`CountsError`: `:negative_count` if there's one, and otherwise `:zero_total`, or `:total_too_large`
for a total above 9,223,372,036,854,775,807.

A denominator can be *shared out* if each share can be rounded down or up, within the tolerance, so
that the numerators add up to it. An exact share stays exact, none between 0 and 1 is shown as 0 or
1, a smaller count never gets more, and equal counts get the same. The way whose misses have the
smallest sum wins, and a tie goes to the way that gives more to the largest count on which they
differ. You get the first of these that there is:
1. The smallest allowed denominator that can be shared out.
2. The fewest decimal places that can be, and at which ordinary rounding would take no share between
   0 and 1 to 0 or 1. **Adding up costs two places at most:** there are never more than 18, nor over
   two more than `approximate_together` would give the shares, with your tolerance and no denominator
   allowed.
3. With a tolerance of 0, the same within both 0.1% and 0.001, and with the same limit on places.
4. What `approximate_together` gives. **These may not add up,** as with three equal counts in
   hundredths, so check `adds_up`.

## Limits
- **A decimal stops at 18 places.** It's then hedged, but may be outside the tolerance. So 1 in
  3 × 10¹⁶ within a relative 0.1% is `just over 0.000000000000000033`, which is 1% out.
- **A search for several values or shares never gives up, however long it takes.** If the arguments
  come from outside, limit them. The slow cases are listed below.
- **Your program can't have its own `must not panic` line** over a call of this package, since Stet
  then refuses to release it. Write `must only panic explicitly` there, or `claim never panics` in the
  function that makes the call.

### How long a call takes
All of the times here are for a native build. A hundred tied shares have taken twice as long in Wasm,
and twenty times as long in JavaScript.
- One value takes a microsecond or two at most with `:up_to`, however large the numbers are.
- With a tolerance of 0, a million values take under a second. A million that are spread from 0 to 1
  take a tenth of a second within 1/100, with `:up_to(10_000)` or the same denominators listed in any
  order.
- A hundred shares take under a tenth of a second with denominators up to 10,000, with or without
  ties.

### Comparisons that are slow
- **Within 0.1% or more, only count on a quick comparison for up to about a thousand values,** which
  take under a tenth of a second. The search may go through all of the values hundreds of times, if
  they're small and close together, and sorted. Within a relative 0.1% and with no limit on the
  denominator, (100,000,000 + i)/10¹⁴, for each i from 0 to 999,999, takes 24 seconds. The worst that
  was found is about a second for each 20,000 values, and a tenth of that within a relative 1%.
- **With a far finer tolerance, the search may try every denominator up to your largest,** at about
  50 million tries a second. Three values within a trillionth can take 15 seconds. So if both the
  tolerance and the denominators come from outside, limit one of them.

### Shares that are slow
- **Many different counts are slow.** The time goes with the number of counts times the number of
  different ones. Within 1/100, the counts 1 to 10,000 take under a second with only 100 allowed, and
  4 seconds with denominators up to 100,000,000. Within 1/100 and with only 100 allowed, the counts 1
  to 100,000 take a minute or two, while a million counts from 1 to 100 take about a second. A list of
  100,000 different counts has needed as much as 400 MB.
- **Large ties can be slow.** Each denominator that only ties rule out adds about a third of the time
  that sharing out takes, and `:up_to` can meet thousands of those. The counts 1 to 100, each 3,000
  times, take two minutes within a relative 5%, with denominators up to their total.
- **A huge `:up_to` can be slow if the total is huge too.** The search starts where comparing the
  shares stops, which can be slow as above. It may try every denominator from there to your largest
  or the total, whichever is less. That happens with a few tiny shares, even at a loose tolerance,
  since each needs a part of its own: a billion, 1 and 1 take 20 seconds.

## What's proved
The proofs hold for every input. They cover the numbers and hedges that are worked out, and not the
text that's written for them. Outside the list for `:percent`, they speak of the number that's chosen,
before that style rounds it again. **So a percentage may be outside the tolerance, and percentages
may not add up to 100.**

For all three calls, and for chances or amounts:
- A fraction has an allowed denominator, and is within the tolerance. A decimal's denominator is a
  power of ten.
- With a tolerance of 0, no result is out by more than 0.001.
- A value above 0 is never shown as 0, nor a chance below 1 as 1.
- The sign is never wrong or lost. A negative value that's shown as 0 has the hedge for much less.
- A result's `hedge` is `:exact` just when it's exact, and otherwise names the value's true side.
- The hedge is for "a little" less or more just when the miss is at most a fifth of the distance from
  the number shown to 0, and for a chance between 0 and 1, to 1 too. So such a result is never out by
  over a quarter of the value, nor, for a chance, by over a quarter of the chance that it doesn't
  happen.
- Several results come back in the order given, over one denominator. A smaller value never gets a
  larger numerator, and equal ones get the same.
- `split()` adds back up to the number that's shown.
- The calls and `write` always end, and don't panic. That doesn't say how soon they end.

For `approximate` and `approximate_together`:
- You get the smallest allowed denominator that can show every value within the tolerance, without
  breaking the rule about 0 and 1. You only get decimals if there's none.
- The numerator is the nearest one that doesn't break that rule, and a tie goes away from zero.
- Decimals have the fewest places at which ordinary rounding keeps every value within the tolerance,
  and doesn't break that rule. If the tolerance is 0 and they can't all be exact, each has to be within
  both 0.1% of its value and 0.001 instead. If no number of places up to 18 will do, they have 18.
- So decimals are within the tolerance too, or within that 0.1%, whenever 18 places are enough for
  every value.

For `approximate_shares`:
- It fails just for a negative count, a total of 0 or a total that's too large, and says which.
- Each result stands for its count over the total, and `adds_up` is true just when the numbers that
  were chosen add up to 1.
- `percentages_add_up` is true just when the numbers that `:percent` works out add up to 100.
- It follows the four steps under "Shares of one whole", and picks the way that wins there. So the
  shares add up whenever an allowed denominator, or a decimal, can be shared out by those steps.
- Decimals never have over two places more than comparing the shares as decimals would give.

For `:percent`, on any result of the three calls:
- It's hedged just when the percentage isn't the true value. The hedge names the value's true side,
  and tells "a little" from "much" by the rule above.
- A value above 0 never gets 0%, and a chance below 1 never gets 100%. The sign is never wrong or
  lost.
- Apart from that, a fraction gets the whole percentage that's nearest to it, and a tie goes away
  from zero. That needn't be the one nearest to the true value: 0.66, shown as 2/3, is `nearly 67%`.
- A decimal keeps its value, with two places fewer, or none.
- Of two results from one call, the smaller never gets the larger percentage, and equal ones get the
  same.

It's also proved that `Ratio(a, b)` equals a divided by b, and only fails if b is 0, or if moving a
minus sign to the numerator overflows.

**Checked at run time:** that a tolerance isn't negative and a denominator is at least 1, where your
code makes them.

## What's only tested
The proofs stop at a result's fields, and at a percentage's number and hedge.
**Turning those into text is only tested.**
- tests/reading.tests reads back each style and kind, with and without `:about`. It checks the
  number, a decimal's places, the style, the side that the hedge names, whether it calls the miss
  near, and that a count follows "minus". It also adds up the texts of shares and of their
  percentages, and works out each percentage again with big integers.
- tests/model.tests compares the fields with a slow search on small values, in case a claim is
  worded wrongly. tests/shares_model.tests does so for shares, by trying every way to round them.
- test/readme.sh adds the package to a new project with `stet add`, and runs both programs above. It
  also proves and releases the second, with an empty cache. test/one_call.sh does that for a program
  with one exact call, and slow/callers.sh for each mix of the three calls.

The speeds above were measured by hand. tests/speed.tests only shows that searches with tiny values,
huge denominators or long lists finish within a test's time limit. test/long_list.sh gives a million
values two seconds, with ten thousand listed denominators.

AGENTS.md says how the code is laid out, and how to check a change to it.
