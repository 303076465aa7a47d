# Notes

## Rules that must always hold
These hold for chances, for amounts, and for shares that have been made to add up. A tolerance, and
sharing out, speak of the numbers that were chosen, and not of the percentages that they're rounded
to.
1. A fraction that I'm shown has a denominator that I allowed, and is within my tolerance.
2. No smaller denominator that I allowed would have done, and I only get a decimal if none would. A
   decimal has the fewest places that will do. For the shares of one whole, a denominator or a number
   of places only does if it can be shared out, unless none can.
3. A result is hedged exactly when it's inexact, and the hedge never points the wrong way. A
   percentage is hedged by the true value against the percentage that's written.
4. Whatever the tolerance, a small chance or share never reads as none, nor a large one as all. An
   amount above 0 never reads as 0, but one below 1 may read as 1. That goes for 0% and 100% too.
5. Values that I compare or share out get one denominator, and are all fractions or all decimals. The
   smaller never looks larger, and equal ones look alike.
6. The text says the number that was chosen, in every style. Only the percent style rounds it again,
   and only if it isn't a decimal: to the nearest whole percentage that rule 4 allows, with a tie
   going away from zero.
7. A far miss never reads as "nearly" or "about". For an amount, the distance to 1 plays no part.
8. If I ask for exact results, none is out by more than 0.1% or by more than 0.001, whenever 18
   places are enough for every value.
9. Shares add up to exactly one whole whenever there's a way to share them out, and I'm always told
   truly whether they do, and separately, whether their percentages add up to exactly 100. Adding up
   never costs a decimal more than two places, so a way that would doesn't count.
10. A program that uses the package can be proved and released, even with an empty cache. That needn't
    hold if it has its own `must not panic` line, so long as README.md says what to write instead.

## Other rules
- A fraction at the very edge of the tolerance is within it.
- A fraction isn't reduced: 1/2 with only tenths allowed is 5/10. A whole number has no fraction.
- A negative value isn't a chance, so -0.999 can be "just above -1".
- The hedges for negative numbers go by the number that's written, so -1/1000 can be "less than 0",
  or "less than 0%".
- A decimal looks the same in every style but percent.
- Words are English, and are only used if each part of the number is below 100. Otherwise it's all
  in digits, as in "3/100" or "3 in 1,000".
- In words, 1/2 is "half", -1/2 is "minus one half" and -3/2 is "minus one and a half".
- As a chance, exactly 0 is "none" and exactly 1 is "all", unless it's a decimal. A value outside
  those is written in words.
