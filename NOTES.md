# Notes

## Open questions
- **Should "about" be the default?** SPEC.md's examples say "about two thirds", but it also says that
  an inexact result is always hedged in the right direction, and "about" has none. For now a hedge
  gives its direction unless the caller asks for `:about`.
- **What if the simplest form of a chance is none or all?** For now those two are passed over, even
  with a hedge, and the search goes on. So 1/10,000 within an absolute 1/20 is "less than one in
  twenty" if twentieths are allowed. Going straight to a decimal would fit SPEC.md too.
- **Is every value between 0 and 1 a chance?** For now it's treated as one, in every style. So within
  1/50, 239/240 of a cup is "nearly 0.996" or "more than 41/42", though 479/240 is "nearly 2". A
  caller could be allowed to say that it's an amount, and get "nearly 1".
- **How close should a decimal be when `:exact` can't be met?** For now it's 0.1% of the value, which
  is coarse for a large one. Without thirds, 3001/3 is "just over 1000", and 1000.5 beside it is
  "nearly 1001". It could keep three places instead.
- **Must a decimal always be within the tolerance?** For now it stops at 18 places, and is hedged. So
  1 in 3 × 10¹⁶ within a relative 0.1% is 1% out, and nothing says that the tolerance was missed.
  More places would need a wider type for a result's `denominator`. Or the call could fail.
- **May a search for several values give up?** For now it finds the smallest denominator however long
  that takes, which is 15 seconds for three values within a trillionth, and longer for a finer
  tolerance. Giving a decimal after some number of tries would break SPEC.md's "smallest".

## Rules that must always hold
1. A fraction that I'm shown has a denominator that I allowed, and is within my tolerance.
2. No smaller denominator that I allowed would have done, and I only get a decimal if none would.
3. A result is hedged exactly when it's inexact, and the hedge never points the wrong way.
4. A small chance never reads as none, nor a large one as all, whatever the tolerance.
5. Values that I compare share one denominator, the smaller never looks larger, and equal ones look
   alike.
6. The text says the number that was chosen, in every style.
7. A far miss never reads as "nearly" or "about".
8. A decimal has the fewest places that will do.

## Other rules
- A fraction at the very edge of the tolerance is within it.
- A fraction isn't reduced: 1/2 with only tenths allowed is 5/10. A whole number has no fraction.
- A negative value isn't a chance, so -0.999 can be "just above -1", and -0.001 "less than 0".
- A decimal is hedged like a fraction. If 18 places aren't enough, it can be outside the tolerance.
- A decimal looks the same in every style. If one of several values needs one, they all get one.
- Words are English, and are only used if each part of the number is below 100. Otherwise it's all
  in digits, as in "3/100" or "3 in 1,000".
- As a chance, exactly 0 is "none" and exactly 1 is "all", unless it's a decimal. A value outside
  those is written in words.
