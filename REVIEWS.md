# Reviews

## 2027-01-08, at e09f498
**No bug found.**

### What was tried
All of it ran through a caller in a new project, which added the package with `stet add`.
- About 185,000 calls of the three functions were compared with a slow model in exact fractions,
  written in Python for this review. The number, the hedge, `split()`, `adds_up` and the text in all
  five styles, with and without `:about`, never differed, and nothing panicked.
- Those covered both kinds and signs, the largest and smallest Ints, values next to 0, 1/2 and 1,
  tolerances from 0 to far above 1, empty and unsorted lists, shares with zeros and many ties, and
  the words for every proper fraction with a denominator up to 101.
- Each failure of `Ratio` and of the counts, and the largest total.
- Times, changing one argument at a time. One value with any tolerance, up to 1,000 values within
  0.1% or more, and a hundred tied shares with denominators up to 10,000 each took under 2 ms.
  Budgets, populations and word counts of up to 50,000 shares took about 5 seconds at most.

### For the owner to decide
These follow the rules in README.md and NOTES.md, but could hurt a user. The worst is first.
Tolerances are absolute unless they say otherwise.
1. **Should a search be able to give up?** A small change to one argument turns a quick call into
   minutes, with no way to bound the work but the arguments themselves.
   - Take the shares of the counts 1 to 100, each 3,000 times, with `:up_to(15_150_000)`, which is
     their total. They take 0.2 seconds within a relative 1%, but nearly 2 minutes within the
     *looser* 5%. With each 10,000 times and `:up_to(50_500_000)`, it's 0.8 seconds against over 5
     minutes, when the call was stopped. README.md said that ties add time, but a reader of "a
     million counts from 1 to 100 take under a second" wouldn't expect this much.
   - The shares of ten billion, 1 and 1, within 1/100 and up to the largest Int, were stopped after
     5 minutes. With `:up_to(10_000)` they take a millisecond.
   - So was comparing 0.314159265358979323, 0.271828182845904523 and 0.141421356237309504 within
     10⁻¹⁵, up to the largest Int. Within 10⁻¹² it takes 11 seconds.
   - The shares of the counts 1 to 100,000, within 1/100 with only 100 allowed, take 77 seconds.
2. **Should a caller be told whether the percentages add up?** Forty equal counts, exactly and with
   `:up_to(100)`, are each "nearly 3%", which makes 120%. But `adds_up` is true, so a caller who uses
   it to print a footnote prints none.
3. **Is adding up worth any number of places?** Nineteen counts of 1 and one of 4, within 1/100 with
   only 100 allowed, are "nearly 4.347826087%" and "just over 17.391304347%". Someone who asked for
   whole percentages of 23 votes may prefer 4% and 17% with a footnote.
4. **Should a small fraction keep some places as a percentage?** This adds to the open question in
   NOTES.md. Compared exactly, with denominators up to a million, 1 in 200 and 1 in a million are
   both "less than 1%". Allowing a *coarser* denominator says more: alone, with only 100 allowed,
   the second is "0.0001%".
5. **Should a caller be told when 18 places miss the tolerance?** 1 in 3 × 10¹⁶ within a relative
   0.1% is "just over 0.000000000000000033", which is 1% out, and no field says so.
