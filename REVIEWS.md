# Reviews

## 2027-01-08, at e09f498
**No bug found.**

### What was tried
All of it ran through a caller in a new project, which added the package with `stet add`.
- About 185,000 calls of the three functions were compared with a slow model in exact fractions,
  written in Python for this review. The number, the hedge, `split()`, `adds_up` and the text in all
  five styles, with and without `:about`, never differed, and nothing panicked.
- Those covered both kinds and signs, the largest and smallest Ints, values next to 0, 1/2 and 1,
  tolerances from 0 to far above 1, empty and unsorted lists, shares with zeros and many ties, and
  the words for every proper fraction with a denominator up to 101.
- Each failure of `Ratio` and of the counts, and the largest total.
- Times, changing one argument at a time. One value with any tolerance, up to 1,000 values within
  0.1% or more, and a hundred tied shares with denominators up to 10,000 each took under 2 ms.
  Budgets, populations and word counts of up to 50,000 shares took about 5 seconds at most.

### For the owner to decide
These follow the rules in README.md and NOTES.md, but could hurt a user. The worst is first.
Tolerances are absolute unless they say otherwise.
1. **Should a search be able to give up?** A small change to one argument turns a quick call into
   minutes, with no way to bound the work but the arguments themselves.
   - Take the shares of the counts 1 to 100, each 3,000 times, with `:up_to(15_150_000)`, which is
     their total. They take 0.2 seconds within a relative 1%, but nearly 2 minutes within the
     *looser* 5%. With each 10,000 times and `:up_to(50_500_000)`, it's 0.8 seconds against over 5
     minutes, when the call was stopped. README.md said that ties add time, but a reader of "a
     million counts from 1 to 100 take under a second" wouldn't expect this much.
   - The shares of ten billion, 1 and 1, within 1/100 and up to the largest Int, were stopped after
     5 minutes. With `:up_to(10_000)` they take a millisecond.
   - So was comparing 0.314159265358979323, 0.271828182845904523 and 0.141421356237309504 within
     10⁻¹⁵, up to the largest Int. Within 10⁻¹² it takes 11 seconds.
   - The shares of the counts 1 to 100,000, within 1/100 with only 100 allowed, take 77 seconds.
2. **Should a caller be told whether the percentages add up?** Forty equal counts, exactly and with
   `:up_to(100)`, are each "nearly 3%", which makes 120%. But `adds_up` is true, so a caller who uses
   it to print a footnote prints none.
3. **Is adding up worth any number of places?** Nineteen counts of 1 and one of 4, within 1/100 with
   only 100 allowed, are "nearly 4.347826087%" and "just over 17.391304347%". Someone who asked for
   whole percentages of 23 votes may prefer 4% and 17% with a footnote.
4. **Should a small fraction keep some places as a percentage?** This adds to the open question in
   NOTES.md. Compared exactly, with denominators up to a million, 1 in 200 and 1 in a million are
   both "less than 1%". Allowing a *coarser* denominator says more: alone, with only 100 allowed,
   the second is "0.0001%".
5. **Should a caller be told when 18 places miss the tolerance?** 1 in 3 × 10¹⁶ within a relative
   0.1% is "just over 0.000000000000000033", which is 1% out, and no field says so.

## 2027-01-08, at a23f750
**Two bugs found.** Neither is a wrong number or text. This review looked where the last one didn't:
shipping a caller, other targets, and long lists.

### Bugs, worst first
1. **A program that uses the package can't be released.**
   - **Input:** run `stet new user tool empty`, and in that folder, `stet add DIR scope/fractions`.
     Put README.md's example in src/main.stet, unchanged, and run `stet release`.
   - **Right answer:** it writes out/main, as it does for the empty program. SPEC.md asks for "a
     package that other programs import", and these are README.md's own steps.
   - **What happened:** it exits with 1 and builds nothing, saying "release: FAILED: 4 claims aren't
     proved". The caller's `stet prove` fails too, so its gate would be red. All four are in
     deps/scope.fractions/src: approximation.stet:78 (stuck at proofs/denominators.stet:97),
     proofs/denominators.stet:113 and 165, and proofs/sharing.stet:25.
   - A `main` that only prints `fractions.approximate(Ratio(2, 3), :exact, :up_to(10)).write(:words)`
     fails on the first three. It makes no difference whether the caller has a `must` line.
   - It failed every time, with stet 20270105-b000e3838: also with an empty cache, with `--fresh`,
     with `--thorough`, after `stet prove deps`, and for a caller released with `--lib js`. The
     report says that "a release accept[s] it here", but none did.
   - These all pass, so they don't show it: the caller's `stet add`, `stet run`, `stet build` and
     `stet prove deps`, and the package's own `stet release` and `stet prove --thorough --fresh`.
     test/readme.sh stops at `stet build`.
2. **Comparing many values takes minutes if the denominators are a long list.** This is far less
   likely to be met, since both lists have to be long.
   - **Input:** `approximate_together` of i/1,000,000 for each i from 1 to 1,000,000, within an
     absolute 1/100, with `:one_of` the numbers 1 to 10,000.
   - **Right answer:** hundredths, in about 0.1 seconds. That's what `:up_to(10_000)` takes, which
     allows just the same denominators. README.md says that several values are quick at this
     tolerance, and doesn't name a long `:one_of` as slow.
   - **What happened:** hundredths, after 75 seconds. A million random chances took 174 seconds,
     against 0.14. With 100,000 of them it was 17 seconds, and with 10,000, 1.7.

### What else was tried
All of it ran through callers that added the package with `stet add`.
- 150,000 drawn calls of the three functions, built natively, as JavaScript and as Wasm. They
  included numbers next to 2³², 2⁵³ and 2⁶³. The numbers, hedges and texts, in all five styles and
  both hedgings, were the same on all three, and nothing panicked.
- 6,000 lists of a hundred shares, most with ties, with denominators up to 10,000. The slowest took
  0.03 seconds. The slowest few took up to 0.07 as Wasm and 0.6 as JavaScript, which is within the
  ticket's second, but over README.md's tenth.
- Made-up salaries and donations, of up to 5,000 shares with large ties, took 0.3 seconds at most.
- Up to a million small chances within a relative 0.1%, shuffled and sorted each way. The slowest
  took 22 seconds: a million that were all within 1% of each other, with the smallest first.
- A negative tolerance, and a denominator of 0, made at run time. Each panics, as README.md says.
