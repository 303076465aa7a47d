# Notes

## Rules that must always hold
1. A fraction that I'm shown has a denominator that I allowed, and is within my tolerance.
2. No smaller denominator that I allowed would have done, and I only get a decimal if none would.
3. A result is hedged exactly when it's inexact, and the hedge never points the wrong way.
4. A small chance never reads as none, nor a large one as all, whatever the tolerance.
5. Values that I compare share one denominator, and the smaller never looks larger.
6. The text says the number that was chosen, in every style.
