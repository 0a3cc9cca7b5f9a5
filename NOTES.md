# Notes

## Open questions about the spec
- **Does a formula have to give exactly a quarter of pi?** Some combinations with no common factor
  give pi/2 or 5pi/4. They compute pi just as well, so they're offered, with their true left side.
- **What is "the work needed to compute digits"?** Taken as Lehmer's measure, the sum of
  1/log10(n) over the denominators, which is what the literature ranks by.
- **How small is a "small prime"?** Taken as at most 1,000,000.

## Rules that must always hold
1. A formula that's offered or confirmed is exactly true, full turns included.
2. A combination that adds up to zero is never offered or confirmed as a formula for pi.
3. A true formula is never called wrong, and a wrong one is shown exactly where it fails.
4. A discovered formula uses only the denominators and the primes that I chose.
5. Formulas are listed from least work to most, none twice, and no cheaper one is left out.
