# Notes

## Open questions about the spec
1. Should the "It's exactly" line always start from the nearest multiple of pi/4? Today a sum that's
   almost halfway may start from the other. `[3] + [15] + [228] - [179429]` is 2.7e-11 above pi/8, and
   is given from 0 and not from pi/4. The line is still true.

## Rules that must always hold
1. A formula that's discovered, confirmed or offered as a repair is exactly true, full turns included,
   and doesn't add up to zero.
2. A true formula is never called wrong, and a wrong one is shown exactly where it fails. An error's
   four digits are the true error's, correctly rounded.
3. A discovered formula uses only the denominators and the primes that I chose, apart from 2. No prime
   that I name is dropped, whichever `--primes` it is in.
4. Formulas are listed from least work to most, none twice, and no cheaper minimal one is left out.
   Of two that are exactly the same work, whatever the rounding, the one with fewer terms is first,
   then the one whose largest denominator is smaller, then its second largest, and so on. `--top` cuts
   the list off in that same order.
5. Every digit that's printed comes from a formula that's exactly true, and is a true digit of pi,
   however many nines or zeros follow the last place.
6. If the sum is exactly my left side, other than 0, plus or minus a unit fraction's arctangent, and
   there's an "It's exactly" line, I get a repair. A repair adds, changes or removes just one of my
   terms, and the verdict and the exit code stay those of the formula that I gave.
7. A formula with the dashes and spaces that README.md lists gets the same standard output and exit
   code as with plain ones.

## Other rules
- A chosen prime is at most 1,000,000.
- A discovered formula's coefficients have no common factor, and its terms go from the smallest
  denominator up.
- With `--from 1`, `pi/4 = atan(1/1)` is a formula too. Its measure is infinite, so it comes last.
- A prime of the form 4k+3 is accepted and has no effect, which the heading says. A number that's no
  prime is refused, and so is a range with no prime in it.
- In `--primes`, the first number with a leading zero is named before any other mistake. That includes
  `+05` and `00`, but not `0`.
- `discover` and `factor` take denominators up to 2^63-1. The solver's limit of 64 bits is on a
  combination's coefficients before their common factor is divided out, and `discover` says so if
  they outgrow it.
- When `discover` finds no formula, it says how many minimal combinations add up to zero.
- A sum of zero isn't confirmed even if it's written as `0 = ...`.
- `verify` also reads `arctan`, `arccot`, `atan(1)`, `π`, `Pi`, `PI`, `−`, and `*`, `·` or `×` after a
  coefficient. One side has to be a fraction of pi or 0, and the other a sum of arctangents.
- A refusal gives the code of the marked character as it was written, even if it's a dash that's read
  as a minus sign. A byte that isn't UTF-8 gets no code.
- In the work that `verify` gives, a denominator counts once, and not at all if its coefficients add
  up to zero.
- `verify` splits off every prime up to 30,000. Larger ones may be shown multiplied together, where
  every term has them in the same proportion.
- A term that I wrote with the coefficient 0 stays in a repair, and counts as having its denominator.
- `digits` uses its default formula only if no argument follows PLACES. An empty one is refused, as
  in `verify`.
- `digits` refuses atan(1/1) at any count of places, even 0, unless its coefficients add up to zero.
  A wrong formula that has it gets the answer of `verify`.
- With `--plain`, the answer to a wrong formula counts as output, so the exit code is 3 if it can't be
  written to standard error.
