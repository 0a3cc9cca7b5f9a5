# Reviews

## 2027-01-09, of bdda143

No bug was found.

### What was tried
All of it ran through the built program, and was compared with models written apart from it.
- **`verify` and `digits`:** about 3,900 random formulas, true and mistyped, in mixed spellings, with
  full turns, negative and zero left sides, and repeated or zero terms. The verdicts, factors, errors,
  exact sums, repairs, digits and series counts all matched. Each repair, given back, was confirmed.
- **`discover`:** 600 random searches of up to 7 terms, some with over 64 primes or with `--from 1`.
  The formulas, their order and the counts matched a search of every subset.
- **Long digits:** places just before long runs of zeros and nines, up to 200,000, and ten million
  from a formula for -9pi/4.
- **Large formulas:** 1,601 Fibonacci terms, and denominators of up to 85,036 digits.
- **Odd input:** the ends of the options' ranges, leading minus signs, formulas split into several
  arguments, line breaks, bytes that aren't UTF-8, and a closed output.

### Gaps for the owner to decide
None gives a false answer.
1. **A formula that's one unit fraction short may get no repair, if its product is "too large".**
   With n = 10^50 written out, `[2] + [3] + [n] - 2[2n]` lacks only `+ [4n^3+3n]`, and is confirmed
   with it. Without it, there's no "It's exactly" line and so no repair. The ticket and NOTES.md
   allow that, though README.md promised a repair. Ordinary typos reach the same limit:
   `44[58] + 7[239] - 12[682] + 24[12943]` gets only a four-digit error. Should the limit be higher?
2. **A stray or missing atan(1/2) may get no repair.** `4[5] - [239] + [2]` is given as
   pi/2 - atan(1/3), and `[3]` as atan(1/3). Each is one term from a true formula with the left side
   that was given. This bears on the first open question in NOTES.md: showing the true left side
   would answer `[3]` with a sum of zero, and not with `[2] + [3]`.
3. **Denominators with tens of thousands of digits can be slow.** Start from `16[20]`, and keep
   adding or subtracting the unit fraction nearest to what's missing. That gives a true formula of 17
   terms, the last with 85,036 digits, which is confirmed in 0.6 s. With 1 added to that denominator,
   the answer takes 33 s. And `4[5] - [239] + [F(k)] - [F(k+1)] - [F(k+2)]`, with Fibonacci numbers,
   is confirmed in 2 s for k = 50,000, but in 19 s for k = 100,000.
4. **Listing every formula of a small range is slow if long ones are allowed.**
   `discover --to 60 --primes 2..4000 --terms 40 --top 1000000` takes 11 s, and with `--to 70` and
   `--primes 2..5000` it takes 83 s. Nothing is printed meanwhile. README.md does say that the search
   is exhaustive.
