# Reviews

## 2027-01-09, of bdda143

No bug was found.

### What was tried
All of it ran through the built program, and was compared with models written apart from it.
- **`verify` and `digits`:** about 3,900 random formulas, true and mistyped, in mixed spellings, with
  full turns, negative and zero left sides, and repeated or zero terms. The verdicts, factors, errors,
  exact sums, repairs, digits and series counts all matched. Each repair, given back, was confirmed.
- **`discover`:** 600 random searches of up to 7 terms, some with over 64 primes or with `--from 1`.
  The formulas, their order and the counts matched a search of every subset.
- **Long digits:** places just before long runs of zeros and nines, up to 200,000, and ten million
  from a formula for -9pi/4.
- **Large formulas:** 1,601 Fibonacci terms, and denominators of up to 85,036 digits.
- **Odd input:** the ends of the options' ranges, leading minus signs, formulas split into several
  arguments, line breaks, bytes that aren't UTF-8, and a closed output.

### Gaps for the owner to decide
None gives a false answer.
1. **A formula that's one unit fraction short may get no repair, if its product is "too large".**
   With n = 10^50 written out, `[2] + [3] + [n] - 2[2n]` lacks only `+ [4n^3+3n]`, and is confirmed
   with it. Without it, there's no "It's exactly" line and so no repair. The ticket and NOTES.md
   allow that, though README.md promised a repair. Ordinary typos reach the same limit:
   `44[58] + 7[239] - 12[682] + 24[12943]` gets only a four-digit error. Should the limit be higher?
2. **A stray or missing atan(1/2) may get no repair.** `4[5] - [239] + [2]` is given as
   pi/2 - atan(1/3), and `[3]` as atan(1/3). Each is one term from a true formula with the left side
   that was given. This bears on the first open question in NOTES.md: showing the true left side
   would answer `[3]` with a sum of zero, and not with `[2] + [3]`.
3. **Denominators with tens of thousands of digits can be slow.** Start from `16[20]`, and keep
   adding or subtracting the unit fraction nearest to what's missing. That gives a true formula of 17
   terms, the last with 85,036 digits, which is confirmed in 0.6 s. With 1 added to that denominator,
   the answer takes 33 s. And `4[5] - [239] + [F(k)] - [F(k+1)] - [F(k+2)]`, with Fibonacci numbers,
   is confirmed in 2 s for k = 50,000, but in 19 s for k = 100,000.
4. **Listing every formula of a small range is slow if long ones are allowed.**
   `discover --to 60 --primes 2..4000 --terms 40 --top 1000000` takes 11 s, and with `--to 70` and
   `--primes 2..5000` it takes 83 s. Nothing is printed meanwhile. README.md does say that the search
   is exhaustive.

## 2027-01-09, second review, of 17543aa

One small bug was found, in an exit code. No formula, verdict, factor or digit of pi was wrong.

### Bugs
1. **Help that can't be written exits with 101, and not 3.**
   - Input: `machin --help > /dev/full`. The same goes for `-h`, `help`, `discover --help` and
     `digits --help`, and for `machin --help >&-`.
   - Right answer: exit code 3. README.md lists only the codes 0 to 3, with "3 if the output couldn't
     be written", and all four commands give 3 when their answers are sent to the same place.
   - What it did: it printed `The program couldn't write its standard output.` and exited with 101.

### What was tried
This review went where the first didn't. It used the program from `stet release`, and new models.
- **`factor`:** 200 ranges, with up to all the primes below a million, at the sieve's segment sizes,
  and around 2^32, 2^53 and 2^63. They listed just the right 176,014 numbers, and each line multiplied
  out. So did 471 more lines for numbers above 2^62.
- **Large shared primes in `verify`:** 22,500 formulas built so that their terms share powers and
  conjugates of primes near 30,000 and up to 10^12, with coefficients of up to 31 digits. The verdicts,
  factors, leftovers and errors were right, as were the digits of the 7,300 true ones. All 6,500
  repairs were confirmed when given back.
- **Long discovered formulas:** 574 searches with up to 18 primes, which listed 3,809 formulas of up
  to 19 terms. The formulas, order, measures, work and counts of zero sums matched a model that solves
  for every minimal combination. Each list's first formula gave 3,000 true places.
- **Output:** each command with either stream full, closed or read-only, and `digits` with a limit on
  the file's size and with a slow pipe that doesn't block. One search gave the same bytes on one, two
  and four cores.
- **Command lines:** `--plain` and `--` in each position, odd spellings of numbers and prime lists,
  and near misses for a formula, such as `atanh`, `atan(1.0)`, `[12,943]` and comments.
- **Size:** searches with all 39,176 primes, with `--terms 1000` and with `--to 1000000000` each took
  under 30 s. README.md's longer runs took two to four times as long here, and its two 50 s searches
  were stopped at 110 s. That looks like a slower machine, since a million places take as long with
  the commit that gave their time.

### Gaps for the owner to decide
1. **A thousands comma in `--primes` can change the search without a refusal.**
   `discover --primes 2..10,007` is read as `2..10` and `7`, so it searches with 2 and 5 alone, and
   ranks `2 atan(1/3) + atan(1/7)` first. The heading does show the primes, and `2..10,000` is refused.
   Should a number with a leading zero be refused too?
2. **An error that's almost halfway may be rounded the wrong way.** `verify "[2] + [3] + [6400000]"`
   says "about 1.563e-7" for 1.56249999999999e-7, while `- [6400000]` gets 1.562e-7.
3. **A formula pasted from a web page may be refused for a character that looks right.** An en dash
   or a no-break space gets a message such as "expected +, - or the end", with a mark under it.
4. **Long lists take much memory, which README.md doesn't mention.** Its example
   `discover --terms 6 --top 10000000` takes 1.8 GB.
