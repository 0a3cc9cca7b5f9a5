# machin

`machin` is a command for people who enjoy formulas for pi, like Machin's
`pi/4 = 4 atan(1/5) - atan(1/239)`. It discovers such formulas and ranks them by the work that they
need. It also verifies yours exactly, and computes digits of pi with them.

It works by factoring complex whole numbers. The angle of n+i is atan(1/n), and multiplying adds
angles. So if the complex primes cancel in a product of such numbers, its angle is a multiple of pi/4,
and rational bounds say which one.

Build it with `stet release -o out/machin`, and put the folder `out` on your PATH.

## Discover formulas

Choose a range of denominators and some small primes.

    $ machin discover --to 1000 --primes 5,13 --top 3
    Primes: 2, 5, 13
    Numbers from 2+i to 1000+i that factor over them: 8

    rank  measure   work  formula
       1   1.7866    893  pi/4 = 12 atan(1/18) + 8 atan(1/57) - 5 atan(1/239)
       2   1.8511    926  pi/4 = 4 atan(1/5) - atan(1/239)
       3   2.0973  1,049  pi/4 = 6 atan(1/8) + 2 atan(1/57) + atan(1/239)

    Each was verified by exact multiplication and a count of turns. The measure is Lehmer's, and
    the work is about how many series terms give 1,000 digits.

The formulas go from least work to most. Lehmer's measure is the sum of 1/log10(n) over a formula's
denominators. A formula may give any positive multiple of pi/4, such as pi/2, and is shown with its
true left side.

**`discover` lists only minimal formulas.** In a minimal formula no denominator can be left out,
because the primes of the others wouldn't cancel with any coefficients. Any other formula has a minimal
one among its own denominators, which is less work.

| Option | Default | Meaning |
|-|-|-|
| `--from`, `--to` | 2, 100000 | The denominators are in this range, which includes both ends. |
| `--primes` | `2..100` | Only these primes may divide n^2+1. A list looks like `5,13,29..61`, and 2 is always allowed. |
| `--terms` | 4 | A formula has at most this many arctangents. |
| `--top` | 10 | At most this many formulas are listed. |

To see the factors of each n+i that the search draws on, give `factor` the same range and primes:

    machin factor --to 1000 --primes 5,13

## Verify a formula

    $ machin verify "4[5] - [238]"
    Wrong: pi/4 = 4 atan(1/5) - atan(1/238)
    It fails in the factors. Left uncanceled: 2+i, 3+2i, 95+48i.

    Factors
        5+i = (1+i)(3-2i)
      238+i = (2-i)(95+48i)

    Powers (a conjugate's count as negative)
      2+i (norm 5): +1 from 1/238, which LEAVES +1
      3+2i (norm 13): -4 from 1/5, which LEAVES -4
      95+48i (norm 11329): -1 from 1/238, which LEAVES -1

    Product
      (5+i)^4 (238-i) is a positive multiple of 28442+28441i, on no axis or diagonal.

    Error
      The sum is too small by about 1.758e-5.
      It's exactly pi/4 - atan(1/56883).
      Repaired: pi/4 = 4 atan(1/5) - atan(1/238) + atan(1/56883)

A true formula is confirmed, with its factors, its product and its turns. A wrong one is told which
factors are left over and how far off it is, or which multiple of pi it really gives. If it's off by
the arctangent of one unit fraction, it's also shown repaired.

`[n]` is short for atan(1/n), and a sum by itself is taken to say that it's pi/4. Coefficients and
denominators are whole numbers of any size. You can also write a formula out:

    machin verify "pi/4 = 4 atan(1/5) - atan(1/239)"
    machin verify "44 acot(57) + 7 acot(239) - 12 acot(682) + 24 acot(12943) = pi/4"

## Compute digits

    $ machin digits 64 "4[5] - [239]"
    Confirmed: pi/4 = 4 atan(1/5) - atan(1/239)

    3.1415926535 8979323846 2643383279 5028841971 6939937510
      5820974944 5923

    Series terms
      atan(1/5): 45
      atan(1/239): 13
      In all: 58
      By Lehmer's measure: 59

    $ machin digits --plain 4
    3.1415

Ask for 0 to 10,000,000 places. The formula is read as in `verify`, and with none it's Størmer's
`pi/4 = 44 atan(1/57) + 7 atan(1/239) - 12 atan(1/682) + 24 atan(1/12943)`. The digits come from the
formula's own series, and are those of pi itself, whatever multiple it gives. They're cut off, never
rounded. A formula that isn't confirmed gets the answer of `verify` and no digits.

## Exit codes

| Code | Meaning |
|-|-|
| 0 | The command succeeded. |
| 1 | No formula was found, or yours isn't confirmed. |
| 2 | The command line has a mistake, the digits need atan(1/1), or a search's numbers outgrew 64 bits. |
| 3 | The output couldn't be written, even if it's only the help. |

A pipe whose reader has gone, as with `| head`, ends the program quietly by SIGPIPE, and not with exit
code 3.

## Time and memory

The search is exhaustive, so each further term takes about ten times as long, or more with many
primes. These times are from four cores.

| Search | Time |
|-|-|
| `machin discover --to 10000000 --primes 5,13,229,457,1201 --terms 6`, which finds Hwang's formula | under 1 s |
| `machin discover --to 1000000 --primes 2..1000` | 5 s |
| `machin discover --to 100000000 --terms 6` | 6 s |
| `machin discover --to 100000000 --terms 7` | 50 s |
| `machin discover --terms 6 --top 10000000`, which lists all 1.7 million formulas | 16 s |
| `machin discover --from 10000 --to 30000000 --terms 12`, whose formulas are all long | 50 s |

Long lists take memory: `discover --terms 6 --top 10000000` takes 1.8 GB.

The times for `digits` are from one core. A formula with many more terms takes longer.

| Formula | A million places | Ten million places |
|-|-|-|
| Størmer's, the default | 1.1 s | 17 s, in 170 MB |
| Machin's, `4[5] - [239]` | 1.1 s | 15 s, in 310 MB |
| Euler's, `[2] + [3]` | 2.8 s | 43 s, in 640 MB |

Tests show that a long list of formulas, or the answer to a sum of many terms, takes time roughly in
proportion to its length. That doesn't hold for denominators with tens of thousands of digits, where
`verify` can take half a minute or more. It's slower if the error is also almost halfway from one last
digit to the next, since that takes more precision to round.

## The finer rules

### Options

In `discover` and `factor`, several `--primes` mean what one would with their lists joined by commas,
so a prime may be in more than one, and a mistake in any is refused. The default applies only when
there's no `--primes`. For any other option that's repeated, the last value counts.

**Don't write a thousands comma in `--primes`,** since a comma always separates primes. There, and
nowhere else, a number with a leading zero is refused, which catches `2..10,007`. But `2..10,101` means
`2..10` and `101`.

### Pasted formulas

You can paste a formula from a web page. The dashes U+2010 to U+2014 are read as a minus sign, and
U+00A0, U+2000 to U+200A and U+202F as a space. No space may be inside a number. If a formula is
refused at a character outside ASCII, the message gives its code, such as `U+200B`.

### Exact sums and repairs

The "It's exactly" line starts from the multiple of pi/4 that's nearest to the sum, or from either of
two if the sum is almost exactly halfway between them. But if your left side isn't 0, and the sum is
exactly that plus or minus atan(1/2), the line says so.

A repair comes when the sum is exactly your left side plus or minus the arctangent of a unit fraction.
It's your formula with that arctangent moved across. A new denominator goes at the end. Otherwise the
first term that has it changes, and is left out if it comes to zero. The verdict and the exit code are
still those of the formula that you gave.

No other repair is searched for. There's none that would need another left side, as for
`pi/2 = 4[5] - [238]`, and none if your left side is 0, since it wouldn't be a formula for pi. If the
product is too large to work out, you get the error to four digits, but neither an "It's exactly" line
nor a repair.

### Digits

A formula that isn't confirmed gets no digits even if its answer has a repair. With `--plain`, that
answer goes to standard error. A true formula that needs the series for atan(1/1) is refused as too
slow.

A repeated denominator has one series, or none if its coefficients add up to zero. Each series' count
is how many of its terms reach the last place: for c atan(1/n) in a formula for f times pi, the odd j
with |c/f| / (j n^j) >= 10^-places. The estimate is the places times half the measure, which is worked
out in floating point.

### Formulas that are the same work

Two measures can be exactly equal when denominators are powers of the same number, as in
1/log 4 = 1/log 8 + 1/log 64. Then the formula with fewer terms comes first, then the one whose
largest denominator is smaller, then the one whose second largest is, and so on. `--top` cuts the list
off in that order too. Measures that really differ, but by less than one part in 10^14, may come in
either order.

## What's proved, and what's only tested

The proofs cover what's computed, once your input has been read and before the answer is written.
Reading the options and the formula is only tested, and so is writing out any answer, be it a
formula, a table or digits. It's also only tested that a command ends, and doesn't crash.

Everything in the next four lists is proved, except where it says that it's only tested.

### Discovering

- Every discovered formula is true, full turns included, and its multiple of pi is positive. It's only
  tested that the formula is minimal.
- The search starts from all the n in the range for which n^2+1 has only 2 and the primes in use, and
  from no others. It's only tested that each prime 4k+1 that you name is put to use, and that the
  program finds how often it divides each n^2+1.
- `discover` keeps to `--from`, `--to`, the primes in use, `--terms` and `--top`.
- Formulas are listed from the lowest computed measure to the highest. Ties go by their count of terms,
  and then by their denominators, from the largest down. It's only tested that the computed measure is
  Lehmer's, that exactly equal measures come out as ties, and that those which differ by one part in
  10^14 don't.
- The same terms are never listed twice. It's only tested that no formula comes again in another order,
  or as a multiple.
- The step that cuts a list down to `--top` keeps the formulas that come first. It's only tested that
  the search as a whole misses no cheaper formula, and says that there's none only when that's so.

The tests compare the search with trying every subset, with a search that skips nothing for being too
much work, and with published formulas. They compare the order of ties with a model that finds them in
whole numbers.

If the solver's numbers outgrow 64 bits, `discover` lists nothing. That's tested with made-up powers,
since no real search is known to get there. A real formula with coefficients of 33 bits is tested too.

### Verifying

- `verify` confirms every true formula for pi, however large, and nothing else. Full turns count, and a
  sum of zero is never confirmed. It exits with 0 only if your formula is true, whatever its repair.
- The verdict names the step that fails: the factors don't cancel, the sum is zero, or it's another
  multiple of pi/4, and which. The list of the factors that are left over is only tested.
- Each n+i is the product of the factors that are found for it. It's only tested that those factors
  are primes, apart from large ones that `verify` may leave multiplied together.
- The sign and the four digits that are computed for a wrong formula's error are the true error's,
  rounded to the nearest, however close it is to halfway. Writing them out, with "too large" or "too
  small", is only tested.
- The multiple of pi/4 and the remaining angle in an "It's exactly" line add up to your sum. It's only
  tested that the line comes when it's due, that it starts from the nearest multiple, and that the angle
  is written as the right arctangent.
- A repair keeps your left side, and adds, changes or removes just one term, while the others stay in
  their order. It's only tested that a repair comes whenever one is due, and changes the right term.

### Computing digits

- The digits that `digits` computes are pi's, cut off at the place that you asked for, whatever the
  formula and however many nines or zeros follow.
- `digits` computes none, and doesn't exit with 0, unless your formula is exactly true. It's only tested
  that every true formula gets its digits, unless it needs atan(1/1).
- A series' count is exactly how many of its terms change pi by at least a given amount. It's only
  tested that this amount is one unit in the last place, that repeated denominators are merged, and that
  the total and the estimate are right.

The tests compare a million and ten million places with those from the Chudnovskys' series.

### Writing the answer

- Everything that goes to standard output, help included, goes through one function. It's only tested
  that this function gives exit code 3 when the output is lost.

### Checked on every call

The program checks these as it runs, and stops if any of them fails:
- The count of turns agrees with the direction of the product.
- In `verify`, the factors cancel exactly when the product says so.
- The exponent that's found for an error leaves just five digits to round.
- A repair is verified before it's shown, and is a true formula for pi.
- In `digits`, the formula with its repeated denominators collected is verified again, and gives the
  same multiple of pi.
- In `discover`, the primes do cancel in each combination that the solver gives.
- A measure is a number that isn't negative, so any two can be compared.

### What "true" means in the proofs

The prover has no real numbers. So a sum is said to be k times pi/4 if the product of (n+i)^c lies
at that angle, and the arctangent series, cut off at any length from some point on, put the sum less
than pi/4 away from it. It's proved that only one k can do both. These textbook facts are assumed:
- Multiplying complex numbers adds their angles, and the series converge to the arctangents.
- pi/4 is atan(1/2) + atan(1/3).
- The only fractions of pi with a rational tangent are the multiples of pi/4.

Digits are said to be pi's if a true formula's series give them at every length from some point on.
That also assumes that pi is irrational, so that it isn't exactly where the last place changes. An
error's four digits are said to be true in the same way, and no error is exactly halfway, since it's
irrational too.

The order of ties assumes that two measures are exactly equal only through denominators that are
powers of the same number.

## Working on it

Start at `src/main.stet`. Each module's first lines say what it's for, and its longer proofs are in
`src/proofs/`. A module's tests are beside it, and each command's are in `src/commands/`. The scripts in
`test/` run the built program. NOTES.md has the rules that must always hold, and a few small ones that
this page leaves out. Check a change with `stet prove --thorough` and `stet test --thorough --scripts`.
