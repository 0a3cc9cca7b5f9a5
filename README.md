# machin

Discovers exact formulas for pi, like Machin's `pi/4 = 4 atan(1/5) - atan(1/239)`, verifies yours,
and computes digits with them. The angle of n+i is atan(1/n), and multiplying adds angles. So if the
complex primes cancel in a product of such numbers, its angle is a multiple of pi/4, and rational
bounds say which one.

Build it with `stet release -o out/machin`, and put that folder on your PATH.

## Discover formulas

    $ machin discover --to 1000 --primes 5,13 --top 3
    Primes: 2, 5, 13
    Numbers from 2+i to 1000+i that factor over them: 8

    rank  measure   work  formula
       1   1.7866    893  pi/4 = 12 atan(1/18) + 8 atan(1/57) - 5 atan(1/239)
       2   1.8511    926  pi/4 = 4 atan(1/5) - atan(1/239)
       3   2.0973  1,049  pi/4 = 6 atan(1/8) + 2 atan(1/57) + atan(1/239)

    Each was verified by exact multiplication and a count of turns. The measure is Lehmer's, and
    the work is about how many series terms give 1,000 digits.

| Option | Default | Meaning |
|-|-|-|
| `--from`, `--to` | 2, 100000 | The range of denominators, with both ends |
| `--primes` | `2..100` | The primes that may divide n^2+1, such as `5,13,29..61`. 2 is always allowed |
| `--terms` | 4 | The most arctangents in a formula |
| `--top` | 10 | How many formulas to list |

In `discover` and `factor`, several `--primes` mean what one would with their lists joined by commas,
so a prime may be in more than one, and a mistake in any is refused. The default applies only when
there's no `--primes`. For any other option that's repeated, the last value counts.

**Don't write a thousands comma in `--primes`,** since a comma always separates primes. A number with a
leading zero is refused, which catches `2..10,007`. But `2..10,101` means `2..10` and `101`.

Two measures can be exactly equal when denominators are powers of the same number, as in
1/log 4 = 1/log 8 + 1/log 64. Then the formula with fewer terms comes first, then the one whose
largest denominator is smaller, then the one whose second largest is, and so on. `--top` cuts the list
off in that order too. Measures that really differ, but by less than one part in 10^14, may come in
either order.

The search is exhaustive, so each further term takes about ten times as long, or more with many
primes. These times are from four cores.

| Search | Time |
|-|-|
| `machin discover --to 10000000 --primes 5,13,229,457,1201 --terms 6`, which finds Hwang's formula | under 1 s |
| `machin discover --to 1000000 --primes 2..1000` | 5 s |
| `machin discover --to 100000000 --terms 6` | 6 s |
| `machin discover --to 100000000 --terms 7` | 50 s |
| `machin discover --terms 6 --top 10000000`, which lists all 1.7 million formulas | 16 s |
| `machin discover --from 10000 --to 30000000 --terms 12`, whose formulas are all long | 50 s |

To see the factors of each n+i that the search draws on, give `factor` the same range and primes:

    machin factor --to 1000 --primes 5,13

## Verify a formula

    machin verify "pi/4 = 4 atan(1/5) - atan(1/239)"
    machin verify "44 acot(57) + 7 acot(239) - 12 acot(682) + 24 acot(12943) = pi/4"
    machin verify "4[5] - [238]"

`[n]` is short for atan(1/n), and a sum by itself is taken to say that it's pi/4. Coefficients and
denominators are whole numbers of any size. The answer shows the factors, the product and the turns.
A wrong formula is told which factors are left over and how far off it is, or which multiple of pi
it really gives. The last example's answer has these lines:

    It fails in the factors. Left uncanceled: 2+i, 3+2i, 95+48i.
      The sum is too small by about 1.758e-5.
      It's exactly pi/4 - atan(1/56883).
      Repaired: pi/4 = 4 atan(1/5) - atan(1/238) + atan(1/56883)

The "It's exactly" line starts from the multiple of pi/4 that's nearest to the sum. But if your left
side isn't 0, and the sum is exactly that plus or minus atan(1/2), the line says so.

The last line comes when the sum is exactly your left side plus or minus the arctangent of a unit
fraction. It's your formula with that arctangent moved across. A new denominator goes at the end.
Otherwise the first term that has it changes, and is left out if it comes to zero. There's no repair
that would need another left side, as for `pi/2 = 4[5] - [238]`, and none if your left side is 0,
since it wouldn't be a formula for pi. If the product is too large to work out, there's neither
that line nor a repair. No other repair is searched for. The verdict and the exit code are still
those of the formula that you gave.

You can paste a formula from a web page. The dashes U+2010 to U+2014 are read as a minus sign, and
U+00A0, U+2000 to U+200A and U+202F as a space. No space may be inside a number. If a formula is
refused at a character outside ASCII, the message gives its code, such as `U+200B`.

## Compute digits

    $ machin digits 64 "4[5] - [239]"
    Confirmed: pi/4 = 4 atan(1/5) - atan(1/239)

    3.1415926535 8979323846 2643383279 5028841971 6939937510
      5820974944 5923

    Series terms
      atan(1/5): 45
      atan(1/239): 13
      In all: 58
      By Lehmer's measure: 59

    $ machin digits --plain 4
    3.1415

Ask for 0 to 10,000,000 places. The formula is read as in `verify`, and with none it's Størmer's
`pi/4 = 44 atan(1/57) + 7 atan(1/239) - 12 atan(1/682) + 24 atan(1/12943)`. The digits come from the
formula's own series, and are those of pi itself, whatever multiple it gives. They're cut off, never
rounded.

A repeated denominator has one series, or none if its coefficients add up to zero. Each series' count
is how many of its terms reach the last place: for c atan(1/n) in a formula for f times pi, the odd j
with |c/f| / (j n^j) >= 10^-places. The estimate is the places times half the measure, which is worked
out in floating point.

A formula that isn't confirmed gets the answer of `verify` and no digits, even if that answer has a
repair. With `--plain`, the answer goes to standard error. A true formula that needs the series for
atan(1/1) is refused as too slow.

These times are from one core. A formula with many more terms takes longer.

| Formula | A million places | Ten million places |
|-|-|-|
| Størmer's, the default | 1.1 s | 17 s, in 170 MB |
| Machin's, `4[5] - [239]` | 1.1 s | 15 s, in 310 MB |
| Euler's, `[2] + [3]` | 2.8 s | 43 s, in 640 MB |

## Exit codes

The exit code is 0 for success, 1 if no formula was found or yours isn't confirmed, 2 for a mistake
in the command line or digits that need atan(1/1), and 3 if the output couldn't be written, even
if it's only the help.

## How sure it is

### What "true" means in the proofs

The prover has no real numbers. So a sum is said to be k times pi/4 if the product of (n+i)^c lies
at that angle, and the arctangent series, cut off at any length from some point on, put the sum less
than pi/4 away from it. It's proved that only one k can do both. These textbook facts are assumed:
- Multiplying complex numbers adds their angles, and the series converge to the arctangents.
- pi/4 is atan(1/2) + atan(1/3).
- The only fractions of pi with a rational tangent are the multiples of pi/4.

Digits are said to be pi's if a true formula's series give them at every length from some point on.
That also assumes that pi is irrational, so that it isn't exactly where the last place changes. An
error's four digits are said to be true in the same way, and no error is exactly halfway, since it's
irrational too.

The order of ties assumes that two measures are exactly equal only through denominators that are
powers of the same number.

### Proved

The proofs cover what's computed, once your input has been read and before the answer is written.
Reading the options and the formula is only tested, and so is writing out any answer, be it a
formula, a table or digits. That a command ends, and doesn't crash, is only tested too.

| What's proved | What's only tested |
|-|-|
| `verify` confirms every true formula for pi, however large, and nothing else. Full turns count, and a sum of zero is never confirmed. It exits with 0 only if your formula is true, whatever its repair. | |
| The verdict names the step that fails: the factors don't cancel, the sum is zero, or it's another multiple of pi/4, and which. | Which factors are left over. |
| Each n+i is the product of the factors that are found for it. | That those are primes. `verify` may leave large ones multiplied together. |
| The sign and the four digits that are computed for a wrong formula's error are the true error's, rounded to the nearest, however close it is to halfway. | Writing them out, and "too large" or "too small". |
| The multiple of pi/4 and the remaining angle in an "It's exactly" line add up to your sum. | When that line is given, and writing the angle as an arctangent. |
| A repair keeps your left side, and adds, changes or removes just one term. The others stay in their order. | That a repair comes whenever one is due, and which term it changes. That it's true is checked on every call. |
| Every discovered formula is true, full turns included, and its multiple of pi is positive. | That no denominator could be left out of it. |
| The search starts from all the n in the range for which n^2+1 has only 2 and the primes in use, and from no others. | That each prime 4k+1 that you name is put to use, and how often it divides each n^2+1. |
| `discover` keeps to `--from`, `--to`, the primes in use, `--terms` and `--top`. | |
| `discover` lists formulas from the lowest computed measure to the highest. Ties go by their count of terms, and then by their denominators, from the largest down. | That the computed measure is Lehmer's, that exactly equal measures come out as ties, and that those which differ by one part in 10^14 don't. |
| `discover` never lists the same terms twice. | That no formula comes again in another order, or as a multiple. |
| The step that cuts a list of formulas down to `--top` keeps those that come first. | That the search as a whole misses no cheaper formula, and says that there's none only when that's so. |
| The digits that `digits` computes are pi's, cut off at the place that was asked for, whatever the formula and however many nines or zeros follow. | |
| `digits` computes none, and doesn't exit with 0, unless your formula is exactly true. | That every true formula gets its digits, unless it needs atan(1/1). |
| Everything that goes to standard output, help included, goes through one function. | That it gives exit code 3 when the output is lost. |
| A series' count is exactly how many of its terms change pi by at least a given amount. | That the amount is one unit in the last place. Also merging repeated denominators, the total and the estimate. |

The search is compared with trying every subset, with a search that skips nothing for being too much
work, and with published formulas. The order of ties is compared with a model that finds them in whole
numbers. A million and ten million places are compared with those from the Chudnovskys' series.

Tests also show that a long list of formulas, or the answer to a sum of many terms, takes time roughly
in proportion to its length. That doesn't hold for denominators with tens of thousands of digits,
where `verify` can take half a minute or more. It's slower if the error is also almost halfway from
one last digit to the next, since that takes more precision to round.

### Checked on every call

The program stops if any of these fails:
- The count of turns agrees with the direction of the product.
- In `verify`, the factors cancel exactly when the product says so.
- The exponent that's found for an error leaves just five digits to round.
- A repair is verified before it's shown, and is a true formula for pi.
- In `digits`, the formula with its repeated denominators collected is verified again, and gives the
  same multiple of pi.
- In `discover`, the primes do cancel in each combination that the solver gives.
- A measure is a number that isn't negative, so any two can be compared.

If the solver's numbers outgrow 64 bits, `discover` lists nothing. That's tested with made-up powers,
since no real search is known to get there. A real formula with coefficients of 33 bits is tested too.
