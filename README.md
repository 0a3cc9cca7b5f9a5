# machin

Discovers exact formulas for pi, like Machin's `pi/4 = 4 atan(1/5) - atan(1/239)`, and verifies
yours. The angle of n+i is atan(1/n), and multiplying adds angles. So if the complex primes cancel
in a product of such numbers, its angle is a multiple of pi/4, and rational bounds say which one.

Build it with `stet release -o out/machin`, and put that folder on your PATH.

## Discover formulas

    $ machin discover --to 1000 --primes 5,13 --top 3
    Primes: 2, 5, 13
    Numbers from 2+i to 1000+i that factor over them: 8

    rank  measure   work  formula
       1   1.7866    893  pi/4 = 12 atan(1/18) + 8 atan(1/57) - 5 atan(1/239)
       2   1.8511    926  pi/4 = 4 atan(1/5) - atan(1/239)
       3   2.0973  1,049  pi/4 = 6 atan(1/8) + 2 atan(1/57) + atan(1/239)

    Each was verified by exact multiplication and a count of turns. The measure is Lehmer's, and
    the work is about how many series terms give 1,000 digits.

| Option | Default | Meaning |
|-|-|-|
| `--from`, `--to` | 2, 100000 | The range of denominators, with both ends |
| `--primes` | `2..100` | The primes that may divide n^2+1, such as `5,13,29..61`. 2 is always allowed |
| `--terms` | 4 | The most arctangents in a formula |
| `--top` | 10 | How many formulas to list |

The search is exhaustive, so each further term takes about ten times as long, or more with many
primes. These times are from four cores.

| Search | Time |
|-|-|
| `machin discover --to 10000000 --primes 5,13,229,457,1201 --terms 6`, which finds Hwang's formula | under 1 s |
| `machin discover --to 1000000 --primes 2..1000` | 5 s |
| `machin discover --to 100000000 --terms 6` | 6 s |
| `machin discover --to 100000000 --terms 7` | 50 s |

To see the factors of each n+i that the search draws on, give `factor` the same range and primes:

    machin factor --to 1000 --primes 5,13

## Verify a formula

    machin verify "pi/4 = 4 atan(1/5) - atan(1/239)"
    machin verify "44 acot(57) + 7 acot(239) - 12 acot(682) + 24 acot(12943) = pi/4"
    machin verify "4[5] - [238]"

`[n]` is short for atan(1/n), and a sum by itself is taken to say that it's pi/4. Coefficients and
denominators are whole numbers of any size. The answer shows the factors, the product and the turns.
A wrong formula is told which factors are left over and how far off it is, or which multiple of pi
it really gives. The last example's answer has these lines:

    It fails in the factors. Left uncanceled: 2+i, 3+2i, 95+48i.
      The sum is too small by about 1.758e-5.
      It's exactly pi/4 - atan(1/56883).

The exit code is 0 for success, 1 if no formula was found or yours isn't confirmed, 2 for a mistake
in the command line, and 3 if the output couldn't be written.

## How sure it is

**Proved,** for every call that returns:
- The fast multiplication gives a number with exactly the angle of the whole product of (n+i)^c.
- In every formula that's offered or confirmed, that product lies exactly on an axis or a diagonal,
  and the multiple of pi/4 that it's given isn't zero.
- The check on a count of turns passes only if every angle within the bounds that it's given is less
  than pi/4 away from that count. That it's given bounds that hold the true sum is only tested.
- A formula is confirmed only if its fraction of pi equals the multiple that was counted, and is told
  that it has the wrong multiple only if it doesn't.

**Checked on every call:** the count of turns agrees with the direction of the product, and in
`verify`, the factors cancel exactly when the product says so. The program stops if they don't.

**Only tested:** the bounds from the arctangent series, that a true formula is always recognized,
however large, reading and printing formulas, factoring, the size of an error, the ranking, and
that the search keeps to your choices and misses nothing cheaper. The search is compared with trying
every subset, and with published formulas.
