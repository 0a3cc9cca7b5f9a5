import big { Integer }
import ./samples { SmallSum, machin, sum_of, terms_of }

// These are the values in Lehmer's paper of 1938.
expect measure(machin()).to_fixed(4) == "1.8511"
expect measure(sum_of([(12, 18), (8, 57), (-5, 239)])).to_fixed(4) == "1.7866"

expect measure(sum_of([(2, 5), (2, 5), (0, 7), (-1, 239)])) == measure(machin())
expect estimate_term_count(measure(machin()), 1000) == 926
expect estimate_term_count(measure(machin()), 10_000_000) == 9_255_638
expect estimate_term_count(measure(sum_of([(1, 1)])), 1000) is none

test "a denominator too large for a float has a measure" {
  term = Term { coefficient: Integer.from_int(1), denominator: Integer.from_int(10).pow(500) }
  expect measure([term]).is_near(0.002, 1e-12)
}

test "the measure depends on what's left of each arctangent, however the sum is written" (
  kept: SmallSum,
  dropped: SmallSum,
) {
  taken_away = sum_of(dropped.map(term => (-term.coefficient, term.denominator)))
  found = measure(terms_of(dropped) + terms_of(kept) + taken_away)
  var expected = 0.0
  for n in 1..=20 {
    is_left = kept.filter(term => term.denominator == n).sum(term => term.coefficient) != 0
    if is_left { expected += 1.0 / F64(n).log10() }
  }

  expect found.to_fixed(9) == expected.to_fixed(9)
}

fn measure_of(denominators: [Int]) -> F64 { measure(denominators.map(n => Term(1, n))) }

type Base = Int where 2 <= it <= 1500
type Others = List<Int> where it.size <= 12 and it.all(n => n >= 2)

// Returns the base's powers as far as 64 bits go, each at the position of its exponent.
fn powers_of(base: Int) -> List<Int> {
  var powers: List<Int> = [1]
  while base.checked_pow(powers.size) is some(power) { powers.push(power) }
  powers
}

// 1/k = 1/i + 1/j whenever (i - k)(j - k) = k^2.
test "measures that are equal as exact numbers are equal as floats" (base: Base, others: Others) {
  powers = powers_of(base)
  rest = others.filter(n => not powers.has(n))
  for k in 2..powers.size {
    for i in k + 1..2 * k {
      j = k + k * k / (i - k)
      if k * k % (i - k) != 0 or j >= powers.size { continue }
      expect measure_of(rest + [powers[k]]) == measure_of([powers[i], powers[j]] + rest.reversed())
    }
  }
}

test "measures that differ by one part in 10^14 are told apart" (base: Base, others: Others) {
  for n in powers_of(base)[1..] {
    // The slope of 1/log10(n) gives the step, and the extra hundredth allows for its curve.
    rest = others.filter(other => other != n)
    own = measure_of(rest + [n])
    step = (1.01e-14 * own * F64(n) * F64(n).ln() * F64(n).log10()).ceil().to_int()
    for sign in [-1, 1] {
      near = n.checked_add(sign * (step else panic("it's far below n"))) else continue
      if rest.has(near) { continue }
      expect F64(sign) * (own - measure_of(rest + [near])) > 0.0
    }
  }
}

test "a power has the same smallest base as its root, and its neighbors aren't taken for it" (
  base: Base,
) {
  (smallest, times) = as_power(Integer.from_int(base))
  for exponent, power in powers_of(base) {
    if exponent == 0 { continue }
    expect smallest.pow(Size(times * exponent)) == Integer.from_int(power)
    expect as_power(Integer.from_int(power)) == (smallest, times * exponent)

    // Mihailescu showed that 8 and 9 are the only powers that are next to each other.
    if exponent > 1 and power > 9 {
      for near in [power - 1, power + 1] { expect as_power(Integer.from_int(near)).1 == 1 }
    }
  }
}

test "the largest powers that fit in an Int are found" {
  (base, exponent) = each((3_037_000_499, 2), (2_097_151, 3), (6208, 5), (2, 61), (2, 62))
  expect as_power(Integer.from_int(base).pow(Size(exponent))) == (Integer.from_int(base), exponent)
}

expect every exponent in 1..=62 { whole_share % exponent == 0 }
