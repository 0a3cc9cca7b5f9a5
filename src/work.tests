import big { Integer }
import ./samples { SmallSum, machin, sum_of, terms_of }

// These are the values in Lehmer's paper of 1938.
expect measure(machin()).to_fixed(4) == "1.8511"
expect measure(sum_of([(12, 18), (8, 57), (-5, 239)])).to_fixed(4) == "1.7866"

expect measure(sum_of([(2, 5), (2, 5), (0, 7), (-1, 239)])) == measure(machin())
expect series_terms(measure(machin())) == 926
expect series_terms(measure(sum_of([(1, 1)]))) is none

test "a denominator too large for a float has a measure" {
  term = Term { coefficient: Integer.from_int(1), denominator: Integer.from_int(10).pow(500) }
  expect measure([term]).is_near(0.002, 1e-12)
}

test "the measure depends on what's left of each arctangent, however the sum is written" (
  kept: SmallSum,
  dropped: SmallSum,
) {
  taken_away = sum_of(dropped.map(term => (-term.coefficient, term.denominator)))
  found = measure(terms_of(dropped) + terms_of(kept) + taken_away)
  var expected = 0.0
  for n in 1..=20 {
    is_left = kept.filter(term => term.denominator == n).sum(term => term.coefficient) != 0
    if is_left { expected += 1.0 / F64(n).log10() }
  }

  expect found.to_fixed(9) == expected.to_fixed(9)
}
