import big { Integer }
import ./samples { SmallSum, machin, sum_of, terms_of, zero_sum }

expect reduced_product(machin()) == Gaussian(1, 1)
expect reduced_product([]) == Gaussian(1, 0)
expect reduced_product(sum_of([(1, 2), (-1, 3), (-1, 7)])) == Gaussian(1, 0)
expect reduced_product(sum_of([(4, 5)])) == Gaussian(119, 120)

test "matches multiplying by one number at a time" (sum: SmallSum) {
  var whole = Gaussian(1, 0)
  for term in sum {
    for _ in 0..term.coefficient.abs() {
      whole = whole.mul(Gaussian(term.denominator, term.coefficient.sign()))
    }
  }

  match reduced_product(terms_of(sum)) {
    some(product) => { expect product == whole.reduced() }
    none => { expect whole.eighth() is none }
  }
}

test "a product that cancels is worked out, however large its coefficients" (multiple: Int) {
  scale = Integer.from_int(multiple).shl(300).add_int(3)
  scaled = machin().map(term => Term { ..term, coefficient: term.coefficient.mul(scale) })
  expect reduced_product(scaled) == Gaussian(-1, 1)
}

test "a huge product that doesn't cancel is given up" {
  expect reduced_product(sum_of([(4_000_000_000_000, 5), (-1, 239)])) is none
}

test "a true formula isn't given up when its partial products outgrow the spare bits" (
  multiple: Int,
) {
  // Halving a coefficient and rounding it down leaves large factors over only if the coefficients
  // differ, so the zero sum's first term is split in two.
  (third, n) = (Integer.from_int(multiple).neg(), Integer.from_int(10).pow(200))
  split = [third.mul_int(2), third].map(coefficient => Term { coefficient, denominator: n })
  expect reduced_product(split + zero_sum(third.mul_int(3), n)[1..]) == Gaussian(1, 0)
}
