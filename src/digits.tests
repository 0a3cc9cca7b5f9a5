import ./samples { TrueSum, eulers_arctangent, identity_of, known_digits, machin, sum_of }

// With one spare bit the first bounds often disagree, and before the six nines so do the next few.
test "the digits are cut off at every place, however few bits are spare at first" {
  terms = each(machin(), sum_of([(-9, 2), (-9, 3)]))
  spare_bits = each(1, 64)
  identity = identity_of(terms)
  for places in 0..=1004 {
    expect pi_digits(identity, places, spare_bits).decimal() == known_digits(places)
  }
}

type FewPlaces = Int where 0 <= it <= 1004

test "any true formula gives the digits of pi itself" (sum: TrueSum, drawn: FewPlaces) {
  for places in [drawn, 761] {
    expect pi_digits(sum.identity(), places, 1).decimal() == known_digits(places)
  }
}

// Five zeros follow place 17,533, and five nines follow place 19,445.
test "the digits before a run of zeros or nines are those of Euler's series" {
  (places, run) = each((17_533, "00000"), (19_445, "99999"))
  bits = 65_000
  quarter_pi = eulers_arctangent(Integer.from_int(1), bits)
  expected = quarter_pi.mul_int(4).mul(Integer.from_int(10).pow(places + 5)).shr(bits).decimal()
  expect expected.ends_with(run)
  expect pi_digits(identity_of(machin()), places, 1).decimal() == expected[..places + 1]
}
