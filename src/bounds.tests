import ./samples { SmallSum, eulers_arctangent, float_angle, terms_of }

// The most units that may lie between the bounds on an angle, even one that takes two series.
fn widest(bits: Size, summing: Summing) -> Int {
  match summing {
    :term_by_term => 2 * bits + 6
    :by_halves => 8
  }
}

test "the bounds on pi/4 hold its known bits, tightly, at every precision" {
  summing = each(Summing.all)
  known = Integer.parse_radix("c90fdaa22168c234c4c6628b80dc1cd129024e088a67cc74", 16, 48)
    else panic("it's hex")
  for bits in 0..=192 {
    rounded_down = known.shr(192 - bits)
    quarter_pi = quarter_pi_bounds(bits, summing)
    expect quarter_pi.low.compare(rounded_down) <= 0 and rounded_down.compare(quarter_pi.high) < 0
    expect quarter_pi.high.sub(quarter_pi.low).to_int() is some(width)
      and width <= widest(bits, summing)
  }
}

test "the bounds on an angle hold Euler's series for it, tightly, far past a float's bits" {
  n = Integer.from_int(each(1, 2, 3, 5, 239, Int.max_value())).pow(each(1, 4))
  factor = each(1, -1, 12)
  summing = each(Summing.all)
  for bits in [0, 1, 2, 7, 31, 64, 65, 300, 1000] {
    found =
      sum_bounds([Term { coefficient: Integer.from_int(factor), denominator: n }], bits, summing)
    finer = eulers_arctangent(n, bits + 64).mul_int(factor)
    expect found.low.shl(64).compare(finer) < 0 and finer.compare(found.high.shl(64)) < 0
    expect found.high.sub(found.low).to_int() is some(width)
      and width <= factor.abs() * widest(bits, summing)
  }
}

test "the bounds on a sum hold its value as a float" (sum: SmallSum) {
  scaled = float_angle(sum).ldexp(30)
  found = sum_bounds(terms_of(sum), 30, each(Summing.all))
  expect found.low.to_float() is some(low) and low <= scaled
  expect found.high.to_float() is some(high) and scaled <= high
}

test "bounds by halves hold Euler's series, tightly, even where no term is large enough to be summed" {
  n = Integer.from_int(each(2, 3, 5, 239, Int.max_value())).pow(each(1, 4))
  bits = each(0..140) * each(1, 41)
  found = arctangent_bounds(n, bits, :by_halves)
  finer = eulers_arctangent(n, bits + 64)
  expect found.low.shl(64).compare(finer) < 0 and finer.compare(found.high.shl(64)) < 0
  expect found.high.sub(found.low).to_int() == 4
}
