import ./samples { eulers_arctangent }

// 1/5 - 1/375 + 1/15625 is 5 * 9253/234375.
expect sum_run(Integer.from_int(25), 0, 3) == Run {
  top: Integer.from_int(9253),
  bottom: Integer.from_int(234_375),
  odds: Integer.from_int(15),
}

test "the bounds hold Euler's series, tightly, even where no term is large enough to be summed" {
  n = Integer.from_int(each(2, 3, 5, 239, Int.max_value())).pow(each(1, 4))
  bits = each(0..140) * each(1, 41)
  found = arctangent_bounds(n, bits)
  finer = eulers_arctangent(n, bits + 64)
  expect found.low.shl(64).compare(finer) < 0 and finer.compare(found.high.shl(64)) < 0
  expect found.high.sub(found.low).to_int() == 4
}
