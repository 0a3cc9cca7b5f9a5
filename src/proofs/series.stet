// Facts about intervals and series, which the proofs of bounds, turns, errors and digits share.
part of series

pub proof fn intervals_add(a: Interval, x: Fraction, b: Interval, y: Fraction) {
  require a.contains(x) and b.contains(y) and a.unit == b.unit
  claim a.plus(b).contains(x.plus(y))

  // Both bounds are put over the common denominator.
  prove a.low * x.bottom * y.bottom <= x.top * a.unit * y.bottom <= a.high * x.bottom * y.bottom

  // So are those of the other interval.
  prove b.low * y.bottom * x.bottom <= y.top * b.unit * x.bottom <= b.high * y.bottom * x.bottom
}

pub proof fn intervals_scale(a: Interval, x: Fraction, factor: Int) {
  require a.contains(x)
  claim a.times(factor).contains(x.times(factor))

  (low, scaled, high) = (a.low * x.bottom, x.top * a.unit, a.high * x.bottom)

  // A positive factor keeps the ends in order.
  prove if factor >= 0 { low * factor <= scaled * factor <= high * factor }

  // A negative factor swaps them.
  prove if factor < 0 { high * factor <= scaled * factor <= low * factor }
}

// A limit that holds at an end of an interval holds for all that's in it.
pub proof fn ends_decide(interval: Interval, x: Fraction, least: Int, most: Int) {
  require interval.unit > 0 and interval.contains(x)
  claim if least * interval.unit <= interval.low { least * x.bottom <= x.top }
  claim if interval.high <= most * interval.unit { x.top <= most * x.bottom }
  claim if interval.high < most * interval.unit { x.top < most * x.bottom }
}

pub proof fn powers_grow(n: Int, small: Int, large: Int) {
  require n > 1 and 0 <= small < large
  claim power(2, small) < power(n, large)

  if small > 0 { powers_grow(n, small - 1, large - 1) }
}

// This is Leibniz's test: the series at each length lies between the two lengths before it.
pub proof fn series_stays_between(n: Int, start: Int, length: Int, within: Interval) {
  require n > 1 and 0 <= start <= length
  require within.contains(series(n, start))
  require within.contains(series(n, start + 1))
  decreases length - start
  claim within.contains(series(n, length))

  if length > start {
    prove power(n, 2 * start + 3) == power(n, 2 * start + 1) * (n * n)
    step_back(series(n, start), series_term(n, start), series_term(n, start + 1), within)
    series_stays_between(n, start + 1, length, within)
  }
}

proof fn step_back(start: Fraction, out: Fraction, back: Fraction, within: Interval) {
  require back.top == -out.top and 0 < out.bottom <= back.bottom
  require within.contains(start) and within.contains(start.plus(out))
  claim within.contains(start.plus(out).plus(back))

  // The end is a weighted mean of the two sums before it.
  Interval { low, high, unit } = within
  middle = start.plus(out)
  end = middle.plus(back)
  (near, far) = (out.bottom * out.bottom, back.bottom - out.bottom)

  // Its top mixes theirs with these weights.
  prove end.top == near * start.top + far * middle.top

  // The bottom is mixed with the same weights as the top.
  prove end.bottom == near * start.bottom + far * middle.bottom

  // Each of the two is within the interval, and neither weight is negative.
  prove near * (low * start.bottom) <= near * (start.top * unit) <= near * (high * start.bottom)
  prove far * (low * middle.bottom) <= far * (middle.top * unit) <= far * (high * middle.bottom)
}

pub proof fn near_from(terms: [Term], quarters: Int, start: Length) {
  require is_near_from(terms, quarters, start)
  claim is_near(terms, quarters)
}

pub proof fn near_multiples_are_neighbors(terms: [Term], a: Int, b: Int) {
  require is_near(terms, a) and is_near(terms, b)
  claim (a - b).abs() <= 1

  prove every s: Length {
    every t: Length {
      if is_near_from(terms, a, s) and is_near_from(terms, b, t) { (a - b).abs() <= 1 }
    }
  } by {
    length = Length { count: max(s.count, t.count) }
    prove is_near_at(terms, a, length.count) and is_near_at(terms, b, length.count)
    quarter = quarter_pi_series(length.count).top * sum_series(terms, length.count).bottom
    prove quarter > 0 and -2 * quarter < (a - b) * quarter < 2 * quarter
  }
}
