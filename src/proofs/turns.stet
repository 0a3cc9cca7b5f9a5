// Why the bounds hold the series, and why comparing their ends settles the count.
part of turns

// What holds at the ends of the bounds holds between them.
proof fn ends_decide(angles: Angles, count: Int, low: Int, high: Int, least: Int, most: Int) {
  require angles.denominator > 0
  require low * angles.denominator <= angles.sum <= high * angles.denominator
  require least * angles.denominator <= angles.quarter_pi <= most * angles.denominator
  require -least < low - count * if count > 0 { most } else { least }
  require high - count * (if count > 0 { least } else { most }) < least
  claim (angles.sum - count * angles.quarter_pi).abs() < angles.quarter_pi

  (smaller, larger) = if count > 0 { (least, most) } else { (most, least) }
  prove count * smaller * angles.denominator
    <= count * angles.quarter_pi
    <= count * larger * angles.denominator
}

pub spec fn around(middle: Int, radius: Int, unit: Int) -> Interval {
  Interval { low: middle - radius, high: middle + radius, unit }
}

// Each term that's rounded down widens the bounds by one unit.
proof fn one_more_term(n: Int, count: Int, sum: Int, unit: Int) {
  require n > 1 and count >= 0 and unit > 0
  require around(sum, count, unit).contains(series(n, count))

  spec term = unit / power(n, 2 * count + 1) / (2 * count + 1)
  spec next = if count % 2 == 0 { sum + term } else { sum - term }
  claim around(next, count + 1, unit).contains(series(n, count + 1))

  big.division_by_product(unit, power(n, 2 * count + 1), 2 * count + 1)
  exact = series_term(n, count)
  rounded = next - sum
  intervals_add(around(sum, count, unit), series(n, count), around(rounded, 1, unit), exact)
}

proof fn next_power(n: Int, count: Int, bits: Int) {
  require n > 1 and count >= 0 and bits >= 0

  spec scaled = power(2, bits) / power(n, 2 * count + 1)
  claim scaled / (n * n) == power(2, bits) / power(n, 2 * count + 3)
  claim if scaled != 0 { count < bits }

  prove power(n, 2 * count + 3) == power(n, 2 * count + 1) * (n * n)
  if count >= bits { powers_grow(n, bits, 2 * count + 1) }
}

pub proof fn powers_grow(n: Int, small: Int, large: Int) {
  require n > 1 and 0 <= small < large
  claim power(2, small) < power(n, large)

  if small > 0 { powers_grow(n, small - 1, large - 1) }
}

// Once a term rounds to zero, the bounds hold the series both with it and without it.
proof fn the_rest_is_small(n: Int, count: Int, sum: Int, unit: Int) {
  require n > 1 and count >= 0 and unit > 0 and unit / power(n, 2 * count + 1) == 0
  require around(sum, count, unit).contains(series(n, count))
  claim every length: Length {
    if length.count >= count {
      around(sum, count + 1, unit).contains(series(n, length.count))
    }
  } by {
    one_more_term(n, count, sum, unit)
    series_stays_between(n, count, length.count, around(sum, count + 1, unit))
  }
}

// This is Leibniz's test: the series at each length lies between the two lengths before it.
pub proof fn series_stays_between(n: Int, start: Int, length: Int, within: Interval) {
  require n > 1 and 0 <= start <= length
  require within.contains(series(n, start))
  require within.contains(series(n, start + 1))
  decreases length - start
  claim within.contains(series(n, length))

  if length > start {
    prove power(n, 2 * start + 3) == power(n, 2 * start + 1) * (n * n)
    step_back(series(n, start), series_term(n, start), series_term(n, start + 1), within)
    series_stays_between(n, start + 1, length, within)
  }
}

proof fn step_back(start: Fraction, out: Fraction, back: Fraction, within: Interval) {
  require back.top == -out.top and 0 < out.bottom <= back.bottom
  require within.contains(start) and within.contains(start.plus(out))
  claim within.contains(start.plus(out).plus(back))

  // The end is a weighted mean of the two sums before it.
  Interval { low, high, unit } = within
  middle = start.plus(out)
  end = middle.plus(back)
  (near, far) = (out.bottom * out.bottom, back.bottom - out.bottom)

  // Its top mixes theirs with these weights.
  prove end.top == near * start.top + far * middle.top

  // The bottom is mixed with the same weights as the top.
  prove end.bottom == near * start.bottom + far * middle.bottom

  // Each of the two is within the interval, and neither weight is negative.
  prove near * (low * start.bottom) <= near * (start.top * unit) <= near * (high * start.bottom)
  prove far * (low * middle.bottom) <= far * (middle.top * unit) <= far * (high * middle.bottom)
}

proof fn halves_and_thirds_add(half: Interval, third: Interval) {
  require half.unit == third.unit
  claim every length: Length {
    if half.contains(series(2, length.count)) and third.contains(series(3, length.count)) {
      half.plus(third).contains(quarter_pi_series(length.count))
    }
  } by {
    intervals_add(half, series(2, length.count), third, series(3, length.count))
  }
}

pub proof fn one_more_angle(terms: [Term], at: Int, sum: Interval, angle: Interval) {
  require 0 <= at < terms.size and sum.unit == angle.unit

  spec n = terms[at].denominator.value()
  spec factor = terms[at].coefficient.value()
  claim every length: Length {
    if sum.contains(sum_series(terms[..at], length.count))
        and angle.contains(angle_series(n, length.count)) {
      sum.plus(angle.times(factor)).contains(sum_series(terms[..at + 1], length.count))
    }
  } by {
    (before, exact) = (sum_series(terms[..at], length.count), angle_series(n, length.count))
    if sum.contains(before) and angle.contains(exact) {
      intervals_scale(angle, exact, factor)
      intervals_add(sum, before, angle.times(factor), exact.times(factor))
    }
  }
}

// Puts the two series over one denominator, where `settled_count`'s claim applies to them.
proof fn settled_is_near(
  terms: [Term],
  count: Int,
  length: Int,
  sum: Bounds,
  quarter_pi: Bounds,
  bits: Int,
) {
  require sum.at(bits).contains(sum_series(terms, length))
  require quarter_pi.at(bits).contains(quarter_pi_series(length))
  require every angles: Angles {
    if sum.holds(angles.sum, angles.denominator)
        and quarter_pi.holds(angles.quarter_pi, angles.denominator) {
      (angles.sum - count * angles.quarter_pi).abs() < angles.quarter_pi
    }
  }

  claim is_near_at(terms, count, length)

  (x, y, unit) = (sum_series(terms, length), quarter_pi_series(length), power(2, bits))
  angles = Angles {
    sum: x.top * unit * y.bottom,
    quarter_pi: y.top * unit * x.bottom,
    denominator: x.bottom * y.bottom,
  }

  prove sum.holds(angles.sum, angles.denominator)
  prove quarter_pi.holds(angles.quarter_pi, angles.denominator)
  prove (angles.sum - count * angles.quarter_pi).abs() < angles.quarter_pi
  gap = x.plus(y.times(-count)).top
  prove -(y.top * x.bottom) * unit < gap * unit < y.top * x.bottom * unit
}

proof fn sides_subtract(
  terms: [Term],
  quarter_pi: Interval,
  quarters: Int,
  sum: Interval,
  factor: Int,
) {
  require quarter_pi.unit == sum.unit
  claim every length: Length {
    if quarter_pi.contains(quarter_pi_series(length.count))
        and sum.contains(sum_series(terms, length.count)) {
      quarter_pi.times(quarters)
        .plus(sum.times(factor))
        .contains(
          quarter_pi_series(length.count)
            .times(quarters)
            .plus(sum_series(terms, length.count).times(factor))
        )
    }
  } by {
    (left, right) = (quarter_pi_series(length.count), sum_series(terms, length.count))
    if quarter_pi.contains(left) and sum.contains(right) {
      // Each side is scaled, and then they're added.
      intervals_scale(quarter_pi, left, quarters)
      intervals_scale(sum, right, factor)
      intervals_add(
        quarter_pi.times(quarters),
        left.times(quarters),
        sum.times(factor),
        right.times(factor),
      )
    }
  }
}
