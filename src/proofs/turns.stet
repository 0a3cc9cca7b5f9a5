// Why the bounds hold the series, and why comparing their ends settles the count.
part of turns

// If the count fits the worst pairing of the bounds' ends, it fits any angles between them.
proof fn count_fits(angles: Angles, count: Int, low: Int, high: Int, least: Int, most: Int) {
  require angles.denominator > 0
  require low * angles.denominator <= angles.sum <= high * angles.denominator
  require least * angles.denominator <= angles.quarter_pi <= most * angles.denominator
  require -least < low - count * if count > 0 { most } else { least }
  require high - count * (if count > 0 { least } else { most }) < least
  claim (angles.sum - count * angles.quarter_pi).abs() < angles.quarter_pi

  (smaller, larger) = if count > 0 { (least, most) } else { (most, least) }
  prove count * smaller * angles.denominator
    <= count * angles.quarter_pi
    <= count * larger * angles.denominator
}

// Each term that's rounded down widens the bounds by one unit.
proof fn one_more_term(n: Int, count: Int, sum: Int, unit: Int) {
  require n > 1 and count >= 0 and unit > 0
  require around(sum, count, unit).contains(series(n, count))

  spec term = unit / power(n, 2 * count + 1) / (2 * count + 1)
  spec next = if count % 2 == 0 { sum + term } else { sum - term }
  claim around(next, count + 1, unit).contains(series(n, count + 1))

  big.division_by_product(unit, power(n, 2 * count + 1), 2 * count + 1)
  exact = series_term(n, count)
  rounded = next - sum
  intervals_add(around(sum, count, unit), series(n, count), around(rounded, 1, unit), exact)
}

proof fn next_power(n: Int, count: Int, bits: Int) {
  require n > 1 and count >= 0 and bits >= 0

  spec scaled = power(2, bits) / power(n, 2 * count + 1)
  claim scaled / (n * n) == power(2, bits) / power(n, 2 * count + 3)
  claim if scaled != 0 { count < bits }

  prove power(n, 2 * count + 3) == power(n, 2 * count + 1) * (n * n)
  if count >= bits { powers_grow(n, bits, 2 * count + 1) }
}

// Once a term rounds to zero, the bounds hold the series both with it and without it.
proof fn the_rest_is_small(n: Int, count: Int, sum: Int, unit: Int) {
  require n > 1 and count >= 0 and unit > 0 and unit / power(n, 2 * count + 1) == 0
  require around(sum, count, unit).contains(series(n, count))
  claim every length: Length {
    if length.count >= count {
      around(sum, count + 1, unit).contains(series(n, length.count))
    }
  } by {
    one_more_term(n, count, sum, unit)
    series_stays_between(n, count, length.count, around(sum, count + 1, unit))
  }
}

proof fn halves_and_thirds_add(half: Interval, third: Interval) {
  require half.unit == third.unit
  claim every length: Length {
    if half.contains(series(2, length.count)) and third.contains(series(3, length.count)) {
      half.plus(third).contains(quarter_pi_series(length.count))
    }
  } by {
    intervals_add(half, series(2, length.count), third, series(3, length.count))
  }
}

pub proof fn one_more_angle(terms: [Term], at: Int, sum: Interval, angle: Interval) {
  require 0 <= at < terms.size and sum.unit == angle.unit

  spec n = terms[at].denominator.value()
  spec factor = terms[at].coefficient.value()
  claim every length: Length {
    if sum.contains(sum_series(terms[..at], length.count))
        and angle.contains(angle_series(n, length.count)) {
      sum.plus(angle.times(factor)).contains(sum_series(terms[..at + 1], length.count))
    }
  } by {
    (before, exact) = (sum_series(terms[..at], length.count), angle_series(n, length.count))
    if sum.contains(before) and angle.contains(exact) {
      intervals_scale(angle, exact, factor)
      intervals_add(sum, before, angle.times(factor), exact.times(factor))
    }
  }
}

// Puts the two series over one denominator, where `settled_count`'s claim applies to them.
proof fn settled_is_near(
  terms: [Term],
  count: Int,
  length: Int,
  sum: Bounds,
  quarter_pi: Bounds,
  bits: Int,
) {
  require sum.at(bits).contains(sum_series(terms, length))
  require quarter_pi.at(bits).contains(quarter_pi_series(length))
  require every angles: Angles {
    if sum.holds(angles.sum, angles.denominator)
        and quarter_pi.holds(angles.quarter_pi, angles.denominator) {
      (angles.sum - count * angles.quarter_pi).abs() < angles.quarter_pi
    }
  }

  claim is_near_at(terms, count, length)

  (x, y, unit) = (sum_series(terms, length), quarter_pi_series(length), power(2, bits))
  angles = Angles {
    sum: x.top * unit * y.bottom,
    quarter_pi: y.top * unit * x.bottom,
    denominator: x.bottom * y.bottom,
  }

  prove sum.holds(angles.sum, angles.denominator)
  prove quarter_pi.holds(angles.quarter_pi, angles.denominator)
  prove (angles.sum - count * angles.quarter_pi).abs() < angles.quarter_pi
  gap = x.plus(y.times(-count)).top
  prove -(y.top * x.bottom) * unit < gap * unit < y.top * x.bottom * unit
}

proof fn sides_subtract(
  terms: [Term],
  quarter_pi: Interval,
  quarters: Int,
  sum: Interval,
  factor: Int,
) {
  require quarter_pi.unit == sum.unit
  claim every length: Length {
    if quarter_pi.contains(quarter_pi_series(length.count))
        and sum.contains(sum_series(terms, length.count)) {
      quarter_pi.times(quarters)
        .plus(sum.times(factor))
        .contains(
          quarter_pi_series(length.count)
            .times(quarters)
            .plus(sum_series(terms, length.count).times(factor))
        )
    }
  } by {
    (left, right) = (quarter_pi_series(length.count), sum_series(terms, length.count))
    if quarter_pi.contains(left) and sum.contains(right) {
      // Each side is scaled, and then they're added.
      intervals_scale(quarter_pi, left, quarters)
      intervals_scale(sum, right, factor)
      intervals_add(
        quarter_pi.times(quarters),
        left.times(quarters),
        sum.times(factor),
        right.times(factor),
      )
    }
  }
}
