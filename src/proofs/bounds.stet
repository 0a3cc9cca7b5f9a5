// Why the bounds hold the series.
part of bounds

proof fn one_more_angle(terms: [Term], at: Int, sum: Interval, angle: Interval) {
  require 0 <= at < terms.size and sum.unit == angle.unit

  spec n = terms[at].denominator.value()
  spec factor = terms[at].coefficient.value()
  claim every length: Length {
    if sum.contains(sum_series(terms[..at], length.count))
        and angle.contains(angle_series(n, length.count)) {
      sum.plus(angle.times(factor)).contains(sum_series(terms[..at + 1], length.count))
    }
  } by {
    (before, exact) = (sum_series(terms[..at], length.count), angle_series(n, length.count))
    if sum.contains(before) and angle.contains(exact) {
      intervals_scale(angle, exact, factor)
      intervals_add(sum, before, angle.times(factor), exact.times(factor))
    }
  }
}

proof fn halves_and_thirds_add(half: Interval, third: Interval) {
  require half.unit == third.unit
  claim every length: Length {
    if half.contains(series(2, length.count)) and third.contains(series(3, length.count)) {
      half.plus(third).contains(quarter_pi_series(length.count))
    }
  } by {
    intervals_add(half, series(2, length.count), third, series(3, length.count))
  }
}

// Each term that's rounded down widens the bounds by one unit.
proof fn one_more_term(n: Int, count: Int, sum: Int, unit: Int) {
  require n > 1 and count >= 0 and unit > 0
  require around(sum, count, unit).contains(series(n, count))

  spec term = unit / power(n, 2 * count + 1) / (2 * count + 1)
  spec next = if count % 2 == 0 { sum + term } else { sum - term }
  claim around(next, count + 1, unit).contains(series(n, count + 1))

  big.division_by_product(unit, power(n, 2 * count + 1), 2 * count + 1)
  exact = series_term(n, count)
  rounded = next - sum
  intervals_add(around(sum, count, unit), series(n, count), around(rounded, 1, unit), exact)
}

proof fn next_power(n: Int, count: Int, bits: Int) {
  require n > 1 and count >= 0 and bits >= 0

  spec scaled = power(2, bits) / power(n, 2 * count + 1)
  claim scaled / (n * n) == power(2, bits) / power(n, 2 * count + 3)
  claim if scaled != 0 { count < bits }

  prove power(n, 2 * count + 3) == power(n, 2 * count + 1) * (n * n)
  if count >= bits { powers_grow(n, bits, 2 * count + 1) }
}

// Once a term rounds to zero, the bounds hold the series both with it and without it.
proof fn the_rest_is_small(n: Int, count: Int, sum: Int, unit: Int) {
  require n > 1 and count >= 0 and unit > 0 and unit / power(n, 2 * count + 1) == 0
  require around(sum, count, unit).contains(series(n, count))
  claim every length: Length {
    if length.count >= count {
      around(sum, count + 1, unit).contains(series(n, length.count))
    }
  } by {
    one_more_term(n, count, sum, unit)
    series_stays_between(n, count, length.count, around(sum, count + 1, unit))
  }
}
