// Why comparing the ends of the bounds settles the count.
part of turns

// If the count fits the worst pairing of the bounds' ends, it fits any angles between them.
proof fn count_fits(angles: Angles, count: Int, low: Int, high: Int, least: Int, most: Int) {
  require angles.denominator > 0
  require low * angles.denominator <= angles.sum <= high * angles.denominator
  require least * angles.denominator <= angles.quarter_pi <= most * angles.denominator
  require -least < low - count * if count > 0 { most } else { least }
  require high - count * (if count > 0 { least } else { most }) < least
  claim (angles.sum - count * angles.quarter_pi).abs() < angles.quarter_pi

  (smaller, larger) = if count > 0 { (least, most) } else { (most, least) }
  prove count * smaller * angles.denominator
    <= count * angles.quarter_pi
    <= count * larger * angles.denominator
}

// Puts the two series over one denominator, where `settled_count`'s claim applies to them.
proof fn settled_is_near(
  terms: [Term],
  count: Int,
  length: Int,
  sum: Bounds,
  quarter_pi: Bounds,
  bits: Int,
) {
  require sum.at(bits).contains(sum_series(terms, length))
  require quarter_pi.at(bits).contains(quarter_pi_series(length))
  require every angles: Angles {
    if sum.holds(angles.sum, angles.denominator)
        and quarter_pi.holds(angles.quarter_pi, angles.denominator) {
      (angles.sum - count * angles.quarter_pi).abs() < angles.quarter_pi
    }
  }

  claim is_near_at(terms, count, length)

  (x, y, unit) = (sum_series(terms, length), quarter_pi_series(length), power(2, bits))
  angles = Angles {
    sum: x.top * unit * y.bottom,
    quarter_pi: y.top * unit * x.bottom,
    denominator: x.bottom * y.bottom,
  }

  prove sum.holds(angles.sum, angles.denominator)
  prove quarter_pi.holds(angles.quarter_pi, angles.denominator)
  prove (angles.sum - count * angles.quarter_pi).abs() < angles.quarter_pi
  gap = x.plus(y.times(-count)).top
  prove -(y.top * x.bottom) * unit < gap * unit < y.top * x.bottom * unit
}
