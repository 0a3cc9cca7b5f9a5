// Why comparing the ends of the bounds settles the count.
part of turns

// What holds at the ends of the bounds holds between them.
proof fn ends_decide(angles: Angles, count: Int, low: Int, high: Int, least: Int, most: Int) {
  require angles.denominator > 0
  require low * angles.denominator <= angles.sum <= high * angles.denominator
  require least * angles.denominator <= angles.quarter_pi <= most * angles.denominator
  require -least < low - count * if count > 0 { most } else { least }
  require high - count * (if count > 0 { least } else { most }) < least
  claim (angles.sum - count * angles.quarter_pi).abs() < angles.quarter_pi

  (smaller, larger) = if count > 0 { (least, most) } else { (most, least) }
  prove count * smaller * angles.denominator
    <= count * angles.quarter_pi
    <= count * larger * angles.denominator
}
