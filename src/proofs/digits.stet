// Why bounds that agree in every place give the digits of all that lies between them.
part of digits

// Divided by the divisor, the whole interval is at least `floor`, and less than one more.
spec fn is_within_one(interval: Interval, floor: Int, divisor: Int) -> Bool {
  floor * divisor * interval.unit <= interval.low
    and interval.high < (floor + 1) * divisor * interval.unit
}

spec fn scale_of(quarters: Int, places: Int) -> Int {
  (if quarters < 0 { -4 } else { 4 }) * power(10, places)
}

proof fn bounds_give_digits(
  identity: Identity,
  places: Int,
  digits: Int,
  sum: Interval,
  start: Length,
) {
  spec quarters = identity.quarters.value()

  require sum.unit > 0
    and is_within_one(sum.times(scale_of(quarters, places)), digits, quarters.abs())
  require every length: Length {
    if length.count >= start.count { sum.contains(sum_series(identity.terms, length.count)) }
  }

  claim gives_digits(identity, places, digits)

  prove every length: Length {
    if length.count >= start.count {
      cuts_off_to(sum_series(identity.terms, length.count), quarters, places, digits)
    }
  } by {
    exact = sum_series(identity.terms, length.count)
    scale = scale_of(quarters, places)
    intervals_scale(sum, exact, scale)
    divisor = quarters.abs()
    ends_decide(sum.times(scale), exact.times(scale), digits * divisor, (digits + 1) * divisor)
  }
}
