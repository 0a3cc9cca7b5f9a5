// Why an error's four digits are the nearest, both to its bounds and to all that lies between them.
part of rounded_error

proof fn sides_subtract(
  terms: [Term],
  quarter_pi: Interval,
  quarters: Int,
  sum: Interval,
  factor: Int,
) {
  require quarter_pi.unit == sum.unit
  claim every length: Length {
    if quarter_pi.contains(quarter_pi_series(length.count))
        and sum.contains(sum_series(terms, length.count)) {
      quarter_pi.times(quarters)
        .plus(sum.times(factor))
        .contains(
          quarter_pi_series(length.count)
            .times(quarters)
            .plus(sum_series(terms, length.count).times(factor))
        )
    }
  } by {
    (left, right) = (quarter_pi_series(length.count), sum_series(terms, length.count))
    if quarter_pi.contains(left) and sum.contains(right) {
      // Each side is scaled, and then they're added.
      intervals_scale(quarter_pi, left, quarters)
      intervals_scale(sum, right, factor)
      intervals_add(
        quarter_pi.times(quarters),
        left.times(quarters),
        sum.times(factor),
        right.times(factor),
      )
    }
  }
}

proof fn fifth_digit_decides(
  rounded: RoundedError,
  top: Int,
  bottom: Int,
  first_five: Int,
  exponent: Int,
) {
  spec size = top.abs() * power(10, 4 - exponent)
  spec unit = bottom * power(10, exponent - 4)

  require bottom > 0 and rounded.is_negative == (top < 0)
  require 10_000 <= first_five <= 99_999 and first_five * unit <= size < (first_five + 1) * unit
  require if first_five < 99_995 {
    rounded.digits == (first_five + 5) / 10 and rounded.exponent == exponent
  } else {
    rounded.digits == 1000 and rounded.exponent == exponent + 1
  }

  claim rounded.is_nearest_to(Fraction { top, bottom })

  if first_five < 99_995 {
    below = if rounded.digits == 1000 { 5 } else { 50 }

    // Without a carry, the claim counts in tenths of the fifth digit.
    prove (100 * rounded.digits - below) * unit <= 10 * size <= (100 * rounded.digits + 50) * unit
  }
}

proof fn ends_round_alike(
  rounded: RoundedError,
  formula: Formula,
  bounds: Interval,
  start: Length,
) {
  spec denominator = formula.claimed.denominator.value()

  require bounds.unit > 0
  require rounded.is_nearest_to(Fraction { top: bounds.low, bottom: denominator * bounds.unit })
  require rounded.is_nearest_to(Fraction { top: bounds.high, bottom: denominator * bounds.unit })
  require every length: Length {
    if length.count >= start.count { bounds.contains(multiplied_error(formula, length.count)) }
  }

  claim rounded.is_right_from(formula, start)

  prove every length: Length {
    if length.count >= start.count { rounded.is_nearest_to(error_series(formula, length.count)) }
  } by {
    rounds_between(rounded, bounds, multiplied_error(formula, length.count), denominator)
  }
}

proof fn rounds_between(rounded: RoundedError, bounds: Interval, x: Fraction, divisor: Int) {
  require bounds.unit > 0 and divisor > 0 and bounds.contains(x)
  require rounded.is_nearest_to(Fraction { top: bounds.low, bottom: divisor * bounds.unit })
  require rounded.is_nearest_to(Fraction { top: bounds.high, bottom: divisor * bounds.unit })
  claim rounded.is_nearest_to(Fraction { top: x.top, bottom: x.bottom * divisor })

  scale = (if rounded.is_negative { -1 } else { 1 }) * power(10, 5 - rounded.exponent)
  unit = divisor * power(10, rounded.exponent - 5)
  below = if rounded.digits == 1000 { 5 } else { 50 }
  intervals_scale(bounds, x, scale)
  ends_decide(
    bounds.times(scale),
    x.times(scale),
    (100 * rounded.digits - below) * unit,
    (100 * rounded.digits + 50) * unit,
  )
}
