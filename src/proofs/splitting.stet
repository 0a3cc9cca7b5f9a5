// Why adding up by halves gives the series, and why the bounds hold it at every greater length.
part of splitting

spec data RunValue { top: Int, bottom: Int, odds: Int }

spec fn Run.value(self) -> RunValue {
  RunValue { top: @top.value(), bottom: @bottom.value(), odds: @odds.value() }
}

spec fn RunValue.followed_by(self, next: RunValue) -> RunValue {
  RunValue {
    top: @top * next.bottom + @odds * next.top,
    bottom: @bottom * next.bottom,
    odds: @odds * next.odds,
  }
}

spec fn one_term(square: Int, index: Int) -> RunValue {
  odd = 2 * index + 1
  RunValue { top: if index % 2 == 0 { 1 } else { -1 }, bottom: square * odd, odds: odd }
}

spec fn term_by_term(square: Int, start: Int, end: Int) -> RunValue {
  decreases max(end - start, 0)

  if end <= start { return RunValue { top: 0, bottom: 1, odds: 1 } }
  term_by_term(square, start, end - 1).followed_by(one_term(square, end - 1))
}

proof fn runs_regroup(a: RunValue, b: RunValue, c: RunValue) {
  claim a.followed_by(b).followed_by(c) == a.followed_by(b.followed_by(c))
}

proof fn halves_join(square: Int, start: Int, middle: Int, end: Int) {
  require start <= middle <= end
  decreases end - middle
  claim term_by_term(square, start, middle).followed_by(term_by_term(square, middle, end))
    == term_by_term(square, start, end)

  if middle < end {
    halves_join(square, start, middle, end - 1)
    runs_regroup(
      term_by_term(square, start, middle),
      term_by_term(square, middle, end - 1),
      one_term(square, end - 1),
    )
  }
}

// A run from the first term, multiplied by n, is the same fraction as the series.
proof fn run_is_the_series(n: Int, count: Int) {
  require n > 1 and count >= 0

  spec run = term_by_term(n * n, 0, count)
  spec sum = series(n, count)
  claim run.bottom > 0 and sum.bottom > 0
  claim n * run.bottom == run.odds * power(n, 2 * count + 1)
  claim n * run.top * sum.bottom == sum.top * run.bottom

  if count > 0 {
    run_is_the_series(n, count - 1)
    prove power(n, 2 * count + 1) == power(n, 2 * count - 1) * (n * n)
    (odd, sign) = (2 * count - 1, series_term(n, count - 1).top)
    before = term_by_term(n * n, 0, count - 1)
    both_add_a_term(n, sign, odd, power(n, odd), before, series(n, count - 1))
  }
}

// The term is sign / (odd * raised), where `raised` is n to the power `odd`.
proof fn both_add_a_term(n: Int, sign: Int, odd: Int, raised: Int, run: RunValue, sum: Fraction) {
  require n * run.bottom == run.odds * raised
  require n * run.top * sum.bottom == sum.top * run.bottom

  spec longer = run.followed_by(RunValue { top: sign, bottom: n * n * odd, odds: odd })
  spec larger = sum.plus(Fraction { top: sign, bottom: odd * raised })
  claim n * longer.top * larger.bottom == larger.top * longer.bottom

  // The earlier terms agree over the new denominators, and so does the new term.
  (earlier, added) = (n * n * odd * odd * raised, n * odd * sign * sum.bottom)
  big.multiply_both_sides(earlier, n * run.top * sum.bottom, sum.top * run.bottom)
  big.multiply_both_sides(added, n * run.bottom, run.odds * raised)
}

proof fn rounds_the_series(n: Int, count: Int, sum: Int, unit: Int) {
  require n > 1 and count >= 0

  spec run = term_by_term(n * n, 0, count)

  require if run.bottom > 0 {
    sum * run.bottom <= run.top * n * unit < (sum + 1) * run.bottom
  }

  claim around(sum, 1, unit).contains(series(n, count))

  run_is_the_series(n, count)
}

// The first term that's left out is below one unit, so no later length is more than that away.
proof fn enough_terms(n: Int, count: Int, sum: Int, bits: Int) {
  spec unit = power(2, bits)

  require n > 1 and bits >= 0 and count >= 0
  require count == 0 or series_term(n, count - 1).bottom <= unit
  require series_term(n, count).bottom > unit
  require around(sum, 1, unit).contains(series(n, count))

  claim every length: Length {
    if length.count >= bits { around(sum, 2, unit).contains(series(n, length.count)) }
  } by {
    if count > bits { powers_grow(n, bits, 2 * count - 1) }
    intervals_add(around(sum, 1, unit), series(n, count), around(0, 1, unit), series_term(n, count))
    series_stays_between(n, count, length.count, around(sum, 2, unit))
  }
}
