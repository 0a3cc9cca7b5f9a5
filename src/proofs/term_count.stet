// Why two neighboring terms of a series settle how many reach a limit.
part of term_count

proof fn one_crossing(n: Int, count: Int, limit: Int) {
  require n > 1 and count >= 0
  require count == 0 or series_term(n, count - 1).bottom <= limit
  require series_term(n, count).bottom > limit
  claim every index: Length {
    if index.count >= 0 {
      (index.count < count) == (series_term(n, index.count).bottom <= limit)
    }
  } by {
    if index.count < count {
      terms_shrink(n, index.count, count - 1)
    } else {
      terms_shrink(n, count, index.count)
    }
  }
}

proof fn terms_shrink(n: Int, earlier: Int, later: Int) {
  require n > 1 and 0 <= earlier <= later
  claim series_term(n, earlier).bottom <= series_term(n, later).bottom

  if earlier < later {
    prove power(n, 2 * later + 1) == power(n, 2 * later - 1) * (n * n)
    terms_shrink(n, earlier, later - 1)
  }
}

// A whole number is at most a quotient just if it's at most that quotient rounded down.
proof fn rounding_keeps_whole_numbers(n: Int, dividend: Int, divisor: Int) {
  claim every index: Length {
    if dividend >= 0 and divisor > 0 {
      whole = series_term(n, index.count).bottom
      (whole <= dividend / divisor) == (divisor * whole <= dividend)
    }
  }
}
