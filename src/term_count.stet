// Counts exactly how many terms of an arctangent's series are at least some size. The digits of pi
// depend on these counts, unlike the estimates in work.stet.
import big { Integer, power }
import ./integers { floor_div, log10 }
import ./series { Length, series_term }
import ./terms { Term }

part proofs/term_count

// Returns how many terms of one series add at least 1/scale to pi, or take that much away, in a
// formula for quarters * pi/4.
pub fn count_terms_changing_pi(term: Term, quarters: Integer, scale: Integer) -> Size {
  require term.denominator.compare(Integer.from_int(1)) > 0

  // The terms that are counted are just those with |c/f| / (j n^j) >= 1/scale, where f is
  // quarters/4.
  claim every index: Length {
    if index.count >= 0 and quarters.value() != 0 and scale.value() > 0 {
      j = 2 * index.count + 1
      (index.count < result)
        == (4 * term.coefficient.value().abs() * scale.value()
          >= quarters.value().abs() * (j * power(term.denominator.value(), j)))
    }
  }

  limit = floor_div(term.coefficient.abs().mul_int(4).mul(scale), quarters.abs())

  // Rounding the limit down loses no term, since j n^j is whole.
  proof rounding_keeps_whole_numbers(
    term.denominator.value(),
    4 * term.coefficient.value().abs() * scale.value(),
    quarters.value().abs(),
  )

  count_terms_by_divisor(term.denominator, limit)
}

// Returns how many terms of the series for atan(1/n) have a divisor, j n^j for an odd j, that's at
// most the limit. Those are the terms that are at least 1/limit.
pub fn count_terms_by_divisor(n: Integer, limit: Integer) -> Size {
  require n.compare(Integer.from_int(1)) > 0
  claim every index: Length {
    if index.count >= 0 {
      (index.count < result) == (series_term(n.value(), index.count).bottom <= limit.value())
    }
  }

  // Floats only say where to start looking, and whole numbers decide.
  var count = guess_count(n, limit)
  while count > 0 and term_divisor(n, count - 1).compare(limit) > 0 { count -= 1 }
  while term_divisor(n, count).compare(limit) <= 0 {
    // The last term that was counted is within the limit.
    invariant count == 0 or series_term(n.value(), count - 1).bottom <= limit.value()

    count += 1
  }

  proof one_crossing(n.value(), count, limit.value())
  count
}

fn term_divisor(n: Integer, index: Size) -> Integer {
  claim result.value() == series_term(n.value(), index).bottom

  n.pow(2 * index + 1).mul_int(2 * index + 1)
}

// Solves j n^j = limit roughly, by taking for the first j what n^j = limit would give.
fn guess_count(n: Integer, limit: Integer) -> Size {
  if limit.compare(n) < 0 { return 0 }
  (digits, digits_per_power) = (log10(limit), log10(n))
  last_odd = (digits - (digits / digits_per_power).log10()) / digits_per_power
  ((last_odd + 1.0) / 2.0).to_int() else panic("it's below the limit's count of bits")
}
