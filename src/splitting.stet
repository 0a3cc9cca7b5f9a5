// Computes an arctangent to millions of bits, by binary splitting. Its series is added up by halves
// as one exact fraction, so the numbers that are multiplied are of about the same size, and there's
// just one division.
import big { Integer, power }
import ./integers { floor_div }
import ./series {
  Fraction, Length, around, intervals_add, powers_grow, series, series_stays_between, series_term,
}
import ./term_count { count_terms_by_divisor }

part proofs/splitting

// A run of terms of the series for atan(1/n), which add up to top / bottom once they're multiplied
// by n^(j-2), where j is the first one's odd number. `odds` is the product of their odd numbers,
// and the bottom is that times an n^2 for each term.
data Run { top: Integer, bottom: Integer, odds: Integer }

fn Run.followed_by(self, next: Run) -> Run {
  claim result.value() == @value().followed_by(next.value())

  Run {
    top: @top.mul(next.bottom).add(@odds.mul(next.top)),
    bottom: @bottom.mul(next.bottom),
    odds: @odds.mul(next.odds),
  }
}

// Adds up the terms from `start` to just before `end`, where `square` is n^2.
fn sum_run(square: Integer, start: Size, end: Size) -> Run {
  require start < end
  claim result.value() == term_by_term(square.value(), start, end)

  if end - start == 1 {
    odd = 2 * start + 1
    top = Integer.from_int(if start % 2 == 0 { 1 } else { -1 })
    return Run { top, bottom: square.mul_int(odd), odds: Integer.from_int(odd) }
  }

  middle = (start + end) / 2
  proof halves_join(square.value(), start, middle, end)
  sum_run(square, start, middle).followed_by(sum_run(square, middle, end))
}

// Returns atan(1/n) * 2^bits to within two units. Rounding the sum down loses less than one. The
// terms that are left out add up to less than the first of them, which is below one unit too.
pub fn scaled_arctangent(n: Integer, bits: Size) -> Integer {
  require n.compare(Integer.from_int(1)) > 0
  claim every length: Length {
    if length.count >= bits {
      around(result.value(), 2, power(2, bits)).contains(series(n.value(), length.count))
    }
  }

  count = count_terms_by_divisor(n, Integer.from_int(1).shl(bits))
  var sum = Integer.from_int(0)
  if count > 0 {
    run = sum_run(n.mul(n), 0, count)
    sum = floor_div(run.top.mul(n).shl(bits), run.bottom)
    proof rounds_the_series(n.value(), count, sum.value(), power(2, bits))
  }

  proof enough_terms(n.value(), count, sum.value(), bits)
  sum
}
