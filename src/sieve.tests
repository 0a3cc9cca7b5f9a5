import ./factoring { factorize }
import ./gaussian { Gaussian }
import ./samples { odd_primes_up_to }

// Størmer showed that these are all the n for which n^2+1 has no prime above 13.
expect smooth_numbers(1, 20_000, odd_primes_up_to(13)).map(number => number.denominator)
  == [1, 2, 3, 5, 7, 8, 18, 57, 239]

expect smooth_numbers(1, 100, []) == [Smooth { denominator: 1, powers: [] }]

test "a norm that doesn't fit in 64 bits is factored" {
  // Najman found this to be the last n for which n^2+1 has no prime above 200.
  n = 69_971_515_635_443
  expect smooth_numbers(n - 50, n + 50, odd_primes_up_to(200)).map(each => each.denominator) == [n]
}

expect smooth_numbers(Int.max_value() - 20, Int.max_value(), odd_primes_up_to(100), 7) == []

// Divides each n+i by each complex prime.
fn plain_smooth_numbers(first: Int, last: Int, primes: [SplitPrime]) -> List<Smooth> {
  factors = primes.map(prime => prime.factor())
  var numbers = List<Smooth>()
  for n in first..=last {
    found = factorize(Gaussian(n, 1), [Gaussian(1, 1)] + factors) else continue
    powers = found.powers.filter_map(power => {
      PrimePower { prime: try factors.find(power.factor), exponent: power.exponent }
    })

    numbers.push(Smooth { denominator: n, powers })
  }

  numbers
}

type Short = Int where 1 <= it <= 60

test "matches dividing each n+i by each complex prime" (
  first: Short,
  count: Short,
  segment_size: Short,
  is_chosen: [Bool; 6],
) {
  var chosen = List<SplitPrime>()
  for at, prime in odd_primes_up_to(41) {
    if is_chosen[at] { chosen.push(prime) }
  }

  last = first + count - 1
  expect smooth_numbers(first, last, chosen, segment_size)
    == plain_smooth_numbers(first, last, chosen)
}

test "matches dividing when each parallel part has several segments" {
  (last, primes) = (3 * parallel_parts + each(0, 1), odd_primes_up_to(41))
  expect smooth_numbers(1, last, primes, 2) == plain_smooth_numbers(1, last, primes)
}

test "matches dividing when the norm doesn't fit in 64 bits" {
  (n, primes) = (69_971_515_635_443, odd_primes_up_to(200))
  expect smooth_numbers(n - 1, n, primes) == plain_smooth_numbers(n - 1, n, primes)
}
