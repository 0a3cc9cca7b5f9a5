// Why the sieve leaves 1 of exactly those numbers that factor over the chosen primes.
part of sieve

spec fn steps(progressions: [Progression]) -> [Int] {
  progressions.map(progression => progression.step)
}

// The number, with the prime divided out as often as it goes in.
spec fn without(number: Int, prime: Int) -> Int {
  decreases number.abs()
  claim number <= 0 or 0 < result <= number
  claim number == 0 or prime <= 1 or result % prime != 0

  if number == 0 or prime <= 1 or number % prime != 0 { return number }
  without(number / prime, prime)
}

// What trial division by 2 and by each of these primes leaves of n^2+1.
spec fn left_of(n: Int, primes: [Int]) -> Int {
  claim 0 < result <= n * n + 1

  last = primes.last() else return if n % 2 == 1 { (n * n + 1) / 2 } else { n * n + 1 }
  without(left_of(n, primes[..primes.size - 1]), last)
}

proof fn ranges_join(a: [Smooth], b: [Smooth], start: Int, middle: Int, end: Int, chosen: [Int]) {
  require start <= middle <= end
  require are_all_that_factor(a, start, middle, chosen)
    and are_all_that_factor(b, middle, end, chosen)
  claim are_all_that_factor(a + b, start, end, chosen)

  prove range_list(start, end) == range_list(start, middle) + range_list(middle, end)
}

proof fn other_primes_stay(number: Int, prime: Int, other: Int) {
  require number > 0 and is_prime_number(prime) and is_prime_number(other) and prime != other
  claim (without(number, prime) % other == 0) == (number % other == 0)

  if number % prime == 0 {
    other_primes_stay(number / prime, prime, other)
    prime_divides_a_factor(other, number / prime, prime)
  }
}

proof fn odd_primes_stay(n: Int, prime: Int) {
  require n > 0 and is_prime_number(prime)
  claim (left_of(n, []) % prime == 0) == (prime != 2 and (n * n + 1) % prime == 0)

  half = n / 2
  if n % 2 == 1 {
    odd = 2 * (half * half + half) + 1
    prime_divides_a_factor(prime, 2, odd)
  }
}

proof fn primes_that_are_left(n: Int, done: [Int], prime: Int) {
  require n > 0 and is_prime_number(prime) and every each in done { is_prime_number(each) }
  claim (left_of(n, done) % prime == 0)
    == (prime != 2 and (n * n + 1) % prime == 0 and not done.has(prime))

  if done.last() is some(last) {
    rest = done[..done.size - 1]
    primes_that_are_left(n, rest, prime)
    if last != prime { other_primes_stay(left_of(n, rest), last, prime) }
  } else {
    odd_primes_stay(n, prime)
  }
}

proof fn one_is_left_if_it_factors(n: Int, chosen: [Int]) {
  require n > 0 and every each in chosen { is_prime_number(each) }
  claim (left_of(n, chosen) == 1) == factors_over(n, chosen)

  left = left_of(n, chosen)
  if left == 1 {
    prove every prime in 3..n * n + 2 {
      if is_prime_number(prime) and (n * n + 1) % prime == 0 { chosen.has(prime) }
    } by {
      primes_that_are_left(n, chosen, prime)
    }
  } else {
    prime = divisors.prime_factor(left)
    primes_that_are_left(n, chosen, prime)
  }
}

// n^2+1 is (n - root)(n + root) modulo the prime, so the prime divides it only if it divides one of
// those.
proof fn two_progressions_suffice(start: Int, offset: Int, progression: Progression, done: [Int]) {
  require start > 0 and offset >= 0 and every each in done { is_prime_number(each) }

  spec step = progression.step
  spec root = progression.root
  claim offset % step == (root - start).floor_mod(step)
    or offset % step == (step - root - start).floor_mod(step)
    or left_of(start + offset, done) % step != 0

  n = start + offset
  primes_that_are_left(n, done, step)
  if (n * n + 1) % step == 0 {
    times = (n * n + 1) / step - (root * root + 1) / step
    prove (n - root) * (n + root) == step * times
    divides_multiple(step, times)
    prime_divides_a_factor(step, n - root, n + root)
    if (n - root) % step == 0 {
      same_remainder(offset, root - start, step, (n - root) / step)
    } else {
      same_remainder(offset, step - root - start, step, (n + root) / step - 1)
    }
  }
}

proof fn same_remainder(a: Int, b: Int, step: Int, times: Int) {
  require a >= 0 and step > 0 and a == b + times * step
  claim a % step == b.floor_mod(step)
}
