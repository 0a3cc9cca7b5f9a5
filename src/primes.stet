// Ordinary primes, and the complex primes that they split into.
import ./divisors { is_prime_number, prime_divides_a_factor }
import ./gaussian { Gaussian }

part proofs/primes

// The spec speaks of small primes.
pub const max_prime = 1_000_000

pub type Small = Int where 1 <= it <= max_prime

pub fn is_prime(number: Small) -> Bool {
  claim result == is_prime_number(number)

  root = number.isqrt()
  for divisor in 2..root + 1 {
    if number % divisor == 0 { return false }
  }

  prove if number > 1 { is_prime_number(number) } by { divisors_pair_up(number, root) }
  number > 1
}

// A prime that's the product of real+imaginary*i and its conjugate. Only these divide any n^2+1.
pub type SplitPrime { pub readonly norm: Small, real: Small, imaginary: Small }
  claim is_prime_number(@norm) and @real * @real + @imaginary * @imaginary == @norm

// Returns none for a prime of the form 4k+3, which is no sum of two squares.
pub fn split(prime: Small) -> SplitPrime? {
  proved require is_prime_number(prime)
  claim if result is some(found) { found.norm == prime }

  for imaginary in 1..=(prime / 2).isqrt() {
    real = (prime - imaginary * imaginary).isqrt()
    if real * real + imaginary * imaginary == prime {
      return SplitPrime { norm: prime, real, imaginary }
    }
  }

  none
}

pub fn split_primes_up_to(last: Small) -> List<SplitPrime> {
  var found = List<SplitPrime>()
  for number in 2..=last {
    if is_prime(number) and split(number) is some(prime) { found.push(prime) }
  }

  found
}

pub fn SplitPrime.factor(self) -> Gaussian { Gaussian(@real, @imaginary) }

// The factor divides n+i exactly when n leaves this remainder on division by the norm, and the
// factor's conjugate does when -n leaves it.
pub fn SplitPrime.root(self) -> Int {
  claim (result * result + 1) % @norm == 0

  // The root is real / imaginary, modulo the norm.
  var dividend: Int = @real
  spec var steps = 0
  while dividend % @imaginary != 0 {
    invariant dividend == @real + steps * @norm

    dividend += @norm
    spec steps += 1
  }

  proof is_a_root(self, dividend / @imaginary, steps)
  dividend / @imaginary
}
