// Ordinary primes, and the complex primes that they split into.
import ./gaussian { Gaussian }

// The spec speaks of small primes.
pub const max_prime = 1_000_000

pub type Small = Int where 1 <= it <= max_prime

pub fn is_prime(number: Small) -> Bool {
  for divisor in 2..=number.isqrt() {
    if number % divisor == 0 { return false }
  }

  number > 1
}

// A prime that's the product of real+imaginary*i and its conjugate. Only these divide any n^2+1.
pub data SplitPrime { norm: Small, real: Small, imaginary: Small }

// Returns none for a prime of the form 4k+3, which is no sum of two squares.
pub fn split(prime: Small) -> SplitPrime? {
  for imaginary in 1..=(prime / 2).isqrt() {
    real = (prime - imaginary * imaginary).isqrt()
    if real * real + imaginary * imaginary == prime {
      return SplitPrime { norm: prime, real, imaginary }
    }
  }

  none
}

pub fn split_primes_up_to(last: Small) -> List<SplitPrime> {
  var found = List<SplitPrime>()
  for number in 2..=last {
    if is_prime(number) and split(number) is some(prime) { found.push(prime) }
  }

  found
}

pub fn SplitPrime.factor(self) -> Gaussian { Gaussian(@real, @imaginary) }

// The factor divides n+i exactly when n leaves this remainder on division by the norm, and the
// factor's conjugate does when -n leaves it.
pub fn SplitPrime.root(self) -> Int {
  // The root is real / imaginary, modulo the norm.
  var dividend: Int = @real
  while dividend % @imaginary != 0 { dividend += @norm }
  dividend / @imaginary
}

expect not is_prime(1) and is_prime(2) and not is_prime(25) and is_prime(999_983)
expect split_primes_up_to(30).map(prime => "{prime.factor()}").join(" ") == "1+i 2+i 3+2i 4+i 5+2i"

test "a prime splits unless it has the form 4k+3" (number: Small) {
  if is_prime(number) { expect (split(number) is none) == (number % 4 == 3) }
}

test "a prime's factor divides its root plus i" {
  for prime in split_primes_up_to(2000) {
    expect 0 < prime.root() < prime.norm
    expect Gaussian(prime.root(), 1).divided_by(prime.factor()) is not none
  }
}
