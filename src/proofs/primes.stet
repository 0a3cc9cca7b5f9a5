// Why trial division may stop at the square root, and why a prime divides its root squared plus 1.
part of primes

proof fn divisors_pair_up(number: Int, root: Int) {
  require number > 1 and root >= 0 and number < (root + 1) * (root + 1)
  require every small in 2..root + 1 { number % small != 0 }
  claim is_prime_number(number)

  prove every large in 2..number { number % large != 0 } by {
    if large > root and number % large == 0 { partner_is_small(number, root, large) }
  }
}

proof fn partner_is_small(number: Int, root: Int, large: Int) {
  require 0 <= root < large < number < (root + 1) * (root + 1) and number % large == 0
  claim any small in 2..root + 1 { number % small == 0 }

  small = number / large
  prove number % small == 0
}

// `root` times the imaginary part is the real part, modulo the norm.
proof fn is_a_root(prime: SplitPrime, root: Int, steps: Int) {
  require root * prime.imaginary == prime.real + steps * prime.norm
  claim (root * root + 1) % prime.norm == 0

  (norm, real, imaginary) = (Int(prime.norm), Int(prime.real), Int(prime.imaginary))
  multiple = 1 + 2 * steps * real + steps * steps * norm
  prove (root * root + 1) * (imaginary * imaginary) == norm * multiple
  prime_divides_a_factor(norm, root * root + 1, imaginary * imaginary)
}
