expect not is_prime(1) and is_prime(2) and not is_prime(25) and is_prime(999_983)
expect split_primes_up_to(30).map(prime => "{prime.factor()}").join(" ") == "1+i 2+i 3+2i 4+i 5+2i"

test "a prime splits unless it has the form 4k+3" (number: Small) {
  if is_prime(number) { expect (split(number) is none) == (number % 4 == 3) }
}

test "a prime's factor divides its root plus i" {
  for prime in split_primes_up_to(2000) {
    expect 0 < prime.root() < prime.norm
    expect Gaussian(prime.root(), 1).divided_by(prime.factor()) is not none
  }
}
