// Divisibility as mathematics, for stating claims. Nothing here is part of the program.
import big

// Two numbers x and y are gcd * u and gcd * v, where a * u + b * v is 1.
pub spec data Bezout { gcd: Int, u: Int, v: Int, a: Int, b: Int }

// This is Euclid's algorithm, extended.
pub spec fn bezout(x: Int, y: Int) -> Bezout {
  decreases y.abs()
  claim result.gcd >= 0 and x == result.gcd * result.u and y == result.gcd * result.v
  claim result.a * result.u + result.b * result.v == 1

  if y == 0 {
    sign = if x < 0 { -1 } else { 1 }
    return Bezout { gcd: x.abs(), u: sign, v: 0, a: sign, b: 0 }
  }

  quotient = x.floor_div(y)
  Bezout { gcd, u, v, a, b } = bezout(y, x.floor_mod(y))
  Bezout { gcd, u: quotient * u + v, v: u, a: b, b: a - quotient * b }
}

pub spec fn is_prime_number(number: Int) -> Bool {
  number > 1 and every divisor in 2..number { number % divisor != 0 }
}

pub proof fn divides_multiple(divisor: Int, factor: Int) {
  require divisor > 0
  claim divisor * factor % divisor == 0
}

// This is Euclid's lemma.
pub proof fn prime_divides_a_factor(prime: Int, x: Int, y: Int) {
  require is_prime_number(prime)
  claim (x * y % prime == 0) == (x % prime == 0 or y % prime == 0)

  if x % prime == 0 {
    divides_multiple(prime, x / prime * y)
    prove x * y == prime * (x / prime * y)
  } else if y % prime == 0 {
    divides_multiple(prime, y / prime * x)
    prove x * y == prime * (y / prime * x)
  } else if x * y % prime == 0 {
    Bezout { gcd, u, v, a, b } = bezout(prime, x)
    only_one_is_common(prime, x, gcd, u, v)
    times = x * y / prime
    prove x * y == prime * times
    prove a * prime + b * x == 1
    big.multiply_both_sides(y, a * prime + b * x, 1)
    big.multiply_both_sides(b, x * y, prime * times)
    prove y == prime * (a * y + b * times)
    divides_multiple(prime, a * y + b * times)
  }
}

proof fn only_one_is_common(prime: Int, x: Int, common: Int, u: Int, v: Int) {
  require is_prime_number(prime) and x % prime != 0
  require common >= 0 and prime == common * u and x == common * v
  claim common == 1 and u == prime and v == x

  prove prime % common == 0 and x % common == 0
}

// The least divisor of the number, from `least` up.
spec fn next_divisor(number: Int, least: Int) -> Int {
  require 2 <= least <= number
  decreases number - least
  claim least <= result <= number and number % result == 0
  claim every smaller in least..result { number % smaller != 0 }

  if number % least == 0 { least } else { next_divisor(number, least + 1) }
}

pub spec fn prime_factor(number: Int) -> Int {
  require number > 1
  claim is_prime_number(result) and result <= number and number % result == 0

  least = next_divisor(number, 2)
  prove every smaller in 2..least { least % smaller != 0 } by {
    if least % smaller == 0 { divisors_chain(number, least, smaller) }
  }

  least
}

proof fn divisors_chain(number: Int, large: Int, small: Int) {
  require large > 0 and small > 0 and number % large == 0 and large % small == 0
  claim number % small == 0
}
