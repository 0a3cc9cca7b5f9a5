// Divisibility as mathematics, for stating claims. Nothing here is part of the program.

// Two numbers x and y are gcd * u and gcd * v, where a * u + b * v is 1.
pub spec data Bezout { gcd: Int, u: Int, v: Int, a: Int, b: Int }

// This is Euclid's algorithm, extended.
pub spec fn bezout(x: Int, y: Int) -> Bezout {
  decreases y.abs()
  claim result.gcd >= 0 and x == result.gcd * result.u and y == result.gcd * result.v
  claim result.a * result.u + result.b * result.v == 1

  if y == 0 {
    sign = if x < 0 { -1 } else { 1 }
    return Bezout { gcd: x.abs(), u: sign, v: 0, a: sign, b: 0 }
  }

  quotient = x.floor_div(y)
  Bezout { gcd, u, v, a, b } = bezout(y, x.floor_mod(y))
  Bezout { gcd, u: quotient * u + v, v: u, a: b, b: a - quotient * b }
}
