expect Gaussian(2, 1).mul(Gaussian(3, 1)) == Gaussian(5, 5)
expect Gaussian(239, 1).norm().to_int() == 57122
expect Gaussian(-12, 18).reduced() == Gaussian(-2, 3)
expect Gaussian(0, 0).reduced() == Gaussian(0, 0)

test "a number is reduced if its parts have no common factor" {
  (real, imaginary) = (each(-6..=6), each(-6..=6))
  expect Gaussian(real, imaginary).is_reduced() == (real.gcd(imaginary) == 1)
}

test "numbers are written as they are by hand" {
  numbers = [(3, 2), (3, -2), (-1, 1), (1, -1), (0, 1), (0, -4), (-7, 0), (0, 0)]
  expect numbers.map(((a, b)) => "{Gaussian(a, b)}").join(" ") == "3+2i 3-2i -1+i 1-i i -4i -7 0"
}

test "each multiplication by 1+i turns one eighth further" {
  var number = Gaussian(3, 0)
  for steps in 0..17 {
    expect number.eighth() == steps % 8
    number = number.mul(Gaussian(1, 1))
  }
}

test "zero and a number beside a diagonal are on no eighth" {
  expect Gaussian(0, 0).eighth() is none
  expect Gaussian(1_000_000_000_000_000_001, 1_000_000_000_000_000_000).eighth() is none
}

test "a number times its conjugate is its norm" (real: Int, imaginary: Int) {
  number = Gaussian(real, imaginary)
  expect "{number.mul(number.conjugate())}" == "{number.norm()}"
}

expect Gaussian(5, 5).divided_by(Gaussian(2, 1)) == Gaussian(3, 1)
expect Gaussian(3, 1).divided_by(Gaussian(2, 1)) is none
expect Gaussian(3, 1).divided_by(Gaussian(0, 0)) is none

test "a common factor divides the gcd, and the gcd divides both numbers" (parts: [i32; 6]) {
  common = Gaussian(parts[0], parts[1])
  a = common.mul(Gaussian(parts[2], parts[3]))
  b = common.mul(Gaussian(parts[4], parts[5]))
  gcd = a.gcd(b)
  if a.norm().is_zero() and b.norm().is_zero() {
    expect gcd == Gaussian(0, 0)
  } else {
    expect gcd.divided_by(common) is not none
    expect a.divided_by(gcd) is not none and b.divided_by(gcd) is not none
  }
}
