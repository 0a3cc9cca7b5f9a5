import ./primes { split_primes_up_to }

fn over_primes_up_to(last: Int, n: Int) -> Factorization? {
  factorize(Gaussian(n, 1), split_primes_up_to(last).map(prime => prime.factor()))
}

expect over_primes_up_to(13, 1)?.product_text() == "(1+i)"
expect over_primes_up_to(13, 5)?.product_text() == "(1+i)(3-2i)"
expect over_primes_up_to(13, 7)?.product_text() == "-i(1+i)(2+i)^2"
expect over_primes_up_to(13, 239)?.product_text() == "i(1+i)(3-2i)^4"
expect over_primes_up_to(13, 4) is none

test "the factors multiply back to the number" {
  for n in 1..=40 {
    found = over_primes_up_to(1601, n) else panic("no prime is above n^2+1")
    var product = copy found.unit
    for power in found.powers {
      factor = if power.exponent < 0 { power.factor.conjugate() } else { power.factor }
      for _ in 0..power.exponent.abs() { product = product.mul(factor) }
    }

    expect product == Gaussian(n, 1)
  }
}

test "each unit is written as it's read" {
  texts = [(2, 1), (-2, -1), (-1, 2), (1, -2)].filter_map(((real, imaginary)) => {
    factorize(Gaussian(real, imaginary), [Gaussian(2, 1)])?.product_text()
  })

  expect texts.join(" ") == "(2+i) -(2+i) i(2+i) -i(2+i)"
}
