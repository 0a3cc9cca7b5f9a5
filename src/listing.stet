// Lays out what was found in a range of denominators.
import ./explain { factor_lines }
import ./factoring { Factorization, factorize }
import ./gaussian { Gaussian }
import ./prime_choice { PrimeChoice }
import ./sieve { Denominator, Smooth, smooth_numbers }

// A range, and those of its numbers that factor over the chosen primes.
pub data Survey {
  first: Denominator,
  last: Denominator,
  primes: PrimeChoice,
  numbers: List<Smooth>,
}

pub fn Survey.of(first: Denominator, last: Denominator, take primes: PrimeChoice) -> Survey {
  require first <= last

  Survey { first, last, numbers: smooth_numbers(first, last, primes.odd), primes }
}

fn Survey.heading(self) -> Text {
  """
    Primes: {@primes}
    Numbers from {@first}+i to {@last}+i that factor over them: {@numbers.size.with_commas()}

    """
}

pub fn Survey.factor_table(self) -> Text {
  if @numbers.is_empty() { return @heading() }
  lines = factor_lines(@numbers.map(number => @factorization(number)))
  "{@heading()}\n{lines.join("\n")}\n"
}

fn Survey.factorization(self, number: Smooth) -> Factorization {
  factors = [Gaussian(1, 1)] + number.powers.map(power => @primes.odd[power.prime].factor())
  factorize(Gaussian(number.denominator, 1), factors) else panic("the sieve found all its factors")
}
