// The terms of a sum of arctangents.
import big { Integer }
import ./complex { Complex }
import ./gaussian { Gaussian }

// Stands for coefficient * atan(1/denominator).
pub data Term { coefficient: Integer, denominator: Integer } where denominator.sign() > 0

pub fn Term.new(coefficient: Int, denominator: Int) -> Term {
  require denominator > 0

  Term { coefficient: Integer.from_int(coefficient), denominator: Integer.from_int(denominator) }
}

// Returns n+i, whose angle is atan(1/n).
pub fn Term.number(self) -> Gaussian {
  Gaussian { real: @denominator, imaginary: Integer.from_int(1) }
}

// Returns n-i if the term is subtracted, and otherwise n+i.
pub fn Term.signed_number(self) -> Gaussian {
  claim result.value() == @signed_value()

  prove @coefficient.is_zero() == (@coefficient.value() == 0)
  if @coefficient.negative { @number().conjugate() } else { @number() }
}

pub spec fn Term.signed_value(self) -> Complex {
  Complex { x: @denominator.value(), y: if @coefficient.value() < 0 { -1 } else { 1 } }
}

// Adds up the coefficients of each denominator.
pub fn coefficient_totals(terms: [Term]) -> Map<Integer, Integer> {
  var totals = Map<Integer, Integer>()
  for term in terms {
    edit total = totals.get_or_insert(term.denominator, Integer.from_int(0))
    total = total.add(term.coefficient)
  }

  totals
}
