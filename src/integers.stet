// Arithmetic on whole numbers of any size that several modules need.
import big { Integer }

pub fn floor_div(dividend: Integer, divisor: Integer) -> Integer {
  claim if dividend.value() >= 0 and divisor.value() > 0 {
    result.value() == dividend.value() / divisor.value()
  }

  claim if divisor.value() > 0 {
    result.value() * divisor.value() <= dividend.value() < (result.value() + 1) * divisor.value()
  }

  division = dividend.div_rem_floor(divisor) else panic("the divisor isn't zero")
  division.quotient
}

pub fn log10(number: Integer) -> F64 {
  // Only the top bits fit in a float.
  dropped = max(number.magnitude.bit_length() - 64, 0)
  top = number.shr(dropped).to_float() else panic("64 bits fit in a float")
  top.log10() + F64(dropped) * F64(2).log10()
}
