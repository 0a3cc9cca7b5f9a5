// Complex whole numbers of any size. Multiplying them adds their angles, and n+i has the angle
// atan(1/n), which is what turns a sum of arctangents into a question about whole numbers.
import big { Integer }
import ./complex { Complex, Scale, is_positive_multiple }
import ./divisors { bezout }

pub data Gaussian { real: Integer, imaginary: Integer }

pub spec fn Gaussian.value(self) -> Complex { Complex { x: @real.value(), y: @imaginary.value() } }

pub fn Gaussian.new(real: Int, imaginary: Int) -> Gaussian {
  Gaussian { real: Integer.from_int(real), imaginary: Integer.from_int(imaginary) }
}

pub fn Gaussian.mul(self, other: Gaussian) -> Gaussian {
  claim result.value() == @value().times(other.value())

  Gaussian {
    real: @real.mul(other.real).sub(@imaginary.mul(other.imaginary)),
    imaginary: @real.mul(other.imaginary).add(@imaginary.mul(other.real)),
  }
}

pub fn Gaussian.conjugate(self) -> Gaussian {
  Gaussian { real: @real, imaginary: @imaginary.neg() }
}

// Returns the square of the distance from zero.
pub fn Gaussian.norm(self) -> Integer {
  claim result.value() == @value().norm() and result.magnitude.value() == @value().norm()

  @real.mul(@real).add(@imaginary.mul(@imaginary))
}

// Returns none unless the divisor goes into both parts exactly.
fn Gaussian.divided_by_integer(self, divisor: Integer) -> Gaussian? {
  claim if result is some(quotient) { @value() == quotient.value().scaled(divisor.value()) }
  claim if divisor.value() == 0 { result is none }

  real = try @real.div_rem_floor(divisor)
  imaginary = try @imaginary.div_rem_floor(divisor)
  if not real.remainder.is_zero() or not imaginary.remainder.is_zero() { return none }
  Gaussian { real: real.quotient, imaginary: imaginary.quotient }
}

// Returns none unless the divisor goes into this number exactly.
pub fn Gaussian.divided_by(self, divisor: Gaussian) -> Gaussian? {
  claim if result is some(quotient) { quotient.value().times(divisor.value()) == @value() }

  quotient = try @mul(divisor.conjugate()).divided_by_integer(divisor.norm())
  proof complex.division_is_exact(@value(), divisor.value(), quotient.value())
  quotient
}

// Returns a greatest common divisor, by Euclid's algorithm.
pub fn Gaussian.gcd(self, other: Gaussian) -> Gaussian {
  var larger = copy self, smaller = copy other
  while larger.remainder(smaller) is some(remainder) { larger = replace(edit smaller, remainder) }

  larger
}

// Returns what's left after taking away the nearest multiple, or none if the divisor is zero.
fn Gaussian.remainder(self, divisor: Gaussian) -> Gaussian? {
  scaled = @mul(divisor.conjugate())
  norm = divisor.norm()
  multiple = divisor.mul(Gaussian {
    real: try scaled.real.div_rounded(norm, :half_even),
    imaginary: try scaled.imaginary.div_rounded(norm, :half_even),
  })

  Gaussian { real: @real.sub(multiple.real), imaginary: @imaginary.sub(multiple.imaginary) }
}

// Returns true for 1, i, -1 and -i.
pub fn Gaussian.is_unit(self) -> Bool { @norm().to_int() == 1 }

// Returns the smallest number with the same angle. This is where a prime cancels its conjugate,
// since their product is real.
pub fn Gaussian.reduced(self) -> Gaussian {
  claim is_positive_multiple(@value(), result.value())

  common = @real.magnitude.gcd(@imaginary.magnitude).to_integer()
  proof complex.scaling_is_a_multiple(@value(), 1)
  if common.is_zero() { return self }
  @divided_by_integer(common) else panic("a common divisor divides both parts")
}

// Returns true if the parts have no common factor. The library's gcd is several times as fast as
// this, but isn't proved to be the greatest.
pub fn Gaussian.is_reduced(self) -> Bool {
  claim result == (bezout(@real.value(), @imaginary.value()).gcd == 1)

  var larger = copy @real, smaller = copy @imaginary
  while larger.div_rem_floor(smaller) is some(division) {
    invariant bezout(larger.value(), smaller.value()).gcd
      == bezout(@real.value(), @imaginary.value()).gcd

    prove division.remainder.value() == larger.value().floor_mod(smaller.value())
    larger = replace(edit smaller, division.remainder)
  }

  larger.abs().to_int() == 1
}

// An angle, as a number of eighths of a turn counterclockwise from 1. An eighth is pi/4.
pub type Eighth = Int where 0 <= it < 8

// Returns none unless the number lies exactly on an axis or a diagonal.
pub fn Gaussian.eighth(self) -> Eighth? {
  claim every eighth in 0..8 { (result == eighth) == @value().lies_at(eighth) }

  is_on_axis = @real.is_zero() or @imaginary.is_zero()
  is_on_diagonal = @real.abs().compare(@imaginary.abs()) == 0
  if is_on_axis or is_on_diagonal { eighth_by_signs(@real.sign(), @imaginary.sign()) } else { none }
}

table eighth_by_signs(real: Int, imaginary: Int) -> Eighth? {
  1  | 0  => 0
  1  | 1  => 1
  0  | 1  => 2
  -1 | 1  => 3
  -1 | 0  => 4
  -1 | -1 => 5
  0  | -1 => 6
  1  | -1 => 7
  _  | _  => none
}

pub Gaussian is Shown {
  fn text(self) -> Text {
    if @imaginary.is_zero() { return "{@real}" }
    size = @imaginary.abs()
    imaginary: Text = if size.to_int() == 1 { "i" } else { "{size}i" }
    if @real.is_zero() {
      return if @imaginary.negative { "-{imaginary}" } else { imaginary }
    }

    if @imaginary.negative { "{@real}-{imaginary}" } else { "{@real}+{imaginary}" }
  }
}
