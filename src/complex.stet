// Complex whole numbers as mathematics, for stating claims. Nothing here is part of the program.

// Stands for x + yi.
pub spec data Complex { x: Int, y: Int }

pub spec fn one() -> Complex { Complex { x: 1, y: 0 } }

pub spec fn Complex.times(self, other: Complex) -> Complex {
  Complex { x: @x * other.x - @y * other.y, y: @x * other.y + @y * other.x }
}

pub spec fn Complex.raised(self, exponent: Int) -> Complex {
  if exponent <= 0 { one() } else { @raised(exponent - 1).times(self) }
}

pub spec fn Complex.scaled(self, factor: Int) -> Complex {
  Complex { x: @x * factor, y: @y * factor }
}

pub spec fn Complex.conjugate(self) -> Complex { Complex { x: @x, y: -@y } }

pub spec fn Complex.norm(self) -> Int { @x * @x + @y * @y }

// A whole number with no limit on its size.
pub spec data Scale { factor: Int }

// Two such numbers have the same angle.
pub spec fn is_positive_multiple(large: Complex, small: Complex) -> Bool {
  any scale: Scale { scale.factor > 0 and large == small.scaled(scale.factor) }
}

// The number's angle is this many times pi/4, apart from full turns.
pub spec fn Complex.lies_at(self, quarters: Int) -> Bool {
  match quarters.floor_mod(8) {
    0 => @x > 0 and @y == 0
    1 => @x > 0 and @y == @x
    2 => @y > 0 and @x == 0
    3 => @y > 0 and @x == -@y
    4 => @x < 0 and @y == 0
    5 => @x < 0 and @y == @x
    6 => @y < 0 and @x == 0
    else => @y < 0 and @x == -@y
  }
}

// The number's angle is some multiple of pi/4.
pub spec fn Complex.is_on_an_eighth(self) -> Bool {
  any eighth in 0..8 { @lies_at(eighth) }
}

pub proof fn norms_multiply(a: Complex, b: Complex) {
  claim a.times(b).norm() == a.norm() * b.norm()
}

pub proof fn scaling_is_a_multiple(small: Complex, factor: Int) {
  require factor > 0
  claim is_positive_multiple(small.scaled(factor), small)
}

pub proof fn multiples_chain(a: Complex, b: Complex, c: Complex) {
  require is_positive_multiple(a, b) and is_positive_multiple(b, c)
  claim is_positive_multiple(a, c)

  prove every s: Scale {
    every t: Scale {
      if s.factor > 0 and t.factor > 0 and a == b.scaled(s.factor) and b == c.scaled(t.factor) {
        is_positive_multiple(a, c)
      }
    }
  } by {
    scaling_is_a_multiple(c, s.factor * t.factor)
  }
}

pub proof fn multiples_multiply(a: Complex, b: Complex, other: Complex) {
  require is_positive_multiple(a, b)
  claim is_positive_multiple(a.times(a).times(other), b.times(b).times(other))

  prove every s: Scale {
    if s.factor > 0 and a == b.scaled(s.factor) {
      is_positive_multiple(a.times(a).times(other), b.times(b).times(other))
    }
  } by {
    scaling_is_a_multiple(b.times(b).times(other), s.factor * s.factor)
  }
}

pub proof fn multiples_lie_together(a: Complex, b: Complex, quarters: Int) {
  require is_positive_multiple(a, b)
  claim a.lies_at(quarters) == b.lies_at(quarters)
}

pub proof fn exponents_add(base: Complex, m: Int, n: Int) {
  require m >= 0 and n >= 0
  claim base.raised(m + n) == base.raised(m).times(base.raised(n))

  if n > 0 { exponents_add(base, m, n - 1) }
}

pub proof fn division_is_exact(dividend: Complex, divisor: Complex, quotient: Complex) {
  require divisor.norm() != 0
  require dividend.times(divisor.conjugate()) == quotient.scaled(divisor.norm())
  claim quotient.times(divisor) == dividend
}

pub proof fn factors_regroup(a: Complex, b: Complex, c: Complex) {
  claim a.times(b).times(c) == a.times(c.times(b))
}

pub proof fn multiples_turn_together(a: Complex, b: Complex, other: Complex) {
  require is_positive_multiple(a, b)
  claim is_positive_multiple(a.times(other), b.times(other))
}
