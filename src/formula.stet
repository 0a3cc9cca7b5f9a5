// An equation between a fraction of pi and a sum of arctangents, which may be true or false.
import big { Integer }
import ./identity { Identity, adds_up_to, evaluate, only_one_multiple, split_turns }
import ./product { whole_product }
import ./terms { Term }

part proofs/formula

// Stands for numerator * pi / denominator.
pub data PiFraction { numerator: Integer, denominator: Integer } where denominator.sign() > 0

pub spec fn PiFraction.equals_quarters(self, quarters: Int) -> Bool {
  @numerator.value() * 4 == quarters * @denominator.value()
}

pub fn PiFraction.is_quarters(self, quarters: Integer) -> Bool {
  claim result == @equals_quarters(quarters.value())

  quarters.mul(@denominator).compare(@numerator.mul_int(4)) == 0
}

// Returns quarters * pi/4 in its lowest terms.
pub fn PiFraction.of_quarters(quarters: Integer) -> PiFraction {
  claim result.equals_quarters(quarters.value())
  claim result.denominator.value() == 1
    or (4 % result.denominator.value() == 0 and result.numerator.value() % 2 != 0)

  (twos, denominator) = match split_turns(quarters).eighths {
    0 | 4 => (2, 1)
    2 | 6 => (1, 2)
    else => (0, 4)
  }

  PiFraction { numerator: quarters.shr(twos), denominator: Integer.from_int(denominator) }
}

pub PiFraction is Shown {
  fn text(self) -> Text {
    if @numerator.is_zero() { return "0" }
    sign = if @numerator.negative { "-" } else { "" }
    multiple: Text = if @numerator.abs().to_int() == 1 { "{sign}pi" } else { "{@numerator}pi" }
    if @denominator.to_int() == 1 { multiple } else { "{multiple}/{@denominator}" }
  }
}

pub data Formula { claimed: PiFraction, terms: List<Term> }

// A multiple of pi/4, with no limit on its size.
pub spec data Quarters { count: Int }

// Both sides are the same multiple of pi/4. No other fraction of pi has a rational tangent, so no
// other can be such a sum.
pub spec fn Formula.is_true(self) -> Bool {
  any quarters: Quarters {
    @claimed.equals_quarters(quarters.count) and adds_up_to(@terms, quarters.count)
  }
}

pub fn Formula.of(identity: Identity) -> Formula {
  claim result.terms == identity.terms and result.claimed.equals_quarters(identity.quarters.value())
  claim result.is_true() and result.claimed.numerator.value() != 0

  formula = Formula { claimed: PiFraction.of_quarters(identity.quarters), terms: identity.terms }
  formula
}

pub Formula is Shown {
  fn text(self) -> Text {
    var text = "{@claimed} ="
    for at, term in @terms {
      text.add(sign_before(is_first: at == 0, is_negative: term.coefficient.negative))
      size = term.coefficient.abs()
      if size.to_int() != 1 { text.add("{size} ") }
      text.add("atan(1/{term.denominator})")
    }

    text
  }
}

table sign_before(is_first: Bool, is_negative: Bool) -> Str {
  true  | false => " "
  true  | true  => " -"
  false | false => " + "
  false | true  => " - "
}

pub type Verdict = confirmed(Identity) | wrong_multiple(Identity) | adds_up_to_zero | uncanceled

pub fn Formula.judge(self) -> Verdict {
  // Every true formula for pi is confirmed, and nothing else is, not even a true sum of zero.
  claim (result is :confirmed(_)) == (@is_true() and @claimed.numerator.value() != 0)

  // A true formula is never called wrong, even if both its sides are zero.
  claim if @is_true() { result is :confirmed(_) | :adds_up_to_zero }

  // Each other verdict names the step that fails.
  claim (result is :uncanceled) == not whole_product(@terms).is_on_an_eighth()
  claim (result is :adds_up_to_zero) == adds_up_to(@terms, 0)

  claim if result is :confirmed(identity) {
    identity.terms == @terms and @claimed.equals_quarters(identity.quarters.value())
  }

  claim if result is :wrong_multiple(identity) {
    identity.terms == @terms and not @claimed.equals_quarters(identity.quarters.value())
  }

  match evaluate(@terms) {
    :multiple_of_pi(identity) => {
      proof truth_is_settled(self, Quarters { count: identity.quarters.value() })
      is_right = @claimed.is_quarters(identity.quarters)
      if is_right { :confirmed(identity) } else { :wrong_multiple(identity) }
    }
    :zero => {
      proof truth_is_settled(self, Quarters { count: 0 })
      :adds_up_to_zero
    }
    :uncanceled => :uncanceled
  }
}
