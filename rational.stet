// The rational numbers that claims are written in, and the laws of their arithmetic. None of this
// is compiled, and it shares nothing with Ratio, which is proved to agree with it.

part proofs/fractions, proofs/laws, proofs/folds

// Each number has one form, so `==` compares values.
pub spec type Rational { top: Int, bottom: Int }
  claim @bottom > 0 and lowest_terms(@top, @bottom) == Pair { top: @top, bottom: @bottom }

// A spec needs a value everywhere, so a bottom of 0 gives 0. No claim relies on that.
pub spec fn fraction(top: Int, bottom: Int) -> Rational {
  opaque

  claim if bottom != 0 { result.top * bottom == top * result.bottom }

  pair = if bottom == 0 {
    lowest_terms(0, 1)
  } else if bottom < 0 {
    lowest_terms(-top, -bottom)
  } else {
    lowest_terms(top, bottom)
  }

  proof lowest_terms_are_kept(0, 1)
  proof if bottom < 0 { lowest_terms_are_kept(-top, -bottom) }
  proof if bottom > 0 { lowest_terms_are_kept(top, bottom) }
  Rational { top: pair.top, bottom: pair.bottom }
}

pub spec fn whole(number: Int) -> Rational { fraction(number, 1) }

pub spec fn Rational.plus(self, other: Rational) -> Rational {
  opaque
  fraction(@top * other.bottom + other.top * @bottom, @bottom * other.bottom)
}

pub spec fn Rational.times(self, other: Rational) -> Rational {
  opaque
  fraction(@top * other.top, @bottom * other.bottom)
}

pub spec fn Rational.negated(self) -> Rational { whole(-1).times(self) }

pub spec fn Rational.reciprocal(self) -> Rational {
  opaque
  fraction(@bottom, @top)
}

pub spec fn Rational.is_at_most(self, other: Rational) -> Bool {
  opaque
  @top * other.bottom <= other.top * @bottom
}

pub spec type Operation = add | multiply

pub spec fn Operation.apply(self, x: Rational, y: Rational) -> Rational {
  if self == :add { x.plus(y) } else { x.times(y) }
}

// The sum or the product of a list, from left to right.
pub spec fn fold(operation: Operation, numbers: [Rational]) -> Rational {
  last = numbers.last() else return whole(if operation == :add { 0 } else { 1 })
  operation.apply(fold(operation, numbers[..numbers.size - 1]), last)
}
