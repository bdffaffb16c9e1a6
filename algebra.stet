// The simplified form of a formula, and arithmetic that keeps it simplified.
//
// Dimensions have been checked by now, so a length is just its number of base units. Products of
// sums aren't multiplied out, since that could make a formula exponentially longer.

import ./order
import ./ratio { Ratio }
import ./syntax { Function }

// The terms are in order, and no two have the same factors. None is zero or has no factors.
pub data Sum { terms: List<Term>, constant: Ratio }

// The factors are in order, and none is the inverse of another.
pub data Term { coefficient: Ratio, factors: List<Factor> }

// An inverse factor divides its term.
pub data Factor { base: Base, is_inverse: Bool }

// Something that can't be worked out until more of the context is known.
pub type Base = value(Text) | group(Sum) | call(Function, List<Sum>)

pub fn Sum.of_constant(take constant: Ratio) -> Sum { Sum { terms: [], constant } }

pub fn Sum.of_base(take base: Base) -> Sum {
  term = Term { coefficient: Ratio(1), factors: [Factor { base, is_inverse: false }] }
  Sum { terms: [term], constant: Ratio(0) }
}

// Undoes `of_base`.
pub fn Sum.lone_base(self) -> read Base? {
  [term] = @terms else return none
  [factor] = term.factors else return none
  if factor.is_inverse or term.coefficient != Ratio(1) or not @constant.is_zero() { return none }
  factor.base
}

pub fn Sum.is_constant(self) -> Bool { @terms.is_empty() }

pub fn Sum.is_zero(self) -> Bool { @is_constant() and @constant.is_zero() }

// Adds the name of each context value that the sum has.
pub fn Sum.add_names_to(self, edit names: Set<Text>) {
  for term in @terms {
    for factor in term.factors {
      match factor.base {
        :value(name) => names.add(name)
        :group(sum) => sum.add_names_to(edit names)
        :call(_, arguments) => for argument in arguments { argument.add_names_to(edit names) }
      }
    }
  }
}

pub fn Sum.scaled(take self, scale: Ratio) -> Sum {
  if scale.is_zero() { return Sum.of_constant(scale) }

  var terms = List<Term>()
  for term in take @terms {
    terms.push(Term { coefficient: term.coefficient.times(scale), factors: term.factors })
  }

  Sum { terms, constant: @constant.times(scale) }
}

// Returns the sum in a form that can be multiplied. A constant gives a term with no factors.
pub fn Sum.into_term(take self) -> Term {
  if @is_constant() { return Term { coefficient: @constant, factors: [] } }
  if @terms.size == 1 and @constant.is_zero() { return @terms.remove(0) }

  // The first coefficient is taken out, so that (a - b) and (2b - 2a) are the same factor.
  coefficient = @terms[0].coefficient
  scale = coefficient.reciprocal() else panic("a sum has no term that's zero")
  Term { coefficient, factors: [Factor { base: :group(@scaled(scale)), is_inverse: false }] }
}

pub fn Term.reciprocal(take self) -> Term {
  coefficient = @coefficient.reciprocal() else panic("a zero divisor is refused first")
  var factors = List<Factor>()
  for factor in take @factors {
    factors.push(Factor { base: factor.base, is_inverse: not factor.is_inverse })
  }

  Term { coefficient, factors }
}

pub fn sum_of(take parts: List<Sum>) -> Sum {
  var terms = List<Term>(), constant = Ratio(0)
  for part in take parts {
    constant = constant.plus(part.constant)
    terms.append(part.terms)
  }

  terms.sort_with(order.is_term_before)
  Sum { terms: with_like_terms_collected(terms), constant }
}

fn with_like_terms_collected(take sorted: List<Term>) -> List<Term> {
  var terms = List<Term>()
  for term in take sorted {
    if terms.last() is some(last) and last.factors == term.factors {
      coefficient = last.coefficient.plus(term.coefficient)
      _ = terms.pop()
      if not coefficient.is_zero() { terms.push(Term { coefficient, factors: term.factors }) }
    } else {
      terms.push(term)
    }
  }

  terms
}

pub fn product_of(take parts: List<Term>) -> Sum {
  var factors = List<Factor>(), coefficient = Ratio(1)
  for part in take parts {
    coefficient = coefficient.times(part.coefficient)
    factors.append(part.factors)
  }

  factors.sort_with(order.is_factor_before)
  Term { coefficient, factors: with_inverses_cancelled(factors) }.into_sum()
}

fn with_inverses_cancelled(take sorted: List<Factor>) -> List<Factor> {
  var factors = List<Factor>()
  for factor in take sorted {
    if factors.last() is some(last)
        and last.is_inverse != factor.is_inverse
        and last.base == factor.base {
      _ = factors.pop()
    } else {
      factors.push(factor)
    }
  }

  factors
}

fn Term.into_sum(take self) -> Sum {
  if @coefficient.is_zero() or @factors.is_empty() { return Sum.of_constant(@coefficient) }

  // A lone group is multiplied out, so that its terms can be collected with others.
  if @factors is [Factor { base: :group(sum), is_inverse: false }] {
    return sum.scaled(@coefficient)
  }

  Sum { terms: [self], constant: Ratio(0) }
}
