// The simplified form of a formula, and arithmetic that keeps it simplified.
//
// Dimensions have been checked by now, so a length is just its number of base units. Products of
// sums aren't multiplied out, since that could make a formula exponentially longer.

part proofs/algebra

import ./evaluation { Context, applied, look_up }
import ./order
import ./ratio { Ratio }
import ./rational { Rational, fold, whole }
import ./syntax { Function }
import ./units { Units }

// The terms are in order, and no two have the same factors.
pub type Sum { pub readonly terms: List<Term>, pub readonly constant: Ratio }
  claim every term in @terms { term.varies() }

// The factors are in order, and none is the inverse of another.
pub data Term { coefficient: Ratio, factors: List<Factor> }

// An inverse factor divides its term.
pub type Factor { pub readonly base: Base, pub readonly is_inverse: Bool }
  claim @base.is_unknown()

// Something that can't be worked out until more of the context is known.
pub type Base = value(Text) | group(Sum) | call(Function, List<Sum>)

// It isn't zero, and isn't just a number.
pub spec fn Term.varies(self) -> Bool { @coefficient.exact() != whole(0) and @factors.size > 0 }

// A group or a call of constants has been worked out.
pub spec fn Base.is_unknown(self) -> Bool {
  match self {
    :value(_) => true
    :group(sum) => sum.terms.size > 0
    :call(function, arguments) => (function != :clamp or arguments.size == 3)
      and any sum in arguments { sum.terms.size > 0 }
  }
}

pub fn Sum.of_constant(take constant: Ratio) -> Sum {
  claim every context: Context { result.equals(old constant.exact(), context) }

  proof rational.zero_and_one(constant.exact())
  Sum { terms: [], constant }
}

pub fn Sum.of_base(take base: Base) -> Sum {
  proved require base.is_unknown()
  claim every name: Text {
    if (old base).lacks(name) { result.lacks(name) }
  }

  claim result.is_tight()
  claim every room: Int {
    if (old base).fits(room) { result.fits(room) }
  }

  claim every context: Context {
    if (old base).is_defined(context) { result.equals((old base).value_in(context), context) }
  }

  proof lone_parts_keep_their_values()
  term = Term { coefficient: Ratio(1), factors: [Factor { base, is_inverse: false }] }
  Sum { terms: [term], constant: Ratio(0) }
}

// Undoes `of_base`.
pub fn Sum.lone_base(self) -> read Base? {
  claim if result is some(base) {
    every room: Int {
      if @fits(room) { base.fits(room) }
    }
  }

  claim if result is some(base) {
    base.is_unknown() and every name: Text {
      if @lacks(name) { base.lacks(name) }
    }
  }

  claim if result is some(base) {
    every context: Context {
      if @is_defined(context) {
        base.is_defined(context) and base.value_in(context) == @value_in(context)
      }
    }
  }

  proof lone_parts_keep_their_values()
  [term] = @terms else return none
  [factor] = term.factors else return none
  if factor.is_inverse or term.coefficient != Ratio(1) or not @constant.is_zero() { return none }
  factor.base
}

pub fn Sum.is_constant(self) -> Bool {
  claim if result {
    every context: Context { @equals(@constant.exact(), context) }
  }

  proof rational.zero_and_one(@constant.exact())
  @terms.is_empty()
}

pub fn Sum.is_zero(self) -> Bool { @is_constant() and @constant.is_zero() }

// Adds the name of each context value that the sum has.
pub fn Sum.add_names_to(self, edit names: Set<Text>) {
  claim every name: Text {
    names.has(name) == ((old names).has(name) or not @lacks(name))
  }

  for at, term in @terms {
    invariant every name: Text {
      names.has(name) == ((old names).has(name) or not terms_lack(@terms[..at], name))
    }

    term.add_names_to(edit names)
  }
}

fn Term.add_names_to(self, edit names: Set<Text>) {
  claim every name: Text {
    names.has(name) == ((old names).has(name) or not @lacks(name))
  }

  for factor in @factors { factor.base.add_names_to(edit names) }
}

fn Base.add_names_to(self, edit names: Set<Text>) {
  claim every name: Text {
    names.has(name) == ((old names).has(name) or not @lacks(name))
  }

  match self {
    :value(name) => names.add(name)
    :group(sum) => sum.add_names_to(edit names)
    :call(_, arguments) => for at, argument in arguments {
      invariant every name: Text {
        names.has(name) == ((old names).has(name) or not sums_lack(arguments[..at], name))
      }

      argument.add_names_to(edit names)
    }
  }
}

pub fn Sum.scaled(take self, scale: Ratio) -> Sum {
  claim every name: Text {
    if (old self).lacks(name) { result.lacks(name) }
  }

  claim if (old self).is_tight() { result.is_tight() }
  claim every room: Int {
    if (old self).fits(room) { result.fits(room) }
  }

  claim if scale.exact() != whole(0) { result.terms.size == (old self).terms.size }
  claim every context: Context {
    if (old self).is_defined(context) {
      result.equals(scale.exact().times((old self).value_in(context)), context)
    }
  }

  if scale.is_zero() { return Sum.of_constant(scale) }

  proof nonzero_times_nonzero()
  var terms = List<Term>()
  for term in take @terms {
    terms.push(Term { coefficient: term.coefficient.times(scale), factors: term.factors })
  }

  sum = Sum { terms, constant: @constant.times(scale) }
  proof scaling_each_part_scales_the_sum(sum, old self, scale)
  sum
}

// Returns the sum in a form that can be multiplied. A constant gives a term with no factors.
pub fn Sum.into_term(take self) -> Term {
  claim every name: Text {
    if (old self).lacks(name) { result.lacks(name) }
  }

  claim every room: Int {
    if (old self).fits_as_factor(room) { result.fits(room) }
  }

  claim (result.coefficient.exact() == whole(0)) == (old self).is_zero()
  claim every context: Context {
    if (old self).is_defined(context) { result.equals((old self).value_in(context), context) }
  }

  proof lone_parts_keep_their_values()
  if @is_constant() { return Term { coefficient: @constant, factors: [] } }
  if @terms.size == 1 and @constant.is_zero() { return @terms.remove(0) }

  // The first coefficient is taken out, so that (a - b) and (2b - 2a) are the same factor.
  coefficient = @terms[0].coefficient
  scale = coefficient.reciprocal() else panic("a sum has no term that's zero")
  proof scaling_is_undone(coefficient.exact())
  proof rational.reciprocal_cancels(coefficient.exact())
  Term { coefficient, factors: [Factor { base: :group(@scaled(scale)), is_inverse: false }] }
}

pub fn Term.reciprocal(take self) -> Term {
  proved require @coefficient.exact() != whole(0)
  claim every name: Text {
    if (old self).lacks(name) { result.lacks(name) }
  }

  claim every room: Int {
    if (old self).fits(room) { result.fits(room) }
  }

  claim every context: Context {
    if (old self).is_defined(context) and (old self).value_in(context) != whole(0) {
      result.equals((old self).value_in(context).reciprocal(), context)
    }
  }

  coefficient = @coefficient.reciprocal() else panic("a zero divisor is refused first")
  var factors = List<Factor>()
  for factor in take @factors {
    factors.push(Factor { base: factor.base, is_inverse: not factor.is_inverse })
  }

  term = Term { coefficient, factors }
  proof flipping_each_part_flips_the_term(term, old self)
  term
}

pub fn sum_of(take parts: List<Sum>) -> Sum {
  claim every name: Text {
    if sums_lack(old parts, name) { result.lacks(name) }
  }

  claim if old parts is [only] and only.is_tight() { result.is_tight() }
  claim every room: Int {
    if sums_fit(old parts, room) { result.fits(room) }
  }

  claim every context: Context {
    if are_defined(old parts, context) {
      result.equals(fold(:add, values_of(old parts, context)), context)
    }
  }

  var terms = List<Term>(), constant = Ratio(0)
  proof rational.zero_and_one(whole(0))
  for at, part in take parts {
    // The terms and the constant add up to the parts so far.
    invariant add_up_to(terms, constant.exact(), (old parts)[..at])

    invariant if at == 0 { terms.size == 0 and constant.exact() == whole(0) }

    proof add_one_part(terms, constant.exact(), old parts, at)
    constant = constant.plus(part.constant)
    terms.append(part.terms)
  }

  spec unsorted = terms
  terms.sort_with(order.is_term_before)
  proof reorder_terms(terms, unsorted)
  Sum { terms: with_like_terms_collected(terms), constant }
}

fn with_like_terms_collected(take sorted: List<Term>) -> List<Term> {
  proved require every term in sorted { term.varies() }
  claim every term in result { term.varies() }
  claim every name: Text {
    if terms_lack(old sorted, name) { terms_lack(result, name) }
  }

  claim result.size <= (old sorted).size
  claim every room: Int {
    if terms_fit(old sorted, room) { terms_fit(result, room) }
  }

  claim have_same_total(result, old sorted)

  var terms = List<Term>()
  for at, term in take sorted {
    // Collecting hasn't changed the total of the terms so far.
    invariant have_same_total(terms, (old sorted)[..at])

    spec before = terms
    if terms.last() is some(last) and last.factors == term.factors {
      coefficient = last.coefficient.plus(term.coefficient)
      proof collect_like_terms(terms, term, coefficient)
      _ = terms.pop()
      if not coefficient.is_zero() { terms.push(Term { coefficient, factors: term.factors }) }
    } else {
      terms.push(term)
    }

    proof take_one_term(terms, before, old sorted, at)
  }

  terms
}

pub fn product_of(take parts: List<Term>) -> Sum {
  claim every name: Text {
    if terms_lack(old parts, name) { result.lacks(name) }
  }

  claim every room: Int {
    if terms_fit(old parts, room) { result.fits_as_factor(room) }
  }

  claim every context: Context {
    if every part in old parts { part.is_defined(context) } {
      result.equals(total_of(:multiply, old parts, context), context)
    }
  }

  var factors = List<Factor>(), coefficient = Ratio(1)
  proof rational.zero_and_one(whole(1))
  for at, part in take parts {
    invariant multiply_to(coefficient.exact(), factors, (old parts)[..at])
    invariant every name: Text {
      if terms_lack(old parts, name) { factors_lack(factors, name) }
    }

    invariant every room: Int {
      if terms_fit(old parts, room) { factors_fit(factors, room) }
    }

    proof multiply_one_part(coefficient.exact(), factors, old parts, at)
    coefficient = coefficient.times(part.coefficient)
    factors.append(part.factors)
  }

  spec unsorted = factors
  factors.sort_with(order.is_factor_before)
  proof reorder_factors(factors, unsorted)
  term = Term { coefficient, factors: with_inverses_cancelled(factors) }

  term.into_sum()
}

fn with_inverses_cancelled(take sorted: List<Factor>) -> List<Factor> {
  claim every name: Text {
    if factors_lack(old sorted, name) { factors_lack(result, name) }
  }

  claim every room: Int {
    if factors_fit(old sorted, room) { factors_fit(result, room) }
  }

  claim have_same_product(result, old sorted)

  var factors = List<Factor>()
  for at, factor in take sorted {
    // Cancelling hasn't changed the product of the factors so far.
    invariant have_same_product(factors, (old sorted)[..at])

    spec before = factors
    if factors.last() is some(last) and last.is_inverse_of(factor) {
      proof cancel_inverses(factors, factor)
      _ = factors.pop()
    } else {
      factors.push(factor)
    }

    proof take_one_factor(factors, before, old sorted, at)
  }

  factors
}

fn Factor.is_inverse_of(self, other: Factor) -> Bool {
  @is_inverse != other.is_inverse and @base == other.base
}

fn Term.into_sum(take self) -> Sum {
  claim every name: Text {
    if (old self).lacks(name) { result.lacks(name) }
  }

  claim every room: Int {
    if (old self).fits(room) { result.fits_as_factor(room) }
  }

  claim every context: Context {
    if (old self).is_defined(context) { result.equals((old self).value_in(context), context) }
  }

  proof lone_parts_keep_their_values()
  proof zero_times_anything()
  if @coefficient.is_zero() or @factors.is_empty() { return Sum.of_constant(@coefficient) }

  // A lone group is multiplied out, so that its terms can be collected with others.
  if @factors is [Factor { base: :group(sum), is_inverse: false }] {
    proof one_more_level_fits_a_factor()
    return sum.scaled(@coefficient)
  }

  Sum { terms: [self], constant: Ratio(0) }
}

// What the simplified form means, for claims. It's defined unless it divides by zero.

pub spec fn Sum.equals(self, number: Rational, context: Context) -> Bool {
  @is_defined(context) and @value_in(context) == number
}

pub spec fn Term.equals(self, number: Rational, context: Context) -> Bool {
  @is_defined(context) and @value_in(context) == number
}

pub spec fn Sum.value_in(self, context: Context) -> Rational {
  fold(:add, @terms.map(term => term.value_in(context))).plus(@constant.exact())
}

pub spec fn Term.value_in(self, context: Context) -> Rational {
  @coefficient.exact().times(fold(:multiply, @factors.map(factor => factor.value_in(context))))
}

pub spec fn Factor.value_in(self, context: Context) -> Rational {
  if @is_inverse { @base.value_in(context).reciprocal() } else { @base.value_in(context) }
}

pub spec fn Base.value_in(self, context: Context) -> Rational {
  match self {
    :value(name) => look_up(context, name)
    :group(sum) => sum.value_in(context)
    :call(function, arguments) => applied(function, arguments.map(sum => sum.value_in(context)))
  }
}

pub spec fn Sum.is_defined(self, context: Context) -> Bool {
  every term in @terms { term.is_defined(context) }
}

pub spec fn Term.is_defined(self, context: Context) -> Bool {
  every factor in @factors { factor.is_defined(context) }
}

pub spec fn Factor.is_defined(self, context: Context) -> Bool {
  @base.is_defined(context) and not (@is_inverse and @base.value_in(context) == whole(0))
}

pub spec fn Base.is_defined(self, context: Context) -> Bool {
  match self {
    :value(_) => true
    :group(sum) => sum.is_defined(context)
    :call(_, arguments) => arguments.size > 0 and every sum in arguments { sum.is_defined(context) }
  }
}

pub spec fn are_defined(sums: [Sum], context: Context) -> Bool {
  every sum in sums { sum.is_defined(context) }
}

pub spec fn values_of(sums: [Sum], context: Context) -> [Rational] {
  sums.map(sum => sum.value_in(context))
}

pub spec fn total_of(operation: rational.Operation, terms: [Term], context: Context) -> Rational {
  fold(operation, terms.map(term => term.value_in(context)))
}

// Whether the simplified form is free of a context value, for claims.

pub spec fn Sum.lacks(self, name: Str) -> Bool {
  every term in @terms { term.lacks(name) }
}

pub spec fn Term.lacks(self, name: Str) -> Bool {
  every factor in @factors { factor.base.lacks(name) }
}

pub spec fn Base.lacks(self, name: Str) -> Bool {
  match self {
    :value(own) => own != name
    :group(sum) => sum.lacks(name)
    :call(_, arguments) => every sum in arguments { sum.lacks(name) }
  }
}

pub spec fn sums_lack(sums: [Sum], name: Str) -> Bool {
  every sum in sums { sum.lacks(name) }
}

pub spec fn terms_lack(terms: [Term], name: Str) -> Bool {
  every term in terms { term.lacks(name) }
}

spec fn factors_lack(factors: [Factor], name: Str) -> Bool {
  every factor in factors { factor.base.lacks(name) }
}

// Each of its context values has a unit.
pub spec fn Sum.is_in(self, units: Units) -> Bool {
  every name: Text { units.has_unit_for(name) or @lacks(name) }
}

pub spec fn Term.is_in(self, units: Units) -> Bool {
  every name: Text { units.has_unit_for(name) or @lacks(name) }
}

pub spec fn Base.is_in(self, units: Units) -> Bool {
  every name: Text { units.has_unit_for(name) or @lacks(name) }
}

// Whether the simplified form can be shown in `room` levels of parentheses, for claims.

pub spec fn Sum.fits(self, room: Int) -> Bool {
  every term in @terms { term.fits(room) }
}

pub spec fn Term.fits(self, room: Int) -> Bool {
  every factor in @factors { factor.base.fits(room) }
}

pub spec fn Base.fits(self, room: Int) -> Bool {
  match self {
    :value(_) => true
    :group(sum) => room > 0 and sum.fits(room - 1)
    :call(_, arguments) => room > 0 and every sum in arguments { sum.fits(room - 1) }
  }
}

// It can be multiplied without becoming a group.
pub spec fn Sum.is_tight(self) -> Bool {
  @terms.size == 0 or (@terms.size == 1 and @constant.exact() == whole(0))
}

pub spec fn Sum.fits_as_factor(self, room: Int) -> Bool {
  @fits(room) and (@is_tight() or (room > 0 and @fits(room - 1)))
}

pub spec fn sums_fit(sums: [Sum], room: Int) -> Bool {
  every sum in sums { sum.fits(room) }
}

pub spec fn terms_fit(terms: [Term], room: Int) -> Bool {
  every term in terms { term.fits(room) }
}

spec fn factors_fit(factors: [Factor], room: Int) -> Bool {
  every factor in factors { factor.base.fits(room) }
}
