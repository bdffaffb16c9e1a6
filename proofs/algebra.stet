// Why each step of the arithmetic keeps a formula's value, in every context.

part of algebra

pub spec fn product_in(factors: [Factor], context: Context) -> Rational {
  fold(:multiply, factors.map(factor => factor.value_in(context)))
}

spec fn are_terms_defined(terms: [Term], context: Context) -> Bool {
  every term in terms { term.is_defined(context) }
}

spec fn are_factors_defined(factors: [Factor], context: Context) -> Bool {
  every factor in factors { factor.is_defined(context) }
}

proof fn zero_times_anything() {
  claim every x: Rational { whole(0).times(x) == whole(0) }
}

proof fn nonzero_times_nonzero() {
  claim every x: Rational {
    every y: Rational {
      if x != whole(0) and y != whole(0) { x.times(y) != whole(0) }
    }
  } by {
    rational.product_is_zero(x, y)
  }
}

proof fn lone_parts_keep_their_values() {
  claim every x: Rational {
    x.plus(whole(0)) == x
      and whole(0).plus(x) == x
      and x.times(whole(1)) == x
      and whole(1).times(x) == x
  } by {
    rational.zero_and_one(x)
  }
}

proof fn scaling_is_undone(scale: Rational) {
  require scale != whole(0)
  claim every x: Rational { scale.times(scale.reciprocal().times(x)) == x } by {
    rational.times_associates(scale, scale.reciprocal(), x)
    rational.reciprocal_cancels(scale)
    rational.zero_and_one(x)
  }
}

spec fn are_scaled(scaled: [Term], terms: [Term], scale: Ratio) -> Bool {
  scaled.size == terms.size and every i in 0..terms.size {
    scaled[i].factors == terms[i].factors
      and scaled[i].coefficient.exact() == terms[i].coefficient.exact().times(scale.exact())
  }
}

proof fn scaling_each_part_scales_the_sum(scaled: Sum, sum: Sum, scale: Ratio) {
  require are_scaled(scaled.terms, sum.terms, scale)
  require scaled.constant.exact() == sum.constant.exact().times(scale.exact())
  claim every context: Context {
    if sum.is_defined(context) {
      scaled.equals(scale.exact().times(sum.value_in(context)), context)
    }
  } by {
    prove every i in 0..sum.terms.size {
      scaled.terms[i].value_in(context) == scale.exact().times(sum.terms[i].value_in(context))
    } by {
      rational.times_associates(
        scale.exact(),
        sum.terms[i].coefficient.exact(),
        product_in(sum.terms[i].factors, context),
      )
    }

    rational.sum_of_scaled(
      scale.exact(),
      sum.terms.map(term => term.value_in(context)),
      scaled.terms.map(term => term.value_in(context)),
    )
    rational.times_commutes(scale.exact(), sum.constant.exact())
    rational.times_distributes(
      scale.exact(),
      total_of(:add, sum.terms, context),
      sum.constant.exact(),
    )
  }
}

spec fn are_flipped(flipped: [Factor], factors: [Factor]) -> Bool {
  flipped.size == factors.size and every i in 0..factors.size {
    flipped[i].base == factors[i].base and flipped[i].is_inverse != factors[i].is_inverse
  }
}

proof fn flipping_each_part_flips_the_term(flipped: Term, term: Term) {
  require are_flipped(flipped.factors, term.factors)
  require flipped.coefficient.exact() == term.coefficient.exact().reciprocal()
  claim every context: Context {
    if term.is_defined(context) and term.value_in(context) != whole(0) {
      flipped.equals(term.value_in(context).reciprocal(), context)
    }
  } by {
    rational.reciprocal_of_product(term.coefficient.exact(), product_in(term.factors, context))
    prove every i in 0..term.factors.size {
      flipped.factors[i].value_in(context) == term.factors[i].value_in(context).reciprocal()
    } by {
      if term.factors[i].is_inverse {
        rational.reciprocal_cancels(term.factors[i].base.value_in(context))
      }
    }

    rational.product_of_reciprocals(
      term.factors.map(factor => factor.value_in(context)),
      flipped.factors.map(factor => factor.value_in(context)),
    )
  }
}

spec fn add_up_to(terms: [Term], constant: Rational, parts: [Sum]) -> Bool {
  every context: Context {
    if are_defined(parts, context) {
      are_terms_defined(terms, context)
        and total_of(:add, terms, context).plus(constant) == fold(:add, values_of(parts, context))
    }
  }
}

proof fn add_one_part(terms: [Term], constant: Rational, parts: [Sum], at: Int) {
  require 0 <= at < parts.size, add_up_to(terms, constant, parts[..at])

  spec part = parts[at]
  claim add_up_to(terms + part.terms, constant.plus(part.constant.exact()), parts[..at + 1])

  prove every context: Context {
    total_of(:add, terms + part.terms, context).plus(constant.plus(part.constant.exact()))
      == total_of(:add, terms, context).plus(constant).plus(part.value_in(context))
  } by {
    rational.fold_of_joined(
      :add,
      terms.map(term => term.value_in(context)),
      part.terms.map(term => term.value_in(context)),
    )
    rational.middle_two_swap(
      :add,
      total_of(:add, terms, context),
      total_of(:add, part.terms, context),
      constant,
      part.constant.exact(),
    )
  }
}

spec fn have_same_total(terms: [Term], original: [Term]) -> Bool {
  every context: Context {
    if are_terms_defined(original, context) {
      are_terms_defined(terms, context)
        and total_of(:add, terms, context) == total_of(:add, original, context)
    }
  }
}

proof fn reorder_terms(terms: [Term], original: [Term]) {
  require is_permutation(terms, original)
  claim have_same_total(terms, original)
  claim every room: Int {
    if terms_fit(original, room) { terms_fit(terms, room) }
  }

  prove every context: Context {
    total_of(:add, terms, context) == total_of(:add, original, context)
  } by {
    rational.fold_of_reordered(
      :add,
      terms.map(term => term.value_in(context)),
      original.map(term => term.value_in(context)),
    )
  }
}

proof fn collect_like_terms(terms: [Term], term: Term, coefficient: Ratio) {
  require terms.size > 0

  spec (rest, last) = (terms[..terms.size - 1], terms[terms.size - 1])

  require last.factors == term.factors
  require coefficient.exact() == last.coefficient.exact().plus(term.coefficient.exact())

  claim have_same_total(rest + [Term { coefficient, factors: term.factors }], terms + [term])
  claim if coefficient.exact() == whole(0) { have_same_total(rest, terms + [term]) }

  prove every context: Context {
    total_of(:add, terms + [term], context) == total_of(:add, rest, context)
      .plus(coefficient.exact().times(product_in(term.factors, context)))
  } by {
    factors = product_in(term.factors, context)
    rational.times_distributes(factors, last.coefficient.exact(), term.coefficient.exact())
    rational.times_commutes(factors, last.coefficient.exact())
    rational.times_commutes(factors, term.coefficient.exact())
    rational.times_commutes(factors, coefficient.exact())
    rational.plus_associates(
      total_of(:add, rest, context),
      last.value_in(context),
      term.value_in(context),
    )
  }

  prove every context: Context {
    total_of(:add, rest, context).plus(whole(0).times(product_in(term.factors, context)))
      == total_of(:add, rest, context)
  } by {
    rational.zero_and_one(product_in(term.factors, context))
    rational.zero_and_one(total_of(:add, rest, context))
  }
}

proof fn take_one_term(terms: [Term], before: [Term], all: [Term], at: Int) {
  require 0 <= at < all.size,
    have_same_total(before, all[..at]),
    have_same_total(terms, before + [all[at]])
  claim have_same_total(terms, all[..at + 1])
}

spec fn multiply_to(coefficient: Rational, factors: [Factor], parts: [Term]) -> Bool {
  every context: Context {
    if are_terms_defined(parts, context) {
      are_factors_defined(factors, context)
        and coefficient.times(product_in(factors, context)) == total_of(:multiply, parts, context)
    }
  }
}

proof fn multiply_one_part(coefficient: Rational, factors: [Factor], parts: [Term], at: Int) {
  require 0 <= at < parts.size, multiply_to(coefficient, factors, parts[..at])

  spec part = parts[at]
  claim multiply_to(
    coefficient.times(part.coefficient.exact()),
    factors + part.factors,
    parts[..at + 1],
  )

  prove every context: Context {
    coefficient.times(part.coefficient.exact()).times(product_in(factors + part.factors, context))
      == coefficient.times(product_in(factors, context)).times(part.value_in(context))
  } by {
    rational.fold_of_joined(
      :multiply,
      factors.map(factor => factor.value_in(context)),
      part.factors.map(factor => factor.value_in(context)),
    )
    rational.middle_two_swap(
      :multiply,
      coefficient,
      part.coefficient.exact(),
      product_in(factors, context),
      product_in(part.factors, context),
    )
  }
}

spec fn have_same_product(factors: [Factor], original: [Factor]) -> Bool {
  every context: Context {
    if are_factors_defined(original, context) {
      are_factors_defined(factors, context)
        and product_in(factors, context) == product_in(original, context)
    }
  }
}

proof fn reorder_factors(factors: [Factor], original: [Factor]) {
  require is_permutation(factors, original)
  claim have_same_product(factors, original)
  claim every room: Int {
    if factors_fit(original, room) { factors_fit(factors, room) }
  }

  claim every name: Text {
    if factors_lack(original, name) { factors_lack(factors, name) }
  }

  prove every context: Context {
    product_in(factors, context) == product_in(original, context)
  } by {
    rational.fold_of_reordered(
      :multiply,
      factors.map(factor => factor.value_in(context)),
      original.map(factor => factor.value_in(context)),
    )
  }
}

proof fn cancel_inverses(factors: [Factor], factor: Factor) {
  require factors.size > 0

  spec (rest, last) = (factors[..factors.size - 1], factors[factors.size - 1])

  require last.base == factor.base, last.is_inverse != factor.is_inverse

  claim have_same_product(rest, factors + [factor])

  prove every context: Context {
    if last.is_defined(context) and factor.is_defined(context) {
      product_in(factors + [factor], context) == product_in(rest, context)
    }
  } by {
    rational.reciprocal_cancels(factor.base.value_in(context))
    rational.times_associates(
      product_in(rest, context),
      last.value_in(context),
      factor.value_in(context),
    )
    rational.zero_and_one(product_in(rest, context))
  }
}

proof fn take_one_factor(factors: [Factor], before: [Factor], all: [Factor], at: Int) {
  require 0 <= at < all.size,
    have_same_product(before, all[..at]),
    have_same_product(factors, before + [all[at]])
  claim have_same_product(factors, all[..at + 1])
}

// A sum that isn't constant has a context value somewhere in it.
pub proof fn Sum.has_a_name(self) {
  require @terms.size > 0
  claim any name: Text { not @lacks(name) }

  base = @terms[0].factors[0].base
  if base is :value(name) { prove not base.lacks(name) }
  if base is :group(sum) { sum.has_a_name() }
  if base is :call(_, arguments) {
    if arguments.find_where(sum => sum.terms.size > 0) is some(at) { arguments[at].has_a_name() }
  }

  prove any name: Text { not base.lacks(name) }
}

// More room does no harm. Every other lemma about more room rests on this one.
pub proof fn sum_fits_in_more_room(sum: Sum, room: Int, more: Int) {
  require room <= more
  claim if sum.fits(room) { sum.fits(more) }

  prove every term in sum.terms {
    if term.fits(room) { term.fits(more) }
  } by {
    prove every factor in term.factors {
      if factor.base.fits(room) { factor.base.fits(more) }
    } by {
      if factor.base is :group(inner) { sum_fits_in_more_room(inner, room - 1, more - 1) }
      if factor.base is :call(_, arguments) {
        prove every inner in arguments {
          if inner.fits(room - 1) { inner.fits(more - 1) }
        } by {
          sum_fits_in_more_room(inner, room - 1, more - 1)
        }
      }
    }
  }
}

// With one more level, any sum can be a factor, whether or not it needs parentheses.
pub proof fn one_more_level_fits_a_factor() {
  claim every sum: Sum {
    every room: Int {
      if room > 0 and sum.fits(room - 1) { sum.fits_as_factor(room) }
    }
  } by {
    sum_fits_in_more_room(sum, room - 1, room)
  }
}
