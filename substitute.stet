// Puts values from the context into a simplified formula, and simplifies it again.

import ./algebra { Base, Sum, Term, product_of, sum_of }
import ./divisors { Divisor, are_inner_first, check_divisor, divisors_lack, none_is_zero }
import ./errors { FormulaError, refusal }
import ./evaluation { Context, agrees }
import ./extremes { NestedCalls, call_of }
import ./ratio { Ratio }
import ./rational { Rational }

// Some of a context's lengths, in base units, by the names that deferred units were declared with.
pub type Values = Map<Text, Ratio>

// Something that a sum divides by has become zero. A sum doesn't know where its / was.
data DividesByZero {}

// Returns a formula's sum with the values worked in, and those of its divisors that are still
// unknown.
pub fn work_in(values: Values, sum: Sum, divisors: [Divisor]) -> (Sum, List<Divisor>)
    fails FormulaError {
  {
    // The divisors go first, inner before outer, so that a zero is refused at its own /.
    remaining = remaining_divisors(divisors, values)
    (substitute(sum, values, :kept), remaining)
  } catch DividesByZero(_) {
    // The divisors should have found it. That isn't proved, so this blames the whole formula.
    fail refusal(0, :division_by_zero)
  }
}

// Working values in leaves a min inside a min closed, and this opens it up. If that makes a divisor
// zero, the sum has no simpler form, and stays as it is.
pub fn with_calls_opened(sum: Sum) -> Sum {
  substitute(sum, Map(), :opened) catch _ { sum }
}

// Refuses a divisor that has become zero, and returns those that are still unknown.
fn remaining_divisors(divisors: [Divisor], values: Values) -> List<Divisor>
    fails FormulaError | DividesByZero {
  claim every name: Text {
    if succeeds and (values.has(name) or divisors_lack(divisors, name)) {
      divisors_lack(result, name)
    }
  }

  claim every context: Context {
    if agrees(context, values) and are_inner_first(divisors, context) {
      if fails {
        not none_is_zero(divisors, context)
      } else {
        test_the_same(result, divisors, context)
      }
    }
  }

  var remaining = List<Divisor>()
  for divisor in divisors {
    sum = substitute(divisor.sum, values, :kept)
    check_divisor(divisor.offset, sum, edit remaining, divisor.setting)
  }

  remaining
}

fn substitute(sum: Sum, values: Values, nested_calls: NestedCalls) -> Sum fails DividesByZero {
  claim every name: Text {
    if succeeds and (values.has(name) or sum.lacks(name)) { result.lacks(name) }
  }

  claim every room: Int {
    if succeeds and sum.fits(room) { result.fits(room) }
  }

  claim every context: Context {
    if agrees(context, values) and sum.is_defined(context) {
      succeeds and result.equals(sum.value_in(context), context)
    }
  }

  var parts = List<Sum>()
  for at, term in sum.terms {
    invariant parts.size == at and every context: Context {
      if agrees(context, values) and sum.is_defined(context) {
        every i in 0..at { parts[i].equals(sum.terms[i].value_in(context), context) }
      }
    }

    parts.push(substitute_in_term(term, values, nested_calls))
  }

  parts.push(Sum.of_constant(sum.constant))
  sum_of(parts)
}

fn substitute_in_term(term: Term, values: Values, nested_calls: NestedCalls) -> Sum
    fails DividesByZero {
  claim every name: Text {
    if succeeds and (values.has(name) or term.lacks(name)) { result.lacks(name) }
  }

  claim every room: Int {
    if succeeds and term.fits(room) { result.fits(room) }
  }

  claim every context: Context {
    if agrees(context, values) and term.is_defined(context) {
      succeeds and result.equals(term.value_in(context), context)
    }
  }

  var parts = List<Term>()
  for at, factor in term.factors {
    invariant parts.size == at and every context: Context {
      if agrees(context, values) and term.is_defined(context) {
        every i in 0..at { parts[i].equals(term.factors[i].value_in(context), context) }
      }
    }

    invariant every name: Text {
      if values.has(name) or term.lacks(name) { algebra.terms_lack(parts, name) }
    }

    invariant every room: Int {
      if term.fits(room) { algebra.terms_fit(parts, room) }
    }

    part = substitute_in_base(factor.base, values, nested_calls).into_term()
    if factor.is_inverse and part.coefficient.is_zero() { fail DividesByZero {} }
    parts.push(if factor.is_inverse { part.reciprocal() } else { part })
  }

  parts.push(Sum.of_constant(term.coefficient).into_term())
  prove every x: Rational {
    x.times(term.coefficient.exact()) == term.coefficient.exact().times(x)
  }

  product_of(parts)
}

fn substitute_in_base(base: Base, values: Values, nested_calls: NestedCalls) -> Sum
    fails DividesByZero {
  proved require base.is_unknown()
  claim every name: Text {
    if succeeds and (values.has(name) or base.lacks(name)) { result.lacks(name) }
  }

  claim every room: Int {
    if succeeds and base.fits(room) { result.fits_as_factor(room) }
  }

  claim every context: Context {
    if agrees(context, values) and base.is_defined(context) {
      succeeds and result.equals(base.value_in(context), context)
    }
  }

  proof algebra.one_more_level_fits_a_factor()
  match base {
    :value(name) => if values.get(name) is some(value) {
      Sum.of_constant(value)
    } else {
      Sum.of_base(base)
    }
    :group(sum) => substitute(sum, values, nested_calls)
    :call(function, arguments) => {
      var parts = List<Sum>()
      for at, argument in arguments {
        invariant parts.size == at and every context: Context {
          if agrees(context, values) and base.is_defined(context) {
            every i in 0..at { parts[i].equals(arguments[i].value_in(context), context) }
          }
        }

        invariant every room: Int {
          if base.fits(room) { algebra.sums_fit(parts, room - 1) }
        }

        parts.push(substitute(argument, values, nested_calls))
      }

      call_of(function, parts, nested_calls)
    }
  }
}

spec fn test_the_same(divisors: [Divisor], original: [Divisor], context: Context) -> Bool {
  are_inner_first(divisors, context)
    and none_is_zero(divisors, context) == none_is_zero(original, context)
}
