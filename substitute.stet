// Puts values from the context into a simplified formula, and simplifies it again.

import ./algebra { Base, Sum, Term, product_of, sum_of }
import ./errors { FormulaError }
import ./extremes { call_of }
import ./ratio { Ratio }
import ./simplify { Divisor, check_divisor }

// Lengths in base units, by the names that deferred units were declared with.
pub type Values = Map<Text, Ratio>

// Refuses a divisor that has become zero, and returns those that are still unknown.
pub fn remaining_divisors(divisors: [Divisor], values: Values) -> List<Divisor> fails FormulaError {
  var remaining = List<Divisor>()
  for divisor in divisors {
    check_divisor(divisor.offset, substitute(divisor.sum, values), edit remaining)
  }

  remaining
}

// The sum's divisors have to be checked first. Each inverse factor is a factor of one of them, so
// none can then be zero here. That's true of a divisor's own inverse factors too, since the inner
// divisors come before it.
pub fn substitute(sum: Sum, values: Values) -> Sum {
  var parts: List<Sum> = [Sum.of_constant(sum.constant)]
  for term in sum.terms { parts.push(substitute_in_term(term, values)) }
  sum_of(parts)
}

fn substitute_in_term(term: Term, values: Values) -> Sum {
  var parts: List<Term> = [Term { coefficient: term.coefficient, factors: [] }]
  for factor in term.factors {
    part = substitute_in_base(factor.base, values).into_term()
    parts.push(if factor.is_inverse { part.reciprocal() } else { part })
  }

  product_of(parts)
}

fn substitute_in_base(base: Base, values: Values) -> Sum {
  match base {
    :value(name) => if values.get(name) is some(value) {
      Sum.of_constant(value)
    } else {
      Sum.of_base(base)
    }
    :group(sum) => substitute(sum, values)
    :call(function, arguments) => {
      var parts = List<Sum>()
      for argument in arguments { parts.push(substitute(argument, values)) }
      call_of(function, parts)
    }
  }
}
