// Simplifies a formula as it was written.

import ./algebra { Sum, Term, product_of, sum_of }
import ./errors { FormulaError, refusal }
import ./extremes { call_of }
import ./ratio { Ratio }
import ./syntax { Expression }

// Something that the formula divides by, which could still turn out to be zero. `offset` is where
// its / is. It's kept even if it cancels, so that a division by zero is refused whichever order the
// context's values arrive in.
pub data Divisor { offset: Size, sum: Sum }

// Adds the expression's unknown divisors to the list, with inner ones first.
pub fn simplify(expression: Expression, edit divisors: List<Divisor>) -> Sum fails FormulaError {
  match expression {
    :number(amount) | :fixed(amount) => Sum.of_constant(amount)
    :deferred(share, name) => Sum.of_base(:value(name)).scaled(share)
    :sum(operands) => {
      var parts = List<Sum>()
      for operand in operands {
        part = simplify(operand.expression, edit divisors)
        parts.push(if operand.is_inverse { part.scaled(Ratio(-1)) } else { part })
      }

      sum_of(parts)
    }
    :product(operands) => {
      var parts = List<Term>()
      for operand in operands {
        part = simplify(operand.expression, edit divisors)
        if operand.is_inverse { check_divisor(operand.offset, part, edit divisors) }
        term = part.into_term()
        parts.push(if operand.is_inverse { term.reciprocal() } else { term })
      }

      product_of(parts)
    }
    :call(call) => {
      var arguments = List<Sum>()
      for argument in call.arguments { arguments.push(simplify(argument, edit divisors)) }
      call_of(call.function, arguments)
    }
  }
}

// Refuses a divisor that's zero, and keeps one that isn't known yet.
pub fn check_divisor(offset: Size, sum: Sum, edit divisors: List<Divisor>) fails FormulaError {
  if sum.is_zero() { fail refusal(offset, :division_by_zero) }
  if not sum.is_constant() { divisors.push(Divisor { offset, sum }) }
}
