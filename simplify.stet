// Simplifies a formula as it was written.

import ./algebra { Sum, Term, product_of, sum_of, sums_fit, sums_lack, terms_fit, terms_lack }
import ./divisors { Divisor, check_divisor, divisors_lack, join_divisors, now_test }
import ./errors { FormulaError }
import ./evaluation {
  Context, as_added, as_multiplied, can_add, can_multiply, has_result, result_of,
}
import ./extremes { call_of }
import ./nesting { fits, fits_as_factor, is_tight }
import ./ratio { Ratio }
import ./syntax { Call, Expression, Operand }

// Adds the expression's unknown divisors to the list, with inner ones first.
pub fn simplify(expression: Expression, edit divisors: List<Divisor>) -> Sum fails FormulaError {
  claim every context: Context {
    if has_result(expression, context) {
      succeeds and result.equals(result_of(expression, context), context)
    }
  }

  claim if succeeds {
    every context: Context {
      now_test(divisors, old divisors, has_result(expression, context), context)
    }
  }

  claim every name: Text {
    if succeeds and expression.lacks(name) {
      result.lacks(name)
        and (if divisors_lack(old divisors, name) { divisors_lack(divisors, name) })
    }
  }

  claim every room: Int {
    if succeeds and fits(expression, room) {
      result.fits(room) and if is_tight(expression) { result.fits_as_factor(room) }
    }
  }

  match expression {
    :number(amount) | :fixed(amount) => Sum.of_constant(amount)
    :deferred(share, name) => Sum.of_base(:value(name)).scaled(share)
    :sum(operands) => sum_of(parts_to_add(operands, edit divisors))
    :product(operands) => product_of(parts_to_multiply(operands, edit divisors))
    :call(call) => call_of(call.function, arguments_of(call, edit divisors), :opened)
    :reference(reference) => {
      proof join_divisors(divisors, reference.definition.divisors)
      divisors.extend(reference.definition.divisors)
      reference.definition.sum
    }
  }
}

fn parts_to_add(operands: [Operand], edit divisors: List<Divisor>) -> List<Sum> fails FormulaError {
  claim every context: Context {
    if can_add(operands, context) { succeeds and are_added(result, operands, context) }
  }

  claim if succeeds {
    every context: Context {
      now_test(divisors, old divisors, can_add(operands, context), context)
    }
  }

  claim every name: Text {
    if succeeds and operands_lack(operands, name) {
      sums_lack(result, name)
        and (if divisors_lack(old divisors, name) { divisors_lack(divisors, name) })
    }
  }

  claim if succeeds {
    result.size == operands.size and every room: Int { are_as_shallow(result, operands, room) }
  }

  var parts = List<Sum>()
  for at, operand in operands {
    invariant every context: Context {
      now_test(divisors, old divisors, can_add(operands[..at], context), context)
        and if can_add(operands[..at], context) { are_added(parts, operands[..at], context) }
    }

    part = simplify(operand.expression, edit divisors)
    parts.push(if operand.is_inverse { part.scaled(Ratio(-1)) } else { part })
  }

  parts
}

fn parts_to_multiply(operands: [Operand], edit divisors: List<Divisor>) -> List<Term>
    fails FormulaError {
  claim every context: Context {
    if can_multiply(operands, context) { succeeds and are_multiplied(result, operands, context) }
  }

  claim if succeeds {
    every context: Context {
      now_test(divisors, old divisors, can_multiply(operands, context), context)
    }
  }

  claim every name: Text {
    if succeeds and operands_lack(operands, name) {
      terms_lack(result, name)
        and (if divisors_lack(old divisors, name) { divisors_lack(divisors, name) })
    }
  }

  claim every room: Int {
    if succeeds and operands.all(operand => fits_as_factor(operand.expression, room)) {
      terms_fit(result, room)
    }
  }

  var parts = List<Term>()
  for operand in operands {
    part = simplify(operand.expression, edit divisors)
    if operand.is_inverse { check_divisor(operand.offset, part, edit divisors) }
    term = part.into_term()
    parts.push(if operand.is_inverse { term.reciprocal() } else { term })
  }

  parts
}

fn arguments_of(call: Call, edit divisors: List<Divisor>) -> List<Sum> fails FormulaError {
  claim every context: Context {
    if have_results(call.arguments, context) {
      succeeds and are_results(result, call.arguments, context)
    }
  }

  claim if succeeds {
    every context: Context {
      now_test(divisors, old divisors, have_results(call.arguments, context), context)
    }
  }

  claim every name: Text {
    if succeeds and call.arguments.all(argument => argument.lacks(name)) {
      sums_lack(result, name)
        and (if divisors_lack(old divisors, name) { divisors_lack(divisors, name) })
    }
  }

  claim if succeeds { result.size == call.arguments.size }
  claim every room: Int {
    if succeeds and call.arguments.all(argument => fits(argument, room)) { sums_fit(result, room) }
  }

  var parts = List<Sum>()
  for argument in call.arguments { parts.push(simplify(argument, edit divisors)) }

  parts
}

spec fn are_added(parts: [Sum], operands: [Operand], context: Context) -> Bool {
  parts.size == operands.size
    and every i in 0..parts.size { parts[i].equals(as_added(operands[i], context), context) }
}

spec fn are_multiplied(parts: [Term], operands: [Operand], context: Context) -> Bool {
  parts.size == operands.size and every i in 0..parts.size {
    parts[i].equals(as_multiplied(operands[i], context), context)
  }
}

spec fn have_results(arguments: [Expression], context: Context) -> Bool {
  every argument in arguments { has_result(argument, context) }
}

spec fn are_results(parts: [Sum], arguments: [Expression], context: Context) -> Bool {
  parts.size == arguments.size
    and every i in 0..parts.size { parts[i].equals(result_of(arguments[i], context), context) }
}

spec fn operands_lack(operands: [Operand], name: Str) -> Bool {
  every operand in operands { operand.expression.lacks(name) }
}

spec fn are_as_shallow(parts: [Sum], operands: [Operand], room: Int) -> Bool {
  parts.size == operands.size and every i in 0..parts.size {
    if fits(operands[i].expression, room) {
      parts[i].fits(room) and if is_tight(operands[i].expression) { parts[i].fits_as_factor(room) }
    }
  }
}
