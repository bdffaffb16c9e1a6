// Simplifies a formula as it was written.

import ./algebra { Sum, Term, product_of, sum_of, sums_fit, sums_lack, terms_fit, terms_lack }
import ./errors { FormulaError }
import ./evaluation {
  Context, as_added, as_multiplied, can_add, can_multiply, has_result, result_of,
}
import ./extremes { call_of }
import ./nesting { fits, fits_as_factor, is_tight }
import ./ratio { Ratio }
import ./rational { whole }
import ./syntax { Call, Expression, Operand }

// Something that the formula divides by, which could still turn out to be zero. `offset` is where
// its / is, in the text of `setting` if there's one. It's kept even if it cancels, so that a
// division by zero is refused whichever order the context's values arrive in.
pub type Divisor {
  pub readonly offset: Size,
  pub readonly sum: Sum,
  pub readonly setting: Text? = none,
}
  claim @sum.terms.size > 0

// Adds the expression's unknown divisors to the list, with inner ones first.
pub fn simplify(expression: Expression, edit divisors: List<Divisor>) -> Sum fails FormulaError {
  claim every context: Context {
    if has_result(expression, context) {
      succeeds and result.equals(result_of(expression, context), context)
    }
  }

  claim if succeeds {
    every context: Context {
      now_test(divisors, old divisors, has_result(expression, context), context)
    }
  }

  claim every name: Text {
    if succeeds and expression.lacks(name) {
      result.lacks(name)
        and (if divisors_lack(old divisors, name) { divisors_lack(divisors, name) })
    }
  }

  claim every room: Int {
    if succeeds and fits(expression, room) {
      result.fits(room) and if is_tight(expression) { result.fits_as_factor(room) }
    }
  }

  match expression {
    :number(amount) | :fixed(amount) => Sum.of_constant(amount)
    :deferred(share, name) => Sum.of_base(:value(name)).scaled(share)
    :sum(operands) => sum_of(parts_to_add(operands, edit divisors))
    :product(operands) => product_of(parts_to_multiply(operands, edit divisors))
    :call(call) => call_of(call.function, arguments_of(call, edit divisors), :opened)
    :reference(reference) => {
      proof join_divisors(divisors, reference.definition.divisors)
      divisors.extend(reference.definition.divisors)
      reference.definition.sum
    }
  }
}

fn parts_to_add(operands: [Operand], edit divisors: List<Divisor>) -> List<Sum> fails FormulaError {
  claim every context: Context {
    if can_add(operands, context) { succeeds and are_added(result, operands, context) }
  }

  claim if succeeds {
    every context: Context {
      now_test(divisors, old divisors, can_add(operands, context), context)
    }
  }

  claim every name: Text {
    if succeeds and operands_lack(operands, name) {
      sums_lack(result, name)
        and (if divisors_lack(old divisors, name) { divisors_lack(divisors, name) })
    }
  }

  claim if succeeds {
    result.size == operands.size and every room: Int { are_as_shallow(result, operands, room) }
  }

  var parts = List<Sum>()
  for at, operand in operands {
    invariant every context: Context {
      now_test(divisors, old divisors, can_add(operands[..at], context), context)
        and if can_add(operands[..at], context) { are_added(parts, operands[..at], context) }
    }

    part = simplify(operand.expression, edit divisors)
    parts.push(if operand.is_inverse { part.scaled(Ratio(-1)) } else { part })
  }

  parts
}

fn parts_to_multiply(operands: [Operand], edit divisors: List<Divisor>) -> List<Term>
    fails FormulaError {
  claim every context: Context {
    if can_multiply(operands, context) { succeeds and are_multiplied(result, operands, context) }
  }

  claim if succeeds {
    every context: Context {
      now_test(divisors, old divisors, can_multiply(operands, context), context)
    }
  }

  claim every name: Text {
    if succeeds and operands_lack(operands, name) {
      terms_lack(result, name)
        and (if divisors_lack(old divisors, name) { divisors_lack(divisors, name) })
    }
  }

  claim every room: Int {
    if succeeds and operands.all(operand => fits_as_factor(operand.expression, room)) {
      terms_fit(result, room)
    }
  }

  var parts = List<Term>()
  for operand in operands {
    part = simplify(operand.expression, edit divisors)
    if operand.is_inverse { check_divisor(operand.offset, part, edit divisors) }
    term = part.into_term()
    parts.push(if operand.is_inverse { term.reciprocal() } else { term })
  }

  parts
}

fn arguments_of(call: Call, edit divisors: List<Divisor>) -> List<Sum> fails FormulaError {
  claim every context: Context {
    if have_results(call.arguments, context) {
      succeeds and are_results(result, call.arguments, context)
    }
  }

  claim if succeeds {
    every context: Context {
      now_test(divisors, old divisors, have_results(call.arguments, context), context)
    }
  }

  claim every name: Text {
    if succeeds and call.arguments.all(argument => argument.lacks(name)) {
      sums_lack(result, name)
        and (if divisors_lack(old divisors, name) { divisors_lack(divisors, name) })
    }
  }

  claim if succeeds { result.size == call.arguments.size }
  claim every room: Int {
    if succeeds and call.arguments.all(argument => fits(argument, room)) { sums_fit(result, room) }
  }

  var parts = List<Sum>()
  for argument in call.arguments { parts.push(simplify(argument, edit divisors)) }

  parts
}

// Refuses a divisor that's zero, and keeps one that isn't known yet.
pub fn check_divisor(offset: Size, sum: Sum, edit divisors: List<Divisor>, setting: Str? = none)
    fails FormulaError {
  claim every name: Text {
    if sum.lacks(name) and divisors_lack(old divisors, name) { divisors_lack(divisors, name) }
  }

  claim every context: Context {
    spec is_nonzero = sum.value_in(context) != whole(0)
    if fails {
      not is_nonzero
    } else {
      none_is_zero(divisors, context) == (none_is_zero(old divisors, context) and is_nonzero)
    }
  }

  claim every context: Context {
    if are_inner_first(old divisors, context)
        and (sum.is_defined(context) or not none_is_zero(old divisors, context)) {
      are_inner_first(divisors, context)
    }
  }

  claim fails == sum.is_zero()

  if sum.is_zero() {
    fail FormulaError { offset, problem: :division_by_zero, setting }
  }

  if not sum.is_constant() { divisors.push(Divisor { offset, sum, setting }) }
}

// Says that the divisors are in this setting's text, apart from those that came from another's.
pub fn placed_in(name: Str, divisors: [Divisor]) -> List<Divisor> {
  claim can_stand_for(result, divisors)

  divisors.map(divisor => Divisor { ..divisor, setting: divisor.setting else Text(name) })
}

// Each reference brings its setting's divisors, so they'd multiply from one setting to the next.
// Of those that are equal, only the first could be reported.
pub fn without_repeats(divisors: [Divisor]) -> List<Divisor> {
  claim can_stand_for(result, divisors)

  var kept = List<Divisor>(), seen = Set<Sum>()
  for divisor in divisors {
    invariant every sum in seen {
      any earlier in kept { earlier.sum == sum }
    }

    if seen.has(divisor.sum) { continue }
    seen.add(divisor.sum)
    kept.push(divisor)
  }

  kept
}

pub spec fn divisors_lack(divisors: [Divisor], name: Str) -> Bool {
  every divisor in divisors { divisor.sum.lacks(name) }
}

pub spec fn none_is_zero(divisors: [Divisor], context: Context) -> Bool {
  every divisor in divisors { divisor.sum.value_in(context) != whole(0) }
}

// A divisor only divides by zero itself if one before it is zero.
pub spec fn are_inner_first(divisors: [Divisor], context: Context) -> Bool {
  every at in 0..divisors.size {
    if none_is_zero(divisors[..at], context) { divisors[at].sum.is_defined(context) }
  }
}

// The two lists are zero in the same contexts, and the first needs no more than the second.
spec fn can_stand_for(divisors: [Divisor], original: [Divisor]) -> Bool {
  (every name: Text {
    if divisors_lack(original, name) { divisors_lack(divisors, name) }
  })
    and every context: Context {
      none_is_zero(divisors, context) == none_is_zero(original, context)
        and if are_inner_first(original, context) { are_inner_first(divisors, context) }
    }
}

proof fn join_divisors(first: [Divisor], second: [Divisor]) {
  claim every context: Context {
    if are_inner_first(second, context) {
      now_test(first + second, first, none_is_zero(second, context), context)
    }
  }
}

// The divisors test all that they did before, and now test the condition as well.
spec fn now_test(
  divisors: [Divisor],
  before: [Divisor],
  condition: Bool,
  context: Context,
) -> Bool {
  none_is_zero(divisors, context) == (none_is_zero(before, context) and condition)
    and if are_inner_first(before, context) { are_inner_first(divisors, context) }
}

spec fn are_added(parts: [Sum], operands: [Operand], context: Context) -> Bool {
  parts.size == operands.size
    and every i in 0..parts.size { parts[i].equals(as_added(operands[i], context), context) }
}

spec fn are_multiplied(parts: [Term], operands: [Operand], context: Context) -> Bool {
  parts.size == operands.size and every i in 0..parts.size {
    parts[i].equals(as_multiplied(operands[i], context), context)
  }
}

spec fn have_results(arguments: [Expression], context: Context) -> Bool {
  every argument in arguments { has_result(argument, context) }
}

spec fn are_results(parts: [Sum], arguments: [Expression], context: Context) -> Bool {
  parts.size == arguments.size
    and every i in 0..parts.size { parts[i].equals(result_of(arguments[i], context), context) }
}

spec fn operands_lack(operands: [Operand], name: Str) -> Bool {
  every operand in operands { operand.expression.lacks(name) }
}

spec fn are_as_shallow(parts: [Sum], operands: [Operand], room: Int) -> Bool {
  parts.size == operands.size and every i in 0..parts.size {
    if fits(operands[i].expression, room) {
      parts[i].fits(room) and if is_tight(operands[i].expression) { parts[i].fits_as_factor(room) }
    }
  }
}
