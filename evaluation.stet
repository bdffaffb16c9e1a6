// What a formula's tree works out to, with no simplifying. Claims compare results with this.
// reading.stet does the same for a formula's text.

import ./ratio { Ratio }
import ./rational { Rational, fold, whole }
import ./substitute { Values }
import ./syntax { Expression, Function, Operand }

// Claims are about every such map. A name that isn't in it stands for 0, so each is a whole
// context. The few values that a caller has supplied are `Values`.
pub type Context = Map<Text, Ratio>

pub spec fn look_up(context: Context, name: Str) -> Rational {
  if context.get(name) is some(value) { value.exact() } else { whole(0) }
}

// The context has these values. A proof may pass `Values` as the context too, and that's the one in
// which all other names are 0.
pub spec fn agrees(context: Context, values: Values) -> Bool {
  every name, value in values { look_up(context, name) == value.exact() }
}

// A formula has a result unless it divides by zero somewhere.
pub spec fn has_result(expression: Expression, context: Context) -> Bool {
  match expression {
    :number(_) | :fixed(_) | :deferred(_, _) => true
    :sum(operands) => every operand in operands { has_result(operand.expression, context) }
    :product(operands) => every operand in operands {
      has_result(operand.expression, context)
        and not (operand.is_inverse and result_of(operand.expression, context) == whole(0))
    }
    :call(call) => every argument in call.arguments { has_result(argument, context) }
    :reference(reference) => reference.definition.has_result(context)
  }
}

pub spec fn can_add(operands: [Operand], context: Context) -> Bool {
  every operand in operands { has_result(operand.expression, context) }
}

pub spec fn can_multiply(operands: [Operand], context: Context) -> Bool {
  every operand in operands {
    has_result(operand.expression, context)
      and not (operand.is_inverse and result_of(operand.expression, context) == whole(0))
  }
}

pub spec fn result_of(expression: Expression, context: Context) -> Rational {
  match expression {
    :number(amount) | :fixed(amount) => amount.exact()
    :deferred(share, name) => share.exact().times(look_up(context, name))
    :sum(operands) => fold(:add, operands.map(operand => as_added(operand, context)))
    :product(operands) => fold(:multiply, operands.map(operand => as_multiplied(operand, context)))
    :call(call) =>
      applied(call.function, call.arguments.map(argument => result_of(argument, context)))
    :reference(reference) => reference.definition.sum.value_in(context)
  }
}

pub spec fn as_added(operand: Operand, context: Context) -> Rational {
  value = result_of(operand.expression, context)
  if operand.is_inverse { value.negated() } else { value }
}

pub spec fn as_multiplied(operand: Operand, context: Context) -> Rational {
  value = result_of(operand.expression, context)
  if operand.is_inverse { value.reciprocal() } else { value }
}

pub spec fn applied(function: Function, numbers: [Rational]) -> Rational {
  if function == :clamp and numbers is [low, preferred, high] {
    winner(:max, low, winner(:min, preferred, high))
  } else {
    extreme(function, numbers)
  }
}

// The least or the greatest of some numbers. A call always has at least one.
pub spec fn extreme(function: Function, numbers: [Rational]) -> Rational {
  last = numbers.last() else return whole(0)
  if numbers.size == 1 {
    last
  } else {
    winner(function, extreme(function, numbers[..numbers.size - 1]), last)
  }
}

pub spec fn winner(function: Function, x: Rational, y: Rational) -> Rational {
  if wins(function, x, y) { x } else { y }
}

pub spec fn wins(function: Function, x: Rational, y: Rational) -> Bool {
  if function == :min { x.is_at_most(y) } else { y.is_at_most(x) }
}
