// How deeply a formula nests parentheses, for claims. Simplifying never deepens it, so what's shown
// is within the limit on what's parsed. `room` is the number of levels that are allowed.

import ./algebra { sum_fits_in_more_room }
import ./syntax { Expression }

pub spec fn fits(expression: Expression, room: Int) -> Bool {
  match expression {
    :number(_) | :fixed(_) | :deferred(_, _) => true
    :sum(operands) => every operand in operands { fits(operand.expression, room) }
    :product(operands) => every operand in operands {
      fits(operand.expression, room)
        and (is_tight(operand.expression) or (room > 0 and fits(operand.expression, room - 1)))
    }
    :call(call) => room > 0 and every argument in call.arguments { fits(argument, room - 1) }
    :reference(reference) => reference.definition.sum.fits(room)
  }
}

// It can be multiplied without parentheses.
pub spec fn is_tight(expression: Expression) -> Bool {
  if expression is :sum(operands) {
    operands.size == 1 and is_tight(operands[0].expression)
  } else {
    expression is not :reference(_)
  }
}

pub spec fn fits_as_factor(expression: Expression, room: Int) -> Bool {
  fits(expression, room) and (is_tight(expression) or (room > 0 and fits(expression, room - 1)))
}

pub proof fn expression_fits_in_more_room(expression: Expression, room: Int, more: Int) {
  require room <= more
  claim if fits(expression, room) { fits(expression, more) }

  if expression is :sum(operands) | :product(operands) {
    prove every operand in operands {
      (if fits(operand.expression, room) { fits(operand.expression, more) })
        and (if fits(operand.expression, room - 1) { fits(operand.expression, more - 1) })
    } by {
      expression_fits_in_more_room(operand.expression, room, more)
      expression_fits_in_more_room(operand.expression, room - 1, more - 1)
    }
  }

  if expression is :call(call) {
    prove every argument in call.arguments {
      if fits(argument, room - 1) { fits(argument, more - 1) }
    } by {
      expression_fits_in_more_room(argument, room - 1, more - 1)
    }
  }

  if expression is :reference(reference) {
    sum_fits_in_more_room(reference.definition.sum, room, more)
  }
}
