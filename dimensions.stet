// Checks that a formula's dimensions make sense.
//
// A dimension is a power of length. Any power is allowed along the way, since a formula such as
// 8px * (100% - 320px) / 880px passes through an area.

import ./errors { Dimension, FormulaError, refusal }
import ./syntax { Expression, Operand }

// What a whole formula stands for.
pub table Kind | dimension: Dimension {
  number       | 0
  length       | 1
}

pub fn check(expression: Expression, kind: Kind) fails FormulaError {
  found = dimension_of(expression)
  if found != kind.dimension {
    fail refusal(cause_of_dimension(expression) else 0, :wrong_kind(kind.dimension, found))
  }
}

fn dimension_of(expression: Expression) -> Dimension fails FormulaError {
  match expression {
    :number(_) => 0
    :fixed(_) | :deferred(_, _) => 1
    :sum(operands) => {
      first = dimension_of(operands[0].expression)
      for operand in operands[1..] {
        other = dimension_of(operand.expression)
        if other != first { fail refusal(operand.offset, :cannot_add(first, other)) }
      }

      first
    }
    :product(operands) => {
      var total = 0
      for operand in operands {
        dimension = dimension_of(operand.expression)
        total += if operand.is_inverse { -dimension } else { dimension }
      }

      total
    }
    :call(call) => {
      first = dimension_of(call.arguments[0])
      for argument in call.arguments[1..] {
        other = dimension_of(argument)
        if other != first { fail refusal(call.offset, :cannot_compare(first, other)) }
      }

      first
    }
  }
}

// Finds the last * or / that made a new dimension, as opposed to scaling by a plain number.
fn cause_of_dimension(expression: Expression) -> Size? fails FormulaError {
  match expression {
    :number(_) | :fixed(_) | :deferred(_, _) => none
    :sum(operands) => cause_of_dimension(operands[0].expression)
    :call(call) => cause_of_dimension(call.arguments[0])
    :product(operands) => cause_in_product(operands)
  }
}

fn cause_in_product(operands: [Operand]) -> Size? fails FormulaError {
  var cause: Size? = none, total = 0
  for operand in operands {
    dimension = dimension_of(operand.expression)
    if dimension == 0 {
      if total == 0 and cause is none { cause = cause_of_dimension(operand.expression) }
    } else if total == 0 and not operand.is_inverse {
      cause = cause_of_dimension(operand.expression)
    } else {
      cause = operand.offset
    }

    total += if operand.is_inverse { -dimension } else { dimension }
  }

  cause
}
