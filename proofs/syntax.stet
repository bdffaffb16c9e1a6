// Why a chain of operands means what the calculator has after reading them one at a time.

part of syntax

spec fn sum_meaning(operands: [Operand], context: Context) -> Meaning {
  opaque

  require operands.size > 0

  Meaning {
    value: fold(:add, operands.map(operand => as_added(operand, context))),
    divides_by_zero: not can_add(operands, context),
    dimension: power(operands[0].expression),
    mismatch: first_mismatch_among(
      operands.map(operand => as_compared(operand.offset, operand.expression))
    ),
    is_bare_zero: operands.size == 1 and is_written_as_zero(operands[0].expression),
  }
}

spec fn product_meaning(operands: [Operand], context: Context) -> Meaning {
  opaque
  Meaning {
    value: fold(:multiply, operands.map(operand => as_multiplied(operand, context))),
    divides_by_zero: not can_multiply(operands, context),
    dimension: operands.sum(operand => power_in_product(operand)),
    mismatch: first_mismatch_among(operands.map(operand => as_factor(operand.expression))),
    is_bare_zero: operands is [only]
      and not only.is_inverse
      and is_written_as_zero(only.expression),
  }
}

spec fn term_meaning(operand: Operand, context: Context) -> Meaning {
  meaning = meaning_of(operand.expression, context)
  if operand.is_inverse { meaning.negated() } else { meaning }
}

spec fn factor_meaning(operand: Operand, context: Context) -> Meaning {
  meaning = meaning_of(operand.expression, context)
  if operand.is_inverse { meaning.reciprocal() } else { meaning }
}

spec fn meanings_of(arguments: [Expression], context: Context) -> [Meaning] {
  arguments.map(argument => meaning_of(argument, context))
}

spec fn negated_if(is_inverse: Bool, reading: Reading?) -> Reading? {
  found = try reading
  if is_inverse {
    Reading { meaning: found.meaning.negated(), next: found.next }
  } else {
    found
  }
}

proof fn lone_operand(operand: Operand) {
  claim every context: Context {
    sum_meaning([operand], context) == term_meaning(operand, context)
      and product_meaning([operand], context) == factor_meaning(operand, context)
  } by {
    rational.fold_of_one(:add, as_added(operand, context))
    rational.fold_of_one(:multiply, as_multiplied(operand, context))
  }
}

proof fn one_more_term(operands: [Operand], operand: Operand) {
  require operands.size > 0
  claim every context: Context {
    sum_meaning(operands + [operand], context)
      == sum_meaning(operands, context).plus(term_meaning(operand, context), operand.offset)
  }
}

proof fn one_more_factor(operands: [Operand], operand: Operand) {
  require operands.size > 0
  claim every context: Context {
    product_meaning(operands + [operand], context)
      == product_meaning(operands, context).times(factor_meaning(operand, context))
  }
}

proof fn whole_chain(expression: Expression) {
  claim if expression is :sum(operands) {
    every context: Context {
      meaning_of(expression, context) == sum_meaning(operands, context)
    }
  }

  claim if expression is :product(operands) and operands.size > 1 {
    every context: Context {
      meaning_of(expression, context) == product_meaning(operands, context)
    }
  }
}

proof fn whole_call(call: Call) {
  claim every context: Context {
    meaning_of(:call(call), context)
      == called(call.function, call.offset, meanings_of(call.arguments, context))
  } by {
    meanings = meanings_of(call.arguments, context)
    prove meanings.map(argument => argument.value)
      == call.arguments.map(argument => result_of(argument, context))
    prove meanings.map(argument => Part {
      offset: call.offset,
      dimension: argument.dimension,
      mismatch: argument.mismatch,
      is_bare_zero: argument.is_bare_zero,
    }) == call.arguments.map(argument => as_argument(call.offset, argument))
  }
}

proof fn two_signs_cancel() {
  claim every x: Rational { x.negated().negated() == x } by { rational.negation_cancels(x) }
}

proof fn a_length_is_plain(quantity: Expression) {
  require quantity is :fixed(_) | :deferred(_, _)
  claim every context: Context {
    meaning_of(quantity, context) == reading.plain(result_of(quantity, context), 1)
  }
}
