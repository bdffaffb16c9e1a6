// Checks that a formula's dimensions make sense.
//
// A dimension is a power of length. Any power is allowed along the way, since a formula such as
// 8px * (100% - 320px) / 880px passes through an area.
//
// A bare zero is a plain number, which may stand for a length as a whole formula, or as an
// argument beside a length. Simplifying knows nothing of dimensions, so there it's the same as 0px.

import ./errors { Dimension, FormulaError, refusal }
import ./rational { whole }
import ./syntax { Call, Chain, Expression, Operand }

// What a whole formula stands for.
pub table Kind | dimension: Dimension {
  number       | 0
  length       | 1
}

pub fn check(expression: Expression, kind: Kind) fails FormulaError {
  claim succeeds == (makes_sense(expression) and can_be(expression, kind.dimension))
  claim if not makes_sense(expression) { fails error and points_at_mismatch(error, expression) }
  claim makes_sense(expression) == (first_mismatch(expression) is none)
  claim if first_mismatch(expression) is some(offset) {
    fails error
      and error.offset == offset
      and error.problem is :cannot_add(_, _) | :cannot_compare(_, _)
  }

  found = dimension_of(expression)
  if not will_do(expression, found, kind.dimension) {
    fail refusal(cause_of_dimension(expression) else 0, :wrong_kind(kind.dimension, found))
  }
}

// Checks a formula that may be of either kind, and returns the one that it is.
pub fn kind_of(expression: Expression) -> Kind fails FormulaError {
  claim if succeeds {
    first_mismatch(expression) is none and power(expression) == result.dimension
  }

  found = dimension_of(expression)
  Kind.all.first_where(kind => kind.dimension == found)
    else fail refusal(cause_of_dimension(expression) else 0, :neither_kind(found))
}

// Says whether a whole formula or an argument of dimension `found` may stand where `wanted` should.
// This is the one place where a bare zero counts as a length.
fn will_do(expression: Expression, found: Dimension, wanted: Dimension) -> Bool {
  found == wanted or (wanted == 1 and expression.is_bare_zero())
}

fn dimension_of(expression: Expression) -> Dimension fails FormulaError {
  claim if succeeds { has_dimension(expression, result) }
  claim if fails error { is_refused_with(expression, error) }

  match expression {
    :number(_) => 0
    :fixed(_) | :deferred(_, _) => 1
    :reference(reference) => reference.definition.kind.dimension
    :sum(operands) => dimension_of_sum(operands)
    :product(operands) => dimension_of_product(operands)
    :call(call) => dimension_of_call(call)
  }
}

fn dimension_of_sum(operands: Chain) -> Dimension fails FormulaError {
  spec sum = Expression.sum(operands)
  claim if succeeds { has_dimension(sum, result) }
  claim if fails error { is_refused_with(sum, error) }

  spec parts = operands.map(operand => as_compared(operand.offset, operand.expression))
  proof later_parts_do_not_matter(parts, 0)
  first = dimension_of(operands[0].expression)
  for at in 1..operands.size {
    invariant first_mismatch_among(parts[..at]) is none

    operand = operands[at]
    other = dimension_of(operand.expression)
    if other != first { fail refusal(operand.offset, :cannot_add(first, other)) }
  }

  first
}

fn dimension_of_product(operands: Chain) -> Dimension fails FormulaError {
  spec product = Expression.product(operands)
  claim if succeeds { has_dimension(product, result) }
  claim if fails error { is_refused_with(product, error) }

  spec parts = operands.map(operand => as_factor(operand.expression))
  var total = 0
  for at, operand in operands {
    invariant total == operands[..at].sum(earlier => power_in_product(earlier))
    invariant first_mismatch_among(parts[..at]) is none

    proof later_parts_do_not_matter(parts, at)
    dimension = dimension_of(operand.expression)
    total += if operand.is_inverse { -dimension } else { dimension }
  }

  total
}

fn dimension_of_call(call: Call) -> Dimension fails FormulaError {
  spec called = Expression.call(call)
  claim if succeeds { has_dimension(called, result) }
  claim if fails error { is_refused_with(called, error) }

  arguments = call.arguments
  spec parts = arguments.map(argument => as_argument(call.offset, argument))
  prove every argument in arguments {
    if is_written_as_zero(argument) { has_dimension(argument, 0) }
  } by {
    a_bare_zero_has_no_mismatch(argument)
  }

  // A bare zero may be a plain number or a length, so the first argument that isn't one decides.
  lead = arguments.find_where(argument => not argument.is_bare_zero()) else return 0
  proof later_parts_do_not_matter(parts, lead)
  shared = dimension_of(arguments[lead])
  if lead > 0 and not will_do(arguments[0], 0, shared) {
    fail refusal(call.offset, :cannot_compare(0, shared))
  }

  for at in lead + 1..arguments.size {
    invariant first_mismatch_among(parts[..at]) is none
    invariant every argument in arguments[..at] {
      makes_sense(argument) and can_be(argument, shared)
    }

    invariant shared == dimension_among(parts[0], parts[..at])

    proof later_parts_do_not_matter(parts, at)
    other = dimension_of(arguments[at])
    proof one_more_argument(parts, at)
    if not will_do(arguments[at], other, shared) {
      fail refusal(call.offset, :cannot_compare(shared, other))
    }
  }

  shared
}

// Finds the last * or / that made a new dimension, as opposed to scaling by a plain number.
fn cause_of_dimension(expression: Expression) -> Size? fails FormulaError {
  match expression {
    :number(_) | :fixed(_) | :deferred(_, _) | :reference(_) => none
    :sum(operands) => cause_of_dimension(operands[0].expression)
    :call(call) => cause_of_dimension(call.arguments[0])
    :product(operands) => cause_in_product(operands)
  }
}

fn cause_in_product(operands: [Operand]) -> Size? fails FormulaError {
  var cause: Size? = none, total = 0
  for operand in operands {
    dimension = dimension_of(operand.expression)
    if dimension == 0 {
      if total == 0 and cause is none { cause = cause_of_dimension(operand.expression) }
    } else if total == 0 and not operand.is_inverse {
      cause = cause_of_dimension(operand.expression)
    } else {
      cause = operand.offset
    }

    total += if operand.is_inverse { -dimension } else { dimension }
  }

  cause
}

// The rules for dimensions, for claims.

// It has no mismatch, and is of this dimension.
spec fn has_dimension(expression: Expression, dimension: Int) -> Bool {
  makes_sense(expression) and first_mismatch(expression) is none and power(expression) == dimension
}

// It has a mismatch, and this is the error for it. That takes two rules. `points_at_mismatch` says
// that the error has the dimensions that really differ at its offset, but any mismatch would do.
// `first_mismatch` says which one it has to be, as the calculator does, but gives only the offset.
spec fn is_refused_with(expression: Expression, error: FormulaError) -> Bool {
  not makes_sense(expression)
    and points_at_mismatch(error, expression)
    and first_mismatch(expression) == error.offset
}

// It's a bare zero, which `Expression.is_bare_zero` is proved to find.
pub spec fn is_written_as_zero(expression: Expression) -> Bool {
  match expression {
    :number(amount) => amount.exact() == whole(0)
    :sum(operands) => operands.size == 1 and is_written_as_zero(operands[0].expression)
    :reference(reference) => reference.definition.is_bare_zero
    else => false
  }
}

pub spec fn power(expression: Expression) -> Int {
  claim if is_written_as_zero(expression) { result == 0 }

  match expression {
    :number(_) => 0
    :fixed(_) | :deferred(_, _) => 1
    :reference(reference) => reference.definition.kind.dimension
    :sum(operands) => power(operands[0].expression)
    :product(operands) => operands.sum(operand => power_in_product(operand))
    :call(call) => {
      has_length = any argument in call.arguments { power(argument) == 1 }
      if has_length and is_written_as_zero(call.arguments[0]) {
        1
      } else {
        power(call.arguments[0])
      }
    }
  }
}

// It will do as an argument of a call of this dimension, or as a whole formula of it.
pub spec fn can_be(expression: Expression, dimension: Int) -> Bool {
  power(expression) == dimension or (dimension == 1 and is_written_as_zero(expression))
}

pub spec fn power_in_product(operand: Operand) -> Int {
  if operand.is_inverse { -power(operand.expression) } else { power(operand.expression) }
}

// Only things of the same dimension are added, subtracted or compared.
pub spec fn makes_sense(expression: Expression) -> Bool {
  match expression {
    :number(_) | :fixed(_) | :deferred(_, _) | :reference(_) => true
    :sum(operands) => every operand in operands {
      makes_sense(operand.expression) and power(operand.expression) == power(expression)
    }
    :product(operands) => every operand in operands { makes_sense(operand.expression) }
    :call(call) => every argument in call.arguments {
      makes_sense(argument) and can_be(argument, power(expression))
    }
  }
}

// The error is at a + or - whose two sides differ, or at a function whose arguments do.
pub spec fn points_at_mismatch(error: FormulaError, expression: Expression) -> Bool {
  claim if result { error.problem is :cannot_add(_, _) | :cannot_compare(_, _) }

  match expression {
    :number(_) | :fixed(_) | :deferred(_, _) | :reference(_) => false
    :sum(operands) => any at in 0..operands.size {
      points_at_mismatch(error, operands[at].expression)
        or (at > 0
          and error.offset == operands[at].offset
          and error.problem is :cannot_add(left, right)
          and left == power(operands[at - 1].expression)
          and right == power(operands[at].expression)
          and left != right)
    }
    :product(operands) => any operand in operands { points_at_mismatch(error, operand.expression) }
    :call(call) => any argument in call.arguments {
      points_at_mismatch(error, argument)
        or (error.offset == call.offset
          and error.problem is :cannot_compare(first, other)
          and can_be(call.arguments[0], first)
          and other == power(argument)
          and not can_be(argument, first)
          and any unlike in call.arguments { not can_be(unlike, power(expression)) })
    }
  }
}

// The offset of the first operator or function whose operands differ, working from left to right.
pub spec fn first_mismatch(expression: Expression) -> Int? {
  match expression {
    :number(_) | :fixed(_) | :deferred(_, _) | :reference(_) => none
    :sum(operands) =>
      first_mismatch_among(operands.map(operand => as_compared(operand.offset, operand.expression)))
    :product(operands) =>
      first_mismatch_among(operands.map(operand => as_factor(operand.expression)))
    :call(call) =>
      first_mismatch_among(call.arguments.map(argument => as_argument(call.offset, argument)))
  }
}

// An operand that's blamed on `offset` if it's the first to differ. `mismatch` is the first one
// inside it. Only a call's argument counts as a bare zero.
pub spec data Part { offset: Int, dimension: Int, mismatch: Int?, is_bare_zero: Bool = false }

pub spec fn as_compared(offset: Int, expression: Expression) -> Part {
  Part { offset, dimension: power(expression), mismatch: first_mismatch(expression) }
}

pub spec fn as_argument(offset: Int, expression: Expression) -> Part {
  Part { ..as_compared(offset, expression), is_bare_zero: is_written_as_zero(expression) }
}

// Factors never differ.
pub spec fn as_factor(expression: Expression) -> Part {
  Part { offset: 0, dimension: 0, mismatch: first_mismatch(expression) }
}

// A bare zero is a length if another of the parts is.
spec fn dimension_among(part: Part, parts: [Part]) -> Int {
  has_length = any other in parts { other.dimension == 1 }
  if part.is_bare_zero and part.dimension == 0 and has_length { 1 } else { part.dimension }
}

spec fn are_alike(parts: [Part]) -> Bool {
  every part in parts {
    dimension_among(part, parts) == dimension_among(parts[0], parts)
  }
}

pub spec fn first_mismatch_among(parts: [Part]) -> Int? {
  claim (result is none) == (are_alike(parts) and every part in parts { part.mismatch is none })

  last = parts.last() else return none
  here: Int? = if are_alike(parts) { none } else { last.offset }
  first_mismatch_among(parts[..parts.size - 1]) else last.mismatch else here
}

proof fn a_bare_zero_has_no_mismatch(expression: Expression) {
  claim if is_written_as_zero(expression) { has_dimension(expression, 0) }

  if expression is :sum(operands) { a_bare_zero_has_no_mismatch(operands[0].expression) }
}

proof fn later_parts_do_not_matter(parts: [Part], at: Int) {
  require 0 <= at < parts.size
  decreases parts.size
  claim if first_mismatch_among(parts[..at]) is none {
    if parts[at].mismatch is some(offset) {
      first_mismatch_among(parts) == offset
    } else if not are_alike(parts[..at + 1]) {
      first_mismatch_among(parts) == parts[at].offset
    }
  }

  if at < parts.size - 1 { later_parts_do_not_matter(parts[..parts.size - 1], at) }
}

proof fn one_more_argument(parts: [Part], at: Int) {
  require 0 < at < parts.size, are_alike(parts[..at])
  require every part in parts {
    if part.is_bare_zero { part.dimension == 0 }
  }

  spec (before, after, next) = (parts[..at], parts[..at + 1], parts[at])
  spec only_zeros = every part in before { part.is_bare_zero }
  spec first = if only_zeros and next.dimension == 1 {
    1
  } else {
    dimension_among(parts[0], before)
  }

  claim are_alike(after) == (next.dimension == first or (next.is_bare_zero and first == 1))
  claim if are_alike(after) { dimension_among(parts[0], after) == first }
}
