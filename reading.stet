// What a formula's text means, for claims. This is a plain calculator, which works the text out
// from left to right. It builds no tree and simplifies nothing.
//
// Each function starts at a token, and returns none if the text there breaks the grammar in
// syntax.stet. `room` is how many more levels of parentheses may be opened.

part proofs/scopes

import ./definitions { Definition, Scope }
import ./dimensions { Kind, Part, first_mismatch_among }
import ./errors { max_nesting }
import ./evaluation { Context, applied, look_up }
import ./notation { has_decimal_comma_at, name_end, setting_name_end, unsigned_value }
import ./rational { Rational, whole }
import ./syntax { Function }
import ./units { Units }

pub spec data Source {
  text: List<u8>,
  units: Units,
  context: Context,
  scope: Scope = Scope.without_sheet(),
}

// `mismatch` is the offset of the first operator or function whose operands differ in dimension.
// A bare zero is a 0 with no unit. Signs and parentheses keep it one, and nothing else does.
pub spec data Meaning {
  value: Rational,
  divides_by_zero: Bool,
  dimension: Int,
  mismatch: Int?,
  is_bare_zero: Bool = false,
}

// `next` is where the token after it starts.
pub spec data Reading { meaning: Meaning, next: Int }

pub spec fn read_formula(text: [u8], units: Units, context: Context) -> Meaning? {
  Source { text, units, context }.whole_text(max_nesting)
}

pub spec fn Source.whole_text(self, room: Int) -> Meaning? {
  require room >= 0

  reading = try @sum(token_at(@text, 0), room)
  if reading.next == @text.size { reading.meaning } else { none }
}

pub spec fn Source.sum(self, at: Int, room: Int) -> Reading? {
  require 0 <= at <= @text.size, room >= 0
  decreases (room, 5, 0)
  claim if result is some(reading) { at <= reading.next <= @text.size }

  @more_terms(try @product(at, room), room)
}

pub spec fn Source.more_terms(self, left: Reading, room: Int) -> Reading? {
  require 0 <= left.next <= @text.size, room >= 0
  decreases (room, 4, @text.size - left.next)
  claim if result is some(reading) { left.next <= reading.next <= @text.size }

  at = left.next
  if not @has('+', at) and not @has('-', at) { return left }
  right = try @product(token_at(@text, at + 1), room)
  term = if @has('-', at) { right.meaning.negated() } else { right.meaning }
  @more_terms(Reading { meaning: left.meaning.plus(term, at), next: right.next }, room)
}

pub spec fn Source.product(self, at: Int, room: Int) -> Reading? {
  require 0 <= at <= @text.size, room >= 0
  decreases (room, 3, 0)
  claim if result is some(reading) { at <= reading.next <= @text.size }

  @more_factors(try @signed(at, room), room)
}

pub spec fn Source.more_factors(self, left: Reading, room: Int) -> Reading? {
  require 0 <= left.next <= @text.size, room >= 0
  decreases (room, 2, @text.size - left.next)
  claim if result is some(reading) { left.next <= reading.next <= @text.size }

  at = left.next
  if not @has('*', at) and not @has('/', at) { return left }
  right = try @signed(token_at(@text, at + 1), room)
  factor = if @has('/', at) { right.meaning.reciprocal() } else { right.meaning }
  @more_factors(Reading { meaning: left.meaning.times(factor), next: right.next }, room)
}

pub spec fn Source.signed(self, at: Int, room: Int) -> Reading? {
  require 0 <= at <= @text.size, room >= 0
  decreases (room, 1, @text.size - at)
  claim if result is some(reading) { at <= reading.next <= @text.size }

  if not @has('+', at) and not @has('-', at) { return @atom(at, room) }
  rest = try @signed(token_at(@text, at + 1), room)
  if @has('-', at) { Reading { meaning: rest.meaning.negated(), next: rest.next } } else { rest }
}

pub spec fn Source.atom(self, at: Int, room: Int) -> Reading? {
  require 0 <= at <= @text.size, room >= 0
  decreases (room, 0, 0)
  claim if result is some(reading) { at <= reading.next <= @text.size }

  if @text.get(at) is some('0'..='9' | '.') { return @quantity(at) }

  name = @text[at..name_end(@text, at)]
  open = token_at(@text, name_end(@text, at))
  if not @has('(', open) or room == 0 { return none }
  if @scope.is_sheet and name == "var" { return @reference(token_at(@text, open + 1), room) }

  first = try @sum(token_at(@text, open + 1), room - 1)
  if only_groups(name) { return @closed(first.meaning, first.next) }
  @more_arguments(try function_named(name), at, [first.meaning], first.next, room - 1)
}

// `offset` is where the call starts.
pub spec fn Source.more_arguments(
  self,
  function: Function,
  offset: Int,
  arguments: [Meaning],
  at: Int,
  room: Int,
) -> Reading? {
  require 0 <= at <= @text.size, room >= 0, arguments.size > 0
  decreases (room, 6, @text.size - at)
  claim if result is some(reading) { at <= reading.next <= @text.size }

  if @has(',', at) {
    if has_decimal_comma_at(@text, at) { return none }
    argument = try @sum(token_at(@text, at + 1), room)
    return @more_arguments(function, offset, arguments + [argument.meaning], argument.next, room)
  }

  if function == :clamp and arguments.size != 3 { return none }
  @closed(called(function, offset, arguments), at)
}

// Starts after the (. A reference is like parentheses around all that its setting nests.
pub spec fn Source.reference(self, at: Int, room: Int) -> Reading? {
  opaque

  require 0 <= at <= @text.size
  claim if result is some(reading) { at <= reading.next <= @text.size }

  end = setting_name_end(@text, at)
  definition = try @scope.named(@text[at..end])
  if end == at or 1 + definition.extent.depth > room { return none }
  @closed(meaning_of_setting(definition, @context), token_at(@text, end))
}

pub spec fn meaning_of_setting(definition: Definition, context: Context) -> Meaning {
  Meaning {
    value: definition.sum.value_in(context),
    divides_by_zero: not definition.has_result(context),
    dimension: definition.kind.dimension,
    mismatch: none,
    is_bare_zero: definition.is_bare_zero,
  }
}

pub spec fn Source.closed(self, meaning: Meaning, at: Int) -> Reading? {
  if @has(')', at) { Reading { meaning, next: token_at(@text, at + 1) } } else { none }
}

pub spec fn Source.quantity(self, at: Int) -> Reading? {
  opaque

  require 0 <= at <= @text.size
  claim if result is some(reading) { at <= reading.next <= @text.size }

  start = @text.skip(at, ascii_set("0123456789."))
  amount = try unsigned_value(@text[at..start])
  end = name_end(@text, start)
  next = token_at(@text, end)
  if end == start {
    return Reading { meaning: faultless(amount, 0, is_bare_zero: amount == whole(0)), next }
  }

  unit = try @units.named(@text[start..end])
  size = amount.times(unit.size.exact())
  value = if unit.value_name is some(name) { size.times(look_up(@context, name)) } else { size }
  Reading { meaning: plain(value, 1), next }
}

pub spec fn Source.has(self, byte: u8, at: Int) -> Bool {
  0 <= at < @text.size and @text[at] == byte
}

pub spec fn token_at(text: [u8], at: Int) -> Int {
  require 0 <= at <= text.size

  text.skip(at, ascii_set(" \t\n\r\u{c}"))
}

pub spec fn only_groups(name: [u8]) -> Bool {
  opaque
  name.is_empty() or name == "calc"
}

pub spec fn function_named(name: [u8]) -> Function? {
  opaque
  if name == "min" {
    :min
  } else if name == "max" {
    :max
  } else if name == "clamp" {
    :clamp
  } else {
    none
  }
}

pub spec fn plain(value: Rational, dimension: Int) -> Meaning { faultless(value, dimension, false) }

pub spec fn faultless(value: Rational, dimension: Int, is_bare_zero: Bool) -> Meaning {
  Meaning { value, divides_by_zero: false, dimension, mismatch: none, is_bare_zero }
}

// It has this value and dimension, and no fault, whether or not it's a bare zero.
pub spec fn Meaning.is_plain(self, value: Rational, dimension: Int) -> Bool {
  self == faultless(value, dimension, @is_bare_zero)
}

// As a whole formula, it's of this kind.
pub spec fn Meaning.can_be(self, kind: Kind) -> Bool {
  @dimension == kind.dimension or (@is_bare_zero and kind == :length)
}

pub spec fn Meaning.negated(self) -> Meaning { Meaning { ..self, value: @value.negated() } }

pub spec fn Meaning.reciprocal(self) -> Meaning {
  opaque
  Meaning {
    value: @value.reciprocal(),
    divides_by_zero: @divides_by_zero or @value == whole(0),
    dimension: -@dimension,
    mismatch: @mismatch,
  }
}

// `offset` is where the operator is.
pub spec fn Meaning.plus(self, other: Meaning, offset: Int) -> Meaning {
  opaque
  here: Int? = if @dimension != other.dimension { offset } else { none }
  Meaning {
    value: @value.plus(other.value),
    divides_by_zero: @divides_by_zero or other.divides_by_zero,
    dimension: @dimension,
    mismatch: @mismatch else other.mismatch else here,
  }
}

pub spec fn Meaning.times(self, other: Meaning) -> Meaning {
  opaque
  Meaning {
    value: @value.times(other.value),
    divides_by_zero: @divides_by_zero or other.divides_by_zero,
    dimension: @dimension + other.dimension,
    mismatch: @mismatch else other.mismatch,
  }
}

pub spec fn called(function: Function, offset: Int, arguments: [Meaning]) -> Meaning {
  opaque

  require arguments.size > 0

  has_length = any argument in arguments { argument.dimension == 1 }
  Meaning {
    value: applied(function, arguments.map(argument => argument.value)),
    divides_by_zero: any argument in arguments { argument.divides_by_zero },
    dimension: if has_length and arguments[0].is_bare_zero { 1 } else { arguments[0].dimension },
    mismatch: first_mismatch_among(arguments.map(argument => Part {
      offset,
      dimension: argument.dimension,
      mismatch: argument.mismatch,
      is_bare_zero: argument.is_bare_zero,
    })),
  }
}
