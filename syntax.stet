// Reads a formula's text into a tree that keeps it as it was written.
//
//     sum     = product { ("+" | "-") product }
//     product = signed { ("*" | "/") signed }
//     signed  = { "+" | "-" } atom
//     atom    = decimal [unit] | ["calc"] "(" sum ")" | function "(" sum { "," sum } ")"
//
// In a sheet, an atom may also be a reference: "var" "(" setting ")".
//
// A comma can't have a digit directly on each side.

part proofs/syntax

import ./algebra { sum_fits_in_more_room }
import ./definitions { Definition, Scope, skip_setting_name }
import ./dimensions {
  Part, as_argument, as_compared, as_factor, first_mismatch, first_mismatch_among,
  is_written_as_zero, power, power_in_product,
}
import ./errors { FormulaError, max_nesting, refusal }
import ./evaluation {
  Context, as_added, as_multiplied, can_add, can_multiply, has_result, result_of,
}
import ./nesting { expression_fits_in_more_room, fits, fits_as_factor }
import ./notation { has_no_decimal_comma, name_end, unsigned_value }
import ./ratio { Ratio }
import ./rational { Rational, fold }
import ./reading { Meaning, Reading, Source, called, function_named, only_groups, token_at }
import ./units { Units, skip_name }

// Units are already converted: `fixed` holds base units, and `deferred` a share of a named value.
// A chain such as a + b - c is one list, so only parentheses make the tree deep.
pub type Expression =
  | number(Ratio)
  | fixed(Ratio)
  | deferred(Ratio, Text)
  | sum(Chain)
  | product(Chain)
  | call(Call)
  | reference(Reference)

pub type Chain = List<Operand> where it.size > 0

// An inverse operand is subtracted from a sum, or divides a product. `offset` is where its operator
// is. The first operand has none, so there it's where the chain starts.
pub data Operand { offset: Size, is_inverse: Bool, expression: Expression }

pub data Call { offset: Size, function: Function, arguments: List<Expression> }
  where function.accepts(arguments.size)

// It runs from `offset` to just after its ). `depth` is how much of `max_nesting` is used up there.
pub data Reference {
  offset: Size,
  end: Size,
  depth: Int,
  name: Text,
  definition: Frozen<Definition>,
}

pub type Function = min | max | clamp

pub fn Function.accepts(self, count: Size) -> Bool {
  if self == :clamp { count == 3 } else { count >= 1 }
}

// It's a 0 with no unit, and with nothing around it but signs, parentheses and calc(…).
pub fn Expression.is_bare_zero(self) -> Bool {
  claim result == is_written_as_zero(self)
  claim every context: Context {
    if result {
      has_result(self, context) and result_of(self, context) == rational.whole(0)
    }
  }

  match self {
    :number(amount) => amount.is_zero()
    // A minus sign makes a sum of one operand, and the rest leave no trace in the tree.
    :sum(operands) => operands.size == 1 and operands[0].expression.is_bare_zero()
    :reference(reference) => reference.definition.is_bare_zero
    :fixed(_) | :deferred(_, _) | :product(_) | :call(_) => false
  }
}

// How many more levels of parentheses may be opened.
pub type Room = Int where 0 <= it <= max_nesting

const decimal_characters = ascii_set("0123456789.")

const blanks = ascii_set(" \t\n\r\u{c}")

pub fn parse(
  text: Str,
  units: Units,
  scope: Scope = Scope.without_sheet(),
  room: Room = max_nesting,
) -> Expression fails FormulaError {
  proved require scope.is_in(units)
  claim if succeeds { result.is_in(units) and fits(result, room) }

  // Every text comes through here, so none that may have a decimal comma is given a meaning.
  claim if succeeds { has_no_decimal_comma(text, 0, text.size) }

  // It accepts just the texts that the calculator does, and the tree means what the text does.
  claim every context: Context {
    spec expected = Source { text, units, context, scope }.whole_text(room)
    if succeeds { expected == meaning_of(result, context) } else { expected is none }
  }

  var at = skip_blanks(text, 0)
  expression = parse_sum(text, edit at, units, scope, room)
  if at < text.size { fail unexpected(text, at, "an operator") }
  expression
}

// This and the functions below move `at` from the start of one token to the start of a later one.
fn parse_sum(text: Str, edit at: Size, units: Units, scope: Scope, room: Room) -> Expression
    fails FormulaError {
  require at <= text.size
  decreases (room, 3)
  proved require scope.is_in(units)
  proved require text.is_boundary(at)
  claim old at <= at <= text.size and if succeeds { text.is_boundary(at) }
  claim if succeeds { has_no_decimal_comma(text, old at, at) }
  claim if succeeds { result.is_in(units) and fits(result, room) }
  claim every context: Context {
    spec expected = Source { text, units, context, scope }.sum(old at, room)
    if succeeds { expected == reading_of(result, at, context) } else { expected is none }
  }

  start = at

  // allow(deep-input): each level takes one from `room`
  first = parse_product(text, edit at, units, scope, room)
  var operands: List<Operand> = [Operand { offset: start, is_inverse: false, expression: first }]
  proof lone_operand(operands[0])
  while text.get(at) is some('+' | '-') {
    invariant every context: Context {
      spec source = Source { text, units, context, scope }
      source.sum(start, room)
        == source.more_terms(Reading { meaning: sum_meaning(operands, context), next: at }, room)
    }

    offset = at
    at = skip_blanks(text, at + 1)
    expression = parse_product(text, edit at, units, scope, room)
    operand = Operand { offset, is_inverse: text[offset] == '-', expression }
    proof one_more_term(operands, operand)
    operands.push(operand)
  }

  proof whole_chain(:sum(operands))
  if operands.size == 1 { operands.remove(0).expression } else { :sum(operands) }
}

fn parse_product(text: Str, edit at: Size, units: Units, scope: Scope, room: Room) -> Expression
    fails FormulaError {
  require at <= text.size
  decreases (room, 2)
  proved require scope.is_in(units)
  proved require text.is_boundary(at)
  claim old at <= at <= text.size and if succeeds { text.is_boundary(at) }
  claim if succeeds { has_no_decimal_comma(text, old at, at) }
  claim if succeeds { result.is_in(units) and fits(result, room) }
  claim every context: Context {
    spec expected = Source { text, units, context, scope }.product(old at, room)
    if succeeds { expected == reading_of(result, at, context) } else { expected is none }
  }

  start = at
  first = parse_signed(text, edit at, units, scope, room)
  var operands: List<Operand> = [Operand { offset: start, is_inverse: false, expression: first }]
  proof lone_operand(operands[0])
  while text.get(at) is some('*' | '/') {
    invariant every context: Context {
      spec source = Source { text, units, context, scope }
      source.product(start, room) == source.more_factors(
        Reading { meaning: product_meaning(operands, context), next: at },
        room,
      )
    }

    offset = at
    at = skip_blanks(text, at + 1)
    expression = parse_signed(text, edit at, units, scope, room)
    operand = Operand { offset, is_inverse: text[offset] == '/', expression }
    proof one_more_factor(operands, operand)
    operands.push(operand)
  }

  proof whole_chain(:product(operands))
  if operands.size == 1 { operands.remove(0).expression } else { :product(operands) }
}

fn parse_signed(text: Str, edit at: Size, units: Units, scope: Scope, room: Room) -> Expression
    fails FormulaError {
  require at <= text.size
  decreases (room, 1)
  proved require scope.is_in(units)
  proved require text.is_boundary(at)
  claim old at <= at <= text.size and if succeeds { text.is_boundary(at) }
  claim if succeeds { has_no_decimal_comma(text, old at, at) }
  claim if succeeds { result.is_in(units) and fits_as_factor(result, room) }
  claim every context: Context {
    spec expected = Source { text, units, context, scope }.signed(old at, room)
    if succeeds { expected == reading_of(result, at, context) } else { expected is none }
  }

  offset = at
  var is_inverse = false
  while text.get(at) is some('+' | '-') {
    invariant offset <= at <= text.size and text.is_boundary(at)
    invariant every context: Context {
      spec source = Source { text, units, context, scope }
      source.signed(offset, room) == negated_if(is_inverse, source.signed(at, room))
    }

    proof two_signs_cancel()
    if text[at] == '-' { is_inverse = not is_inverse }
    at = skip_blanks(text, at + 1)
  }

  expression = parse_atom(text, edit at, units, scope, room)
  if not is_inverse { return expression }

  operand = Operand { offset, is_inverse, expression }
  proof lone_operand(operand)
  proof whole_chain(:sum([operand]))
  :sum([operand])
}

fn parse_atom(text: Str, edit at: Size, units: Units, scope: Scope, room: Room) -> Expression
    fails FormulaError {
  require at <= text.size
  decreases (room, 0)
  proved require scope.is_in(units)
  proved require text.is_boundary(at)
  claim old at <= at <= text.size and if succeeds { text.is_boundary(at) }
  claim if succeeds { has_no_decimal_comma(text, old at, at) }
  claim if succeeds { result.is_in(units) and fits_as_factor(result, room) }
  claim every context: Context {
    spec expected = Source { text, units, context, scope }.atom(old at, room)
    if succeeds { expected == reading_of(result, at, context) } else { expected is none }
  }

  if text.get(at) is some('0'..='9' | '.') { return parse_quantity(text, edit at, units) }

  offset = at
  name = text[offset..skip_name(text, offset)]
  at = skip_blanks(text, offset + name.size)
  open = at
  if not eat(text, edit at, '(') { fail refusal(offset, :expected("a number, a function or (")) }

  if name == "var" and scope.is_sheet {
    return parse_reference(text, edit at, units, scope, room, offset)
  }

  function = function_for(name, offset)
  if room == 0 { fail refusal(open, :nested_too_deeply) }
  first = parse_sum(text, edit at, units, scope, room - 1)
  if function is some(named) {
    return parse_call(text, edit at, units, scope, room - 1, named, offset, first)
  }

  if not eat(text, edit at, ')') { fail unexpected(text, at, "an operator or )") }
  proof expression_fits_in_more_room(first, room - 1, room)
  first
}

// Returns none for what only groups.
fn function_for(name: Str, offset: Size) -> Function? fails FormulaError {
  claim if only_groups(name) {
    succeeds and result is none
  } else if function_named(name) is some(function) {
    succeeds and result == function
  } else {
    fails
  }

  match name {
    "" | "calc" => none
    "min" => :min
    "max" => :max
    "clamp" => :clamp
    else => fail refusal(offset, :unknown_function(name))
  }
}

// Reads the rest of a call that starts at `offset`, from after its first argument.
fn parse_call(
  text: Str,
  edit at: Size,
  units: Units,
  scope: Scope,
  room: Room,
  function: Function,
  offset: Size,
  take first: Expression,
) -> Expression fails FormulaError {
  require at <= text.size
  decreases (room, 4)
  proved require scope.is_in(units)
  proved require first.is_in(units), fits(first, room)
  proved require text.is_boundary(at)
  claim old at <= at <= text.size and if succeeds { text.is_boundary(at) }
  claim if succeeds { has_no_decimal_comma(text, old at, at) }
  claim if succeeds { result.is_in(units) and fits_as_factor(result, room + 1) }
  claim every context: Context {
    spec expected = Source { text, units, context, scope }.more_arguments(
      function,
      offset,
      [meaning_of(old first, context)],
      old at,
      room,
    )
    if succeeds { expected == reading_of(result, at, context) } else { expected is none }
  }

  var arguments: List<Expression> = [first]
  while text.get(at) == ',' and not is_decimal_comma(text, at) {
    invariant every argument in arguments { argument.is_in(units) and fits(argument, room) }
    invariant every context: Context {
      spec source = Source { text, units, context, scope }
      source.more_arguments(function, offset, [meaning_of(old first, context)], old at, room)
        == source.more_arguments(function, offset, meanings_of(arguments, context), at, room)
    }

    at = skip_blanks(text, at + 1)
    arguments.push(parse_sum(text, edit at, units, scope, room))
  }

  if not eat(text, edit at, ')') { fail unexpected(text, at, "an operator, a comma or )") }
  if not function.accepts(arguments.size) { fail refusal(offset, :clamp_needs_three_arguments) }
  call = Call { offset, function, arguments }
  proof whole_call(call)

  :call(call)
}

// Reads the rest of a reference that starts at `offset`, from after its (.
fn parse_reference(
  text: Str,
  edit at: Size,
  units: Units,
  scope: Scope,
  room: Room,
  offset: Size,
) -> Expression fails FormulaError {
  require at <= text.size
  proved require scope.is_in(units)
  proved require text.is_boundary(at)
  claim old at <= at <= text.size and if succeeds { text.is_boundary(at) }
  claim if succeeds { has_no_decimal_comma(text, old at, at) }
  claim if succeeds {
    room > 0 and result.is_in(units) and fits_as_factor(result, room)
  }

  claim every context: Context {
    spec expected = Source { text, units, context, scope }.reference(old at, room)
    if succeeds { expected == reading_of(result, at, context) } else { expected is none }
  }

  name = text[at..skip_setting_name(text, at)]
  if name.is_empty() { fail refusal(at, :expected("a setting's name")) }
  close = skip_blanks(text, at + name.size)
  at = close
  if not eat(text, edit at, ')') { fail unexpected(text, at, ")") }

  definition = scope.definitions.get(name) else fail refusal(offset, :unknown_setting(name))

  // Written out, it's a pair of parentheses around all that its setting nests.
  if definition.extent.depth >= room { fail refusal(offset, :nested_too_deeply) }

  proof sum_fits_in_more_room(definition.sum, definition.extent.depth, room - 1)
  :reference(Reference { offset, end: close + 1, depth: max_nesting - room, name, definition })
}

fn parse_quantity(text: Str, edit at: Size, units: Units) -> Expression fails FormulaError {
  require at <= text.size
  proved require text.is_boundary(at)
  claim old at <= at <= text.size and if succeeds { text.is_boundary(at) }
  claim if succeeds { has_no_decimal_comma(text, old at, at) }
  claim if succeeds {
    result.is_in(units) and every room: Int { fits_as_factor(result, room) }
  }

  claim every context: Context, scope: Scope {
    spec expected = Source { text, units, context, scope }.quantity(old at)
    if succeeds { expected == reading_of(result, at, context) } else { expected is none }
  }

  start = Size(text.bytes.skip(at, decimal_characters))
  amount = Ratio.parse_unsigned(text[at..start]) else fail refusal(at, :expected("a number"))

  name = text[start..skip_name(text, start)]
  at = skip_blanks(text, start + name.size)
  prove start == text.bytes.skip(old at, ascii_set("0123456789."))
  prove unsigned_value(text.bytes[old at..start]) == amount.exact()
  prove name == text.bytes[start..name_end(text, start)]
    and at == token_at(text, name_end(text, start))
  if name.is_empty() { return :number(amount) }
  unit = units.find(name) else fail refusal(start, :unknown_unit(name))
  prove units.named(text.bytes[start..name_end(text, start)]) == unit
  size = amount.times(unit.size)
  quantity: Expression = if unit.value_name is some(value_name) {
    :deferred(size, value_name)
  } else {
    :fixed(size)
  }

  proof a_length_is_plain(quantity)
  quantity
}

// Nobody can tell whether max(0,5em) has half an em or two arguments, so such a comma is no token.
fn is_decimal_comma(text: Str, at: Size) -> Bool {
  text.get(at) == ','
    and text.get(at - 1) is some('0'..='9')
    and text.get(at + 1) is some('0'..='9')
}

// Refuses what's at `at`, where `wanted` should have been.
fn unexpected(text: Str, at: Size, wanted: Str) -> FormulaError {
  refusal(at, if is_decimal_comma(text, at) { :decimal_comma } else { :expected(wanted) })
}

// Moves on to the next token, if this one is `symbol`.
inline fn eat(text: Str, edit at: Size, symbol: Ascii) -> Bool {
  if text.get(at) != symbol { return false }
  at = skip_blanks(text, at + 1)
  true
}

fn skip_blanks(text: Str, at: Size) -> Size {
  require at <= text.size
  claim at <= result <= text.size and result == token_at(text, at)
  claim if text.is_boundary(at) { text.is_boundary(result) }

  Size(text.bytes.skip(at, blanks))
}

// What a tree means, in the calculator's terms.
pub spec fn meaning_of(expression: Expression, context: Context) -> Meaning {
  opaque
  Meaning {
    value: result_of(expression, context),
    divides_by_zero: not has_result(expression, context),
    dimension: power(expression),
    mismatch: first_mismatch(expression),
    is_bare_zero: is_written_as_zero(expression),
  }
}

spec fn reading_of(expression: Expression, next: Int, context: Context) -> Reading {
  Reading { meaning: meaning_of(expression, context), next }
}

// No unit in it is a share of this context value.
pub spec fn Expression.lacks(self, name: Str) -> Bool {
  match self {
    :number(_) | :fixed(_) => true
    :deferred(_, own) => own != name
    :sum(operands) | :product(operands) => every operand in operands {
      operand.expression.lacks(name)
    }
    :call(call) => every argument in call.arguments { argument.lacks(name) }
    :reference(reference) => reference.definition.lacks(name)
  }
}

pub spec fn Expression.is_in(self, units: Units) -> Bool {
  every name: Text { units.has_unit_for(name) or @lacks(name) }
}
