// Reads a formula's text into a tree that keeps it as it was written.
//
//     sum     = product { ("+" | "-") product }
//     product = signed { ("*" | "/") signed }
//     signed  = { "+" | "-" } atom
//     atom    = decimal [unit] | ["calc"] "(" sum ")" | function "(" sum { "," sum } ")"

import ./errors { FormulaError, max_nesting, refusal }
import ./ratio { Ratio }
import ./units { Units, skip_name }

// Units are already converted: `fixed` holds base units, and `deferred` a share of a named value.
// A chain such as a + b - c is one list, so only parentheses make the tree deep.
pub type Expression =
  | number(Ratio)
  | fixed(Ratio)
  | deferred(Ratio, Text)
  | sum(Chain)
  | product(Chain)
  | call(Call)

pub type Chain = List<Operand> where it.size > 0

// An inverse operand is subtracted from a sum, or divides a product. `offset` is where its operator
// is. The first operand has none, so there it's where the chain starts.
pub data Operand { offset: Size, is_inverse: Bool, expression: Expression }

pub data Call { offset: Size, function: Function, arguments: List<Expression> }
  where function.accepts(arguments.size)

pub type Function = min | max | clamp

pub fn Function.accepts(self, count: Size) -> Bool {
  if self == :clamp { count == 3 } else { count >= 1 }
}

// How many more levels of parentheses may be opened.
type Room = Int where 0 <= it <= max_nesting

const decimal_characters = ascii_set("0123456789.")

const blanks = ascii_set(" \t\n\r\u{c}")

pub fn parse(text: Str, units: Units) -> Expression fails FormulaError {
  var at = skip_blanks(text, 0)
  expression = parse_sum(text, edit at, units, max_nesting)
  if at < text.size { fail refusal(at, :expected("an operator")) }
  expression
}

// This and the functions below move `at` from the start of one token to the start of a later one.
fn parse_sum(text: Str, edit at: Size, units: Units, room: Room) -> Expression fails FormulaError {
  require at <= text.size
  decreases (room, 3)
  claim old at <= at <= text.size

  start = at

  // allow(deep-input): each level takes one from `room`
  first = parse_product(text, edit at, units, room)
  var operands: List<Operand> = [Operand { offset: start, is_inverse: false, expression: first }]
  while text.get(at) is some('+' | '-') {
    offset = at
    at = skip_blanks(text, at + 1)
    expression = parse_product(text, edit at, units, room)
    operands.push(Operand { offset, is_inverse: text[offset] == '-', expression })
  }

  if operands.size == 1 { operands.remove(0).expression } else { :sum(operands) }
}

fn parse_product(text: Str, edit at: Size, units: Units, room: Room) -> Expression
    fails FormulaError {
  require at <= text.size
  decreases (room, 2)
  claim old at <= at <= text.size

  start = at
  first = parse_signed(text, edit at, units, room)
  var operands: List<Operand> = [Operand { offset: start, is_inverse: false, expression: first }]
  while text.get(at) is some('*' | '/') {
    offset = at
    at = skip_blanks(text, at + 1)
    expression = parse_signed(text, edit at, units, room)
    operands.push(Operand { offset, is_inverse: text[offset] == '/', expression })
  }

  if operands.size == 1 { operands.remove(0).expression } else { :product(operands) }
}

fn parse_signed(text: Str, edit at: Size, units: Units, room: Room) -> Expression
    fails FormulaError {
  require at <= text.size
  decreases (room, 1)
  claim old at <= at <= text.size

  offset = at
  var is_inverse = false
  while text.get(at) is some('+' | '-') {
    if text[at] == '-' { is_inverse = not is_inverse }
    at = skip_blanks(text, at + 1)
  }

  expression = parse_atom(text, edit at, units, room)
  if is_inverse { :sum([Operand { offset, is_inverse, expression }]) } else { expression }
}

fn parse_atom(text: Str, edit at: Size, units: Units, room: Room) -> Expression fails FormulaError {
  require at <= text.size
  decreases (room, 0)
  claim old at <= at <= text.size

  if text.get(at) is some('0'..='9' | '.') { return parse_quantity(text, edit at, units) }

  offset = at
  name = text[offset..skip_name(text, offset)]
  at = skip_blanks(text, offset + name.size)
  open = at
  if not eat(text, edit at, '(') { fail refusal(offset, :expected("a number, a function or (")) }

  function = function_for(name, offset)
  if room == 0 { fail refusal(open, :nested_too_deeply) }
  first = parse_sum(text, edit at, units, room - 1)
  if function is some(called) {
    return parse_call(text, edit at, units, room - 1, called, offset, first)
  }

  if not eat(text, edit at, ')') { fail refusal(at, :expected("an operator or )")) }
  first
}

// Returns none for what only groups.
fn function_for(name: Str, offset: Size) -> Function? fails FormulaError {
  match name {
    "" | "calc" => none
    "min" => :min
    "max" => :max
    "clamp" => :clamp
    else => fail refusal(offset, :unknown_function(name))
  }
}

// Reads the rest of a call that starts at `offset`, from after its first argument.
fn parse_call(
  text: Str,
  edit at: Size,
  units: Units,
  room: Room,
  function: Function,
  offset: Size,
  take first: Expression,
) -> Expression fails FormulaError {
  require at <= text.size
  decreases (room, 4)
  claim old at <= at <= text.size

  var arguments: List<Expression> = [first]
  while eat(text, edit at, ',') { arguments.push(parse_sum(text, edit at, units, room)) }
  if not eat(text, edit at, ')') { fail refusal(at, :expected("an operator, a comma or )")) }
  if not function.accepts(arguments.size) { fail refusal(offset, :clamp_needs_three_arguments) }
  :call(Call { offset, function, arguments })
}

fn parse_quantity(text: Str, edit at: Size, units: Units) -> Expression fails FormulaError {
  require at <= text.size
  claim old at <= at <= text.size

  start = Size(text.bytes.skip(at, decimal_characters))
  amount = Ratio.parse_unsigned(text[at..start]) else fail refusal(at, :expected("a number"))

  name = text[start..skip_name(text, start)]
  at = skip_blanks(text, start + name.size)
  if name.is_empty() { return :number(amount) }
  unit = units.find(name) else fail refusal(start, :unknown_unit(name))
  size = amount.times(unit.size)
  if unit.value_name is some(value_name) { :deferred(size, value_name) } else { :fixed(size) }
}

// Moves on to the next token, if this one is `symbol`.
inline fn eat(text: Str, edit at: Size, symbol: Ascii) -> Bool {
  if text.get(at) != symbol { return false }
  at = skip_blanks(text, at + 1)
  true
}

inline fn skip_blanks(text: Str, at: Size) -> Size {
  require at <= text.size

  Size(text.bytes.skip(at, blanks))
}
