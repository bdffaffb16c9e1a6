// Reads a formula's text into a tree that keeps it as it was written.
//
//     sum     = product { ("+" | "-") product }
//     product = signed { ("*" | "/") signed }
//     signed  = { "+" | "-" } atom
//     atom    = decimal [unit] | ["calc"] "(" sum ")" | function "(" sum { "," sum } ")"

import scan { Scanner }
import ./errors { FormulaError, max_nesting, refusal }
import ./ratio { Ratio }
import ./units { Units, is_in_name }

// Units are already converted: `fixed` holds base units, and `deferred` a share of a named value.
// A chain such as a + b - c is one list, so only parentheses make the tree deep.
pub type Expression =
  | number(Ratio)
  | fixed(Ratio)
  | deferred(Ratio, Text)
  | sum(Chain)
  | product(Chain)
  | call(Call)

pub type Chain = List<Operand> where it.size > 0

// An inverse operand is subtracted from a sum, or divides a product. `offset` is where its operator
// is. The first operand has none, so there it's where the chain starts.
pub data Operand { offset: Size, is_inverse: Bool, expression: Expression }

pub data Call { offset: Size, function: Function, arguments: List<Expression> }
  where function.accepts(arguments.size)

pub type Function = min | max | clamp

pub fn Function.accepts(self, count: Size) -> Bool {
  if self == :clamp { count == 3 } else { count >= 1 }
}

const decimal_characters = ascii_set("0123456789.")

pub fn parse(text: Str, units: Units) -> Expression fails FormulaError {
  var input = scan.new(text)
  expression = parse_sum(edit input, units) catch TooDeep(_) {
    // The scanner has just passed the parenthesis that was one too many.
    fail refusal(input.offset() - 1, :nested_too_deeply)
  }

  if input.skip_to_token() is not none { fail refusal(input.offset(), :expected("an operator")) }
  expression
}

fn parse_sum(edit input: Scanner, units: Units) -> Expression {
  max_depth max_nesting + 1
  claim input.remaining() <= (old input).remaining()

  var operands = List<Operand>(), offset = next_offset(edit input), is_inverse = false
  loop {
    operands.push(Operand { offset, is_inverse, expression: parse_product(edit input, units) })
    offset = next_offset(edit input)
    is_inverse = input.eat("-")
    if not is_inverse and not input.eat("+") { break }
  }

  if operands.size == 1 { operands.remove(0).expression } else { :sum(operands) }
}

fn parse_product(edit input: Scanner, units: Units) -> Expression {
  claim input.remaining() <= (old input).remaining()

  var operands = List<Operand>(), offset = next_offset(edit input), is_inverse = false
  loop {
    operands.push(Operand { offset, is_inverse, expression: parse_signed(edit input, units) })
    offset = next_offset(edit input)
    is_inverse = input.eat("/")
    if not is_inverse and not input.eat("*") { break }
  }

  if operands.size == 1 { operands.remove(0).expression } else { :product(operands) }
}

fn parse_signed(edit input: Scanner, units: Units) -> Expression {
  claim input.remaining() <= (old input).remaining()

  offset = next_offset(edit input)
  var is_inverse = false
  loop {
    if input.eat_token("-") { is_inverse = not is_inverse } else if not input.eat("+") { break }
  }

  expression = parse_atom(edit input, units)
  if is_inverse { :sum([Operand { offset, is_inverse, expression }]) } else { expression }
}

fn parse_atom(edit input: Scanner, units: Units) -> Expression {
  claim input.remaining() <= (old input).remaining()

  offset = next_offset(edit input)
  if input.peek_byte() is some('0'..='9' | '.') { return parse_quantity(edit input, units) }

  name: Text = input.eat_chars_while(is_in_name)
  if not input.eat_token("(") { fail refusal(offset, :expected("a number, a function or (")) }
  if name == "" or name == "calc" {
    inside = parse_sum(edit input, units)
    if not input.eat_token(")") { fail refusal(input.offset(), :expected("an operator or )")) }
    return inside
  }

  function = Function.from_name(name) else fail refusal(offset, :unknown_function(name))
  var arguments: List<Expression> = [parse_sum(edit input, units)]
  while input.eat_token(",") { arguments.push(parse_sum(edit input, units)) }
  if not input.eat_token(")") {
    fail refusal(input.offset(), :expected("an operator, a comma or )"))
  }

  if not function.accepts(arguments.size) { fail refusal(offset, :clamp_needs_three_arguments) }
  :call(Call { offset, function, arguments })
}

fn parse_quantity(edit input: Scanner, units: Units) -> Expression {
  claim input.remaining() <= (old input).remaining()

  offset = input.offset()
  amount = Ratio.parse(input.eat_while(decimal_characters))
    else fail refusal(offset, :expected("a number"))

  unit_offset = input.offset()
  name = input.eat_chars_while(is_in_name)
  if name.is_empty() { return :number(amount) }
  unit = units.find(name) else fail refusal(unit_offset, :unknown_unit(name))
  size = amount.times(unit.size)
  if unit.value_name is some(value_name) { :deferred(size, value_name) } else { :fixed(size) }
}

// Skips whitespace, and returns where the next token starts.
fn next_offset(edit input: Scanner) -> Size {
  claim input.remaining() <= (old input).remaining()

  _ = input.skip_to_token()
  input.offset()
}
