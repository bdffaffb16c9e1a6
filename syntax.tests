import ./helpers { error_of }
import ./samples { screen_units }

// Shows a tree with all of its parentheses.
fn outline(expression: Expression) -> Text {
  match expression {
    :number(amount) => "{amount}"
    :fixed(size) => "{size}px"
    :deferred(share, name) => "{share}:{name}"
    :sum(operands) => chain(operands, "+", "-")
    :product(operands) => chain(operands, "*", "/")
    :call(call) => "{call.function.name}[{call.arguments.map(outline).join(" ")}]"
    :reference(reference) => reference.name
  }
}

fn chain(operands: [Operand], plain: Str, inverse: Str) -> Text {
  parts = operands.map(operand => {
    "{if operand.is_inverse { inverse } else { plain }}{outline(operand.expression)}"
  })

  "({parts.join(" ")})"
}

fn parsed(text: Str) -> Text { outline(parse(text, screen_units())) }

fn syntax_error(text: Str) -> Text { error_of(() => parse(text, screen_units())) }

test "units are converted as they're read" {
  expect parsed("min(50% - 2em, .5in, 7)") == "min[(+0.5:width -2:font) 48px 7]"
  expect parsed("25.4mm") == "96px"
}

test "products bind tighter than sums, and signs tighter still" {
  expect parsed("1 - 2 * 3 / 4 + 5") == "(+1 -(*2 *3 /4) +5)"
  expect parsed("(1 - 2) * calc(3 + 4)") == "(*(+1 -2) *(+3 +4))"
  expect parsed("-1 / -(2) - - -+3") == "(+(*(-1) /(-2)) -3)"
}

test "whitespace between tokens doesn't matter" {
  expect parsed(each("1px-2px", "1px -2px", "\t1px\r\n- 2px \u{c}")) == "(+1px -2px)"
  expect parsed("clamp (1,+2 , 3 )") == "clamp[1 2 3]"
}

test "an error says where it is, and what was expected" {
  expect syntax_error("") == "at offset 0: expected a number, a function or ("
  expect syntax_error("1px + em") == "at offset 6: expected a number, a function or ("
  expect syntax_error("min()") == "at offset 4: expected a number, a function or ("
  expect syntax_error("2 * 1.2.3px") == "at offset 4: expected a number"
  expect syntax_error("5 px") == "at offset 2: expected an operator"
  expect syntax_error("1px)") == "at offset 3: expected an operator"
  expect syntax_error("calc(1, 2)") == "at offset 6: expected an operator or )"
  expect syntax_error("max(1px, 2px") == "at offset 12: expected an operator, a comma or )"
  expect syntax_error("1px + 2µm") == "at offset 7: the unit µm isn't declared"
  expect syntax_error("1px×2") == "at offset 3: expected an operator"
  expect syntax_error(" abs(1px)") == "at offset 1: abs isn't min, max, clamp or calc"
}

test "a number can't end with its point, or have an exponent" {
  expect syntax_error("5.px") == "at offset 0: expected a number"
  expect syntax_error("1e3px") == "at offset 1: the unit e isn't declared"
}

test "clamp has three arguments" {
  expect parse(
    each("2 * clamp(1, 2)", "2 * clamp(1, 2, 3, 4)"),
    screen_units(),
  ) fails FormulaError { offset: 4, problem: :clamp_needs_three_arguments, setting: none }
}

test "nesting is limited, and length isn't" {
  expect parsed("(".repeat(100) + "1" + ")".repeat(100)) == "1"
  expect parse("( ".repeat(100_000), screen_units()) fails FormulaError {
    offset: 200,
    problem: :nested_too_deeply,
    setting: none,
  }

  expect parsed("-".repeat(100_000) + "1") == "1"
}
