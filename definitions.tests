import ./helpers { error_of }
import ./samples { screen_units }

// Defines --x, in a scope that has a length --gap and a plain number --n_2-b.
fn defined(text: Str) -> Definition {
  var scope = Scope {}
  for (name, formula) in [("--gap", "1em + 4px"), ("--n_2-b", "3")] {
    scope.definitions[name] = Frozen.of(
      define(name, formula, Extent { depth: 0, size: formula.size }, screen_units(), scope)
    )
  }

  define("--x", text, Extent { depth: 9, size: 99 }, screen_units(), scope)
}

fn definition_error(text: Str) -> Text { error_of(() => defined(text)) }

test "a reference means its setting's formula in parentheses" {
  expect defined("2 * var(--gap)").sum == defined("2em + 8px").sum
  expect defined("1em - var(--gap)").sum == defined("-4px").sum
  expect defined("-var(--gap) / var(--n_2-b)").sum == defined("-(1em + 4px) / 3").sum
}

test "a reference may have spaces" {
  expect defined(each("var( --gap )", "var (\t--gap\n) ")) == defined("var(--gap)")
}

test "a setting is whichever kind its formula gives" {
  expect defined("var(--gap) * var(--n_2-b)").kind == :length
  expect defined("1% / var(--gap)").kind == :number
  expect definition_error("var(--gap) * 1px")
    == "in --x at offset 11: expected a length or a plain number, but this is an area"
  expect definition_error("var(--gap) + var(--n_2-b)")
    == "in --x at offset 11: can't add or subtract a length and a plain number"
}

test "a badly written reference is refused where it goes wrong" {
  expect definition_error(each("var()", "var(gap)", "var(-gap)", "var(--)", "var(--é)", "var("))
    == "in --x at offset 4: expected a setting's name"
  expect definition_error(each("var(--gap", "var(--gap, 1px)")) == "in --x at offset 9: expected )"
  expect definition_error("var(--n_2-b)px") == "in --x at offset 12: expected an operator"
  expect definition_error("VAR(--gap)") == "in --x at offset 0: VAR isn't min, max, clamp or calc"
  expect definition_error("1px + var(--Gap)")
    == "in --x at offset 6: there's no setting named --Gap"
}

test "without a sheet, var is an unknown function" {
  expect syntax.parse("var(--gap)", screen_units()) fails error
    and error == FormulaError { offset: 0, problem: :unknown_function("var") }
}

test "a divisor is kept once, where it first appears" {
  divisors = defined("1px / var(--gap) + 1px / 1% + 2px / (4px + 1em)").divisors
  expect divisors.map(divisor => divisor.offset) == [4, 23]
}
