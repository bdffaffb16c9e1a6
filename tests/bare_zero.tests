// Writes a bare 0 for a length, as a caller would.

import lengths { Formula, FormulaError, Kind, Ratio, Units, parse }
import ../samples { layout_units }

fn length(text: Str) -> Formula { parse(text, layout_units()) }

fn number(text: Str) -> Formula { parse(text, layout_units(), :number) }

fn error_in(text: Str, kind: Kind = :length) -> Text {
  _ = parse(text, layout_units(), kind) catch error { return "{error}" }
  "no error"
}

test "a bare zero is a length if it's the whole formula" {
  formula = length(each("0", "-0.00", "calc((.0))", "+000", " - ( -calc(+-0) ) "))
  expect formula.kind == :length and "{formula}" == "0px"
  expect formula.needs().is_empty() and formula.value() == Ratio(0)
}

test "it's zero of whatever the base unit is" { expect "{parse("0", Units.new("mm"))}" == "0mm" }

test "it's still a plain number where that's asked for, or in a product" {
  expect number("0").kind == :number and "{number("0")}" == "0"
  expect "{length("0 * 1em")}" == "0px"
  expect length("1px / 0") fails FormulaError { offset: 4, problem: :division_by_zero, .. }
}

test "no other plain number is a length, even one that works out to zero" {
  tiny = "0.{"0".repeat(400)}1"
  text = each("1 - 1", "min(0, 0)", "max(0)", "0 + 0", "-(0 - 0)", "0 * 0", "0 / 1", "-1", tiny)
  expect error_in(text) == "at offset 0: expected a length, but this is a plain number"
}

test "a zero with a unit isn't a plain number" {
  expect error_in("0px", :number) == "at offset 0: expected a plain number, but this is a length"
}
