// Writes a bare 0 for a length, as a caller would.

import lengths { Formula, FormulaError, Ratio, Sheet, Units, parse }
import ../helpers { formula_error, sheet_of }
import ../samples { screen_units }

fn length(text: Str) -> Formula { parse(text, screen_units()) }

fn number(text: Str) -> Formula { parse(text, screen_units(), :number) }

test "a bare zero is a length if it's the whole formula" {
  formula = length(each("0", "-0.00", "calc((.0))", "+000", " - ( -calc(+-0) ) "))
  expect formula.kind == :length and "{formula}" == "0px"
  expect formula.needs().is_empty() and formula.value() == Ratio(0)
}

test "a bare zero is zero of whatever the base unit is" {
  expect "{parse("0", Units.new("mm"))}" == "0mm"
}

test "a bare zero is still a plain number where that's asked for, or in a product" {
  expect number("0").kind == :number and "{number("0")}" == "0"
  expect "{length("0 * 1em")}" == "0px"
  expect length("1px / 0") fails FormulaError { offset: 4, problem: :division_by_zero, .. }
}

test "no other plain number is a length, even one that works out to zero" {
  tiny = "0.{"0".repeat(400)}1"
  text = each("1 - 1", "min(0, 0)", "max(0)", "0 + 0", "-(0 - 0)", "0 * 0", "0 / 1", "-1", tiny)
  expect formula_error(text) == "at offset 0: expected a length, but this is a plain number"
}

test "a zero with a unit isn't a plain number" {
  expect formula_error("0px", :number)
    == "at offset 0: expected a plain number, but this is a length"
}

fn result_of(formula: Formula, font: Int, width: Int) -> Ratio? {
  formula.supply("font", Ratio(font)).supply("width", Ratio(width)).value()
}

test "a bare zero stops a width from going negative" {
  formula = length("max(0, 50% - 2em)")
  expect "{formula}" == "max(50% - 2em, 0px)" and formula.needs() == ["font", "width"]
  expect result_of(formula, font: 16, width: 40) == Ratio(0)
  expect result_of(formula, font: 16, width: 1000) == Ratio(468)
}

test "any of a call's arguments may be bare zeros, if another is a length" {
  formula = length("clamp(0, 5%, 2em)")
  expect "{formula}" == "clamp(0px, 5%, 2em)"
  expect result_of(formula, font: 16, width: 400) == Ratio(20)
  expect "{length("clamp((0), 1in, calc(-0))")}" == "0px"
  expect length("1in + min(0, -1em)").supply("font", Ratio(16)).value() == Ratio(80)
  expect "{length(each("min(0, 0, 1em)", "min(1em, 0, 0)", "min(0, min(1em, 0))"))}"
    == "min(1em, 0px)"
}

test "a clamp may have two bare zeros beside a length, and three are a plain number" {
  settled = length(each("clamp(0, 1em, 0)", "clamp(0, 0, 1em)"))
  expect "{settled}" == "0px" and settled.needs().is_empty()
  expect "{length("clamp(1em, 0, 0)")}" == "max(1em, 0px)"
  expect formula_error("clamp(0, 0, 0)")
    == "at offset 0: expected a length, but this is a plain number"
  expect number("clamp(0, 0, 0)").value() == Ratio(0)
}

test "a call has the dimension of its other arguments, whatever kind is asked for" {
  expect number("max(0, 2)").value() == Ratio(2)
  expect "{length("max(0, 2) * 1em")}" == "2em"
  expect result_of(number("max(0, 100% - 320px) / 1em"), font: 16, width: 480) == Ratio(10)
  expect formula_error("max(0, 1em)", :number)
    == "at offset 0: expected a plain number, but this is a length"
  expect formula_error("max(0, 1em) * 1px")
    == "at offset 12: expected a length, but this is an area"
}

test "a call whose arguments still differ is refused at its name" {
  number_first = "can't compare a plain number with a length"
  expect formula_error(
    each("max(0.1, 1em)", "max(0, 2, 1em)", "max(2, 0, 1em)", "max(min(0, 0), 1em)")
  ) == "at offset 0: {number_first}"
  expect formula_error("1px + max(1 - 1, 1em)") == "at offset 6: {number_first}"
  expect formula_error(each("max(0, 1em, 2)", "max(1em, 0, 2)", "max(1em, 0 * 0)"))
    == "at offset 0: can't compare a length with a plain number"
  expect formula_error("max(0, 1px * 1em) / 1px")
    == "at offset 0: can't compare a plain number with an area"
  expect formula_error("max(1px * 1em, 0) / 1px")
    == "at offset 0: can't compare an area with a plain number"
}

test "bare zeros at the start of a call go with the first argument that isn't one" {
  expect formula_error("max(0, 0, 1em, 0, 2)")
    == "at offset 0: can't compare a length with a plain number"
  expect formula_error("max(0, 0, 1px / 1em, 1em)")
    == "at offset 0: can't compare a plain number with a length"
  expect formula_error("max(0, 0, 1px * 1em, 1px + 2)")
    == "at offset 0: can't compare a plain number with an area"
}

test "a bare zero still can't be added to a length, even in a call" {
  expect formula_error("max(0 + 1em, 1px)").starts_with("at offset 6: can't add")
  expect formula_error("max(0, 1em) + 0").starts_with("at offset 12: can't add")
  expect formula_error("1em + max(0, 0)").starts_with("at offset 4: can't add")
  expect formula_error("max(0, 1em, 1px + 2)").starts_with("at offset 16: can't add")
  expect formula_error("max(0, 2, 1px + 2, 1em)").starts_with("at offset 14: can't add")
}

test "a sheet's formulas may have bare zeros, and a setting that's just one is a plain number" {
  sheet = sheet_of([("--room", "max(0, 100% - var(--side))"), ("--side", "20em"), ("--count", "0")])

  (room, count) = (sheet.formula("--room"), sheet.formula("--count"))
  expect room.kind == :length and "{room}" == "max(100% - 20em, 0px)"
  expect count.kind == :number and "{count}" == "0" and count.value() == Ratio(0)

  sized = sheet.supply("font", Ratio(16)).supply("width", Ratio(300))
  expect sized.formula("--room").value() == Ratio(0)
  expect sized.parse("min(0, 1em - var(--side))").value() == Ratio(-304)
  expect "{sized.parse("0")}" == "0px"
}

fn zeros() -> Sheet {
  sheet_of([
    ("--floor", "max(var(--minus), 1em)"),
    ("--minus", "-calc(var(--none))"),
    ("--none", "0"),
    ("--difference", "1 - 1"),
    ("--product", "0 * var(--none)"),
  ])
}

test "a reference is a bare zero if its written-out text is" {
  name = each("--none", "--minus")
  expect zeros().formula(name).kind == :number
  expect "{zeros().formula("--floor")}" == "max(1em, 0px)"
  expect "{zeros().parse("min(1em, var({name}))")}" == "min(1em, 0px)"
  expect "{zeros().parse("var({name})")}" == "0px"
  expect "{zeros().parse("var({name})", :number)}" == "0"
  expect zeros().parse("1em + var({name})") fails FormulaError { problem: :cannot_add(1, 0), .. }
}

test "a reference to any other zero is a plain number" {
  name = each("--difference", "--product")
  expect zeros().parse("var({name})") fails FormulaError { problem: :wrong_kind(1, 0), .. }
  expect zeros().parse("max(var({name}), 1em)") fails FormulaError {
    offset: 0,
    problem: :cannot_compare(0, 1),
    ..,
  }
}
