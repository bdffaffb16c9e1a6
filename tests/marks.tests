// Uses units whose names have combining marks, as a caller would.

import lengths { FormulaError, Ratio, Units, parse }
import ../samples { layout_units }

test "a unit's name may have vowel signs" {
  var units = layout_units()
  units.add_fixed("सेमी", Ratio(38))
  expect parse("2सेमी + 1px", units).value() == Ratio(77)
  expect parse("2सेमी + 1", units) fails FormulaError {
    offset: 14,
    problem: :cannot_add(1, 0),
    setting: none,
  }
}

test "so may the base unit's" {
  units = Units.new("นิ้ว")
  shown = "{parse("1นิ้ว + 2นิ้ว", units)}"
  expect shown == "3นิ้ว" and parse(shown, units).value() == Ratio(3)
}

test "names are compared exactly as they're written" {
  var units = layout_units()
  units.add_fixed("e\u{301}", Ratio(2))
  units.add_fixed("\u{e9}", Ratio(30))
  expect parse("1e\u{301} + 2\u{e9}", units).value() == Ratio(62)
  expect parse("1px\u{301}", units) fails error
    and error == FormulaError { offset: 1, problem: :unknown_unit("px\u{301}") }
}

test "a name can't begin with a mark, or have a digit" {
  name = each("\u{301}", "\u{301}e", "a1")
  expect Units.new(name) fails error
    and "{error}"
      == "a unit's name has only letters, % and, after its first character, "
        + "combining marks, so it can't be \"{name}\""
  expect parse("1\u{301}px", layout_units()) fails error
    and "{error}" == "at offset 1: expected an operator"
}
