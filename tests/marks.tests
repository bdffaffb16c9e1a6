// Uses units whose names have combining marks, as a caller would.

import lengths { FormulaError, Ratio, Units, parse }
import unicode
import ../samples { screen_units }

test "a unit's name may have vowel signs" {
  var units = screen_units()
  units.add_fixed("सेमी", Ratio(38))
  expect parse("2सेमी + 1px", units).value() == Ratio(77)
  expect parse("2सेमी + 1", units) fails FormulaError {
    offset: 14,
    problem: :cannot_add(1, 0),
    setting: none,
  }
}

test "the base unit's name may have marks" {
  units = Units.new("นิ้ว")
  shown = "{parse("1นิ้ว + 2นิ้ว", units)}"
  expect shown == "3นิ้ว" and parse(shown, units).value() == Ratio(3)
}

test "names are compared exactly as they're written" {
  var units = screen_units()
  units.add_fixed("e\u{301}", Ratio(2))
  units.add_fixed("\u{e9}", Ratio(30))
  expect parse("1e\u{301} + 2\u{e9}", units).value() == Ratio(62)
  expect parse("1px\u{301}", units) fails error
    and error == FormulaError { offset: 1, problem: :unknown_unit("px\u{301}") }
}

test "a name can't begin with a mark, or have a digit" {
  name = each("\u{301}", "\u{301}e", "a1")
  expect Units.new(name) fails error
    and "{error}"
      == "a unit's name has only letters, % and, after its first character, "
        + "combining marks, so it can't be \"{name}\""
  expect parse("1\u{301}px", screen_units()) fails error
    and "{error}" == "at offset 1: expected an operator"
}

// Returns the code points in one of Unicode's general categories.
fn codes_in(category: Str) -> Set<Int> {
  var codes = Set<Int>()
  for range in (unicode.category_ranges(category) else panic("it's a category")).chunks(2) {
    for code in range[0]..=range[1] { codes.add(code) }
  }

  codes
}

fn is_accepted(name: Str) -> Bool {
  _ = Units.new(name) catch _ { return false }
  true
}

test "of all characters, a name has just letters, % and marks that aren't first" {
  set_time_limit(120s)
  (letters, marks) = (codes_in("L"), codes_in("M"))
  for code in 0..=0x10ffff {
    character = Char.of(u32(code)) else continue
    may_be_first = letters.has(code) or character == '%'
    expect is_accepted("{character}") == may_be_first
    expect is_accepted("a{character}") == (may_be_first or marks.has(code))
  }
}

test "a name with any mark is read in a formula, and shown as it was written" {
  for code in codes_in("M") {
    mark = Char.of(u32(code)) else panic("a mark is a character")
    (base, deferred) = ("a{mark}{mark}b", "%{mark}")
    var units = Units.new(base)
    units.add_deferred(deferred, "width")
    expect "{parse("max(2{deferred},1{base}+2{base})", units)}" == "max(2{deferred}, 3{base})"
  }
}
