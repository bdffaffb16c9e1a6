// Uses sheets as a caller would.

import lengths { FormulaError, NameError, Ratio, Sheet, Units }

fn layout_units() -> Units {
  var units = Units.new("px")
  units.add_fixed("in", Ratio(96))
  units.add_deferred("%", "width", Ratio(1, 100))
  units.add_deferred("em", "font")
  units
}

fn sheet_of(settings: [(Text, Text)]) -> Sheet { Sheet.new(layout_units(), settings) }

fn error_in(settings: [(Text, Text)]) -> Text {
  _ = sheet_of(settings) catch error { return "{error}" }
  "no error"
}

fn cards() -> Sheet {
  sheet_of([
    ("--card", "var(--column) * 2 + var(--gutter)"),
    ("--column", "(100% - (var(--count) - 1) * var(--gutter)) / var(--count)"),
    ("--gutter", "1em + 4px"),
    ("--count", "4"),
  ])
}

test "a setting is simplified across references, wherever they're listed" {
  sheet = cards()
  expect sheet.names() == ["--card", "--column", "--gutter", "--count"]
  expect "{sheet.formula("--card")}" == "50% - 0.5em - 2px"
  expect sheet.formula("--gutter").needs() == ["font"]

  count = sheet.formula("--count")
  expect count.kind == :number and count.value() == Ratio(4)
  expect sheet.formula("--Card") fails NameError.unknown("--Card")
}

test "a bad or repeated name is refused" {
  name = each("gutter", "--", "", "-a", "--a b", " --a", "--é", "--a.b")
  expect sheet_of([(name, "1px")]) fails NameError(error) and error == :bad_name(name)
  expect sheet_of([("--a", "1px"), ("--a", "1px")]) fails NameError.repeated("--a")
  expect sheet_of([("--a", "1"), ("--A", "2"), ("---", "var(--0_)"), ("--0_", "3")]).names().size
    == 4
}

test "a sheet may be empty" { expect sheet_of([]).names().is_empty() }

test "the setting at fault is named, and not one that refers to it" {
  pad = ("--pad", "1em + var(--gap)")
  expect error_in([pad, ("--gap", "2")])
    == "in --pad at offset 4: can't add or subtract a length and a plain number"
  expect error_in([pad, ("--gap", "2 + 1px")])
    == "in --gap at offset 2: can't add or subtract a plain number and a length"
  expect error_in([pad, ("--gap", "1px * 1em")])
    == "in --gap at offset 4: expected a length or a plain number, but this is an area"
  expect error_in([pad, ("--gap", "2pt")]) == "in --gap at offset 1: the unit pt isn't declared"
  expect error_in([pad, ("--gap", "1px / var(--none)"), ("--none", "0")])
    == "in --gap at offset 4: division by zero"
  expect sheet_of([pad]) fails FormulaError {
    offset: 6,
    problem: :unknown_setting("--gap"),
    setting: some("--pad"),
  }
}

test "a circle is refused, even if it would cancel" {
  expect error_in([("--page", "var(--a)"), ("--a", "1px + var(--b)"), ("--b", "0 * var(--a)")])
    == "in --a at offset 6: a setting refers to itself: --a uses --b uses --a"
  expect sheet_of([("--a", "var(--a)")]) fails FormulaError {
    offset: 0,
    problem: :circle(["--a"]),
    setting: some("--a"),
  }
}

test "a circle is listed in order, and points at the reference that follows it" {
  settings: List<(Text, Text)> = [
    ("--a", "var(--x) + var(--c)"),
    ("--b", "var(--a)"),
    ("--c", "var(--b)"),
    ("--x", "1px"),
  ]

  expect sheet_of(settings) fails FormulaError {
    offset: 11,
    problem: :circle(["--a", "--c", "--b"]),
    setting: some("--a"),
  }
}

test "what only looks like a reference doesn't make a circle" {
  expect error_in([("--a", "var(--b)"), ("--b", "1var(--a)")])
    == "in --b at offset 1: the unit var isn't declared"
}
