// Uses sheets as a caller would.

import lengths { AlreadySupplied, FormulaError, NameError, Ratio, Sheet }
import ../helpers { one_off_error, sheet_error, sheet_of }
import ../samples { screen_units }
import ./settings { Settings, chain }

fn cards() -> Sheet {
  sheet_of([
    ("--card", "var(--column) * 2 + var(--gutter)"),
    ("--column", "(100% - (var(--count) - 1) * var(--gutter)) / var(--count)"),
    ("--gutter", "1em + 4px"),
    ("--count", "4"),
  ])
}

test "a setting is simplified across references, wherever they're listed" {
  sheet = cards()
  expect sheet.names() == ["--card", "--column", "--gutter", "--count"]
  expect "{sheet.formula("--card")}" == "50% - 0.5em - 2px"
  expect sheet.formula("--gutter").needs() == ["font"]

  count = sheet.formula("--count")
  expect count.kind == :number and count.value() == Ratio(4)
  expect sheet.formula("--Card") fails NameError.unknown("--Card")
}

test "a bad or repeated name is refused" {
  name = each("gutter", "--", "", "-a", "--a b", " --a", "--é", "--a.b")
  expect sheet_of([(name, "1px")]) fails NameError(error) and error == :bad_name(name)
  expect sheet_of([("--a", "1px"), ("--a", "1px")]) fails NameError.repeated("--a")
  expect sheet_of([("--a", "1"), ("--A", "2"), ("---", "var(--0_)"), ("--0_", "3")]).names().size
    == 4
}

test "a sheet may be empty" {
  expect sheet_of([]).names().is_empty() and sheet_of([]).needs().is_empty()
}

test "the setting at fault is named, and not one that refers to it" {
  pad = ("--pad", "1em + var(--gap)")
  expect sheet_error([pad, ("--gap", "2")])
    == "in --pad at offset 4: can't add or subtract a length and a plain number"
  expect sheet_error([pad, ("--gap", "2 + 1px")])
    == "in --gap at offset 2: can't add or subtract a plain number and a length"
  expect sheet_error([pad, ("--gap", "1px * 1em")])
    == "in --gap at offset 4: expected a length or a plain number, but this is an area"
  expect sheet_error([pad, ("--gap", "2pt")]) == "in --gap at offset 1: the unit pt isn't declared"
  expect sheet_error([pad, ("--gap", "1px / var(--none)"), ("--none", "0")])
    == "in --gap at offset 4: division by zero"
  expect sheet_of([pad]) fails FormulaError {
    offset: 6,
    problem: :unknown_setting("--gap"),
    setting: some("--pad"),
  }
}

test "of several faults, a name comes first, then a missing name, a circle and a mismatch" {
  expect sheet_of([("--a", "1 +"), ("--b", "1px"), ("--b", "2px")]) fails NameError.repeated("--b")
  expect sheet_error([("--a", "var(--a)"), ("--b", "1px + var(--gone)")])
    == "in --b at offset 6: there's no setting named --gone"
  expect sheet_error([("--b", "1px + 2"), ("--a", "var(--a)")])
    == "in --a at offset 0: a setting refers to itself: --a uses --a"
}

test "a circle is refused, even if it would cancel" {
  expect sheet_error([("--page", "var(--a)"), ("--a", "1px + var(--b)"), ("--b", "0 * var(--a)")])
    == "in --a at offset 6: a setting refers to itself: --a uses --b uses --a"
  expect sheet_of([("--a", "var(--a)")]) fails FormulaError {
    offset: 0,
    problem: :circle(["--a"]),
    setting: some("--a"),
  }
}

test "a circle is listed in order, and points at the reference that follows it" {
  settings: Settings = [
    ("--a", "var(--x) + var(--c)"),
    ("--b", "var(--a)"),
    ("--c", "var(--b)"),
    ("--x", "1px"),
  ]

  expect sheet_of(settings) fails FormulaError {
    offset: 11,
    problem: :circle(["--a", "--c", "--b"]),
    setting: some("--a"),
  }
}

test "what only looks like a reference doesn't make a circle" {
  expect sheet_error([("--a", "var(--b)"), ("--b", "1var(--a)")])
    == "in --b at offset 1: the unit var isn't declared"
}

test "references may be nested 100 deep" {
  expect "{sheet_of(chain("s", 100, "1em", "# + 1px")).formula("--s100")}" == "1em + 100px"

  settings = chain("s", 5000, "1em", "# + 1px")
  expect sheet_of(each(settings, settings.reversed())) fails FormulaError {
    offset: 0,
    problem: :nested_too_deeply,
    setting: some("--s101"),
  }
}

fn wrapped(text: Str, levels: Int) -> Text { "{"(".repeat(levels)}{text}{")".repeat(levels)}" }

test "a setting's own parentheses count toward nesting, even those that change nothing" {
  outer = each(0, 40, 99)
  user = ("--user", "(1px) + {wrapped("var(--deep)", outer)}")
  expect sheet_error([user, ("--deep", wrapped("1em", 99 - outer))]) == "no error"
  expect sheet_error([user, ("--deep", wrapped("1em", 100 - outer))])
    == "in --user at offset {8 + outer}: parentheses can't be nested more than 100 deep"
}

test "a reference has no room inside 100 parentheses" {
  expect sheet_error([("--a", wrapped("var(--b)", 100)), ("--b", "1")])
    == "in --a at offset 100: parentheses can't be nested more than 100 deep"
}

test "a setting that keeps doubling is refused where it first gets too large" {
  expect "{sheet_of(chain("d", 16, "1em", "# + #")).formula("--d16")}" == "65536em"

  settings = chain("d", each(17, 80, 200), "1em", "# + #")
  expect sheet_error(each(settings, settings.reversed()))
    == "in --d17 at offset 0: with its references written out, this would be over 1,000,000 bytes"
}

fn padded(size: Int) -> Text { "1px".pad_end(size) }

test "a setting with a reference may be exactly 1,000,000 bytes when written out" {
  user = ("--user", "2 * var(   --big   )")
  expect sheet_error([user, ("--big", padded(999_994))]) == "no error"
  expect sheet_error([user, ("--big", padded(999_995))])
    .starts_with("in --user at offset 0: with its")
}

test "only what's written out counts toward size, and only if there's a reference" {
  expect sheet_error([("--a", padded(1_000_001))]) == "no error"
  expect sheet_error([("--a", "var({" ".repeat(1_000_000)}--b)"), ("--b", "1px")]) == "no error"
}

test "values are supplied to the whole sheet, which stays as it was" {
  sheet = cards()
  sized = sheet.supply("font", Ratio(16))
  expect sheet.needs() == ["font", "width"] and sized.needs() == ["width"]
  expect sized.formula("--gutter").value() == Ratio(20)
  expect "{sized.formula("--card")}" == "50% - 10px"

  both: Map<Text, Ratio> = Map.of_pairs([("font", Ratio(16)), ("width", Ratio(1000))])
  finished =
    each(sized.supply("width", Ratio(1000)), sized.supply_all(both), sheet.supply_all(both))
  expect finished.needs().is_empty()
  expect finished.formula("--column").value() == Ratio(235)
  expect finished.formula("--card").value() == Ratio(490)
}

test "a value can't be changed, in the sheet or in what's taken out of it" {
  sized = cards().supply("font", Ratio(16))
  expect sized.supply("font", Ratio(12)) fails AlreadySupplied { name: "font" }
  expect sized.formula(each("--card", "--count")).supply("font", Ratio(12)) fails AlreadySupplied {
    name: "font",
  }
}

fn scales() -> Sheet {
  sheet_of([("--scale", "100% / 1em"), ("--bar", "3px + 0px * var(--scale)"), ("--rule", "1in")])
}

fn is_in_scale(error: FormulaError) -> Bool {
  error == FormulaError { offset: 5, problem: :division_by_zero, setting: "--scale" }
}

test "a division by zero only spoils the settings that use it" {
  flat = scales().supply("font", Ratio(0))
  expect flat.needs().is_empty()
  expect flat.formula("--rule").value() == Ratio(96)
  expect flat.formula(each("--scale", "--bar")) fails FormulaError(error) and is_in_scale(error)
}

test "a formula that's taken out still knows which setting has its /" {
  bar = scales().formula("--bar")
  expect "{bar}" == "3px" and bar.needs() == ["font"]
  expect each(bar, bar.supply("width", Ratio(1))).supply("font", Ratio(0)) fails FormulaError(error)
    and is_in_scale(error)
}

test "dividing by a setting that's zero is the fault of the one that divides" {
  sheet = sheet_of([("--a", "2 * var(--b)"), ("--b", "1% / var(--c)"), ("--c", "1em - 1px")])
  expect sheet.supply("font", Ratio(1)).formula("--a") fails FormulaError(error)
    and "{error}" == "in --b at offset 3: division by zero"
}

test "a one-off formula may use references, and has had the sheet's values" {
  sized = cards().supply("font", Ratio(16))
  formula = sized.parse("min(var( --card ), 3in)")
  expect "{formula}" == "min(50% - 10px, 288px)"
  expect formula.supply("font", Ratio(12)) fails AlreadySupplied { name: "font" }
  expect sized.parse("2em / var(--gutter)", :number).value() == Ratio(8, 5)
}

test "an error in a one-off formula's own text names no setting" {
  sized = cards().supply("font", Ratio(16))
  expect sized.parse("1px + var(--count)") fails FormulaError {
    offset: 4,
    problem: :cannot_add(1, 0),
    setting: none,
  }

  expect one_off_error(sized, "1px + var(--gap)") == "at offset 6: there's no setting named --gap"
  expect one_off_error(sized, "1px * 1% / (var(--gutter) - 20px)")
    == "at offset 9: division by zero"
  expect one_off_error(scales(), " var(--scale)")
    == "at offset 0: expected a length, but this is a plain number"
}

test "a one-off formula only fails with a setting that it uses" {
  flat = scales().supply("font", Ratio(0))
  expect flat.parse("var(--rule) / 2").value() == Ratio(48)
  expect flat.parse("1px + 0 * var(--bar)") fails error and is_in_scale(error)
}

test "of two equal divisors, the first that's written is the one at fault" {
  own_first = "20px * 1% / 1em + var(--a)"
  flat = sheet_of([
    ("--a", "1px * 1% / 1em"),
    ("--b", own_first),
    ("--c", "var(--a) + 20px * 1% / 1em"),
    ("--d", "50%"),
  ]).supply("font", Ratio(0))

  expect flat.needs() == ["width"]
  expect flat.formula("--b") fails error and "{error}" == "in --b at offset 10: division by zero"
  expect flat.formula("--c") fails error and "{error}" == "in --a at offset 9: division by zero"
  expect one_off_error(flat, own_first) == "at offset 10: division by zero"
}

test "a one-off formula has a setting's limits on nesting and size" {
  sheet = sheet_of(chain("s", 100, "1em", "# + 1px") + chain("d", 16, "1em", "# + #"))
  expect "{sheet.parse("var(--s99) + var(--d16)")}" == "65537em + 99px"
  expect one_off_error(sheet, "1px + var(--s100)").starts_with("at offset 6: parentheses can't")
  expect one_off_error(sheet, " var(--d16) + var(--d16)").starts_with("at offset 0: with its")
  expect one_off_error(sheet, padded(1_000_001)) == "no error"
}

test "parsing without a sheet still refuses a reference" {
  expect lengths.parse("var(--card)", screen_units()) fails FormulaError(error)
    and "{error}" == "at offset 0: var isn't min, max, clamp or calc"
}
