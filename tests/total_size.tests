// Gives sheets a limit on their total size, as a caller would.

import lengths { Ratio, Sheet }
import ../helpers { one_off_error, sheet_error, sheet_of }
import ../samples { screen_units }
import ./settings { Settings, chain }

fn over(limit: Str) -> Text {
  "at offset 0: when written out, this would be over the limit of {limit} in all"
}

test "a tiny sheet that stands for a great deal is refused, but only with a limit" {
  squares = chain("c", 16, "1em / 1px", "#*#")
  expect sheet_error(each(squares[..11], squares[..]), 20_000) == over("20,000 bytes")
  expect sheet_error(squares, 1_834_908) == over("1,834,908 bytes")
  expect sheet_error(squares, each(some(1_834_909), none)) == "no error"

  last = sheet_of(squares[..10], 20_000).supply("font", Ratio(-1)).formula("--c9")
  expect last.kind == :number and last.value() == Ratio(1)
}

// These come to 9 and 15 bytes.
fn gap_and_pad() -> Settings { [("--gap", "1em + 4px"), ("--pad", "var(--gap) * 2")] }

test "every setting's text counts, and its name doesn't" {
  expect sheet_error(gap_and_pad(), 23) == over("23 bytes")
  expect sheet_error(gap_and_pad(), each(24, Int.max_value())) == "no error"
  expect sheet_error([("--a", "1"), ("--b", "2")], 1) == over("1 byte")
  expect sheet_error([], 0) == "no error"
  expect sheet_error([], -1) == over("-1 bytes")
}

test "a one-off formula has the whole limit to itself, also once the sheet has had values" {
  sheet = sheet_of(gap_and_pad(), 24)
  sized = sheet.supply("font", Ratio(16))
  expect sized.formula("--pad").value() == Ratio(40)
  expect sized.parse("var(--pad) + 10px").value() == Ratio(50)

  text = each("var(--pad) + 100px", "1px + 1px + 1px + 1px + 1px")
  expect one_off_error(each(sheet, sized), text) == over("24 bytes")
}

test "the total is looked for before dimensions and divisions by zero" {
  expect sheet_error([("--a", each("1px + 2", "1px / 0"))], 6) == over("6 bytes")
  expect sheet_error([("--a", "1px + 2")], 7).starts_with("in --a at offset 4: can't add")
  expect one_off_error(sheet_of([], 6), each("1px + 2", "1px / 0")) == over("6 bytes")
}

test "the total is looked for after syntax, circles, nesting and size, even in a later setting" {
  deep = "{"(".repeat(100)}1{")".repeat(100)}"
  large = "1px".pad_end(1_000_000)
  settings: Settings = [("--deep", deep), ("--large", large)]
  text = each("1 +", "max(1,2)", "var(--b)", "var(--a)", "var(--deep)", "var(--large)")

  expected = sheet_error(settings + [("--a", text)], none)
  expect expected.starts_with("in --a") and sheet_error(settings + [("--a", text)], 6) == expected
}

test "a one-off formula's fixed limit on size comes before the caller's" {
  sheet = sheet_of([("--a", "1px".pad_end(600_000))], each(600_000, 2_000_000))
  expect one_off_error(sheet, "var(--a) + var(--a)").ends_with("would be over 1,000,000 bytes")
}

test "a one-off formula's limit comes after its names and syntax, and before its dimensions" {
  sheet = sheet_of([("--a", "1px")], 6)
  expect one_off_error(sheet, "1px + var(--gone)") == "at offset 6: there's no setting named --gone"
  expect one_off_error(sheet, "1px + max(0,5em)").starts_with("at offset 11: a comma can't be")
  expect one_off_error(sheet, "1px + 2") == over("6 bytes")
  expect one_off_error(sheet, "1px+2").starts_with("at offset 3: can't add")
}

test "the limit counts bytes, and not characters" {
  var units = screen_units()
  units.add_fixed("सेमी", Ratio(38))
  settings: Settings = [("--a", "2सेमी")]
  expect Sheet.new(units, settings, 12) fails error and "{error}" == over("12 bytes")

  sheet = Sheet.new(units, settings, 13)
  expect sheet.formula("--a").value() == Ratio(76)
  expect sheet.parse("3सेमी").value() == Ratio(114)
  expect one_off_error(sheet, "var(--a)") == over("13 bytes")
}

test "decimals keep their values under a limit, though they're measured without them" {
  sheet = sheet_of([("--a", "0.125em"), ("--half", "0.5")], 40).supply("font", Ratio(16))
  expect sheet.parse("var(--a) / var(--half)").value() == Ratio(4)
  expect sheet.parse("max(0.00, var(--a))").value() == Ratio(2)
  expect sheet.parse("0.25em / 0.5").value() == Ratio(8)
  expect one_off_error(sheet, each("max(var(--half), 1em)", "max(0.5, 1em)"))
    == "at offset 0: can't compare a plain number with a length"
}
