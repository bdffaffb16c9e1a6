// Tries commas that may have been meant as decimal points, as a caller would.

import lengths { Ratio, Sheet, parse }
import ../helpers { formula_error, one_off_error, sheet_error, sheet_of }
import ../samples { screen_units }

const advice =
  "a comma can't be between two digits: write a point for a decimal, or a space after the comma"

fn sheet() -> Sheet { sheet_of([("--a1", "2em")]).supply("font", Ratio(16)) }

test "a comma between two digits is refused at that comma" {
  expect formula_error(each("max(0,5em, 10px)", "max(1,000px, 2em)")) == "at offset 5: {advice}"
  expect formula_error("1em * max(1,5, 2)") == "at offset 11: {advice}"
  expect formula_error("max(1,2)", :number) == "at offset 5: {advice}"
}

test "a decimal comma gets the same advice where no comma belongs" {
  expect formula_error("0,5em") == "at offset 1: {advice}"
  expect formula_error("calc(0,5em)") == "at offset 6: {advice}"
  expect one_off_error(sheet(), "var(--a1,5px)") == "at offset 8: {advice}"
}

test "a decimal comma is refused in a setting and in a one-off formula" {
  expect sheet_error([("--m", "max(10px, 0,5em)")]) == "in --m at offset 11: {advice}"
  expect one_off_error(sheet(), "max(0,5em, var(--a1))") == "at offset 5: {advice}"
}

test "a decimal comma is a syntax error, so only an earlier one is reported before it" {
  expect formula_error("1px / 0 + 2 + clamp(1,5pt, 2,5px)") == "at offset 21: {advice}"
  expect formula_error("1pt + max(0,5em)") == "at offset 1: the unit pt isn't declared"
}

test "a comma that isn't between two digits separates arguments" {
  (text, pixels) = each(
    ("max(0.5em, 10px)", 10),
    ("max(0, 5em, 10px)", 80),
    ("max(0 ,5em)", 80),
    ("clamp(1em,5%,3em)", 20),
    ("max(0,.5em)", 8),
    ("max(0,-1em)", 0),
  )

  formula = parse(text, screen_units()).supply("font", Ratio(16)).supply("width", Ratio(400))
  expect formula.value() == Ratio(pixels)
  expect sheet().parse("max(0,var(--a1),1px)").value() == Ratio(32)
}
