import ./samples { screen_units }

fn length(text: Str) -> Formula { parse(text, screen_units()) }

test "a formula says what it is and what it needs" {
  formula = length("min(25% - 1em + 3col - 2ex, 3in + 12px)")
  expect "{formula}" == "min(50% - 2em, 300px)"
  expect formula.needs() == ["font_size", "width"]
  expect formula.value() is none
}

test "a value that has no effect isn't needed" {
  formula = length("max(1em, 1em + 1in) - 2ex + 0vh")
  expect formula.needs().is_empty()
  expect formula.value() == Ratio(96)
}

test "a value that could cause a division by zero is needed" {
  formula = parse("2em / 1em", screen_units(), :number)
  expect "{formula}" == "2"
  expect formula.needs() == ["font_size"]
  expect formula.value() is none
}

test "each kind of mistake is refused where it is" {
  expect length("min(50% - 2, 300px)") fails FormulaError { offset: 8, problem: :cannot_add(1, 0) }
  expect length("50% -") fails FormulaError { offset: 5, problem: :expected(_) }
  expect length("12") fails FormulaError { offset: 0, problem: :wrong_kind(1, 0) }
  expect length("1px / (2 - 2)") fails FormulaError { offset: 4, problem: :division_by_zero }
}

test "a mismatch is reported even if a division by zero comes first" {
  expect length("1px / 0 + 2") fails FormulaError { offset: 8, problem: :cannot_add(1, 0) }
}
