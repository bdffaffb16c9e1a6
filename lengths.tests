import ./samples { screen_units }

fn length(text: Str) -> Formula { parse(text, screen_units()) }

test "a formula says what it is and what it needs" {
  formula = length("min(25% - 1em + 3col - 2ex, 3in + 12px)")
  expect "{formula}" == "min(50% - 2em, 300px)"
  expect formula.needs() == ["font", "width"]
  expect formula.value() is none
}

test "a value that has no effect isn't needed" {
  formula = length("max(1em, 1em + 1in) - 2ex + 0vh")
  expect formula.needs().is_empty()
  expect formula.value() == Ratio(96)
}

test "a value that could cause a division by zero is needed" {
  formula = parse("2em / 1em", screen_units(), :number)
  expect "{formula}" == "2"
  expect formula.needs() == ["font"]
  expect formula.value() is none
}

test "a value is needed if simplifying can't see that it has no effect" {
  formula = length("min(max(1em, 5px), 3px)")
  expect "{formula}" == "min(max(1em, 5px), 3px)" and formula.needs() == ["font"]
  expect formula.supply("font", Ratio(16)).value() == Ratio(3)
}

test "each kind of mistake is refused where it is" {
  expect length("min(50% - 2, 300px)") fails FormulaError {
    offset: 8,
    problem: :cannot_add(1, 0),
    setting: none,
  }

  expect length("50% -") fails FormulaError { offset: 5, problem: :expected(_), setting: none }
  expect length("12") fails FormulaError { offset: 0, problem: :wrong_kind(1, 0), setting: none }
  expect length("1px / (2 - 2)") fails FormulaError {
    offset: 4,
    problem: :division_by_zero,
    setting: none,
  }
}

test "a mismatch is reported even if a division by zero comes first" {
  expect length("1px / 0 + 2") fails FormulaError {
    offset: 8,
    problem: :cannot_add(1, 0),
    setting: none,
  }
}

fn values(pairs: [(Str, Int)]) -> Map<Text, Ratio> {
  Map.of(pairs, ((name, value)) => (Text(name), Ratio(value)))
}

test "values can be supplied one at a time" {
  sized = length("min(50% - 2em, 300px)").supply("font", Ratio(16))
  expect "{sized}" == "min(50% - 32px, 300px)"
  expect sized.needs() == ["width"]
  expect sized.supply("width", Ratio(375)).value() == Ratio(311, 2)
  expect sized.supply("width", Ratio(1200)).value() == Ratio(300)
}

test "values can be supplied together, with some to spare" {
  context = values([("width", 100), ("font", 16), ("height", 600), ("depth", 1)])
  expect length("(100% - 2em) / 3").supply_all(context).value() == Ratio(68, 3)
}

test "one value can make another unnecessary" {
  formula = length("clamp(1em, 1vh, 20px)")
  expect formula.supply("font", Ratio(16)).needs() == ["height"]
  expect formula.supply("font", Ratio(24)).value() == Ratio(24)
}

test "a value may be negative" {
  expect length("min(1em, 2em)").supply("font", Ratio(-3)).value() == Ratio(-6)
}

test "a division by zero is refused at its operator, in whichever order the values come" {
  formula = length("1em / 1% * 1px")
  flat = formula.supply("font", Ratio(0))
  expect "{flat}" == "0px" and flat.needs() == ["width"]
  expect flat.supply("width", Ratio(5)).value() == Ratio(0)

  error = FormulaError { offset: 4, problem: :division_by_zero }
  expect flat.supply("width", Ratio(0)) fails FormulaError(found) and found == error
  expect formula.supply("width", Ratio(0)) fails FormulaError(found) and found == error
  expect formula.supply_all(values([("font", 0), ("width", 0)])) fails FormulaError(found)
    and found == error
}

test "a value can be repeated, but not changed" {
  formula = length("50% + 1em").supply("width", Ratio(800))
  expect "{formula.supply("width", Ratio(800))}" == "1em + 400px"
  expect formula.supply("width", Ratio(400)) fails AlreadySupplied { name: "width" }
}

test "a formula that's as deep as can be is shown no deeper" {
  deep = "{"max(1vh, 2 * ".repeat(98)}1%{")".repeat(98)}"
  shown = "{length("clamp(1vh, min(1em, {deep}), min(1em, {deep}) + 5px)")}"
  expect "{length(shown)}" == shown
}

test "an answer doesn't come early in stages and late together" {
  var units = screen_units()
  units.add_deferred("gap", "gap")
  formula = parse("min(min(1em, 1%) + 1gap + 1vh, min(1em, 1%) + 1gap + 2vh) - min(1em, 1%)", units)

  gap = each(-10, -5, 1)
  expected = Ratio(gap + 5)
  expect formula.supply("height", Ratio(500)).supply("gap", Ratio(gap)).value() == expected
  expect formula.supply("gap", Ratio(gap)).supply("height", Ratio(500)).value() == expected
  expect formula.supply_all(values([("height", 500), ("gap", gap)])).value() == expected
}

test "a call that a value leaves bare is shown opened up" {
  expect "{length("min(min(1em, 5px) + 1vh, 3px)").supply("height", Ratio(0))}" == "min(1em, 3px)"
}

test "a term that always divides by zero isn't left out of what's shown" {
  formula = length("5px + 1px * 1px / (min(min(1em, 1%) + 1vh, 3px) - min(1em, 1%, 3px))")
  shown = "{formula.supply("height", Ratio(0))}"
  expect shown == "5px - 1px * 1px / (min(1em, 1%, 3px) - min(min(1em, 1%), 3px))"
  expect length(shown) fails FormulaError { offset: 16, problem: :division_by_zero, setting: none }
}

test "a value is the same however it was made" {
  formula = length("50% + 1em").supply("width", Ratio(1, 2))
  same = each(Ratio(-3, -6), Ratio(1, 6).plus(Ratio(1, 3)), Ratio(2, 3).times(Ratio(3, 4)))
  expect "{formula.supply("width", same)}" == "1em + 0.25px"
}

test "a formula in awkward units is shown as text that means the same" {
  var units = Units.new(each("%", "min", "µm"))
  units.add_deferred("calc", "a", Ratio(3, 7))
  units.add_deferred("度", "b", Ratio(1, 3))

  formula = parse("-min(1calc, 1{units.base}) * 1度 / (1calc - 2度) / 3", units)
  context = values([("a", 7), ("b", 3)])
  expect parse("{formula}", units).supply_all(context).value() == Ratio(-1, 3)
}

test "of two nested divisors, the one that's zero is reported" {
  formula = length("1px * 1px / (1% * 1px / 1em)")
  expect formula.supply("font", Ratio(0)) fails FormulaError {
    offset: 22,
    problem: :division_by_zero,
    setting: none,
  }

  expect formula.supply("width", Ratio(0)) fails FormulaError {
    offset: 10,
    problem: :division_by_zero,
    setting: none,
  }
}

test "a value from a float is what the float holds, and one from text is what's written" {
  formula = length("1px * 1px / (1em - 16.1px)")
  from_float = Ratio.from_float(16.1) else panic("it's finite")
  expect formula.supply("font", from_float).value() == Ratio(703687441776640)

  from_text = Ratio.parse("16.1") else panic("it's a decimal")
  expect formula.supply("font", each(from_text, Ratio(161, 10))) fails FormulaError {
    offset: 10,
    problem: :division_by_zero,
    setting: none,
  }
}
