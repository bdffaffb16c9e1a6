import ./samples { screen_units }
import ./syntax

fn simplified(text: Str) -> Sum {
  var divisors = List<Divisor>()
  simplify(syntax.parse(text, screen_units()), edit divisors)
}

fn divisors_in(text: Str) -> List<Divisor> {
  var divisors = List<Divisor>()
  _ = simplify(syntax.parse(text, screen_units()), edit divisors)
  divisors
}

test "what's known is worked out exactly" {
  expect simplified("1in / 3 - 2 * (1px + 0.1px)") == Sum.of_constant(Ratio(298, 10))
  expect simplified("1px / 3 * 3") == Sum.of_constant(Ratio(1))
}

test "like terms are collected, whatever their units and their order" {
  expect simplified("1em + 50% + 1px + 2ex - 3col + 1px") == simplified("25% + 2em + 2px")
  expect simplified("2 * (1em + 1px) - (1em - 3px) / 2") == simplified("1.5em + 3.5px")
  expect simplified("1em * 1% + 1% * 2em") == simplified("3em * 1%")
  expect simplified("1% / (1em + 1px) + 1% / (1px + 1em)") == simplified("2% / (1em + 1px)")
  expect simplified("1em - 1em + 1em - 2ex + 0 * 1%").is_zero()
}

test "unlike terms stay apart" {
  expect simplified("1em + 1% + 1em * 1em + 1em / 1% + 1% / 1em").terms.size == 5
}

test "a factor cancels its inverse" {
  expect simplified("50% / 1em * 2ex") == simplified("50%")
  expect simplified("1em * 1em / 1em / 1em / 1em") == simplified("1 / 1em")
  expect simplified("1 / (2 / (1em + 4px)) - 2px") == simplified("0.5em")
}

test "a product of sums isn't multiplied out" {
  expect simplified("(1em + 1%) * ".repeat(200) + "1").terms.size == 1
}

test "a divisor that's always zero is refused at its operator" {
  expect simplified(each("1px / 0", "0px / (1em - 2ex)")) fails FormulaError {
    offset: 4,
    problem: :division_by_zero,
  }
}

test "a divisor that could be zero is kept, even if it cancels" {
  expect divisors_in("1em / 2 / 1px").is_empty()
  expect divisors_in("0 / (1em / 1em / 1%)") == [
    Divisor { offset: 9, sum: simplified("1em") },
    Divisor { offset: 15, sum: simplified("1%") },
    Divisor { offset: 2, sum: simplified("1 / 1%") },
  ]
}
