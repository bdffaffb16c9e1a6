import ./samples { screen_units }
import ./syntax

fn simplified(text: Str) -> Sum {
  var divisors = List<Divisor>()
  simplify(syntax.parse(text, screen_units()), edit divisors)
}

fn divisors_in(text: Str) -> List<Divisor> {
  var divisors = List<Divisor>()
  _ = simplify(syntax.parse(text, screen_units()), edit divisors)
  divisors
}

test "what's known is worked out exactly" {
  expect simplified("1in / 3 - 2 * (1px + 0.1px)") == Sum.of_constant(Ratio(298, 10))
  expect simplified("1px / 3 * 3") == Sum.of_constant(Ratio(1))
}

test "like terms are collected, whatever their units and their order" {
  expect simplified("1em + 50% + 1px + 2ex - 3col + 1px") == simplified("25% + 2em + 2px")
  expect simplified("2 * (1em + 1px) - (1em - 3px) / 2") == simplified("1.5em + 3.5px")
  expect simplified("1em * 1% + 1% * 2em") == simplified("3em * 1%")
  expect simplified("1% / (1em + 1px) + 1% / (1px + 1em)") == simplified("2% / (1em + 1px)")
  expect simplified("1em - 1em + 1em - 2ex + 0 * 1%").is_zero()
}

test "multiples of a sum are the same factor" {
  expect simplified("(1em - 1px) * 1% + (2px - 2em) * 1%") == simplified("-(1em - 1px) * 1%")
  expect simplified("(2em + 2px) / (1em + 1px)") == simplified("2")
}

test "unlike terms stay apart" {
  expect simplified("1em + 1% + 1em * 1em + 1em / 1% + 1% / 1em").terms.size == 5
}

test "a factor cancels its inverse" {
  expect simplified("50% / 1em * 2ex") == simplified("50%")
  expect simplified("1em * 1em / 1em / 1em / 1em") == simplified("1 / 1em")
  expect simplified("1 / (2 / (1em + 4px)) - 2px") == simplified("0.5em")
}

test "a product of sums isn't multiplied out" {
  expect simplified("(1em + 1%) * ".repeat(200) + "1").terms.size == 1
}

test "a divisor that's always zero is refused at its operator" {
  expect simplified(each("1px / 0", "0px / (1em - 2ex)")) fails FormulaError {
    offset: 4,
    problem: :division_by_zero,
    setting: none,
  }
}

test "a divisor that could be zero is kept, even if it cancels" {
  expect divisors_in("1em / 2 / 1px").is_empty()

  found = divisors_in("0 / (1em / 1em / 1%)")
  expect found.all(divisor => divisor.setting is none)
  expect found.map(divisor => (divisor.offset, divisor.sum))
    == [(9, simplified("1em")), (15, simplified("1%")), (2, simplified("1 / 1%"))]
}

test "min and max drop the arguments that can never win" {
  expect simplified("min(1in, 50px, 60px)") == simplified("50px")
  expect simplified("max(1em + 1px, 5px, 2ex + 3px, 2px)") == simplified("max(1em + 3px, 5px)")
  expect simplified("min(1em, 1em)") == simplified("1em")
}

test "min and max don't assume that a value is positive" {
  expect simplified("min(1em, 2em)").lone_base() is some(:call(:min, [_, _]))
  expect simplified("max(1%, 0px)").lone_base() is some(:call(:max, [_, _]))
}

test "only a bare call of the same function is opened up" {
  expect simplified("min(9px, min(1em, 5px))") == simplified("min(1em, 5px)")

  inner = each("max(1em, 5px)", "-min(1em, 5px)", "min(1em, 5px) + 1px", "1 / min(1em, 5px)")
  expect simplified("min({inner}, 1%)").lone_base() is some(:call(:min, [_, _]))
}

test "calls with the same arguments are like terms" {
  expect simplified("min(1em, 1%) + min(1%, 2ex)") == simplified("2 * min(1em, 1%)")
}

test "a clamp is settled as far as its arguments can be compared" {
  expect simplified("clamp(1px, 0px, 3px)") == simplified("1px")
  expect simplified("clamp(1px, 2px, 3px)") == simplified("2px")
  expect simplified("clamp(1px, 4px, 3px)") == simplified("3px")
  expect simplified("clamp(1em, 4px, 3px)") == simplified("max(1em, 3px)")
  expect simplified("clamp(1em, 1em - 1px, 1%)") == simplified("1em")
  expect simplified("clamp(1px, 1em, 3px)").lone_base() is some(:call(:clamp, _))
}

test "a clamp's lowest value wins over its highest" {
  expect simplified(each("clamp(9px, 5px, 3px)", "clamp(9px, 1em, 3px)")) == simplified("9px")
}
