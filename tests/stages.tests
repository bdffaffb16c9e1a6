// Supplies only some of a formula's values, in different ways. What's left has to be the same, or
// one way could give an early answer that another doesn't.

import lengths { Formula, FormulaError, Ratio, Units, parse }
import random { Rng }
import ../helpers { describe, pick }

const names: List<Text> = ["a", "b", "c", "d", "e"]

// Builds each part out of earlier ones, so that whole calls and groups tie and cancel.
fn formula_text(edit rng: Rng) -> Text {
  var parts: List<Text> = names.map(name => "1{name}") + ["1px"]
  for _ in 0..2 + rng.below(5) {
    x = parts[parts.size - 1]
    (y, z) = (pick(edit rng, parts), pick(edit rng, parts))
    function = pick(edit rng, ["min", "min", "max"])
    parts.push(match rng.below(8) {
      0 => "({x} + {y})"
      1 => "({x} - {y})"
      2 => "({x} * {y} / {z})"
      3 => "clamp({y}, {x}, {z})"
      4 => "clamp({y}, {x}, {x} + {z})"
      5 => "({function}({x} + {y}, {x} + {y} + {z}) - {x})"
      else => "{function}({x}, {y})"
    })
  }

  parts[parts.size - 1]
}

// A refusal's place is left out, since it may depend on the order of the values.
fn what_is_left(formula: Formula, stages: [List<Text>], values: Map<Text, Ratio>) -> Text {
  var rest = copy formula
  for stage in stages {
    rest = rest.supply_all(Map.of(stage, name => (name, values[name]))) catch FormulaError(_) {
      return "refused"
    }
  }

  describe(rest)
}

test "some of the values leave the same formula, in stages or together" (seed: u64) {
  var units = Units.new("px"), rng = random.new(seed)
  for name in names { units.add_deferred(name, name) }

  for _ in 0..20 {
    formula = parse(formula_text(edit rng), units) catch FormulaError {
      problem: :division_by_zero,
      ..,
    } {
      continue
    }

    values = Map.of(names, name => (name, Ratio(rng.below(3) - 1)))
    var order = copy names
    rng.shuffle(edit order)
    for count in 2..=3 {
      given = copy order[..count]
      expect what_is_left(formula, given.map(name => [name]), values)
        == what_is_left(formula, [given], values)
    }
  }
}

// Returns the result of a formula's text, or none if it's refused for dividing by zero.
fn result_of(text: Str, units: Units, values: Map<Text, Ratio>) -> Ratio? {
  parse(text, units).supply_all(values).value() catch FormulaError {
    problem: :division_by_zero,
    ..,
  } {
    none
  }
}

// The divisor is a formula less itself with one value written in, so that value makes it zero.
// Nothing around it can cancel it.
test "a formula that a value leaves with no result isn't shown as one that has one" (seed: u64) {
  var units = Units.new("px"), rng = random.new(seed)
  for name in names { units.add_deferred(name, name) }

  for _ in 0..20 {
    values = Map.of(names, name => (name, Ratio(rng.below(3) - 1)))
    (part, name) = (formula_text(edit rng), pick(edit rng, names))
    quotient = "1px * 1px / ({part} - {part.replace("1{name}", "{values[name]}px")})"
    text = pick(edit rng, ["5px + #", "max(1a, #)", "1px * 1px / (2px + #)"]).replace("#", quotient)
    formula = parse(text, units).supply(name, values[name]) catch FormulaError(_) { continue }
    expect result_of("{formula}", units, values) is none
  }
}
