// Tries random formulas that are full of zeros. Each is written twice, the second time with 0px
// wherever a bare zero counts as a length, and its dimension is worked out here.

import lengths { FormulaError, Kind, Ratio, parse }
import random { Rng }
import ../helpers { describe, pick }
import ../samples { screen_units }

// `dimension` is none if there's a mismatch.
data Sample { text: Text, with_px: Text, dimension: Int?, is_bare_zero: Bool = false }

fn leaf(edit rng: Rng) -> Sample {
  text = pick(edit rng, ["0", "0", "0.00", ".0", "2", ".01", "0px", "1px", "1em", "2em", "50%"])
  Sample {
    text,
    with_px: text,
    dimension: if text[text.size - 1].is_digit() { 0 } else { 1 },
    is_bare_zero: text.bytes.all(byte => byte is '0' | '.'),
  }
}

fn Sample.as_length(self) -> Sample {
  if not @is_bare_zero { return self }
  Sample { text: @text, with_px: "0px", dimension: 1 }
}

fn shared_dimension(parts: [Sample]) -> Int? {
  if parts.all(part => part.dimension == parts[0].dimension) { parts[0].dimension } else { none }
}

fn operated(left: Sample, operator: Str, right: Sample) -> Int? {
  match operator {
    "*" => (try left.dimension) + (try right.dimension)
    "/" => (try left.dimension) - (try right.dimension)
    else => shared_dimension([left, right])
  }
}

fn joined(name: Str, parts: [Sample], separator: Str, dimension: Int?) -> Sample {
  Sample {
    text: "{name}({parts.map(part => part.text).join(separator)})",
    with_px: "{name}({parts.map(part => part.with_px).join(separator)})",
    dimension,
  }
}

fn write(edit rng: Rng, depth: Int) -> Sample {
  if depth == 0 { return leaf(edit rng) }

  shape = pick(edit rng, ["+", "-", "*", "/", "around", "around", "min", "max", "max", "clamp"])
  first = write(edit rng, depth - 1)
  if shape == "around" {
    name = pick(edit rng, ["", "-", "+", "calc", "-calc"])
    return Sample { ..joined(name, [first], "", first.dimension), is_bare_zero: first.is_bare_zero }
  }

  if shape is "+" | "-" | "*" | "/" {
    second = write(edit rng, rng.below(depth))
    return joined("", [first, second], " {shape} ", operated(first, shape, second))
  }

  var arguments: List<Sample> = [first]
  for _ in 0..if shape == "clamp" { 2 } else { rng.below(4) } {
    arguments.push(write(edit rng, rng.below(depth)))
  }

  rng.shuffle(edit arguments)
  if arguments.any(argument => argument.dimension == 1) {
    arguments = arguments.map(argument => argument.as_length())
  }

  joined(shape, arguments, ", ", shared_dimension(arguments))
}

// All that a caller can see as the values arrive, apart from an error's offset, which 0px moves.
fn history(text: Str, kind: Kind, values: [(Text, Ratio)]) -> Text {
  var formula = parse(text, screen_units(), kind) catch FormulaError(error) {
    return match error.problem {
      :cannot_add(_, _) | :cannot_compare(_, _) => "mismatch"
      :wrong_kind(_, _) => "wrong kind"
      else => "{error.problem}"
    }
  }

  var seen = describe(formula)
  for (name, value) in values {
    formula = formula.supply(name, value) catch FormulaError(error) {
      return "{seen}, then {error.problem}"
    }

    seen.add(", then {describe(formula)}")
  }

  expect formula.value() is not none
  seen
}

test "a bare zero is 0px where it counts as a length, and nothing else is excused" (seed: u64) {
  var rng = random.new(seed)
  for round in 0..40 {
    written = write(edit rng, round % 5)
    values = ["font", "width"].map(name => (Text(name), Ratio(rng.below(5) - 2)))
    for kind in Kind.all {
      sample = if kind == :length { written.as_length() } else { written }
      actual = history(sample.text, kind, values)
      expect actual == history(sample.with_px, kind, values)
      expect (actual == "mismatch") == (sample.dimension is none)
      expect (actual == "wrong kind") == (sample.dimension is some(own) and own != kind.dimension)
    }
  }
}
