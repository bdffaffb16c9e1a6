// Tries the package's rules on random formulas. Each is worked out as it's written, an operator at
// a time and with no simplifying, and only Ratio's arithmetic is shared with the package.

import lengths { Formula, FormulaError, Kind, Ratio, parse }
import random { Rng }
import ../helpers { outcome, pick }
import ../samples { screen_units }

type Context = Map<Text, Ratio>

// A formula's text, and its value in the writer's context, which is none if it divides by zero.
// `tightness` is 0 for a sum, 1 for a product, and 2 for what never needs parentheses.
data Sample { text: Text, value: Ratio?, tightness: Int = 2 }

// It often repeats what it has written, and has few numbers, so that terms cancel, arguments tie
// and divisors are zero.
type Writer { rng: Rng, context: Context, written: Map<Int, List<Sample>> = Map() }

fn Writer.new(seed: u64) -> Writer {
  var writer = Writer { rng: random.new(seed), context: Map() }
  for name in ["font", "height", "width"] {
    writer.context[name] =
      Ratio(pick(edit writer.rng, [0, 0, 1, 2, -2, 200, 7]), pick(edit writer.rng, [1, 1, 2, 3]))
  }

  writer
}

fn Writer.write(edit self, dimension: Int, depth: Int) -> Sample {
  earlier = copy @written.get(dimension) else []
  if not earlier.is_empty() and @rng.below(4) == 0 { return pick(edit @rng, earlier) }

  sample = if depth <= 0 { @leaf(dimension) } else { @branch(dimension, depth - 1 - @rng.below(2)) }
  if sample.text.size < 100 { @written.get_or_insert(dimension, []).push(sample) }
  sample
}

fn Writer.leaf(edit self, dimension: Int) -> Sample {
  if dimension > 1 { return joined(@leaf(dimension - 1), '*', @leaf(1)) }
  if dimension < 0 { return joined(@leaf(dimension + 1), '/', @leaf(1)) }

  (digits, halves) = pick(edit @rng, [
    ("1", 2),
    ("1", 2),
    ("1", 2),
    ("2", 4),
    ("2", 4),
    (".5", 1),
    ("3.0", 6),
    ("0", 0),
  ])
  amount = Ratio(halves, 2)
  if dimension == 0 { return Sample { text: digits, value: amount } }

  unit = pick(edit @rng, ["px", "px", "px", "in", "mm", "%", "col", "em", "em", "ex", "vh"])
  size = match unit {
    "px" => Ratio(1)
    "in" => Ratio(96)
    "mm" => Ratio(480, 127)
    "%" => @context["width"].times(Ratio(1, 100))
    "col" => @context["width"].times(Ratio(1, 12))
    "em" => @context["font"]
    "ex" => @context["font"].times(Ratio(1, 2))
    else => @context["height"].times(Ratio(1, 100))
  }

  Sample { text: "{digits}{unit}", value: amount.times(size) }
}

fn Writer.branch(edit self, dimension: Int, depth: Int) -> Sample {
  shape = pick(edit @rng, ["+", "+", "-", "-", "*", "*", "/", "/", "sign", "min", "max", "clamp"])
  if shape == "*" or shape == "/" {
    other = pick(edit @rng, [0, 0, 1, 1, -1])
    left = @write(if shape == "*" { dimension - other } else { dimension + other }, depth)
    return joined(left, shape[0], @write(other, depth))
  }

  first = @write(dimension, depth)
  if shape == "sign" {
    return Sample { text: "-{first.bound(2)}", value: first.value?.negated() }
  }

  second = @write(dimension, depth)
  if shape == "+" or shape == "-" { return joined(first, shape[0], second) }

  var arguments: List<Sample> = [first, second]
  if shape == "clamp" or @rng.below(3) == 0 { arguments.push(@write(dimension, depth)) }
  called(shape, arguments)
}

fn Sample.bound(self, tightness: Int) -> Text {
  if @tightness < tightness { "({@text})" } else { @text }
}

fn joined(left: Sample, operator: u8, right: Sample) -> Sample {
  tightness = if operator is '*' | '/' { 1 } else { 0 }
  text = "{left.bound(tightness)} {Char(operator)} {right.bound(tightness + 1)}"
  Sample { text, value: operated(left.value, operator, right.value), tightness }
}

fn operated(left: Ratio?, operator: u8, right: Ratio?) -> Ratio? {
  (a, b) = (try left, try right)
  match operator {
    '+' => a.plus(b)
    '-' => a.minus(b)
    '*' => a.times(b)
    else => a.divided_by(b)
  }
}

fn called(function: Str, arguments: [Sample]) -> Sample {
  text = "{function}({arguments.map(argument => argument.text).join(", ")})"
  values = arguments.filter_map(argument => argument.value)
  if values.size < arguments.size { return Sample { text, value: none } }

  value = match function {
    "min" => ascending(values)[0]
    "max" => ascending(values)[values.size - 1]
    else => ascending([values[0], ascending(values[1..])[0]])[1]
  }

  Sample { text, value }
}

fn ascending(values: [Ratio]) -> List<Ratio> {
  var sorted = copy values
  sorted.sort_with((a, b) => a.compare(b) < 0)
  sorted
}

// Returns the operand after the / at `offset`, in a text that has a space on each side of it.
fn divisor_after(text: Str, offset: Size) -> Str {
  var depth = 0
  for end in offset + 2..text.size {
    if depth == 0 and text[end] is ' ' | ',' | ')' { return text[offset + 2..end] }
    if text[end] == '(' { depth += 1 } else if text[end] == ')' { depth -= 1 }
  }

  text[offset + 2..]
}

// One that has no result counts too, since 0 / 1em is refused before it's known whether 1em is
// zero.
fn is_zero(divisor: Str, context: Context) -> Bool {
  // Only the whole formula's kind is limited, so this finds the factor that makes a number of it.
  for factor in ["", " * 1px", " / 1px"] {
    formula = parse("({divisor}){factor}", screen_units(), :number) catch FormulaError(error) {
      if error.problem is :wrong_kind(_, _) { continue }
      return error.problem == :division_by_zero
    }

    return (formula.supply_all(context).value() == Ratio(0)) catch FormulaError(_) { true }
  }

  false
}

// Supplies each stage's names in turn. Returns none if the formula is found to divide by zero.
fn staged(text: Str, kind: Kind, stages: [List<Text>], context: Context) -> Formula? {
  {
    var formula = parse(text, screen_units(), kind)
    for names in stages {
      formula = formula.supply_all(Map.of(names, name => (name, context[name])))
    }

    some(formula)
  } catch FormulaError(error) {
    expect error.problem == :division_by_zero and text[error.offset] == '/'
    expect is_zero(divisor_after(text, error.offset), context)
    none
  }
}

// Calls `check` on many formulas, each with its kind, its context, and that context's names in a
// random order.
fn for_many_formulas<E>(seed: u64, check: fn(Sample, Kind, Context, List<Text>) fails E) fails E {
  for round in 0..20 {
    var writer = Writer.new(seed *% 20 +% u64(round))
    kind = pick(edit writer.rng, Kind.all)
    sample = writer.write(kind.dimension, round % 7)
    var names = writer.context.keys()
    writer.rng.shuffle(edit names)
    check(sample, kind, writer.context, names)
  }
}

test "the result is the original's, in stages or together" (seed: u64) {
  for_many_formulas(seed, (sample, kind, context, names) => {
    together = staged(sample.text, kind, [names], context)
    expect together?.value() == sample.value and (together is none) == (sample.value is none)

    one_by_one = staged(sample.text, kind, names.map(name => [name]), context)
    expect one_by_one?.value() == sample.value and (one_by_one is none) == (sample.value is none)
  })
}

test "what a formula needs is enough for its result" (seed: u64) {
  for_many_formulas(seed, (sample, kind, context, names) => {
    for known in 0..=2 {
      first = copy names[..known]
      formula = staged(sample.text, kind, [first], context) else continue
      expect formula.needs().all(name => not first.has(name))
      expect formula.needs().is_empty() == (formula.value() is not none)

      finished = staged(sample.text, kind, [first, formula.needs()], context)
      expect finished?.value() == sample.value and (finished is none) == (sample.value is none)
    }
  })
}

test "the space after a comma may go before it or be left out, except between digits" (seed: u64) {
  for_many_formulas(seed, (sample, kind, _, _) => {
    spaced = outcome(() => parse(sample.text, screen_units(), kind))
    expect outcome(() => parse(sample.text.replace(", ", " ,"), screen_units(), kind)) == spaced

    tight = sample.text.replace(", ", ",")
    unspaced = outcome(() => parse(tight, screen_units(), kind))
    shape = tight.bytes.map(byte => if byte.is_digit() { u8('0') } else { byte })
    if shape.find_bytes("0,0") is some(digit) {
      expect unspaced.starts_with("at offset {digit + 1}: a comma can't be between")
    } else if sample.value is not none {
      expect unspaced == spaced
    }
  })
}

fn nesting(text: Str) -> Int {
  var depth = 0, deepest = 0
  for byte in text.bytes {
    if byte == '(' { depth += 1 } else if byte == ')' { depth -= 1 }
    deepest = max(deepest, depth)
  }

  deepest
}

test "the text that's shown means the same, and is as simple as it gets" (seed: u64) {
  for_many_formulas(seed, (sample, kind, context, names) => {
    for known in 0..=2 {
      formula = staged(sample.text, kind, [copy names[..known]], context) else continue
      text = "{formula}"
      expect "{parse(text, screen_units(), kind)}" == text
      expect nesting(text) <= nesting(sample.text)
      if sample.value is some(value) {
        expect staged(text, kind, [names], context)?.value() == value
      }
    }
  })
}

test "a length plus a number is refused at its operator, wherever that is" (seed: u64) {
  var writer = Writer.new(seed)
  (length, number) = (writer.write(1, 3), writer.write(0, 3))

  // A # stands for the operator, until it's known where that ends up.
  var sample = if writer.rng.below(2) == 0 {
    joined(length, '#', number)
  } else {
    joined(number, '#', length)
  }

  for _ in 0..writer.rng.below(5) {
    other = writer.write(1, 2)
    (left, right) = if writer.rng.below(2) == 0 { (sample, other) } else { (other, sample) }
    shape = pick(edit writer.rng, ["*", "/", "+", "min"])
    sample = if shape == "min" {
      called(shape, [left, right])
    } else {
      joined(left, shape[0], right)
    }
  }

  offset = sample.text.find('#') else panic("it was written above")
  expect parse(
    sample.text.replace("#", pick(edit writer.rng, ["+", "-"])),
    screen_units(),
  ) fails FormulaError { offset: at, problem: :cannot_add(_, _), setting: none } and at == offset
}
