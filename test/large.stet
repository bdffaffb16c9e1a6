// Runs very large formulas of each shape, checks their results and says how long they took.
import lengths { Ratio, Units }

data WrongResult { name: Text }

fn joined(count: Int, separator: Str, part: fn(Int) -> Text) -> Text {
  List.filled_by(count, i => part(i + 1)).join(separator)
}

fn total(count: Int, part: fn(Int) -> Ratio) -> Ratio {
  var sum = Ratio(0)
  for i in 1..=count { sum = sum.plus(part(i)) }
  sum
}

// Goes through the simplified text and back. Here 1em is 16px and 1% is 8px.
fn run(name: Str, units: Units, text: Str, expected: Ratio?) {
  start = Clock.monotonic()
  shown = "{lengths.parse(text, units)}"
  formula = lengths.parse(shown, units).supply("font_size", Ratio(16)).supply("width", Ratio(800))
  if formula.value() is none or formula.value() != expected { fail WrongResult { name } }
  Console.print("{name}: {text.size} bytes in {(Clock.monotonic() - start).ms()} ms")
}

fn main() {
  var units = Units.new("px")
  units.add_deferred("%", "width", Ratio(1, 100))
  units.add_deferred("em", "font_size")

  run("like terms", units, joined(100_000, " + ", i => "{i}.5em - {2 * i}%"), Ratio(800_000))
  run("unlike terms", units, joined(50_000, " + ", i => "min(1em, {i}%)"), Ratio(799_992))
  run("arguments", units, "max({joined(100_000, ", ", i => "{i}em - 1%")})", Ratio(1_599_992))

  // Each zero is as deep as it can be, and only the last argument makes lengths of them.
  zero = "{"-(".repeat(99)}0{")".repeat(99)}, "
  run("deep zeros", units, "max({zero.repeat(3_000)}-1em)", Ratio(0))
  run("many zeros", units, "min({"0, ".repeat(300_000)}-1em)", Ratio(-16))

  factors = joined(2_000, " * ", i => "(1em + {i}%) / (1em + {i + 1}%)")
  run("factors", units, "1px * {factors}", Ratio(3, 2_003))

  decimals = "1px{" * 1.1".repeat(20_000)}{" / 1.1".repeat(19_999)}"
  run("decimals", units, decimals, Ratio(11, 10))

  fractions = joined(10_000, " + ", i => "1px * 1% / (1em + {i}px)")
  run("fractions", units, fractions, total(10_000, i => Ratio(8, 16 + i)))

  digits = "0.{joined(5_000, "", i => "{i}")}"
  run("digits", units, "{digits}em / 16", Ratio.parse(digits))

  // This is as deep as a formula can be, with a sum, a product and a call at each level.
  nested = "{"1em * 1% / min(1px + ".repeat(100)}1px{", 2px)".repeat(100)}"
  run("nesting", units, nested, Ratio(64))
}
