// Times an everyday formula, and very large ones of each shape.
import lengths { Ratio, Units }

fn joined(count: Int, separator: Str, part: fn(Int) -> Text) -> Text {
  List.filled_by(count, i => part(i + 1)).join(separator)
}

fn time_large(name: Str, text: Str, units: Units) {
  start = Clock.monotonic()
  formula = lengths.parse(text, units)
  shown = "{formula}"
  finished = formula.supply("font_size", Ratio(16)).supply("width", Ratio(801))
  if finished.value() is none { panic("every value was supplied") }
  Console.print(
    "{name}: {text.size} bytes, shown in {shown.size}, {(Clock.monotonic() - start).ms()} ms"
  )
}

fn main() {
  var units = Units.new("px")
  units.add_deferred("%", "width", Ratio(1, 100))
  units.add_deferred("em", "font_size")

  rounds = 100_000
  formula = lengths.parse("min(50% - 2em, 300px)", units).supply("font_size", Ratio(16))
  start = Clock.monotonic()
  for width in 0..rounds { _ = formula.supply("width", Ratio(width)) }
  Console.print("one supply: {((Clock.monotonic() - start) / rounds).micros()} us")

  time_large("like terms", joined(100_000, " + ", i => "{i}.5em - {i}%"), units)
  time_large("unlike terms", joined(50_000, " + ", i => "min(1em, {i}%)"), units)
  time_large("arguments", "max({joined(100_000, ", ", i => "{i}em - 1%")})", units)
  time_large("factors", "1px * {joined(2_000, " * ", i => "(1em + {i}%) / 1px")}", units)
  time_large("decimals", "1px * {joined(20_000, " * ", _ => "1.1")}", units)
  time_large("fractions", joined(2_000, " + ", i => "1px * 1% / (1em + {i}px)"), units)
  time_large("denominators", joined(20_000, " + ", i => "1px / {i}"), units)
  time_large("digits", "0.{joined(5_000, "", i => "{i}")}em", units)
  time_large("nesting", "1em * 1% / min(1em + ".repeat(100) + "1px" + ", 7%)".repeat(100), units)
}
