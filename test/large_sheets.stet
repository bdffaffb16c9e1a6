// Runs very large sheets of each shape, checks their results and says how long they took.
import lengths { FormulaError, Ratio, Sheet, Units }
import ../tests/settings { Settings, chain, numbered }

data WrongResult { name: Text }
data TooSlow { name: Text }

// Five layers of 2,000 settings. In all but the first, each # is a different one of the layer
// below.
fn layers(first: fn(Int) -> Text, step: Str) -> Settings {
  numbered("s", 10_000, i => {
    if i < 2_000 { return first(i) }

    var text = ""
    for at, piece in step.split('#').list() {
      if at > 0 {
        text.add("var(--s{(i / 2_000 - 1) * 2_000 + (i * 7 + at * 131) % 2_000})")
      }

      text.add(piece)
    }

    text
  })
}

// Each shape takes a few seconds at most, so this limit leaves room for a slow machine.
fn report(name: Str, start: MonotonicTime) {
  taken = Clock.monotonic() - start
  Console.print("{name}: {taken.ms()} ms")
  if taken > 60s { fail TooSlow { name } }
}

// Makes the sheet, supplies it and reads all of it. Here 1em is 16px and 1% is 8px.
fn run(name: Str, units: Units, settings: Settings, last: Ratio) {
  start = Clock.monotonic()
  sized = Sheet.new(units, settings.reversed()).supply("font_size", Ratio(16))
  sheet = sized.supply("width", Ratio(800))
  values = sheet.names().filter_map(setting => sheet.formula(setting).value())
  if sized.needs() != ["width"] or values.size != settings.size or values[0] != last {
    fail WrongResult { name }
  }

  report(name, start)
}

// This is the costliest sheet that's known within the limit that the README suggests. It has a long
// product inside 100 divisors, and is shown before and after each of two values from floats.
fn run_costliest(units: Units) {
  (font, width) = (from_float(16.1), from_float(375.3))
  text = "{"1/(1+".repeat(100)}1{"*7%/9em".repeat(628)}{")".repeat(100)}"

  start = Clock.monotonic()
  sheet = Sheet.new(units, [("--a", text)], 5_000)
  sized = sheet.supply("font_size", font)
  finished = sized.supply("width", width)
  for stage, each_sheet in [sheet, sized, finished] {
    if each_sheet.needs().size != 2 - stage or "{each_sheet.formula("--a")}".is_empty() {
      fail WrongResult { name: "costliest" }
    }
  }

  report("costliest", start)
}

fn from_float(number: F64) -> Ratio { Ratio.from_float(number) else panic("it's finite") }

fn refuse(name: Str, units: Units, settings: Settings, message: Str, limit: Int? = none) {
  start = Clock.monotonic()
  _ = Sheet.new(units, settings, limit) catch FormulaError(error) {
    if not "{error}".contains(message) { fail WrongResult { name } }
    return report(name, start)
  }

  fail WrongResult { name }
}

fn refuse_one_off(name: Str, units: Units, text: Str, limit: Int) {
  start = Clock.monotonic()
  _ = Sheet.new(units, [], limit).parse(text) catch FormulaError(error) {
    if error.problem != :over_limit(limit) { fail WrongResult { name } }
    return report(name, start)
  }

  fail WrongResult { name }
}

// Each of these adds up the next ten of the settings that have the other prefix.
fn tens(prefix: Str, count: Int, other: Str) -> Settings {
  numbered(prefix, count, i => List.filled_by(10, j => "var(--{other}{10 * i + j})").join(" + "))
}

fn main() {
  var units = Units.new("px")
  units.add_deferred("%", "width", Ratio(1, 100))
  units.add_deferred("em", "font_size")

  run("sums", units, layers(_ => "1em + 1%", "(# + # + # + # + # + #) / 3"), Ratio(384))
  run("calls", units, layers(i => "min(1%, 1em + {i}px)", "max(#, # + 1px) + #"), Ratio(143))
  run("divisors", units, layers(i => "1% * (1em + {i}px) / (1em + {i}px)", "# + # + #"), Ratio(648))

  // Each of these would be most of a megabyte when written out, with 32,768 divisions.
  doubled = chain("c", 15, "1px * 1% / 1em", "# + #")
  users = numbered("s", 10_000, i => "var(--c15) + {i}px")
  run("shared", units, doubled + users, Ratio(16_384 + 9_999))

  parts = numbered("s", 20_000, i => "min(1%, 1em + {i}px)")
  total = ("--total", parts.map(((name, _)) => "var({name})").join(" + "))
  run("one long sum", units, parts + [total], Ratio(160_000))

  // Each of these has all 100 of the total's unlike terms.
  hub = ("--total", parts[..100].map(((name, _)) => "var({name})").join(" + "))
  spokes = numbered("u", 10_000, i => "var(--total) + {i}px")
  run("unlike terms", units, parts[..100] + [hub] + spokes, Ratio(800 + 9_999))

  run_costliest(units)

  refuse("deep", units, chain("c", 199_999, "1em", "# + 1px"), "in --c101 at offset 0")
  refuse("circle", units, chain("c", 199_999, "var(--c199999)", "#"), "refers to itself")

  // Working out the settings that are within the limit would take numbers of half a million digits.
  refuse("squares", units, chain("c", 79, "1.{"7".repeat(1_000)}", "# * #"), "in --c10 at offset 0")

  // With no limit, this takes gigabytes. Written out, it's over 200,000,000 bytes.
  tree = parts[..1_000] + tens("a", 100, "s") + tens("b", 10, "a") + tens("total", 1, "b")
  wide = tree + numbered("u", 8_889, i => "var(--total0) + {i}px")
  refuse("wide", units, wide, "the limit of 1,000,000 bytes", limit: 1_000_000)
  refuse(
    "wide, with a high limit",
    units,
    wide,
    "the limit of 200,000,000 bytes",
    limit: 200_000_000,
  )

  // This comes to over 100 GB.
  vast = doubled + numbered("s", 200_000, i => "var(--c15) + {i}px")
  refuse("vast", units, vast, "the limit of 1,000,000 bytes", limit: 1_000_000)

  // Putting either of these in lowest terms would take minutes.
  digits = List.filled_by(700_000, i => "{i * i % 999_983}").join("")
  for (name, text) in [("fraction", "0.{digits}7px"), ("decimal", "{digits}.{digits}7px")] {
    refuse("long {name}", units, [("--a", text)], "the limit of 20,000 bytes", limit: 20_000)
    refuse_one_off("long one-off {name}", units, text, limit: 20_000)
  }
}
