// Tries random sheets against their written-out texts. Those are pasted together here, and parsed
// with no sheet.

import lengths { Formula, FormulaError, Kind, Ratio, Sheet, parse }
import random { Rng }
import ../helpers { outcome, pick }
import ../samples { screen_units }

type Values = Map<Text, Ratio>

// Where a byte of a written-out text came from.
data Origin { setting: Text?, offset: Size }

// `origins` has one for each byte of `written_out`.
data Sample { kind: Kind, text: Text, written_out: Text, origins: List<Origin> }

// `slips` is how many parts in 100 have the wrong dimension.
type Writer { rng: Rng, slips: Int, settings: Map<Text, Sample> = Map() }

// It has few numbers, so that terms cancel and divisors are zero.
fn Writer.leaf(edit self, kind: Kind) -> Text {
  names = @settings.filter((_, sample) => sample.kind == kind and sample.origins.size < 300).keys()
  if not names.is_empty() and @rng.below(3) > 0 { return "var({pick(edit @rng, names)})" }
  if kind == :number { return pick(edit @rng, ["1", "1", "2", "2", ".5", "3", "0"]) }
  pick(edit @rng, ["1px", "2px", "1em", "1em", "2ex", "100%", "100vh"])
}

// A bare zero, which may be a reference to a setting that's one.
fn Writer.zero(edit self) -> Text {
  names = @settings.filter((_, sample) => sample.written_out.trim_chars(ascii_set("-()")) == "0")
  if names.is_empty() { "0" } else { "var({pick(edit @rng, names.keys())})" }
}

fn Writer.text(edit self, wanted: Kind, depth: Int) -> Text {
  kind = if @rng.below(100) < @slips { pick(edit @rng, Kind.all) } else { wanted }
  if depth == 0 { return @leaf(kind) }

  // L stands for a length, N for a number, S for one of the same kind and Z for a bare zero.
  shapes: List<Text> = [
    "S + S", "S - S", "-S", "N * S", "S / N", "S * L / L", "min(S, S)", "max(S, S)",
    "clamp(S, S, S)", "max(Z, S)", "clamp(S, Z, S)",
  ]
  var text = ""
  for symbol in pick(edit @rng, shapes).bytes {
    if symbol is not 'L' | 'N' | 'S' {
      text.add(if symbol == 'Z' { @zero() } else { "{Char(symbol)}" })
      continue
    }

    inner = @rng.below(depth)
    part =
      @text(if symbol == 'S' { kind } else if symbol == 'L' { :length } else { :number }, inner)
    text.add(if inner > 0 { "({part})" } else { part })
  }

  text
}

// Writes a formula that may refer to the settings so far.
fn Writer.sample(edit self, setting: Text?) -> Sample {
  kind = pick(edit @rng, Kind.all)
  text = @text(kind, @rng.below(3))

  var written_out = "", origins = List<Origin>(), at: Size = 0
  while at < text.size {
    here = Origin { setting, offset: at }
    if text[at..].strip_prefix("var(") is some(rest) {
      (name, _) = rest.cut(')')
      written_out.add("({@settings[name].written_out})")
      origins.append([here] + @settings[name].origins + [here])
      at += "var({name})".size
    } else {
      written_out.add(text[at..at + 1])
      origins.push(here)
      at += 1
    }
  }

  Sample { kind, text, written_out, origins }
}

fn Writer.new(seed: u64, slips: Int) -> Writer {
  var writer = Writer { rng: random.new(seed), slips }
  for i in 0..1 + writer.rng.below(7) {
    sample = writer.sample("--s{i}")
    writer.settings["--s{i}"] = sample
  }

  writer
}

fn Writer.shuffled_sheet(edit self, limit: Int? = none) -> Sheet {
  var settings = @settings.map((name, sample) => (name, sample.text))
  @rng.shuffle(edit settings)
  sheet = Sheet.new(screen_units(), settings, limit)
  expect sheet.names() == settings.map(((name, _)) => name)
  sheet
}

// Returns values for some or all of the names, split in two.
fn Writer.stages(edit self) -> (Values, Values) {
  var first = Values(), second = Values()
  for name in ["font", "height", "width"] {
    value = Ratio(pick(edit @rng, [0, 1, 1, 2, -1]))
    if @rng.below(2) == 0 { first[name] = value } else if @rng.below(4) > 0 { second[name] = value }
  }

  (first, second)
}

fn joined(first: Values, second: Values) -> Values {
  var both = copy first
  for name, value in second { both[name] = value }
  both
}

// The written-out text's formula, or its error as it would be given in the text that was written.
fn Sample.expected(self, values: Values) -> Formula {
  parse(@written_out, screen_units(), @kind).supply_all(values) catch FormulaError(error) {
    origin = @origins[error.offset]
    fail FormulaError { ..error, offset: origin.offset, setting: origin.setting }
  }
}

// Which of several divisors is reported may depend on the order of the values.
fn without_place(outcome: Str) -> Text {
  if outcome.ends_with("division by zero") { "division by zero" } else { outcome }
}

// Calls `check` on many sheets that are accepted.
fn for_many_sheets<E>(seed: u64, check: fn(edit Writer, Sheet) fails E) {
  for round in 0..10 {
    var writer = Writer.new(seed *% 10 +% u64(round), slips: 0)
    sheet = writer.shuffled_sheet() catch FormulaError { problem: :division_by_zero, .. } {
      continue
    }

    check(edit writer, sheet)
  }
}

test "a setting is just what its written-out text is, however the list is ordered" (seed: u64) {
  for_many_sheets(seed, (edit writer, sheet) => {
    (first, second) = writer.stages()
    for values in [Values(), first, joined(first, second)] {
      given = sheet.supply_all(values)
      var needs = Set<Text>()
      for name, sample in writer.settings {
        expect outcome(() => given.formula(name)) == outcome(() => sample.expected(values))
        needs.extend(sample.expected(values).needs() catch FormulaError(_) { List<Text>() })
      }

      expect given.needs() == needs.keys().sorted()
    }
  })
}

test "a one-off formula is just what its written-out text is, even with a mistake" (seed: u64) {
  for_many_sheets(seed, (edit writer, sheet) => {
    (values, _) = writer.stages()
    writer.slips = 5
    sample = writer.sample(none)
    actual = outcome(() => sheet.supply_all(values).parse(sample.text, sample.kind))
    expected = outcome(() => sample.expected(values))

    // The written-out text may blame the wrong kind on an operator in a setting, which isn't at
    // fault.
    if expected.cut_text(": expected ").1 is some(kinds) {
      expect actual.starts_with("at offset") and actual.ends_with(kinds)
    } else {
      expect actual == expected
    }
  })
}

test "values may go to the sheet, to the formula or some to each" (seed: u64) {
  for_many_sheets(seed, (edit writer, sheet) => {
    (first, second) = writer.stages()
    for name, _ in writer.settings {
      to_sheet = outcome(() => sheet.supply_all(first).supply_all(second).formula(name))
      to_formula = outcome(() => sheet.formula(name).supply_all(joined(first, second)))
      to_each = outcome(() => sheet.supply_all(first).formula(name).supply_all(second))
      expect to_sheet == to_formula and without_place(to_each) == without_place(to_sheet)
    }
  })
}

// Returns why the written-out text is refused both as a length and as a number, if it is.
fn Sample.fault(self) -> FormulaError? {
  var fault: FormulaError? = none
  for kind in Kind.all {
    _ = Sample { ..self, kind }.expected(Values()) catch FormulaError(error) {
      if fault is none or error.problem is not :wrong_kind(_, _) { fault = error }
      continue
    }

    return none
  }

  fault
}

test "a sheet is refused if a written-out text is, and only for a setting's own fault" (seed: u64) {
  for round in 0..10 {
    var writer = Writer.new(seed *% 10 +% u64(round), slips: 5)
    _ = writer.shuffled_sheet() catch FormulaError(error) {
      sample = writer.settings[error.setting else panic("a sheet's error names a setting")]
      expect sample.fault() is some(fault)
        and if fault.problem is :wrong_kind(_, found) {
          error.problem == :neither_kind(found)
        } else {
          error == fault
        }

      for name, used in writer.settings {
        if sample.text.contains("var({name})") { expect used.fault() is none }
      }

      continue
    }

    expect writer.settings.all((_, sample) => sample.fault() is none)
  }
}

fn Writer.total_size(self) -> Int { @settings.values().sum(sample => sample.written_out.size) }

fn over(limit: Int) -> FormulaError { FormulaError { offset: 0, problem: :over_limit(limit) } }

// What each setting comes to with these values, or why the sheet is refused. Each call lists the
// settings in the same order.
fn Writer.outcomes(take self, limit: Int?, values: Values) -> List<Text> {
  sheet = @shuffled_sheet(limit).supply_all(values) catch error { return ["{error}"] }
  sheet.names().map(name => outcome(() => sheet.formula(name))) + sheet.needs()
}

test "a sheet over its limit is refused, and one within it is as with no limit" (seed: u64) {
  for round in 0..10 {
    var writer = Writer.new(seed *% 10 +% u64(round), slips: 2)
    (values, _) = writer.stages()
    total = writer.total_size()
    for limit in [0, writer.rng.below(total), total - 1] {
      expect writer.outcomes(limit, values) == ["{over(limit)}"]
    }

    for limit in [total, total + 1] {
      expect writer.outcomes(limit, values) == writer.outcomes(none, values)
    }
  }
}

test "a one-off formula is refused over the limit, and within it is as with none" (seed: u64) {
  for_many_sheets(seed, (edit writer, sheet) => {
    (values, _) = writer.stages()
    writer.slips = 5
    sample = writer.sample(none)

    // The sheet has to be within the limit itself, so spaces bring the formula up to that.
    limit = max(writer.total_size(), sample.written_out.size)
    within = sample.text + " ".repeat(limit - sample.written_out.size)
    limited = writer.shuffled_sheet(limit).supply_all(values)
    expect limited.parse(within + " ", sample.kind) fails error and error == over(limit)
    expect outcome(() => limited.parse(within, sample.kind))
      == outcome(() => sheet.supply_all(values).parse(within, sample.kind))
  })
}
