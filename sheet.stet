// A layout's settings, which may refer to each other by name.

part of lengths

// Why a setting's name was refused.
pub type NameError = bad_name(Text) | repeated(Text) | unknown(Text)

pub NameError is Shown {
  fn text(self) -> Text {
    match self {
      :bad_name(name) =>
        "a setting's name is -- and then ASCII letters, digits, - or _, so it can't be \"{name}\""
      :repeated(name) => "there's more than one setting named {name}"
      :unknown(name) => "there's no setting named {name}"
    }
  }
}

// A sheet only keeps its values, and works them into a setting as that's taken out. So it doesn't
// matter which of the two gets a value, and a setting that divides by zero spoils no other.
pub type Sheet { contents: Frozen<Contents>, supplied: Frozen<Values> }

// `names` are in the order that they were given.
type Contents { names: List<Text>, scope: Scope, units: Frozen<Units> }
  claim @scope.is_in(@units)

// Makes a sheet from pairs of a name, such as --gap, and a formula's text, in which var(--gap)
// stands for that setting. They may be in any order.
pub fn Sheet.new(units: Units, settings: [(Text, Text)]) -> Sheet fails NameError | FormulaError {
  var texts = Map<Text, Text>()
  for (name, text) in settings {
    if not is_setting_name(name) { fail NameError.bad_name(name) }
    if texts.has(name) { fail NameError.repeated(name) }
    texts[name] = text
  }

  // In this order, a setting is refused before any that merely refers to it.
  var scope = Scope {}
  for name, extent in references.measure_all(texts, units) {
    invariant scope.is_in(units)

    scope.definitions[name] = Frozen.of(define(name, texts[name], extent, units, scope))
  }

  contents = Contents { names: texts.keys(), scope, units: Frozen.of(units) }
  Sheet { contents: Frozen.of(contents), supplied: Frozen.of(Map()) }
}

// Returns the settings' names, in the order that they were given.
pub fn Sheet.names(self) -> List<Text> { @contents.names }

// Returns the names of the context values that its settings still need, sorted. A setting that
// divides by zero needs none.
pub fn Sheet.needs(self) -> List<Text> {
  var needed = Set<Text>()
  for name, definition in @contents.scope.definitions {
    formula = @formula_for(name, definition) catch _ { continue }
    needed.extend(formula.needs())
  }

  needed.keys().sorted()
}

// Returns the sheet with one more value from the context. The value is in base units.
pub fn Sheet.supply(self, name: Str, value: Ratio) -> Sheet fails AlreadySupplied {
  var values = Map<Text, Ratio>()
  values[name] = value
  @supply_all(values)
}

// Returns the sheet with these values too. If they make a setting divide by zero, that's only
// reported when the setting is used.
pub fn Sheet.supply_all(self, values: Map<Text, Ratio>) -> Sheet fails AlreadySupplied {
  Sheet { contents: @contents, supplied: Frozen.of(merge(@supplied, values)) }
}

// Takes out a setting, as an ordinary formula that has had the sheet's values.
pub fn Sheet.formula(self, name: Str) -> Formula fails NameError | FormulaError {
  definition = @contents.scope.definitions.get(name) else fail NameError.unknown(name)
  @formula_for(name, definition)
}

// Reads a formula that may refer to the sheet's settings, and gives it the sheet's values.
pub fn Sheet.parse(self, text: Str, kind: Kind = :length) -> Formula fails FormulaError {
  expression = syntax.parse(text, @contents.units, @contents.scope)
  references.check_limits(text, expression)
  formula_of(expression, @contents.units, kind).with_values(@supplied, @supplied)
}

fn Sheet.formula_for(self, name: Str, definition: Frozen<Definition>) -> Formula
    fails FormulaError {
  proved require definition.is_in(@contents.units)

  proof definition.fits_in(errors.max_nesting)
  formula = Formula {
    kind: definition.kind,
    sum: definition.sum,
    divisors: definition.divisors,
    supplied: Frozen.of(Map()),
    units: @contents.units,
    original: proof_only(
      :reference(syntax.Reference { offset: 0, end: 0, depth: 0, name, definition })
    ),
  }

  formula.with_values(@supplied, @supplied)
}
