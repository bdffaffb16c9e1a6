// A layout's settings, which may refer to each other by name.

part of lengths

// Why a setting's name was refused.
pub type NameError = bad_name(Text) | repeated(Text) | unknown(Text)

pub NameError is Shown {
  fn text(self) -> Text {
    match self {
      :bad_name(name) =>
        "a setting's name is -- and then ASCII letters, digits, - or _, so it can't be \"{name}\""
      :repeated(name) => "there's more than one setting named {name}"
      :unknown(name) => "there's no setting named {name}"
    }
  }
}

pub type Sheet { contents: Frozen<Contents> }

// `names` are in the order that they were given.
type Contents { names: List<Text>, scope: Scope, units: Frozen<Units> }

// Makes a sheet from pairs of a name, such as --gap, and a formula's text, in which var(--gap)
// stands for that setting. They may be in any order.
pub fn Sheet.new(units: Units, settings: [(Text, Text)]) -> Sheet fails NameError | FormulaError {
  var texts = Map<Text, Text>()
  for (name, text) in settings {
    if not is_setting_name(name) { fail NameError.bad_name(name) }
    if texts.has(name) { fail NameError.repeated(name) }
    texts[name] = text
  }

  // In this order, a setting is refused before any that merely refers to it.
  var scope = Scope {}
  for name, _ in references.measure_all(texts, units) {
    scope.definitions[name] = Frozen.of(define(name, texts[name], units, scope))
  }

  Sheet { contents: Frozen.of(Contents { names: texts.keys(), scope, units: Frozen.of(units) }) }
}

// Returns the settings' names, in the order that they were given.
pub fn Sheet.names(self) -> List<Text> { @contents.names }

// Takes out a setting, as an ordinary formula.
pub fn Sheet.formula(self, name: Str) -> Formula fails NameError {
  definition = @contents.scope.definitions.get(name) else fail NameError.unknown(name)
  Formula {
    kind: definition.kind,
    sum: definition.sum,
    divisors: definition.divisors,
    supplied: Map(),
    units: @contents.units,
    original: proof_only(
      :reference(syntax.Reference { offset: 0, end: 0, depth: 0, name, definition })
    ),
  }
}
