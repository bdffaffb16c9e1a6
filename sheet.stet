// A layout's settings, which may refer to each other by name.

part of lengths

// Why a setting's name was refused.
pub type NameError = bad_name(Text) | repeated(Text) | unknown(Text)

pub NameError is Shown {
  fn text(self) -> Text {
    match self {
      :bad_name(name) =>
        "a setting's name is -- and then ASCII letters, digits, - or _, so it can't be \"{name}\""
      :repeated(name) => "there's more than one setting named {name}"
      :unknown(name) => "there's no setting named {name}"
    }
  }
}

// A sheet only keeps its values, and works them into a setting as that's taken out. So it doesn't
// matter which of the two gets a value, and a setting that divides by zero spoils no other.
pub type Sheet { contents: Frozen<Contents>, supplied: Frozen<Values> }

// `names` are in the order that they were given.
type Contents { names: List<Text>, scope: Scope, units: Frozen<Units>, max_total_size: Int? }
  claim @scope.is_in(@units)

// Makes a sheet from pairs of a name, such as --gap, and a formula's text, in which var(--gap)
// stands for that setting. They may be in any order.
//
// Give a `max_total_size` for a stranger's sheet, since a few bytes can stand for a great deal of
// work. The sheet is refused if its texts come to more bytes than that in all, with their
// references written out, and so is any one text that's given to its `parse`.
pub fn Sheet.new(units: Units, settings: [(Text, Text)], max_total_size: Int? = none) -> Sheet
    fails NameError | FormulaError {
  // Each setting means what its text does, where a reference means what that setting does.
  claim if succeeds {
    result.supplied.is_empty()
      and identical(result.contents.units, units)
      and every (name, text) in settings {
        result.setting(name) is some(definition)
          and definition.is_meaning_of(text, units, result.contents.scope)
      }
  }

  // Each step looks through all of the settings for the faults beside it, before the next starts.
  texts = by_name(settings)  // A bad or repeated name.
  found = references.find_all(texts, units)  // A syntax error or a missing name.
  order = references.order_by_use(texts, found)  // A circle.
  extents = references.measure_all(texts, found, order)  // Too much nesting, or too large a text.
  references.check_total(extents.values().sum(extent => extent.size), max_total_size)  // The limit.
  scope = define_all(texts, extents, units)  // A wrong dimension or a division by zero.

  contents = Contents { names: texts.keys(), scope, units: Frozen.of(units), max_total_size }
  Sheet { contents: Frozen.of(contents), supplied: Frozen.of(Map()) }
}

fn by_name(settings: [(Text, Text)]) -> Map<Text, Text> fails NameError {
  claim if succeeds {
    every (name, text) in settings { result.get(name) == text }
  }

  var texts = Map<Text, Text>()
  for (name, text) in settings {
    if not is_setting_name(name) { fail NameError.bad_name(name) }
    if texts.has(name) { fail NameError.repeated(name) }
    texts[name] = text
  }

  texts
}

// `extents` lists each setting after those that it uses, so a setting is refused before any that
// merely refers to it.
fn define_all(texts: Map<Text, Text>, extents: Map<Text, Extent>, units: Units) -> Scope
    fails FormulaError {
  claim if succeeds {
    result.is_in(units)
      and result.is_meaning_of(texts, units)
      and every name: Text { result.definitions.has(name) == extents.has(name) }
  }

  var scope = Scope {}
  for name, extent in extents {
    invariant scope.is_sheet and scope.is_in(units) and scope.is_meaning_of(texts, units)
    invariant every later: Text {
      scope.definitions.has(later) == (extents.has(later) and not _rest.has(later))
    }

    spec before = scope
    scope.definitions[name] = Frozen.of(define(name, texts[name], extent, units, scope))
    prove every defined, definition in scope.definitions {
      definition.is_meaning_of(texts[defined], units, scope)
    } by {
      definition.keeps_its_meaning(texts[defined], units, before, scope)
    }
  }

  scope
}

// Returns the settings' names, in the order that they were given.
pub fn Sheet.names(self) -> List<Text> { @contents.names }

// Returns the names of the context values that its settings still need, sorted. A setting that
// divides by zero needs none.
pub fn Sheet.needs(self) -> List<Text> {
  var needed = Set<Text>()
  for name, definition in @contents.scope.definitions {
    // Working the values in is the slow part, and it never adds to what a setting needs.
    at_most = names_in(definition.sum, definition.divisors)
    if at_most.all(value => needed.has(value) or @supplied.has(value)) { continue }

    formula = @formula_for(name, definition) catch _ { continue }
    needed.extend(formula.needs())
  }

  needed.keys().sorted()
}

// Returns the sheet with one more value from the context. The value is in base units.
pub fn Sheet.supply(self, name: Str, value: Ratio) -> Sheet fails AlreadySupplied {
  claim if succeeds {
    identical(result.contents, @contents)
      and agrees(result.supplied, @supplied)
      and look_up(result.supplied, name) == value.exact()
      and every other: Text {
        result.supplied.has(other) == (other == name or @supplied.has(other))
      }
  }

  claim fails == has_another(@supplied, name, value)

  var values = Map<Text, Ratio>()
  values[name] = value
  @supply_all(values)
}

// Returns the sheet with these values too. If they make a setting divide by zero, that's only
// reported when the setting is used.
pub fn Sheet.supply_all(self, values: Map<Text, Ratio>) -> Sheet fails AlreadySupplied {
  claim if succeeds {
    identical(result.contents, @contents) and are_merged(result.supplied, @supplied, values)
  }

  claim fails == any name, value in values { has_another(@supplied, name, value) }

  Sheet { contents: @contents, supplied: Frozen.of(merge(@supplied, values)) }
}

// Takes out a setting, as an ordinary formula that has had the sheet's values.
pub fn Sheet.formula(self, name: Str) -> Formula fails NameError | FormulaError {
  claim fails NameError == (@setting(name) is none)

  // It has the setting's result, and is only refused if the sheet's values leave that with none.
  claim if @setting(name) is some(definition) {
    every context: Context {
      if succeeds {
        result.kind == definition.kind
          and has_result(result.original, context) == definition.has_result(context)
          and result_of(result.original, context) == definition.sum.value_in(context)
      } else {
        not (agrees(context, @supplied) and definition.has_result(context))
      }
    }
  }

  claim if succeeds {
    identical(result.supplied, @supplied) and result.is_in(@contents.units)
  }

  definition = @contents.scope.definitions.get(name) else fail NameError.unknown(name)
  @formula_for(name, definition)
}

// Reads a formula that may refer to the sheet's settings, and gives it the sheet's values.
pub fn Sheet.parse(self, text: Str, kind: Kind = :length) -> Formula fails FormulaError {
  // What's accepted is of the right kind, and means what the calculator finds for the text.
  claim if succeeds {
    identical(result.supplied, @supplied) and result.kind == kind and every context: Context {
      spec source = Source { text, units: @contents.units, context, scope: @contents.scope }
      source.whole_text(errors.max_nesting) is some(written)
        and written.mismatch is none
        and written.can_be(kind)
        and written == syntax.meaning_of(result.original, context)
    }
  }

  // Dimensions and divisions by zero come after the faults that reading finds.
  formula_of(@contents.read_one_off(text), @contents.units, kind).with_values(@supplied)
}

// Looks for a syntax error or a missing name, then too large a text, and then the limit.
fn Contents.read_one_off(self, text: Str) -> syntax.Expression fails FormulaError {
  // Under a limit, long decimals aren't worked out until the text is known to be within it. With
  // none, the text is only read once.
  is_draft = @max_total_size is not none
  expression = if is_draft {
    references.parse_draft(text, @units, @scope)
  } else {
    syntax.parse(text, @units, @scope)
  }

  extent = references.measure_one(text, expression)
  references.check_total(extent.size, @max_total_size)
  if is_draft { syntax.parse(text, @units, @scope) } else { expression }
}

// This works the values straight into the setting. Making a formula first, for `with_values`, would
// copy all of it.
fn Sheet.formula_for(self, name: Str, definition: Frozen<Definition>) -> Formula
    fails FormulaError {
  proved require definition.is_in(@contents.units)

  proof algebra.sum_fits_in_more_room(definition.sum, definition.extent.depth, errors.max_nesting)
  (sum, divisors) = work_in(@supplied, definition.sum, definition.divisors)
  Formula {
    kind: definition.kind,
    sum,
    divisors,
    supplied: @supplied,
    units: @contents.units,
    original: proof_only(reference_to(name, definition)),
  }
}

// A formula's claims compare it with an original tree, and a setting keeps none, so a reference to
// it stands in. That's in no text, so its place is all zeros, which no claim reads.
spec fn reference_to(name: Text, definition: Frozen<Definition>) -> syntax.Expression {
  :reference(syntax.Reference { offset: 0, end: 0, depth: 0, name, definition })
}

spec fn Sheet.setting(self, name: Str) -> Definition? {
  (try @contents.scope.definitions.get(name)).value
}
