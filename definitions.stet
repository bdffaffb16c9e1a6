// What a sheet's settings stand for. Each is simplified once, and a reference reuses that, so no
// text is ever written out.

import ./algebra { Sum }
import ./dimensions { Kind }
import ./divisors {
  Divisor, are_inner_first, divisors_lack, none_is_zero, placed_in, without_repeats,
}
import ./errors { FormulaError, in_setting }
import ./evaluation { Context }
import ./notation { setting_name_end }
import ./ratio { Ratio }
import ./rational { whole }
import ./reading { Source }
import ./simplify { simplify }
import ./syntax
import ./units { Units }

// A setting, before any context values. Its divisors include those of the settings that it uses.
pub type Definition {
  pub readonly kind: Kind,
  // Its written-out text is a bare zero, so a reference to it is one too.
  pub readonly is_bare_zero: Bool,
  pub readonly sum: Sum,
  pub readonly divisors: List<Divisor>,
  pub readonly extent: Extent,
}
  claim every context: Context {
    are_inner_first(@divisors, context) and if @has_result(context) { @sum.is_defined(context) }
  }
  claim @sum.fits(@extent.depth)
  claim if @is_bare_zero {
    @kind == :number
      and every context: Context { @has_result(context) and @sum.value_in(context) == whole(0) }
  }

// The levels of parentheses and the bytes that a text would have, with its references written out.
pub data Extent { depth: syntax.Room, size: Int }

// Stands in for a setting that hasn't been worked out yet.
pub fn Definition.blank() -> Definition {
  Definition {
    kind: :number,
    is_bare_zero: false,
    sum: Sum.of_constant(Ratio(0)),
    divisors: [],
    extent: Extent { depth: 0, size: 0 },
  }
}

// The settings that a text may refer to. Outside a sheet, `var` is just an unknown function.
pub data Scope { is_sheet: Bool = true, definitions: Map<Text, Frozen<Definition>> = Map() }

pub fn Scope.without_sheet() -> Scope { Scope { is_sheet: false } }

// Reads a setting whose references are all in the scope, checks its dimensions and simplifies it.
pub fn define(name: Str, text: Str, extent: Extent, units: Units, scope: Scope) -> Definition
    fails FormulaError {
  proved require scope.is_in(units)
  claim if succeeds {
    result.is_in(units) and result.is_meaning_of(text, units, scope)
  }

  in_setting(name, () => {
    // Giving it only the room that was measured shows that it needs no more.
    expression = syntax.parse(text, units, scope, room: extent.depth)
    kind = dimensions.kind_of(expression)

    var divisors = List<Divisor>()
    sum = simplify(expression, edit divisors)
    Definition {
      kind,
      is_bare_zero: expression.is_bare_zero(),
      sum,
      divisors: placed_in(name, without_repeats(divisors)),
      extent,
    }
  })
}

const name_characters =
  ascii_set("abcdefghijklmnopqrstuvwxyzABCDEFGHIJKLMNOPQRSTUVWXYZ0123456789-_")

pub fn is_setting_name(name: Str) -> Bool {
  not name.is_empty() and skip_setting_name(name, 0) == name.size
}

// Returns where the setting's name that starts at `start` ends, which is `start` if there's none.
pub fn skip_setting_name(text: [u8], start: Size) -> Size {
  require start <= text.size
  claim result == setting_name_end(text, start)
  claim if is_utf8(text) and text.is_boundary(start) { text.is_boundary(result) }

  end = Size(text.skip(start, name_characters))
  if end - start > 2 and text[start] == '-' and text[start + 1] == '-' { end } else { start }
}

// What a setting means, for claims.

pub spec fn Definition.has_result(self, context: Context) -> Bool {
  none_is_zero(@divisors, context)
}

// It has the dimension and the result that the calculator finds for the text, and no result where
// that divides by zero. The text, with its references, is nested no deeper than its extent says.
pub spec fn Definition.is_meaning_of(self, text: [u8], units: Units, scope: Scope) -> Bool {
  every context: Context {
    Source { text, units, context, scope }.whole_text(@extent.depth) is some(written)
      and written.mismatch is none
      and written.dimension == @kind.dimension
      and written.is_bare_zero == @is_bare_zero
      and written.divides_by_zero == not @has_result(context)
      and if @has_result(context) { written.value == @sum.value_in(context) }
  }
}

pub spec fn Definition.lacks(self, name: Str) -> Bool {
  @sum.lacks(name) and divisors_lack(@divisors, name)
}

pub spec fn Definition.is_in(self, units: Units) -> Bool {
  every name: Text { units.has_unit_for(name) or @lacks(name) }
}

pub spec fn Scope.is_in(self, units: Units) -> Bool {
  every _, definition in @definitions { definition.is_in(units) }
}

pub spec fn Scope.extends(self, earlier: Scope) -> Bool {
  @is_sheet == earlier.is_sheet
    and every name, definition in earlier.definitions { @definitions.get(name) == definition }
}

pub spec fn Scope.named(self, name: [u8]) -> Definition? {
  if name.size <= Size.max_items() and is_utf8(name) {
    (try @definitions.get(name)).value
  } else {
    none
  }
}

// Each setting means what its text does, where a reference means what that setting does.
pub spec fn Scope.is_meaning_of(self, texts: Map<Text, Text>, units: Units) -> Bool {
  every name, definition in @definitions {
    texts.get(name) is some(text) and definition.is_meaning_of(text, units, self)
  }
}

pub proof fn Definition.keeps_its_meaning(
  self,
  text: [u8],
  units: Units,
  before: Scope,
  after: Scope,
) {
  require after.extends(before), @is_meaning_of(text, units, before)
  claim @is_meaning_of(text, units, after)

  prove every context: Context {
    Source { text, units, context, scope: after }.whole_text(@extent.depth)
      == Source { text, units, context, scope: before }.whole_text(@extent.depth)
  } by {
    reading.more_settings_change_no_meaning(
      Source { text, units, context, scope: before },
      Source { text, units, context, scope: after },
      @extent.depth,
    )
  }
}
