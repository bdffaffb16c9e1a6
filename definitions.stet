// What a sheet's settings stand for. Each is simplified once, and a reference reuses that, so no
// text is ever written out.

import ./algebra { Sum }
import ./dimensions { Kind }
import ./errors { FormulaError, in_setting }
import ./meaning { Context }
import ./ratio { Ratio }
import ./simplify { Divisor, divisors_lack, none_is_zero, placed_in, simplify, without_repeats }
import ./syntax
import ./units { Units }

// A setting, before any context values. Its divisors include those of the settings that it uses.
pub type Definition {
  pub readonly kind: Kind,
  pub readonly sum: Sum,
  pub readonly divisors: List<Divisor>,
}

// Stands in for a setting that hasn't been worked out yet.
pub fn Definition.blank() -> Definition {
  Definition { kind: :number, sum: Sum.of_constant(Ratio(0)), divisors: [] }
}

// The settings that a text may refer to. Outside a sheet, `var` is just an unknown function.
pub data Scope { is_sheet: Bool = true, definitions: Map<Text, Frozen<Definition>> = Map() }

pub fn Scope.without_sheet() -> Scope { Scope { is_sheet: false } }

// Reads a setting whose references are all in the scope, checks its dimensions and simplifies it.
pub fn define(name: Str, text: Str, units: Units, scope: Scope) -> Definition fails FormulaError {
  in_setting(name, () => {
    expression = syntax.parse(text, units, scope)
    kind = dimensions.kind_of(expression)

    var divisors = List<Divisor>()
    sum = simplify(expression, edit divisors)
    Definition { kind, sum, divisors: placed_in(name, without_repeats(divisors)) }
  })
}

const name_characters = ascii_set_where(c => c is 'a'..='z' | 'A'..='Z' | '0'..='9' | '-' | '_')

pub fn is_setting_name(name: Str) -> Bool {
  not name.is_empty() and skip_setting_name(name, 0) == name.size
}

// Returns where the setting's name that starts at `start` ends, which is `start` if there's none.
pub fn skip_setting_name(text: [u8], start: Size) -> Size {
  require start <= text.size

  end = Size(text.skip(start, name_characters))
  if end - start > 2 and text[start] == '-' and text[start + 1] == '-' { end } else { start }
}

// What a setting means, for claims.

pub spec fn Definition.has_result(self, context: Context) -> Bool {
  none_is_zero(@divisors, context)
}

pub spec fn Definition.lacks(self, name: Str) -> Bool {
  @sum.lacks(name) and divisors_lack(@divisors, name)
}
