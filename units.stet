// The units that a caller lets formulas use.

import unicode
import ./ratio { Ratio }

// A fixed unit is `size` base units long. A deferred one is `size` times a value from the context.
pub data Unit { name: Text, size: Ratio, value_name: Text? } where not size.is_zero()

pub type Units { pub readonly base: Text, by_name: Map<Text, Unit> }

pub type UnitError = bad_name(Text) | already_declared(Text) | size_not_positive(Text)

pub UnitError is Shown {
  fn text(self) -> Text {
    match self {
      :bad_name(name) => "a unit's name has only letters and %, so it can't be \"{name}\""
      :already_declared(name) => "the unit {name} is already declared"
      :size_not_positive(name) => "the size of the unit {name} has to be more than 0"
    }
  }
}

// Starts with just the base unit, which results and the context's values are measured in.
pub fn Units.new(base: Str) -> Units fails UnitError {
  var units = Units { base, by_name: Map() }
  units.add_fixed(base, Ratio(1))
  units
}

// Declares a unit that's `size` base units long, as an inch is 96 pixels.
pub fn Units.add_fixed(edit self, name: Str, size: Ratio) fails UnitError { @add(name, size, none) }

// Declares a unit that's `share` times a length that's supplied later, as 1% is 1/100 of the width.
// Several units may share a value, and the first of them is the one that formulas are shown in.
pub fn Units.add_deferred(edit self, name: Str, value_name: Str, share: Ratio = Ratio(1))
    fails UnitError {
  @add(name, share, value_name)
}

fn Units.add(edit self, name: Str, size: Ratio, value_name: Str?) {
  if name.is_empty() or not name.chars.all(is_in_name) { fail UnitError.bad_name(name) }
  if @by_name.has(name) { fail UnitError.already_declared(name) }
  if size.is_zero() or size.is_negative() { fail UnitError.size_not_positive(name) }
  @by_name[name] = Unit { name, size, value_name }
}

// A digit or a hyphen in a name would give `1px-2px` two meanings.
internal fn is_in_name(character: Char) -> Bool { character == '%' or unicode.is_letter(character) }

internal fn Units.find(self, name: Str) -> read Unit? { @by_name.get(name) }

// Returns the unit that a context value is shown in.
internal fn Units.first_for(self, value_name: Str) -> read Unit? {
  for _, unit in @by_name {
    if unit.value_name == value_name { return unit }
  }

  none
}
