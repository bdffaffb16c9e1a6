// The units that a caller lets formulas use.

import unicode
import ./notation { is_name, name_end, rest_of_name }
import ./ratio { Ratio }
import ./rational { whole }

// A fixed unit is `size` base units long. A deferred one is `size` times a value from the context.
pub data Unit { name: Text, size: Ratio, value_name: Text? } where not size.is_zero()

pub type Units { pub readonly base: Text, by_name: Map<Text, Unit> }
  claim @by_name.get(@base) is some(unit)
    and unit.size.exact() == whole(1)
    and unit.value_name is none
  claim every name, unit in @by_name {
    unit.name == name and is_name(name) and is_positive(unit.size)
  }

pub type UnitError = bad_name(Text) | already_declared(Text) | size_not_positive(Text)

pub UnitError is Shown {
  fn text(self) -> Text {
    match self {
      :bad_name(name) =>
        "a unit's name has only letters, % and, after its first character, combining marks, "
          + "so it can't be \"{name}\""
      :already_declared(name) => "the unit {name} is already declared"
      :size_not_positive(name) => "the size of the unit {name} has to be more than 0"
    }
  }
}

// Starts with just the base unit, which results and the context's values are measured in.
pub fn Units.new(base: Str) -> Units fails UnitError {
  claim succeeds == is_name(base)
  claim if succeeds {
    result.base == base and every name: Text { result.declares(name) == (name == base) }
  }

  check_name(base)
  var by_name = Map<Text, Unit>()
  by_name[base] = Unit { name: base, size: Ratio(1), value_name: none }
  Units { base, by_name }
}

// Declares a unit that's `size` base units long, as an inch is 96 pixels.
pub fn Units.add_fixed(edit self, name: Str, size: Ratio) fails UnitError {
  claim succeeds == (old self).has_room_for(name, size)
  claim if succeeds { @adds_to(old self, name, size, none) } else { identical(self, old self) }

  @add(name, size, none)
}

// Declares a unit that's `share` times a length that's supplied later, as 1% is 1/100 of the width.
// Several units may share a value, and the first of them is the one that formulas are shown in.
pub fn Units.add_deferred(edit self, name: Str, value_name: Str, share: Ratio = Ratio(1))
    fails UnitError {
  claim succeeds == (old self).has_room_for(name, share)
  claim if succeeds {
    @adds_to(old self, name, share, value_name)
  } else {
    identical(self, old self)
  }

  @add(name, share, value_name)
}

fn Units.add(edit self, name: Str, size: Ratio, value_name: Str?) {
  check_name(name)
  if @by_name.has(name) { fail UnitError.already_declared(name) }
  if size.is_zero() or size.is_negative() { fail UnitError.size_not_positive(name) }
  @by_name[name] = Unit { name, size, value_name }
}

fn check_name(name: Str) {
  if name.is_empty() or skip_name(name, 0) < name.size { fail UnitError.bad_name(name) }
}

// Returns where the name that starts at `start` ends, which is `start` if there's none.
internal fn skip_name(text: [u8], start: Size) -> Size {
  require start <= text.size
  claim result == name_end(text, start)
  claim if is_utf8(text) and text.is_boundary(start) { text.is_boundary(result) }

  var at = start
  while text.decode_char(at) is some((_, size))
      and can_be_in_name(text[at..at + size], is_first: at == start) {
    invariant rest_of_name(text, at, at == start) == name_end(text, start)

    at += size
  }

  at
}

// Tests one character. A digit or a hyphen in a name would give `1px-2px` two meanings, and
// a mark at its start would combine with the number's last digit.
internal fn can_be_in_name(character: [u8], is_first: Bool) -> Bool {
  claim never panics
  claim terminates

  if character is [byte] { return byte == '%' or byte.is_letter() }
  (decoded, _) = character.decode_char(0) else return false
  unicode.is_letter(decoded) or (not is_first and is_mark(decoded))
}

fn is_mark(character: Char) -> Bool {
  unicode.category(character) is :nonspacing_mark | :spacing_mark | :enclosing_mark
}

internal fn Units.find(self, name: Str) -> read Unit? { @by_name.get(name) }

// Returns the unit that a context value is shown in.
internal fn Units.first_for(self, value_name: Str) -> read Unit? {
  claim (result is not none) == @has_unit_for(value_name)
  claim if result is some(unit) { unit.value_name == value_name and @named(unit.name) == unit }

  for _, unit in @by_name {
    if unit.value_name == value_name { return unit }
  }

  none
}

// What has been declared, for claims.

internal spec fn Units.named(self, name: [u8]) -> Unit? {
  if name.size <= Size.max_items() and is_utf8(name) { @by_name.get(name) } else { none }
}

internal spec fn Units.declares(self, name: Str) -> Bool { @by_name.has(name) }

internal spec fn Units.has_unit_for(self, value_name: Str) -> Bool {
  any _, unit in @by_name { unit.value_name == value_name }
}

spec fn is_positive(size: Ratio) -> Bool {
  size.exact() != whole(0) and whole(0).is_at_most(size.exact())
}

spec fn Units.has_room_for(self, name: Str, size: Ratio) -> Bool {
  is_name(name) and not @declares(name) and is_positive(size)
}

// It has this unit, and is otherwise as it was.
spec fn Units.adds_to(self, before: Units, name: Str, size: Ratio, value_name: Str?) -> Bool {
  @base == before.base
    and (@find(name) is some(unit) and unit.size == size and unit.value_name == value_name)
    and every other: Text { other == name or @find(other) == before.find(other) }
}

internal proof fn Units.has_only_names(self, name: [u8]) {
  claim if @named(name) is not none { is_name(name) }
}

internal proof fn Units.has_its_base(self) {
  claim @named(@base) is some(unit) and unit.size.exact() == whole(1) and unit.value_name is none
}
