// What a piece of text means to the calculator, wherever it stands in a longer one. The printer's
// claims are written with these.

part proofs/spelling

import ./errors
import ./meaning { Context, applied, look_up }
import ./notation { name_end, unsigned_value }
import ./rational { Rational, whole }
import ./reading {
  Meaning, Reading, Source, called, function_named, only_groups, plain, read_formula, token_at,
}
import ./syntax { Function }
import ./units { Units }

// What a piece is read with. `room` is how many levels of parentheses it may open.
pub spec data Setting { units: Units, context: Context, room: Int } where room >= 0

pub spec fn Setting.inner(self) -> Setting { Setting { ..self, room: max(@room - 1, 0) } }

pub spec fn Setting.has(self, units: Units) -> Bool { identical(@units, units) }

// A position in a text.
spec data Spot { text: List<u8>, at: Int }

// The piece is there, and isn't the start of a longer token.
spec fn Spot.has(self, piece: [u8]) -> Bool {
  appears_at(@text, piece, @at)
    and (@at + piece.size == @text.size or @text[@at + piece.size] is ' ' | ',' | ')')
}

spec fn Spot.source(self, setting: Setting) -> Source {
  Source { text: @text, units: setting.units, context: setting.context }
}

spec fn Spot.after(self, piece: [u8]) -> Int {
  require appears_at(@text, piece, @at)

  token_at(@text, @at + piece.size)
}

// No * or / comes next.
spec fn Spot.has_all_of(self, piece: [u8]) -> Bool {
  @has(piece) and not (@text.get(@after(piece)) is some('*' | '/'))
}

spec fn starts_a_token(piece: [u8]) -> Bool { piece.size > 0 and piece[0] > ' ' }

pub spec fn is_atom(piece: [u8], setting: Setting, value: Rational, dimension: Int) -> Bool {
  opaque
  starts_a_token(piece) and piece[0] != '+' and piece[0] != '-' and every spot: Spot {
    if spot.has(piece) {
      spot.source(setting).atom(spot.at, setting.room)
        == Reading { meaning: plain(value, dimension), next: spot.after(piece) }
    }
  }
}

// A product that more factors may follow.
pub spec fn is_product(piece: [u8], setting: Setting, value: Rational, dimension: Int) -> Bool {
  opaque
  starts_a_token(piece) and every spot: Spot {
    if spot.has(piece) {
      spec so_far = Reading { meaning: plain(value, dimension), next: spot.after(piece) }
      spot.source(setting).product(spot.at, setting.room)
        == spot.source(setting).more_factors(so_far, setting.room)
    }
  }
}

// A sum that more terms may follow.
pub spec fn is_sum(piece: [u8], setting: Setting, value: Rational, dimension: Int) -> Bool {
  opaque
  starts_a_token(piece) and every spot: Spot {
    if spot.has_all_of(piece) {
      spec so_far = Reading { meaning: plain(value, dimension), next: spot.after(piece) }
      spot.source(setting).sum(spot.at, setting.room)
        == spot.source(setting).more_terms(so_far, setting.room)
    }
  }
}

// A call that has these arguments so far, and no ) yet.
pub spec fn is_open_call(
  piece: [u8],
  setting: Setting,
  function: Function,
  values: [Rational],
  dimension: Int,
) -> Bool {
  opaque
  piece.size > 0
    and piece[0] is 'c' | 'm'
    and values.size > 0
    and setting.room > 0
    and every spot: Spot {
      if spot.has(piece) and spot.text.get(spot.at + piece.size) is some(',' | ')') {
        spec arguments = values.map(value => plain(value, dimension))
        spot.source(setting).atom(spot.at, setting.room) == spot.source(setting)
          .more_arguments(function, spot.at, arguments, spot.at + piece.size, setting.room - 1)
      }
    }
}

// What a piece means when it's the whole text.
pub spec fn alone(atom: [u8], setting: Setting) -> Meaning {
  opaque
  Spot { text: atom, at: 0 }.source(setting).atom(0, setting.room)?.meaning else plain(whole(0), 0)
}

// What one of a declared unit is worth.
pub spec fn unit_value(name: [u8], setting: Setting) -> Rational {
  unit = setting.units.named(name) else return whole(0)
  if unit.value_name is some(value_name) {
    unit.size.exact().times(look_up(setting.context, value_name))
  } else {
    unit.size.exact()
  }
}
