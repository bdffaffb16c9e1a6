// What a piece of text means to the calculator, wherever it stands in a longer one. The printer's
// claims are written with these.

part proofs/spelling

import ./errors
import ./evaluation { Context, applied, look_up }
import ./notation { name_end, rest_of_name, unsigned_value }
import ./rational { Rational, whole }
import ./reading {
  Meaning, Reading, Source, called, faultless, function_named, only_groups, plain, read_formula,
  token_at,
}
import ./syntax { Function }
import ./units { Units }

// What a piece is read with. `room` is how many levels of parentheses it may open.
pub spec data Reader { units: Units, context: Context, room: Int } where room >= 0

pub spec fn Reader.inner(self) -> Reader { Reader { ..self, room: max(@room - 1, 0) } }

pub spec fn Reader.has(self, units: Units) -> Bool { identical(@units, units) }

// A position in a text.
spec data Spot { text: List<u8>, at: Int }

// The piece is there, and isn't the start of a longer token.
spec fn Spot.has(self, piece: [u8]) -> Bool {
  appears_at(@text, piece, @at)
    and (@at + piece.size == @text.size or @text[@at + piece.size] is ' ' | ',' | ')')
}

spec fn Spot.source(self, reader: Reader) -> Source {
  Source { text: @text, units: reader.units, context: reader.context }
}

spec fn Spot.after(self, piece: [u8]) -> Int {
  require appears_at(@text, piece, @at)

  token_at(@text, @at + piece.size)
}

// No * or / comes next.
spec fn Spot.has_all_of(self, piece: [u8]) -> Bool {
  @has(piece) and not (@text.get(@after(piece)) is some('*' | '/'))
}

spec fn starts_a_token(piece: [u8]) -> Bool { piece.size > 0 and piece[0] > ' ' }

// The calculator found this value and dimension, and stopped at `next`.
spec fn is_read_as(reading: Reading?, value: Rational, dimension: Int, next: Int) -> Bool {
  reading is some(found) and found.meaning.is_plain(value, dimension) and found.next == next
}

pub spec fn is_atom(piece: [u8], reader: Reader, value: Rational, dimension: Int) -> Bool {
  opaque
  starts_a_token(piece) and piece[0] != '+' and piece[0] != '-' and every spot: Spot {
    if spot.has(piece) {
      is_read_as(
        spot.source(reader).atom(spot.at, reader.room),
        value,
        dimension,
        spot.after(piece),
      )
    }
  }
}

// The product that starts here has this meaning by the time that it gets to `next`.
spec fn Spot.starts_product(self, reader: Reader, meaning: Meaning, next: Int) -> Bool {
  0 <= @at <= next <= @text.size
    and @source(reader).product(@at, reader.room)
      == @source(reader).more_factors(Reading { meaning, next }, reader.room)
}

spec fn Spot.starts_sum(self, reader: Reader, meaning: Meaning, next: Int) -> Bool {
  0 <= @at <= next <= @text.size
    and @source(reader).sum(@at, reader.room)
      == @source(reader).more_terms(Reading { meaning, next }, reader.room)
}

// A product that more factors may follow. Here and below, it doesn't matter which pieces are bare
// zeros, since each is written with the dimension that's wanted.
pub spec fn is_product(piece: [u8], reader: Reader, value: Rational, dimension: Int) -> Bool {
  opaque
  starts_a_token(piece) and every spot: Spot {
    if spot.has(piece) {
      any is_bare_zero: Bool {
        spot.starts_product(reader, faultless(value, dimension, is_bare_zero), spot.after(piece))
      }
    }
  }
}

// A sum that more terms may follow.
pub spec fn is_sum(piece: [u8], reader: Reader, value: Rational, dimension: Int) -> Bool {
  opaque
  starts_a_token(piece) and every spot: Spot {
    if spot.has_all_of(piece) {
      any is_bare_zero: Bool {
        spot.starts_sum(reader, faultless(value, dimension, is_bare_zero), spot.after(piece))
      }
    }
  }
}

spec data Arguments { meanings: List<Meaning> }

spec fn Arguments.are_plain(self, values: [Rational], dimension: Int) -> Bool {
  @meanings.size == values.size
    and every at in 0..values.size { @meanings[at].is_plain(values[at], dimension) }
}

spec fn Spot.starts_call(
  self,
  reader: Reader,
  function: Function,
  arguments: Arguments,
  next: Int,
) -> Bool {
  0 <= @at <= next <= @text.size
    and arguments.meanings.size > 0
    and reader.room > 0
    and @source(reader).atom(@at, reader.room)
      == @source(reader).more_arguments(function, @at, arguments.meanings, next, reader.room - 1)
}

// A call that has these arguments so far, and no ) yet.
pub spec fn is_open_call(
  piece: [u8],
  reader: Reader,
  function: Function,
  values: [Rational],
  dimension: Int,
) -> Bool {
  opaque
  piece.size > 0
    and piece[0] is 'c' | 'm'
    and values.size > 0
    and reader.room > 0
    and every spot: Spot {
      if spot.has(piece) and spot.text.get(spot.at + piece.size) is some(',' | ')') {
        any arguments: Arguments {
          arguments.are_plain(values, dimension)
            and spot.starts_call(reader, function, arguments, spot.at + piece.size)
        }
      }
    }
}

// What a piece means when it's the whole text.
pub spec fn alone(atom: [u8], reader: Reader) -> Meaning {
  opaque
  Spot { text: atom, at: 0 }.source(reader).atom(0, reader.room)?.meaning else plain(whole(0), 0)
}

// What one of a declared unit is worth.
pub spec fn unit_value(name: [u8], reader: Reader) -> Rational {
  unit = reader.units.named(name) else return whole(0)
  if unit.value_name is some(value_name) {
    unit.size.exact().times(look_up(reader.context, value_name))
  } else {
    unit.size.exact()
  }
}
