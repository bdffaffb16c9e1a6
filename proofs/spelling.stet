// Why pieces of text that are put together are read as one.

part of spelling

proof fn parts_appear(text: [u8], first: [u8], second: [u8], at: Int) {
  require appears_at(text, first + second, at)
  claim appears_at(text, first, at) and appears_at(text, second, at + first.size)
  claim text[at..at + first.size] == first
}

proof fn token_starts_here(text: [u8], at: Int) {
  require 0 <= at < text.size, text[at] > ' '
  claim token_at(text, at) == at
  claim if at > 0 and text[at - 1] == ' ' { token_at(text, at - 1) == at }
}

proof fn name_ends_as_it_does_alone(spot: Spot, name: [u8], from: Int) {
  require spot.has(name), 0 <= from <= name.size, rest_of_name(name, from, from == 0) == name.size
  decreases name.size - from
  claim rest_of_name(spot.text, spot.at + from, from == 0) == spot.at + name.size

  if from < name.size {
    next = from + utf8_width(name[from])
    name_ends_as_it_does_alone(spot, name, next)
  }
}

proof fn number_ends(text: [u8], at: Int, number: [u8]) {
  require unsigned_value(number) is not none, appears_at(text, number, at)
  require not (text.get(at + number.size) is some('0'..='9' | '.'))
  claim text.get(at) is some('0'..='9' | '.') and number.size > 0 and number[0] is '0'..='9' | '.'
  claim text.skip(at, ascii_set("0123456789.")) == at + number.size
  claim text[at..at + number.size] == number
}

pub proof fn number_is_an_atom(number: [u8], reader: Reader, value: Rational) {
  require unsigned_value(number) == value
  claim is_atom(number, reader, value, 0)

  prove every spot: Spot {
    if spot.has(number) {
      is_read_as(spot.source(reader).atom(spot.at, reader.room), value, 0, spot.after(number))
    }
  } by {
    number_ends(spot.text, spot.at, number)
    name_ends_as_it_does_alone(Spot { text: spot.text, at: spot.at + number.size }, [], 0)
  }
}

pub proof fn quantity_is_an_atom(number: [u8], name: [u8], reader: Reader, amount: Rational) {
  require unsigned_value(number) == amount, reader.units.named(name) is not none

  spec (piece, value) = (number + name, amount.times(unit_value(name, reader)))
  claim is_atom(piece, reader, value, 1)

  reader.units.has_only_names(name)
  prove not (name[0] is '0'..='9' | '.')
  number_ends(number, 0, number)
  prove every spot: Spot {
    if spot.has(piece) {
      is_read_as(spot.source(reader).atom(spot.at, reader.room), value, 1, spot.after(piece))
    }
  } by {
    start = spot.at + number.size
    prove spot.text[start] == name[0]
    number_ends(spot.text, spot.at, number)
    name_ends_as_it_does_alone(Spot { text: spot.text, at: start }, name, 0)
    if reader.units.named(name) is some(unit) and unit.value_name is some(value_name) {
      rational.times_associates(amount, unit.size.exact(), look_up(reader.context, value_name))
    }
  }
}

pub proof fn atom_is_a_product(atom: [u8], reader: Reader, value: Rational, dimension: Int) {
  require is_atom(atom, reader, value, dimension)
  claim is_product(atom, reader, value, dimension)

  prove every spot: Spot {
    if spot.has(atom) {
      is_read_as(
        spot.source(reader).signed(spot.at, reader.room),
        value,
        dimension,
        spot.after(atom),
      )
    }
  }
}

pub proof fn negated_atom_is_a_product(
  atom: [u8],
  reader: Reader,
  value: Rational,
  dimension: Int,
) {
  require is_atom(atom, reader, value, dimension)

  spec piece = "-" + atom
  claim is_product(piece, reader, value.negated(), dimension)

  prove every spot: Spot {
    if spot.has(piece) {
      is_read_as(
        spot.source(reader).signed(spot.at, reader.room),
        value.negated(),
        dimension,
        spot.after(piece),
      )
    }
  } by {
    rest = Spot { text: spot.text, at: spot.at + 1 }
    parts_appear(spot.text, "-", atom, spot.at)
    token_starts_here(spot.text, rest.at)
  }
}

// Finds the tokens of `left + " * " + right`, for any operator.
proof fn operator_is_between(spot: Spot, left: [u8], operator: u8, right: [u8]) {
  spec piece = left + [' ', operator, ' '] + right
  spec rest = Spot { text: spot.text, at: spot.at + left.size + 3 }

  require spot.has(piece), operator > ' ', starts_a_token(right)

  claim spot.has(left) and rest.has(right) and rest.after(right) == spot.after(piece)
  claim spot.after(left) == rest.at - 2 and spot.text[rest.at - 2] == operator
  claim token_at(spot.text, rest.at - 1) == rest.at and spot.text[rest.at] == right[0]
}

pub proof fn one_more_factor(
  product: [u8],
  is_inverse: Bool,
  atom: [u8],
  reader: Reader,
  x: Rational,
  x_dimension: Int,
  y: Rational,
  y_dimension: Int,
) {
  require is_product(product, reader, x, x_dimension), is_atom(atom, reader, y, y_dimension)
  require not (is_inverse and y == whole(0))

  spec operator = u8(if is_inverse { '/' } else { '*' })
  spec piece = product + [' ', operator, ' '] + atom
  spec value = x.times(if is_inverse { y.reciprocal() } else { y })
  spec dimension = if is_inverse { x_dimension - y_dimension } else { x_dimension + y_dimension }
  claim is_product(piece, reader, value, dimension)

  prove starts_a_token(product) and starts_a_token(atom) and atom[0] != '+' and atom[0] != '-'
  prove every spot: Spot {
    if spot.has(piece) {
      spot.starts_product(reader, plain(value, dimension), spot.after(piece))
    }
  } by {
    (source, rest) = (spot.source(reader), Spot { text: spot.text, at: spot.at + product.size + 3 })
    operator_is_between(spot, product, operator, atom)
    is_bare_zero = spot.starts_product(reader, faultless(x, x_dimension, true), spot.after(product))
    left = faultless(x, x_dimension, is_bare_zero)
    prove spot.starts_product(reader, left, spot.after(product))
    prove is_read_as(
      rest.source(reader).atom(rest.at, reader.room),
      y,
      y_dimension,
      rest.after(atom),
    )
    if source.atom(rest.at, reader.room) is some(right) {
      prove source.signed(rest.at, reader.room) == right
      prove left.times(if is_inverse { right.meaning.reciprocal() } else { right.meaning })
        == plain(value, dimension)
    }
  }
}

proof fn product_ends(spot: Spot, product: [u8], reader: Reader, value: Rational, dimension: Int) {
  require is_product(product, reader, value, dimension), spot.has_all_of(product)
  claim is_read_as(
    spot.source(reader).product(spot.at, reader.room),
    value,
    dimension,
    spot.after(product),
  )
}

pub proof fn product_is_a_sum(product: [u8], reader: Reader, value: Rational, dimension: Int) {
  require is_product(product, reader, value, dimension)
  claim is_sum(product, reader, value, dimension)

  prove every spot: Spot {
    if spot.has_all_of(product) {
      any is_bare_zero: Bool {
        spot.starts_sum(reader, faultless(value, dimension, is_bare_zero), spot.after(product))
      }
    }
  }
}

pub proof fn one_more_term(
  sum: [u8],
  is_inverse: Bool,
  product: [u8],
  reader: Reader,
  x: Rational,
  y: Rational,
  dimension: Int,
) {
  require is_sum(sum, reader, x, dimension), is_product(product, reader, y, dimension)

  spec operator = u8(if is_inverse { '-' } else { '+' })
  spec piece = sum + [' ', operator, ' '] + product
  spec value = x.plus(if is_inverse { y.negated() } else { y })
  claim is_sum(piece, reader, value, dimension)

  prove starts_a_token(sum) and starts_a_token(product)
  prove every spot: Spot {
    if spot.has_all_of(piece) {
      spot.starts_sum(reader, plain(value, dimension), spot.after(piece))
    }
  } by {
    (source, rest) = (spot.source(reader), Spot { text: spot.text, at: spot.at + sum.size + 3 })
    operator_is_between(spot, sum, operator, product)
    is_bare_zero = spot.starts_sum(reader, faultless(x, dimension, true), spot.after(sum))
    left = faultless(x, dimension, is_bare_zero)
    prove spot.starts_sum(reader, left, spot.after(sum))
    product_ends(rest, product, reader, y, dimension)
    if source.product(rest.at, reader.room) is some(right) {
      term = if is_inverse { right.meaning.negated() } else { right.meaning }
      prove left.plus(term, spot.after(sum)) == plain(value, dimension)
    }
  }
}

proof fn sum_ends(spot: Spot, sum: [u8], reader: Reader, value: Rational, dimension: Int) {
  require is_sum(sum, reader, value, dimension), appears_at(spot.text, sum, spot.at)
  require spot.text.get(spot.at + sum.size) is none | some(',' | ')')
  claim is_read_as(
    spot.source(reader).sum(spot.at, reader.room),
    value,
    dimension,
    spot.at + sum.size,
  )
  claim starts_a_token(sum) and token_at(spot.text, spot.at) == spot.at

  prove starts_a_token(sum) and spot.text[spot.at] == sum[0]
  prove spot.after(sum) == spot.at + sum.size
  prove spot.has_all_of(sum)
}

pub proof fn sum_is_a_formula(sum: [u8], reader: Reader, value: Rational, dimension: Int) {
  require is_sum(sum, reader, value, dimension), reader.room == errors.max_nesting
  claim read_formula(sum, reader.units, reader.context) is some(whole_sum)
    and whole_sum.is_plain(value, dimension)

  sum_ends(Spot { text: sum, at: 0 }, sum, reader, value, dimension)
}

pub proof fn group_is_an_atom(sum: [u8], reader: Reader, value: Rational, dimension: Int) {
  require reader.room > 0, is_sum(sum, reader.inner(), value, dimension)

  spec piece = "(" + sum + ")"
  claim is_atom(piece, reader, value, dimension)

  prove every spot: Spot {
    if spot.has(piece) {
      is_read_as(
        spot.source(reader).atom(spot.at, reader.room),
        value,
        dimension,
        spot.after(piece),
      )
    }
  } by {
    token_starts_here(spot.text, spot.at)
    sum_ends(Spot { text: spot.text, at: spot.at + 1 }, sum, reader.inner(), value, dimension)
  }
}

proof fn function_name_ends(text: [u8], at: Int, name: [u8]) {
  require every byte in name { 'a' <= byte <= 'z' }
  require appears_at(text, name, at), text.get(at + name.size) == '('
  decreases name.size
  claim every is_first: Bool { rest_of_name(text, at, is_first) == at + name.size }

  if name.size > 0 { function_name_ends(text, at + 1, name[1..]) }
}

pub proof fn first_argument(
  name: [u8],
  sum: [u8],
  reader: Reader,
  function: Function,
  value: Rational,
  dimension: Int,
) {
  require function_named(name) == function
  require reader.room > 0, is_sum(sum, reader.inner(), value, dimension)

  spec piece = name + "(" + sum
  claim is_open_call(piece, reader, function, [value], dimension)

  prove every spot: Spot {
    if spot.has(piece) and spot.text.get(spot.at + piece.size) is some(',' | ')') {
      spot.source(reader).sum(spot.at + name.size + 1, reader.room - 1) is some(first)
        and Arguments { meanings: [first.meaning] }.are_plain([value], dimension)
        and spot.starts_call(
          reader,
          function,
          Arguments { meanings: [first.meaning] },
          spot.at + piece.size,
        )
    }
  } by {
    open = spot.at + name.size
    function_name_ends(spot.text, spot.at, name)
    token_starts_here(spot.text, open)
    sum_ends(Spot { text: spot.text, at: open + 1 }, sum, reader.inner(), value, dimension)
  }
}

pub proof fn one_more_argument(
  call: [u8],
  sum: [u8],
  reader: Reader,
  function: Function,
  values: [Rational],
  value: Rational,
  dimension: Int,
) {
  require is_open_call(call, reader, function, values, dimension),
    is_sum(sum, reader.inner(), value, dimension)

  spec piece = call + ", " + sum
  claim is_open_call(piece, reader, function, values + [value], dimension)

  prove every spot: Spot {
    if spot.has(piece) and spot.text.get(spot.at + piece.size) is some(',' | ')') {
      any arguments: Arguments {
        arguments.are_plain(values + [value], dimension)
          and spot.starts_call(reader, function, arguments, spot.at + piece.size)
      }
    }
  } by {
    comma = spot.at + call.size
    token_starts_here(spot.text, comma + 2)
    sum_ends(Spot { text: spot.text, at: comma + 2 }, sum, reader.inner(), value, dimension)
    if spot.source(reader).sum(comma + 2, reader.room - 1) is some(last) {
      prove every earlier: Arguments {
        if earlier.are_plain(values, dimension)
            and spot.starts_call(reader, function, earlier, comma) {
          spec all = Arguments { meanings: earlier.meanings + [last.meaning] }
          all.are_plain(values + [value], dimension)
            and spot.starts_call(reader, function, all, spot.at + piece.size)
        }
      }
    }
  }
}

pub proof fn call_is_an_atom(
  call: [u8],
  reader: Reader,
  function: Function,
  values: [Rational],
  dimension: Int,
) {
  require is_open_call(call, reader, function, values, dimension),
    function != :clamp or values.size == 3

  spec (piece, value) = (call + ")", applied(function, values))
  claim is_atom(piece, reader, value, dimension)

  prove every spot: Spot {
    if spot.has(piece) {
      is_read_as(
        spot.source(reader).atom(spot.at, reader.room),
        value,
        dimension,
        spot.after(piece),
      )
    }
  } by {
    close = spot.at + call.size
    prove any arguments: Arguments {
      arguments.are_plain(values, dimension)
        and spot.starts_call(reader, function, arguments, close)
    }

    prove every arguments: Arguments {
      if arguments.are_plain(values, dimension) {
        called(function, spot.at, arguments.meanings) == plain(value, dimension)
      }
    } by {
      prove arguments.meanings.map(argument => argument.value) == values
    }
  }
}

pub proof fn atom_alone(atom: [u8], reader: Reader, value: Rational, dimension: Int) {
  require is_atom(atom, reader, value, dimension)
  claim alone(atom, reader).is_plain(value, dimension)
}
