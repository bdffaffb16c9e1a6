// What a layout stands for, and why each step of writing one keeps that.

part of printing

spec fn Form.value(self, reader: Reader) -> Rational {
  match self {
    :unit(name) => unit_value(name, reader)
    :nested(inside) => alone(inside, reader).value
  }
}

spec fn Form.dimension(self, reader: Reader) -> Int {
  if self is :nested(inside) { alone(inside, reader).dimension } else { 1 }
}

spec fn Form.spelled(self) -> [u8] {
  match self {
    :unit(name) => "1" + name
    :nested(inside) => inside
  }
}

spec fn Multiplier.value(self, reader: Reader) -> Rational {
  if @is_inverse { @form.value(reader).reciprocal() } else { @form.value(reader) }
}

spec fn Multiplier.dimension(self, reader: Reader) -> Int {
  if @is_inverse { -@form.dimension(reader) } else { @form.dimension(reader) }
}

// It can be read, and doesn't divide by zero.
spec fn Multiplier.is_sound(self, reader: Reader) -> Bool {
  not (@is_inverse and @form.value(reader) == whole(0)) and match @form {
    :unit(name) => reader.units.named(name) is not none
    :nested(inside) => is_atom(inside, reader, @form.value(reader), @form.dimension(reader))
  }
}

spec fn product_of(multipliers: [Multiplier], reader: Reader) -> Rational {
  fold(:multiply, multipliers.map(multiplier => multiplier.value(reader)))
}

spec fn dimension_of(multipliers: [Multiplier], reader: Reader) -> Int {
  multipliers.sum(multiplier => multiplier.dimension(reader))
}

spec fn can_be_read(multipliers: [Multiplier], reader: Reader) -> Bool {
  every multiplier in multipliers { multiplier.is_sound(reader) }
}

spec fn Layout.value(self, reader: Reader) -> Rational {
  @amount.exact().times(product_of(@multipliers, reader))
}

spec fn Layout.dimension(self, reader: Reader) -> Int { dimension_of(@multipliers, reader) }

spec fn Layout.is_sound(self, reader: Reader) -> Bool { can_be_read(@multipliers, reader) }

spec fn Layout.stands_for(self, value: Rational, dimension: Int, reader: Reader) -> Bool {
  @is_sound(reader) and @value(reader) == value and @dimension(reader) == dimension
}

spec fn are_sound(layouts: [Layout], dimension: Int, reader: Reader) -> Bool {
  every layout in layouts {
    layout.is_sound(reader) and layout.dimension(reader) == dimension
  }
}

spec fn total(layouts: [Layout], reader: Reader) -> Rational {
  fold(:add, layouts.map(layout => layout.value(reader)))
}

spec fn negated_if(is_negated: Bool, number: Rational) -> Rational {
  if is_negated { number.negated() } else { number }
}

proof fn ones_and_zeros_change_nothing() {
  claim every x: Rational { x.plus(whole(0)) == x and x.times(whole(1)) == x } by {
    rational.zero_and_one(x)
  }
}

// Laying a term out.

spec fn value_so_far(term: Term, count: Int, context: Context) -> Rational {
  require 0 <= count <= term.factors.size

  term.coefficient.exact().times(algebra.product_in(term.factors[..count], context))
}

proof fn next_factor(term: Term, at: Int) {
  require 0 <= at < term.factors.size
  claim every context: Context {
    value_so_far(term, at + 1, context)
      == value_so_far(term, at, context).times(term.factors[at].value_in(context))
  } by {
    rational.times_associates(
      term.coefficient.exact(),
      algebra.product_in(term.factors[..at], context),
      term.factors[at].value_in(context),
    )
  }
}

// The layout, with the multiplier added and its amount scaled, is `value` times what it was.
spec fn grows_by(
  layout: Layout,
  multiplier: Multiplier,
  amount: Rational,
  value: Rational,
  reader: Reader,
) -> Bool {
  multiplier.is_sound(reader)
    and amount.times(product_of(layout.multipliers + [multiplier], reader))
      == layout.value(reader).times(value)
}

proof fn one_more_multiplier(
  layout: Layout,
  multiplier: Multiplier,
  scale: Rational,
  reader: Reader,
) {
  require multiplier.is_sound(reader)
  claim grows_by(
    layout,
    multiplier,
    layout.amount.exact().times(scale),
    scale.times(multiplier.value(reader)),
    reader,
  )

  rational.middle_two_swap(
    :multiply,
    layout.amount.exact(),
    scale,
    product_of(layout.multipliers, reader),
    multiplier.value(reader),
  )
}

proof fn base_unit_changes_no_value(layout: Layout, multiplier: Multiplier, units: Units) {
  require multiplier.form == :unit(units.base)
  claim every reader: Reader {
    if reader.has(units) {
      multiplier.is_sound(reader)
        and product_of(layout.multipliers + [multiplier], reader)
          == product_of(layout.multipliers, reader)
    }
  } by {
    units.has_its_base()
    rational.equal_fractions(1, 1, 0, 1)
    rational.flip_fraction(1, 1)
    prove multiplier.value(reader) == whole(1)
    rational.zero_and_one(product_of(layout.multipliers, reader))
  }
}

proof fn unit_and_scale_make_the_value(
  layout: Layout,
  multiplier: Multiplier,
  scale: Ratio,
  factor: Factor,
  units: Units,
) {
  require multiplier.is_inverse == factor.is_inverse
  require factor.base is :value(name)
    and multiplier.form is :unit(unit_name)
    and units.named(unit_name) is some(unit)
    and unit.value_name == name
    and unit.size.exact() != whole(0)
    and scale.exact()
      == if factor.is_inverse { unit.size.exact() } else { unit.size.exact().reciprocal() }

  claim every reader: Reader {
    if reader.has(units) and factor.is_defined(reader.context) {
      grows_by(
        layout,
        multiplier,
        layout.amount.exact().times(scale.exact()),
        factor.value_in(reader.context),
        reader,
      )
    }
  } by {
    if multiplier.form is :unit(unit_name) and units.named(unit_name) is some(unit) {
      (size, value) = (unit.size.exact(), factor.base.value_in(reader.context))
      prove multiplier.form.value(reader) == size.times(value)
      rational.product_is_zero(size, value)
      rational.reciprocal_cancels(size)
      if factor.is_inverse {
        rational.reciprocal_of_product(size, value)
        rational.times_associates(size, size.reciprocal(), value.reciprocal())
        rational.zero_and_one(value.reciprocal())
      } else {
        rational.times_associates(size.reciprocal(), size, value)
        rational.zero_and_one(value)
      }

      one_more_multiplier(layout, multiplier, scale.exact(), reader)
    }
  }
}

proof fn nested_text_makes_the_value(
  layout: Layout,
  multiplier: Multiplier,
  factor: Factor,
  dimension: Int,
) {
  require multiplier.is_inverse == factor.is_inverse, multiplier.form is :nested(_)
  claim every reader: Reader {
    if factor.is_defined(reader.context)
        and is_atom(
          multiplier.form.spelled(),
          reader,
          factor.base.value_in(reader.context),
          dimension,
        ) {
      grows_by(layout, multiplier, layout.amount.exact(), factor.value_in(reader.context), reader)
        and multiplier.form.dimension(reader) == dimension
    }
  } by {
    spelling.atom_alone(
      multiplier.form.spelled(),
      reader,
      factor.base.value_in(reader.context),
      dimension,
    )
    rational.times_associates(
      layout.amount.exact(),
      product_of(layout.multipliers, reader),
      multiplier.value(reader),
    )
  }
}

proof fn reorder_multipliers(layout: Layout, original: Layout) {
  require is_permutation(layout.multipliers, original.multipliers), layout.amount == original.amount
  claim every reader: Reader {
    if original.is_sound(reader) {
      layout.stands_for(original.value(reader), original.dimension(reader), reader)
    }
  } by {
    rational.fold_of_reordered(
      :multiply,
      layout.multipliers.map(multiplier => multiplier.value(reader)),
      original.multipliers.map(multiplier => multiplier.value(reader)),
    )
  }
}

proof fn reorder_layouts(layouts: [Layout], original: [Layout], dimension: Int) {
  require is_permutation(layouts, original)
  claim every reader: Reader {
    if are_sound(original, dimension, reader) {
      are_sound(layouts, dimension, reader) and total(layouts, reader) == total(original, reader)
    }
  } by {
    rational.fold_of_reordered(
      :add,
      layouts.map(layout => layout.value(reader)),
      original.map(layout => layout.value(reader)),
    )
  }
}

// Writing a product.

// The text is the amount, times the first `count` multipliers.
spec fn is_written(text: [u8], amount: Rational, multipliers: [Multiplier], count: Int) -> Bool {
  0 <= count <= multipliers.size and every reader: Reader {
    if can_be_read(multipliers, reader) {
      is_product(
        text,
        reader,
        amount.times(product_of(multipliers[..count], reader)),
        dimension_of(multipliers[..count], reader),
      )
    }
  }
}

proof fn one_is_one() { claim unsigned_value("1") == whole(1) }

proof fn multiplier_is_an_atom(multiplier: Multiplier, reader: Reader) {
  require multiplier.is_sound(reader)
  claim is_atom(
    multiplier.form.spelled(),
    reader,
    multiplier.form.value(reader),
    multiplier.form.dimension(reader),
  )

  if multiplier.form is :unit(name) {
    spelling.quantity_is_an_atom("1", name, reader, whole(1))
    rational.zero_and_one(unit_value(name, reader))
  }
}

proof fn start_of_product(
  has_minus: Bool,
  number: [u8],
  first: [u8],
  multipliers: [Multiplier],
  count: Int,
) {
  require unsigned_value(number) is not none
  require if count == 0 {
    first == number
  } else {
    count == 1
      and multipliers.size > 0
      and not multipliers[0].is_inverse
      and match multipliers[0].form {
        :unit(name) => first == number + name
        :nested(inside) => first == inside and number == "1"
      }
  }

  spec size = unsigned_value(number) else whole(0)
  spec text = if has_minus { "-" + first } else { first }
  claim is_written(text, negated_if(has_minus, size), multipliers, count)

  prove every reader: Reader {
    if can_be_read(multipliers, reader) {
      is_product(
        text,
        reader,
        negated_if(has_minus, size).times(product_of(multipliers[..count], reader)),
        dimension_of(multipliers[..count], reader),
      )
    }
  } by {
    (rest, dimension) =
      (product_of(multipliers[..count], reader), dimension_of(multipliers[..count], reader))
    prove is_atom(first, reader, size.times(rest), dimension) by {
      if count == 0 {
        spelling.number_is_an_atom(number, reader, size)
        rational.zero_and_one(size)
      } else {
        prove multipliers[0].is_sound(reader)
        rational.zero_and_one(multipliers[0].value(reader))
        prove rest == multipliers[0].form.value(reader)
          and dimension == multipliers[0].form.dimension(reader)
        one_is_one()
        if multipliers[0].form is :unit(name) {
          spelling.quantity_is_an_atom(number, name, reader, size)
        }
      }
    }

    spelling.atom_is_a_product(first, reader, size.times(rest), dimension)
    spelling.negated_atom_is_a_product(first, reader, size.times(rest), dimension)
    rational.times_associates(whole(-1), size, rest)
  }
}

proof fn next_multiplier(text: [u8], amount: Rational, multipliers: [Multiplier], at: Int) {
  require 0 <= at < multipliers.size, is_written(text, amount, multipliers, at)

  spec multiplier = multipliers[at]
  spec longer =
    text + (if multiplier.is_inverse { " / " } else { " * " }) + multiplier.form.spelled()
  claim is_written(longer, amount, multipliers, at + 1)

  prove every reader: Reader {
    if can_be_read(multipliers, reader) {
      is_product(
        longer,
        reader,
        amount.times(product_of(multipliers[..at + 1], reader)),
        dimension_of(multipliers[..at + 1], reader),
      )
    }
  } by {
    (rest, form) = (product_of(multipliers[..at], reader), multiplier.form)
    multiplier_is_an_atom(multiplier, reader)
    spelling.one_more_factor(
      text,
      multiplier.is_inverse,
      form.spelled(),
      reader,
      amount.times(rest),
      dimension_of(multipliers[..at], reader),
      form.value(reader),
      form.dimension(reader),
    )
    rational.times_associates(amount, rest, multiplier.value(reader))
  }
}

proof fn divide_by_denominator(
  text: [u8],
  divisor: [u8],
  has_minus: Bool,
  size: Ratio,
  multipliers: [Multiplier],
) {
  spec (top, bottom) = (size.numerator.value(), size.denominator.value())

  require is_written(text, negated_if(has_minus, whole(top)), multipliers, multipliers.size),
    divisor == decimal(bottom)

  claim is_written(
    text + " / " + divisor,
    negated_if(has_minus, size.exact()),
    multipliers,
    multipliers.size,
  )

  notation.digits_read_back(bottom)
  rational.flip_fraction(bottom, 1)
  rational.multiply_fractions(top, 1, 1, bottom)
  rational.times_associates(whole(-1), whole(top), whole(bottom).reciprocal())
  prove every reader: Reader {
    if can_be_read(multipliers, reader) {
      is_product(
        text + " / " + divisor,
        reader,
        negated_if(has_minus, size.exact()).times(product_of(multipliers, reader)),
        dimension_of(multipliers, reader),
      )
    }
  } by {
    (amount, rest) = (negated_if(has_minus, whole(top)), product_of(multipliers, reader))
    spelling.number_is_an_atom(divisor, reader, whole(bottom))
    spelling.one_more_factor(
      text,
      true,
      divisor,
      reader,
      amount.times(rest),
      dimension_of(multipliers, reader),
      whole(bottom),
      0,
    )
    rational.last_two_swap(:multiply, amount, rest, whole(bottom).reciprocal())
  }
}

proof fn signs_add_up(layout: Layout, is_negated: Bool, size: Ratio) {
  require size.exact() == negated_if(layout.amount.is_negative(), layout.amount.exact())

  spec amount = negated_if(layout.amount.is_negative() != is_negated, size.exact())
  claim every reader: Reader {
    amount.times(product_of(layout.multipliers, reader))
      == negated_if(is_negated, layout.value(reader))
  } by {
    rational.negation_cancels(layout.amount.exact())
    rational.times_associates(
      whole(-1),
      layout.amount.exact(),
      product_of(layout.multipliers, reader),
    )
  }
}

// Writing a sum.

proof fn first_term(text: [u8], layouts: [Layout], dimension: Int) {
  require layouts.size > 0
  claim every reader: Reader {
    if is_product(text, reader, layouts[0].value(reader), dimension) {
      is_sum(text, reader, total(layouts[..1], reader), dimension)
    }
  } by {
    spelling.product_is_a_sum(text, reader, layouts[0].value(reader), dimension)
    rational.zero_and_one(layouts[0].value(reader))
  }
}

proof fn next_term(
  text: [u8],
  is_subtracted: Bool,
  term: [u8],
  layouts: [Layout],
  at: Int,
  dimension: Int,
) {
  require 0 <= at < layouts.size

  spec longer = text + (if is_subtracted { " - " } else { " + " }) + term
  claim every reader: Reader {
    if is_sum(text, reader, total(layouts[..at], reader), dimension)
        and is_product(
          term,
          reader,
          negated_if(is_subtracted, layouts[at].value(reader)),
          dimension,
        ) {
      is_sum(longer, reader, total(layouts[..at + 1], reader), dimension)
    }
  } by {
    value = layouts[at].value(reader)
    spelling.one_more_term(
      text,
      is_subtracted,
      term,
      reader,
      total(layouts[..at], reader),
      negated_if(is_subtracted, value),
      dimension,
    )
    rational.negation_cancels(value)
  }
}

// Writing a whole formula, a group or a call.

// The text is the sum, as `sum_text` claims.
spec fn is_shown(text: [u8], sum: Sum, dimension: Int, units: Units) -> Bool {
  every reader: Reader {
    if reader.has(units) and sum.is_defined(reader.context) and sum.fits(reader.room) {
      is_sum(text, reader, sum.value_in(reader.context), dimension)
    }
  }
}

proof fn whole_formula(text: [u8], sum: Sum, dimension: Int, units: Units) {
  require is_shown(text, sum, dimension, units), sum.fits(max_nesting)
  claim every context: Context {
    if sum.is_defined(context) {
      read_formula(text, units, context) is some(shown)
        and shown.is_plain(sum.value_in(context), dimension)
    }
  } by {
    spelling.sum_is_a_formula(
      text,
      Reader { units, context, room: max_nesting },
      sum.value_in(context),
      dimension,
    )
  }
}

spec fn can_be_nested(sums: [Sum], units: Units, reader: Reader) -> Bool {
  reader.has(units)
    and reader.room > 0
    and every sum in sums { sum.is_defined(reader.context) and sum.fits(reader.room - 1) }
}

proof fn group_in_parentheses(text: [u8], sum: Sum, dimension: Int, units: Units) {
  require is_shown(text, sum, dimension, units)
  claim every reader: Reader {
    if reader.has(units)
        and reader.room > 0
        and sum.is_defined(reader.context)
        and sum.fits(reader.room - 1) {
      is_atom("(" + text + ")", reader, sum.value_in(reader.context), dimension)
    }
  } by {
    spelling.group_is_an_atom(text, reader, sum.value_in(reader.context), dimension)
  }
}

// The text is a call with its first `count` arguments.
spec fn has_arguments(
  text: [u8],
  function: Function,
  arguments: [Sum],
  count: Int,
  dimension: Int,
  units: Units,
) -> Bool {
  0 < count <= arguments.size and every reader: Reader {
    if can_be_nested(arguments, units, reader) {
      is_open_call(
        text,
        reader,
        function,
        algebra.values_of(arguments[..count], reader.context),
        dimension,
      )
    }
  }
}

proof fn first_argument(
  name: [u8],
  text: [u8],
  function: Function,
  arguments: [Sum],
  dimension: Int,
  units: Units,
) {
  require reading.function_named(name) == function,
    arguments.size > 0,
    is_shown(text, arguments[0], dimension, units)
  claim has_arguments(name + "(" + text, function, arguments, 1, dimension, units)

  prove every reader: Reader {
    if can_be_nested(arguments, units, reader) {
      is_open_call(
        name + "(" + text,
        reader,
        function,
        algebra.values_of(arguments[..1], reader.context),
        dimension,
      )
    }
  } by {
    value = arguments[0].value_in(reader.context)
    spelling.first_argument(name, text, reader, function, value, dimension)
  }
}

proof fn next_argument(
  call: [u8],
  text: [u8],
  function: Function,
  arguments: [Sum],
  at: Int,
  dimension: Int,
  units: Units,
) {
  require 0 < at < arguments.size, has_arguments(call, function, arguments, at, dimension, units)
  require is_shown(text, arguments[at], dimension, units)
  claim has_arguments(call + ", " + text, function, arguments, at + 1, dimension, units)

  prove every reader: Reader {
    if can_be_nested(arguments, units, reader) {
      is_open_call(
        call + ", " + text,
        reader,
        function,
        algebra.values_of(arguments[..at + 1], reader.context),
        dimension,
      )
    }
  } by {
    (values, value) =
      (algebra.values_of(arguments[..at], reader.context), arguments[at].value_in(reader.context))
    spelling.one_more_argument(call, text, reader, function, values, value, dimension)
  }
}

proof fn last_argument(
  call: [u8],
  function: Function,
  arguments: [Sum],
  dimension: Int,
  units: Units,
) {
  require has_arguments(call, function, arguments, arguments.size, dimension, units),
    function != :clamp or arguments.size == 3
  claim every reader: Reader {
    if can_be_nested(arguments, units, reader) {
      is_atom(
        call + ")",
        reader,
        evaluation.applied(function, algebra.values_of(arguments, reader.context)),
        dimension,
      )
    }
  } by {
    spelling.call_is_an_atom(
      call,
      reader,
      function,
      algebra.values_of(arguments, reader.context),
      dimension,
    )
  }
}
