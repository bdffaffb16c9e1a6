// What a layout stands for, and why each step of writing one keeps that.

part of printing

spec fn Form.value(self, setting: Setting) -> Rational {
  match self {
    :unit(name) => unit_value(name, setting)
    :nested(inside) => alone(inside, setting).value
  }
}

spec fn Form.dimension(self, setting: Setting) -> Int {
  if self is :nested(inside) { alone(inside, setting).dimension } else { 1 }
}

spec fn Form.spelled(self) -> [u8] {
  match self {
    :unit(name) => "1" + name
    :nested(inside) => inside
  }
}

spec fn Operand.value(self, setting: Setting) -> Rational {
  if @is_inverse { @form.value(setting).reciprocal() } else { @form.value(setting) }
}

spec fn Operand.dimension(self, setting: Setting) -> Int {
  if @is_inverse { -@form.dimension(setting) } else { @form.dimension(setting) }
}

// It can be read, and doesn't divide by zero.
spec fn Operand.is_sound(self, setting: Setting) -> Bool {
  not (@is_inverse and @form.value(setting) == whole(0)) and match @form {
    :unit(name) => setting.units.named(name) is not none
    :nested(inside) => is_atom(inside, setting, @form.value(setting), @form.dimension(setting))
  }
}

spec fn product_of(operands: [Operand], setting: Setting) -> Rational {
  fold(:multiply, operands.map(operand => operand.value(setting)))
}

spec fn dimension_of(operands: [Operand], setting: Setting) -> Int {
  operands.sum(operand => operand.dimension(setting))
}

spec fn can_be_read(operands: [Operand], setting: Setting) -> Bool {
  every operand in operands { operand.is_sound(setting) }
}

spec fn Layout.value(self, setting: Setting) -> Rational {
  @amount.exact().times(product_of(@operands, setting))
}

spec fn Layout.dimension(self, setting: Setting) -> Int { dimension_of(@operands, setting) }

spec fn Layout.is_sound(self, setting: Setting) -> Bool { can_be_read(@operands, setting) }

spec fn Layout.stands_for(self, value: Rational, dimension: Int, setting: Setting) -> Bool {
  @is_sound(setting) and @value(setting) == value and @dimension(setting) == dimension
}

spec fn are_sound(layouts: [Layout], dimension: Int, setting: Setting) -> Bool {
  every layout in layouts {
    layout.is_sound(setting) and layout.dimension(setting) == dimension
  }
}

spec fn total(layouts: [Layout], setting: Setting) -> Rational {
  fold(:add, layouts.map(layout => layout.value(setting)))
}

spec fn negated_if(is_negated: Bool, number: Rational) -> Rational {
  if is_negated { number.negated() } else { number }
}

proof fn ones_and_zeros_change_nothing() {
  claim every x: Rational { x.plus(whole(0)) == x and x.times(whole(1)) == x } by {
    rational.zero_and_one(x)
  }
}

// Laying a term out.

spec fn value_so_far(term: Term, count: Int, context: Context) -> Rational {
  require 0 <= count <= term.factors.size

  term.coefficient.exact().times(algebra.product_in(term.factors[..count], context))
}

proof fn next_factor(term: Term, at: Int) {
  require 0 <= at < term.factors.size
  claim every context: Context {
    value_so_far(term, at + 1, context)
      == value_so_far(term, at, context).times(term.factors[at].value_in(context))
  } by {
    rational.times_associates(
      term.coefficient.exact(),
      algebra.product_in(term.factors[..at], context),
      term.factors[at].value_in(context),
    )
  }
}

// The layout, with the operand added and its amount scaled, is `value` times what it was.
spec fn grows_by(
  layout: Layout,
  operand: Operand,
  amount: Rational,
  value: Rational,
  setting: Setting,
) -> Bool {
  operand.is_sound(setting)
    and amount.times(product_of(layout.operands + [operand], setting))
      == layout.value(setting).times(value)
}

proof fn one_more_operand(layout: Layout, operand: Operand, scale: Rational, setting: Setting) {
  require operand.is_sound(setting)
  claim grows_by(
    layout,
    operand,
    layout.amount.exact().times(scale),
    scale.times(operand.value(setting)),
    setting,
  )

  rational.middle_two_swap(
    :multiply,
    layout.amount.exact(),
    scale,
    product_of(layout.operands, setting),
    operand.value(setting),
  )
}

proof fn base_unit_changes_no_value(layout: Layout, operand: Operand, units: Units) {
  require operand.form == :unit(units.base)
  claim every setting: Setting {
    if setting.has(units) {
      operand.is_sound(setting)
        and product_of(layout.operands + [operand], setting) == product_of(layout.operands, setting)
    }
  } by {
    units.has_its_base()
    rational.equal_fractions(1, 1, 0, 1)
    rational.flip_fraction(1, 1)
    prove operand.value(setting) == whole(1)
    rational.zero_and_one(product_of(layout.operands, setting))
  }
}

proof fn unit_and_scale_make_the_value(
  layout: Layout,
  operand: Operand,
  scale: Ratio,
  factor: Factor,
  units: Units,
) {
  require operand.is_inverse == factor.is_inverse
  require factor.base is :value(name)
    and operand.form is :unit(unit_name)
    and units.named(unit_name) is some(unit)
    and unit.value_name == name
    and unit.size.exact() != whole(0)
    and scale.exact()
      == if factor.is_inverse { unit.size.exact() } else { unit.size.exact().reciprocal() }

  claim every setting: Setting {
    if setting.has(units) and factor.is_defined(setting.context) {
      grows_by(
        layout,
        operand,
        layout.amount.exact().times(scale.exact()),
        factor.value_in(setting.context),
        setting,
      )
    }
  } by {
    if operand.form is :unit(unit_name) and units.named(unit_name) is some(unit) {
      (size, value) = (unit.size.exact(), factor.base.value_in(setting.context))
      prove operand.form.value(setting) == size.times(value)
      rational.product_is_zero(size, value)
      rational.reciprocal_cancels(size)
      if factor.is_inverse {
        rational.reciprocal_of_product(size, value)
        rational.times_associates(size, size.reciprocal(), value.reciprocal())
        rational.zero_and_one(value.reciprocal())
      } else {
        rational.times_associates(size.reciprocal(), size, value)
        rational.zero_and_one(value)
      }

      one_more_operand(layout, operand, scale.exact(), setting)
    }
  }
}

proof fn nested_text_makes_the_value(
  layout: Layout,
  operand: Operand,
  factor: Factor,
  dimension: Int,
) {
  require operand.is_inverse == factor.is_inverse, operand.form is :nested(_)
  claim every setting: Setting {
    if factor.is_defined(setting.context)
        and is_atom(
          operand.form.spelled(),
          setting,
          factor.base.value_in(setting.context),
          dimension,
        ) {
      grows_by(layout, operand, layout.amount.exact(), factor.value_in(setting.context), setting)
        and operand.form.dimension(setting) == dimension
    }
  } by {
    spelling.atom_alone(
      operand.form.spelled(),
      setting,
      factor.base.value_in(setting.context),
      dimension,
    )
    rational.times_associates(
      layout.amount.exact(),
      product_of(layout.operands, setting),
      operand.value(setting),
    )
  }
}

proof fn reorder_operands(layout: Layout, original: Layout) {
  require is_permutation(layout.operands, original.operands), layout.amount == original.amount
  claim every setting: Setting {
    if original.is_sound(setting) {
      layout.stands_for(original.value(setting), original.dimension(setting), setting)
    }
  } by {
    rational.fold_of_reordered(
      :multiply,
      layout.operands.map(operand => operand.value(setting)),
      original.operands.map(operand => operand.value(setting)),
    )
  }
}

proof fn reorder_layouts(layouts: [Layout], original: [Layout], dimension: Int) {
  require is_permutation(layouts, original)
  claim every setting: Setting {
    if are_sound(original, dimension, setting) {
      are_sound(layouts, dimension, setting) and total(layouts, setting) == total(original, setting)
    }
  } by {
    rational.fold_of_reordered(
      :add,
      layouts.map(layout => layout.value(setting)),
      original.map(layout => layout.value(setting)),
    )
  }
}

// Writing a product.

// The text is the amount, times the first `count` operands.
spec fn is_written(text: [u8], amount: Rational, operands: [Operand], count: Int) -> Bool {
  0 <= count <= operands.size and every setting: Setting {
    if can_be_read(operands, setting) {
      is_product(
        text,
        setting,
        amount.times(product_of(operands[..count], setting)),
        dimension_of(operands[..count], setting),
      )
    }
  }
}

proof fn one_is_one() { claim unsigned_value("1") == whole(1) }

proof fn operand_is_an_atom(operand: Operand, setting: Setting) {
  require operand.is_sound(setting)
  claim is_atom(
    operand.form.spelled(),
    setting,
    operand.form.value(setting),
    operand.form.dimension(setting),
  )

  if operand.form is :unit(name) {
    spelling.quantity_is_an_atom("1", name, setting, whole(1))
    rational.zero_and_one(unit_value(name, setting))
  }
}

proof fn start_of_product(
  has_minus: Bool,
  number: [u8],
  first: [u8],
  operands: [Operand],
  count: Int,
) {
  require unsigned_value(number) is not none
  require if count == 0 {
    first == number
  } else {
    count == 1 and operands.size > 0 and not operands[0].is_inverse and match operands[0].form {
      :unit(name) => first == number + name
      :nested(inside) => first == inside and number == "1"
    }
  }

  spec size = unsigned_value(number) else whole(0)
  spec text = if has_minus { "-" + first } else { first }
  claim is_written(text, negated_if(has_minus, size), operands, count)

  prove every setting: Setting {
    if can_be_read(operands, setting) {
      is_product(
        text,
        setting,
        negated_if(has_minus, size).times(product_of(operands[..count], setting)),
        dimension_of(operands[..count], setting),
      )
    }
  } by {
    (rest, dimension) =
      (product_of(operands[..count], setting), dimension_of(operands[..count], setting))
    prove is_atom(first, setting, size.times(rest), dimension) by {
      if count == 0 {
        spelling.number_is_an_atom(number, setting, size)
        rational.zero_and_one(size)
      } else {
        prove operands[0].is_sound(setting)
        rational.zero_and_one(operands[0].value(setting))
        prove rest == operands[0].form.value(setting)
          and dimension == operands[0].form.dimension(setting)
        one_is_one()
        if operands[0].form is :unit(name) {
          spelling.quantity_is_an_atom(number, name, setting, size)
        }
      }
    }

    spelling.atom_is_a_product(first, setting, size.times(rest), dimension)
    spelling.negated_atom_is_a_product(first, setting, size.times(rest), dimension)
    rational.times_associates(whole(-1), size, rest)
  }
}

proof fn next_operand(text: [u8], amount: Rational, operands: [Operand], at: Int) {
  require 0 <= at < operands.size, is_written(text, amount, operands, at)

  spec operand = operands[at]
  spec longer = text + (if operand.is_inverse { " / " } else { " * " }) + operand.form.spelled()
  claim is_written(longer, amount, operands, at + 1)

  prove every setting: Setting {
    if can_be_read(operands, setting) {
      is_product(
        longer,
        setting,
        amount.times(product_of(operands[..at + 1], setting)),
        dimension_of(operands[..at + 1], setting),
      )
    }
  } by {
    (rest, form) = (product_of(operands[..at], setting), operand.form)
    operand_is_an_atom(operand, setting)
    spelling.one_more_factor(
      text,
      operand.is_inverse,
      form.spelled(),
      setting,
      amount.times(rest),
      dimension_of(operands[..at], setting),
      form.value(setting),
      form.dimension(setting),
    )
    rational.times_associates(amount, rest, operand.value(setting))
  }
}

proof fn divide_by_denominator(
  text: [u8],
  divisor: [u8],
  has_minus: Bool,
  size: Ratio,
  operands: [Operand],
) {
  spec (top, bottom) = (size.numerator.value(), size.denominator.value())

  require is_written(text, negated_if(has_minus, whole(top)), operands, operands.size),
    divisor == decimal(bottom)

  claim is_written(
    text + " / " + divisor,
    negated_if(has_minus, size.exact()),
    operands,
    operands.size,
  )

  notation.digits_read_back(bottom)
  rational.flip_fraction(bottom, 1)
  rational.multiply_fractions(top, 1, 1, bottom)
  rational.times_associates(whole(-1), whole(top), whole(bottom).reciprocal())
  prove every setting: Setting {
    if can_be_read(operands, setting) {
      is_product(
        text + " / " + divisor,
        setting,
        negated_if(has_minus, size.exact()).times(product_of(operands, setting)),
        dimension_of(operands, setting),
      )
    }
  } by {
    (amount, rest) = (negated_if(has_minus, whole(top)), product_of(operands, setting))
    spelling.number_is_an_atom(divisor, setting, whole(bottom))
    spelling.one_more_factor(
      text,
      true,
      divisor,
      setting,
      amount.times(rest),
      dimension_of(operands, setting),
      whole(bottom),
      0,
    )
    rational.last_two_swap(:multiply, amount, rest, whole(bottom).reciprocal())
  }
}

proof fn signs_add_up(layout: Layout, is_negated: Bool, size: Ratio) {
  require size.exact() == negated_if(layout.amount.is_negative(), layout.amount.exact())

  spec amount = negated_if(layout.amount.is_negative() != is_negated, size.exact())
  claim every setting: Setting {
    amount.times(product_of(layout.operands, setting))
      == negated_if(is_negated, layout.value(setting))
  } by {
    rational.negation_cancels(layout.amount.exact())
    rational.times_associates(
      whole(-1),
      layout.amount.exact(),
      product_of(layout.operands, setting),
    )
  }
}

// Writing a sum.

proof fn first_term(text: [u8], layouts: [Layout], dimension: Int) {
  require layouts.size > 0
  claim every setting: Setting {
    if is_product(text, setting, layouts[0].value(setting), dimension) {
      is_sum(text, setting, total(layouts[..1], setting), dimension)
    }
  } by {
    spelling.product_is_a_sum(text, setting, layouts[0].value(setting), dimension)
    rational.zero_and_one(layouts[0].value(setting))
  }
}

proof fn next_term(
  text: [u8],
  is_subtracted: Bool,
  term: [u8],
  layouts: [Layout],
  at: Int,
  dimension: Int,
) {
  require 0 <= at < layouts.size

  spec longer = text + (if is_subtracted { " - " } else { " + " }) + term
  claim every setting: Setting {
    if is_sum(text, setting, total(layouts[..at], setting), dimension)
        and is_product(
          term,
          setting,
          negated_if(is_subtracted, layouts[at].value(setting)),
          dimension,
        ) {
      is_sum(longer, setting, total(layouts[..at + 1], setting), dimension)
    }
  } by {
    value = layouts[at].value(setting)
    spelling.one_more_term(
      text,
      is_subtracted,
      term,
      setting,
      total(layouts[..at], setting),
      negated_if(is_subtracted, value),
      dimension,
    )
    rational.negation_cancels(value)
  }
}

// Writing a whole formula, a group or a call.

// The text is the sum, as `sum_text` claims.
spec fn is_shown(text: [u8], sum: Sum, dimension: Int, units: Units) -> Bool {
  every setting: Setting {
    if setting.has(units) and sum.is_defined(setting.context) and sum.fits(setting.room) {
      is_sum(text, setting, sum.value_in(setting.context), dimension)
    }
  }
}

proof fn whole_formula(text: [u8], sum: Sum, dimension: Int, units: Units) {
  require is_shown(text, sum, dimension, units), sum.fits(max_nesting)
  claim every context: Context {
    if sum.is_defined(context) {
      read_formula(text, units, context) is some(shown)
        and shown.is_plain(sum.value_in(context), dimension)
    }
  } by {
    spelling.sum_is_a_formula(
      text,
      Setting { units, context, room: max_nesting },
      sum.value_in(context),
      dimension,
    )
  }
}

spec fn can_be_nested(sums: [Sum], units: Units, setting: Setting) -> Bool {
  setting.has(units) and setting.room > 0 and every sum in sums {
    sum.is_defined(setting.context) and sum.fits(setting.room - 1)
  }
}

proof fn group_in_parentheses(text: [u8], sum: Sum, dimension: Int, units: Units) {
  require is_shown(text, sum, dimension, units)
  claim every setting: Setting {
    if setting.has(units)
        and setting.room > 0
        and sum.is_defined(setting.context)
        and sum.fits(setting.room - 1) {
      is_atom("(" + text + ")", setting, sum.value_in(setting.context), dimension)
    }
  } by {
    spelling.group_is_an_atom(text, setting, sum.value_in(setting.context), dimension)
  }
}

// The text is a call with its first `count` arguments.
spec fn has_arguments(
  text: [u8],
  function: Function,
  arguments: [Sum],
  count: Int,
  dimension: Int,
  units: Units,
) -> Bool {
  0 < count <= arguments.size and every setting: Setting {
    if can_be_nested(arguments, units, setting) {
      is_open_call(
        text,
        setting,
        function,
        algebra.values_of(arguments[..count], setting.context),
        dimension,
      )
    }
  }
}

proof fn first_argument(
  name: [u8],
  text: [u8],
  function: Function,
  arguments: [Sum],
  dimension: Int,
  units: Units,
) {
  require reading.function_named(name) == function,
    arguments.size > 0,
    is_shown(text, arguments[0], dimension, units)
  claim has_arguments(name + "(" + text, function, arguments, 1, dimension, units)

  prove every setting: Setting {
    if can_be_nested(arguments, units, setting) {
      is_open_call(
        name + "(" + text,
        setting,
        function,
        algebra.values_of(arguments[..1], setting.context),
        dimension,
      )
    }
  } by {
    value = arguments[0].value_in(setting.context)
    spelling.first_argument(name, text, setting, function, value, dimension)
  }
}

proof fn next_argument(
  call: [u8],
  text: [u8],
  function: Function,
  arguments: [Sum],
  at: Int,
  dimension: Int,
  units: Units,
) {
  require 0 < at < arguments.size, has_arguments(call, function, arguments, at, dimension, units)
  require is_shown(text, arguments[at], dimension, units)
  claim has_arguments(call + ", " + text, function, arguments, at + 1, dimension, units)

  prove every setting: Setting {
    if can_be_nested(arguments, units, setting) {
      is_open_call(
        call + ", " + text,
        setting,
        function,
        algebra.values_of(arguments[..at + 1], setting.context),
        dimension,
      )
    }
  } by {
    (values, value) =
      (algebra.values_of(arguments[..at], setting.context), arguments[at].value_in(setting.context))
    spelling.one_more_argument(call, text, setting, function, values, value, dimension)
  }
}

proof fn last_argument(
  call: [u8],
  function: Function,
  arguments: [Sum],
  dimension: Int,
  units: Units,
) {
  require has_arguments(call, function, arguments, arguments.size, dimension, units),
    function != :clamp or arguments.size == 3
  claim every setting: Setting {
    if can_be_nested(arguments, units, setting) {
      is_atom(
        call + ")",
        setting,
        meaning.applied(function, algebra.values_of(arguments, setting.context)),
        dimension,
      )
    }
  } by {
    spelling.call_is_an_atom(
      call,
      setting,
      function,
      algebra.values_of(arguments, setting.context),
      dimension,
    )
  }
}
