// Writes a simplified formula as text that can be parsed again.
//
// A simplified formula has no dimensions, so each term is multiplied or divided by the base unit as
// often as it takes to give it the one that's wanted there.

part proofs/printing

import ./algebra { Base, Factor, Sum, Term }
import ./errors { max_nesting }
import ./evaluation { Context }
import ./notation { unsigned_value }
import ./ratio { Ratio }
import ./rational { Rational, fold, whole }
import ./reading { read_formula }
import ./spelling { Reader, alone, is_atom, is_open_call, is_product, is_sum, unit_value }
import ./syntax { Function }
import ./units { Units }

// Every sum is shown as a plain number or as a length.
pub type ShownDimension = Int where 0 <= it <= 1

pub fn formula_text(sum: Sum, dimension: ShownDimension, units: Units) -> Text {
  proved require sum.is_in(units), sum.fits(max_nesting)
  claim every context: Context {
    if sum.is_defined(context) {
      read_formula(result, units, context) is some(shown)
        and shown.is_plain(sum.value_in(context), dimension)
    }
  }

  text = sum_text(sum, dimension, units)
  proof whole_formula(text, sum, dimension, units)
  text
}

fn sum_text(sum: Sum, dimension: ShownDimension, units: Units) -> Text {
  proved require sum.is_in(units)
  claim every reader: Reader {
    if reader.has(units) and sum.is_defined(reader.context) and sum.fits(reader.room) {
      is_sum(result, reader, sum.value_in(reader.context), dimension)
    }
  }

  var layouts = lay_out_sum(sum, dimension, units)

  // People write 100% - 2em, and not -2em + 100%.
  spec unsorted = layouts
  layouts.sort_by(layout => layout.amount.is_negative())
  proof reorder_layouts(layouts, unsorted, dimension)
  chain_text(layouts, dimension)
}

fn lay_out_sum(sum: Sum, dimension: ShownDimension, units: Units) -> List<Layout> {
  proved require sum.is_in(units)
  claim result.size > 0
  claim every reader: Reader {
    if reader.has(units) and sum.is_defined(reader.context) and sum.fits(reader.room) {
      are_sound(result, dimension, reader) and total(result, reader) == sum.value_in(reader.context)
    }
  }

  var layouts = List<Layout>()
  for at, term in sum.terms {
    invariant layouts.size == at and every reader: Reader {
      if reader.has(units) and sum.is_defined(reader.context) and sum.fits(reader.room) {
        are_sound(layouts, dimension, reader)
          and total(layouts, reader) == algebra.total_of(:add, sum.terms[..at], reader.context)
      }
    }

    layouts.push(lay_out(term, dimension, units))
  }

  proof ones_and_zeros_change_nothing()
  if sum.is_constant() or not sum.constant.is_zero() {
    layouts.push(Layout { amount: sum.constant }.with_base_units(dimension, units))
  }

  layouts
}

fn chain_text(layouts: [Layout], dimension: ShownDimension) -> Text {
  require layouts.size > 0
  claim every reader: Reader {
    if are_sound(layouts, dimension, reader) {
      is_sum(result, reader, total(layouts, reader), dimension)
    }
  }

  var text = layouts[0].text(is_negated: false)
  proof first_term(text, layouts, dimension)
  for at in 1..layouts.size {
    is_subtracted = layouts[at].amount.is_negative()
    term = layouts[at].text(is_negated: is_subtracted)
    proof next_term(text, is_subtracted, term, layouts, at, dimension)
    text.add(if is_subtracted { " - " } else { " + " })
    text.add(term)
  }

  text
}

// A term as it's written: a number times each of its multipliers.
data Layout { amount: Ratio, multipliers: List<Multiplier> = [] }

// An inverse one is written after a /.
data Multiplier { form: Form, is_inverse: Bool }

type Form = unit(Text) | nested(Text)

fn lay_out(term: Term, dimension: ShownDimension, units: Units) -> Layout {
  proved require term.is_in(units)
  claim every reader: Reader {
    if reader.has(units) and term.is_defined(reader.context) and term.fits(reader.room) {
      result.stands_for(term.value_in(reader.context), dimension, reader)
    }
  }

  var layout = Layout { amount: term.coefficient }, missing: Int = dimension
  for at, factor in term.factors {
    invariant every reader: Reader {
      if reader.has(units) and term.is_defined(reader.context) and term.fits(reader.room) {
        layout.stands_for(value_so_far(term, at, reader.context), dimension - missing, reader)
      }
    }

    // A call that's alone takes the term's dimension, so min(1em / 1px, 2) * 1px is min(1em, 2px).
    is_alone = term.factors.size == 1 and factor.base is :call(_, _) and not factor.is_inverse
    own = if is_alone { dimension } else { natural_dimension(factor.base) }
    proof next_factor(term, at)
    layout.add(factor, own, units)
    missing -= if factor.is_inverse { -own } else { own }
  }

  layout.with_base_units(missing, units).with_divisors_last()
}

fn Layout.with_base_units(take self, power: Int, units: Units) -> Layout {
  require power > Int.min_value()
  claim every reader: Reader {
    if reader.has(units) and (old self).is_sound(reader) {
      result.stands_for((old self).value(reader), (old self).dimension(reader) + power, reader)
    }
  }

  for count in 0..power.abs() {
    invariant every reader: Reader {
      if reader.has(units) and (old self).is_sound(reader) {
        @stands_for(
          (old self).value(reader),
          (old self).dimension(reader) + if power < 0 { -count } else { count },
          reader,
        )
      }
    }

    multiplier = Multiplier { form: :unit(units.base), is_inverse: power < 0 }
    proof base_unit_changes_no_value(self, multiplier, units)
    @multipliers.push(multiplier)
  }

  self
}

fn Layout.with_divisors_last(take self) -> Layout {
  claim every reader: Reader {
    if (old self).is_sound(reader) {
      result.stands_for((old self).value(reader), (old self).dimension(reader), reader)
    }
  }

  @multipliers.sort_by(multiplier => multiplier.is_inverse)
  proof reorder_multipliers(self, old self)
  self
}

fn Layout.add(edit self, factor: Factor, dimension: ShownDimension, units: Units) {
  proved require factor.base.is_in(units), dimension == 1 or factor.base is not :value(_)
  claim every reader: Reader {
    if reader.has(units)
        and (old self).is_sound(reader)
        and factor.is_defined(reader.context)
        and factor.base.fits(reader.room) {
      @stands_for(
        (old self).value(reader).times(factor.value_in(reader.context)),
        (old self).dimension(reader) + if factor.is_inverse { -dimension } else { dimension },
        reader,
      )
    }
  }

  is_inverse = factor.is_inverse
  if factor.base is :value(name) {
    unit = units.first_for(name) else panic("a formula's values come from its units")
    scale = if is_inverse {
      unit.size
    } else {
      unit.size.reciprocal() else panic("a unit's size isn't zero")
    }

    multiplier = Multiplier { form: :unit(unit.name), is_inverse }
    proof unit_and_scale_make_the_value(self, multiplier, scale, factor, units)
    @amount = @amount.times(scale)
    @multipliers.push(multiplier)
  } else {
    multiplier = Multiplier {
      form: :nested(nested_text(factor.base, dimension, units)),
      is_inverse,
    }

    proof nested_text_makes_the_value(self, multiplier, factor, dimension)
    @multipliers.push(multiplier)
  }
}

fn nested_text(base: Base, dimension: ShownDimension, units: Units) -> Text {
  proved require base.is_in(units), base.is_unknown(), base is not :value(_)
  claim every reader: Reader {
    if reader.has(units) and base.is_defined(reader.context) and base.fits(reader.room) {
      is_atom(result, reader, base.value_in(reader.context), dimension)
    }
  }

  match base {
    :value(_) => panic("a value is shown as a unit")
    :group(sum) => {
      inside = sum_text(sum, dimension, units)
      proof group_in_parentheses(inside, sum, dimension, units)
      "({inside})"
    }
    :call(function, arguments) => {
      first = sum_text(arguments[0], dimension, units)
      proof first_argument(function.name, first, function, arguments, dimension, units)
      var text = "{function.name}({first}"
      for at in 1..arguments.size {
        argument = sum_text(arguments[at], dimension, units)
        proof next_argument(text, argument, function, arguments, at, dimension, units)
        text.add(", ")
        text.add(argument)
      }

      proof last_argument(text, function, arguments, dimension, units)
      text + ")"
    }
  }
}

// Writes the term, or else the term with the other sign.
fn Layout.text(self, is_negated: Bool) -> Text {
  claim every reader: Reader {
    if @is_sound(reader) {
      is_product(result, reader, negated_if(is_negated, @value(reader)), @dimension(reader))
    }
  }

  // A third of the width is written 100% / 3, since no decimal is exact.
  size = @amount.abs()
  decimal = size.unsigned_decimal()
  number = decimal else size.numerator.decimal()
  has_minus = @amount.is_negative() != is_negated
  proof notation.digits_read_back(size.numerator.value())

  var text = product_text(has_minus, number, @multipliers)
  if decimal is none {
    divisor = size.denominator.decimal()
    proof divide_by_denominator(text, divisor, has_minus, size, @multipliers)
    text.add(" / ")
    text.add(divisor)
  }

  proof signs_add_up(self, is_negated, size)
  text
}

fn product_text(has_minus: Bool, number: Str, multipliers: [Multiplier]) -> Text {
  proved require unsigned_value(number) is not none
  spec amount = negated_if(has_minus, unsigned_value(number) else whole(0))
  claim is_written(result, amount, multipliers, multipliers.size)

  // The number joins the first multiplier where it can, as in 2em, or is left out if it's 1.
  var first: Text = number, done: Size = 0
  if multipliers.first() is some(Multiplier { form, is_inverse: false }) {
    match form {
      :unit(name) => (first, done) = ("{number}{name}", 1)
      :nested(inside) => if number == "1" { (first, done) = (inside, 1) }
    }
  }

  proof start_of_product(has_minus, number, first, multipliers, done)
  var text = if has_minus { "-{first}" } else { first }
  for at in done..multipliers.size {
    multiplier = multipliers[at]
    proof next_multiplier(text, amount, multipliers, at)
    text.add(if multiplier.is_inverse { " / " } else { " * " })
    match multiplier.form {
      :unit(name) => text.add("1{name}")
      :nested(inside) => text.add(inside)
    }
  }

  text
}

// Chooses whether a factor reads best as a plain number or as a length. Either would be correct.
fn natural_dimension(base: Base) -> ShownDimension {
  proved require base.is_unknown()

  sum = match base {
    :value(_) => return 1
    :group(inside) => inside
    :call(_, arguments) => arguments.first_where(argument => not argument.is_constant())
      else panic("a call of constants has been worked out")
  }

  total = sum.terms[0].factors.sum(factor => {
    if factor.is_inverse { -natural_dimension(factor.base) } else { natural_dimension(factor.base) }
  })

  if total > 0 { 1 } else { 0 }
}
