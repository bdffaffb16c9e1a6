// Writes a simplified formula as text that can be parsed again.
//
// A simplified formula has no dimensions, so each term is multiplied or divided by the base unit as
// often as it takes to give it the one that's wanted there.

import ./algebra { Base, Factor, Sum, Term }
import ./errors { Dimension }
import ./ratio { Ratio }
import ./units { Units }

pub fn sum_text(sum: Sum, dimension: Dimension, units: Units) -> Text {
  proved require sum.is_in(units)

  var layouts = List<Layout>()
  for term in sum.terms { layouts.push(lay_out(term, dimension, units)) }
  if sum.is_constant() or not sum.constant.is_zero() {
    layouts.push(Layout { amount: sum.constant }.with_base_units(dimension, units))
  }

  // People write 100% - 2em, and not -2em + 100%.
  layouts.sort_by(layout => layout.amount.is_negative())

  var text = ""
  for index, layout in layouts {
    if layout.amount.is_negative() {
      text.add(if index == 0 { "-" } else { " - " })
    } else if index > 0 {
      text.add(" + ")
    }

    text.add(layout.unsigned_text())
  }

  text
}

// A term as it's written: a number, times and over its operands.
data Layout { amount: Ratio, above: List<Operand> = [], below: List<Operand> = [] }

type Operand = unit(Text) | nested(Text)

fn lay_out(term: Term, dimension: Dimension, units: Units) -> Layout {
  proved require term.is_in(units)

  var layout = Layout { amount: term.coefficient }, missing = dimension
  for factor in term.factors {
    // A call that's alone takes the term's dimension, so min(1em / 1px, 2) * 1px is min(1em, 2px).
    is_alone = term.factors.size == 1 and factor.base is :call(_, _) and not factor.is_inverse
    own = if is_alone { dimension } else { natural_dimension(factor.base) }
    layout.add(factor, own, units)
    missing -= if factor.is_inverse { -own } else { own }
  }

  layout.with_base_units(missing, units)
}

fn Layout.with_base_units(take self, power: Dimension, units: Units) -> Layout {
  for _ in 0..power { @above.push(:unit(units.base)) }
  for _ in power..0 { @below.push(:unit(units.base)) }
  self
}

fn Layout.add(edit self, factor: Factor, dimension: Dimension, units: Units) {
  proved require factor.base.is_in(units)

  operand: Operand = match factor.base {
    :value(name) => {
      unit = units.first_for(name) else panic("a formula's values come from its units")
      @amount = if factor.is_inverse {
        @amount.times(unit.size)
      } else {
        @amount.divided_by(unit.size) else panic("a unit's size isn't zero")
      }

      :unit(unit.name)
    }
    :group(sum) => :nested("({sum_text(sum, dimension, units)})")
    :call(function, arguments) => {
      texts = arguments.map(argument => sum_text(argument, dimension, units))
      :nested("{function.name}({texts.join(", ")})")
    }
  }

  if factor.is_inverse { @below.push(operand) } else { @above.push(operand) }
}

fn Layout.unsigned_text(self) -> Text {
  // A third of the width is written 100% / 3, since no decimal is exact.
  decimal = @amount.decimal()
  signed = decimal else "{@amount.numerator}"
  number = signed.trim_prefix("-")

  var text = match @above.first() {
    none => number
    some(:unit(name)) => "{number}{name}"
    some(:nested(inside)) => if number == "1" { inside } else { "{number} * {inside}" }
  }

  for index in 1..@above.size { text.add(" * {@above[index].text()}") }
  for operand in @below { text.add(" / {operand.text()}") }
  if decimal is none { text.add(" / {@amount.denominator}") }
  text
}

fn Operand.text(self) -> Text {
  match self {
    :unit(name) => "1{name}"
    :nested(inside) => inside
  }
}

// Chooses whether a factor reads best as a plain number or as a length. Either would be correct.
fn natural_dimension(base: Base) -> Dimension {
  proved require base.is_unknown()
  claim 0 <= result <= 1

  sum = match base {
    :value(_) => return 1
    :group(inside) => inside
    :call(_, arguments) => arguments.first_where(argument => not argument.is_constant())
      else panic("a call of constants has been worked out")
  }

  total = sum.terms[0].factors.sum(factor => {
    if factor.is_inverse { -natural_dimension(factor.base) } else { natural_dimension(factor.base) }
  })

  if total > 0 { 1 } else { 0 }
}
