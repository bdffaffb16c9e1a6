// Formulas such as min(50% - 2em, 300px), which mix fixed lengths with ones that depend on context.

pub module

part sheet, proofs/stages, proofs/round_trip, proofs/sheets

import ./algebra { Sum }
import ./definitions { Definition, Extent, Scope, define, is_setting_name }
import ./dimensions
import ./divisors { Divisor, are_inner_first, divisors_lack, none_is_zero }
import ./errors
import ./evaluation { Context, agrees, has_result, look_up, result_of }
import ./nesting
import ./printing
import ./ratio
import ./rational
import ./reading { Source, read_formula }
import ./references
import ./simplify { simplify }
import ./substitute { Values, with_calls_opened, work_in }
import ./syntax
import ./units as unit_table

// An exact fraction of any size.
pub type Ratio = ratio.Ratio

// The units that formulas may use, and why one couldn't be declared.
pub type Units = unit_table.Units
pub type UnitError = unit_table.UnitError

// Whether a formula stands for a `:length` or a plain `:number`.
pub type Kind = dimensions.Kind

// Why a formula was refused, and the byte offset in its text of what's responsible.
pub type FormulaError = errors.FormulaError
pub type Problem = errors.Problem

// A value was supplied again, and differs. The first is already worked into the formula, so to
// change it, start again from a formula that hasn't had it.
pub data AlreadySupplied { name: Text }

pub AlreadySupplied is Shown {
  fn text(self) -> Text { "{@name} was already supplied, with a different value" }
}

// A formula that's simplified as far as what's known allows.
pub type Formula {
  pub readonly kind: Kind,
  sum: Sum,
  divisors: List<Divisor>,
  supplied: Frozen<Values>,
  units: Frozen<Units>,
  original: ProofOnly<syntax.Expression>,
}
  // Simplifying never changes the result, in any context in which the original has one.
  claim every context: Context {
    if agrees(context, @supplied) and has_result(@original, context) {
      @sum.equals(result_of(@original, context), context)
    }
  }
  // The divisors tell exactly whether it has one.
  claim every context: Context {
    if agrees(context, @supplied) {
      are_inner_first(@divisors, context)
        and none_is_zero(@divisors, context) == has_result(@original, context)
    }
  }
  // It never asks for a value that it's been given.
  claim every name: Text {
    if @supplied.has(name) { @sum.lacks(name) and divisors_lack(@divisors, name) }
  }
  // It only has values that the original does, and each of those has a unit to be shown in.
  claim every name: Text {
    if @original.lacks(name) { @sum.lacks(name) and divisors_lack(@divisors, name) }
  }
  claim @original.is_in(@units)
  // It's nested no more deeply than `parse` allows.
  claim @sum.fits(errors.max_nesting)

// Shows the simplified formula, as text that `parse` reads back. If the formula can never have a
// result, `parse` may refuse that text for dividing by zero.
pub Formula is Shown {
  fn text(self) -> Text {
    // Read by a plain calculator, it's of the right kind, and has the original's result.
    claim every context: Context {
      if agrees(context, @supplied) and has_result(@original, context) {
        read_formula(result, @units, context) is some(shown)
          and shown.is_plain(result_of(@original, context), @kind.dimension)
      }
    }

    claim never panics except [ratio.without, "deep recursion", "deep values"]

    if @supplied.is_empty() { return printing.formula_text(@sum, @kind.dimension, @units) }
    printing.formula_text(with_calls_opened(@sum), @kind.dimension, @units)
  }
}

// Reads a formula, checks its dimensions and simplifies it.
pub fn parse(text: Str, units: Units, kind: Kind = :length) -> Formula fails FormulaError {
  claim if succeeds {
    syntax.parse(text, units) returns written
      and result.original == written
      and result.supplied.is_empty()
      and result.kind == kind
      and result.is_in(units)
  }

  // A formula whose dimensions don't make sense is refused at the operator responsible.
  claim if syntax.parse(text, units) returns written and not dimensions.makes_sense(written) {
    fails error and dimensions.points_at_mismatch(error, written)
  }

  // One of the right kind is accepted if any context gives it a result, and no other kind is.
  claim if syntax.parse(text, units) returns written and dimensions.makes_sense(written) {
    if not dimensions.can_be(written, kind.dimension) {
      fails
    } else {
      every context: Context {
        if has_result(written, context) { succeeds }
      }
    }
  }

  // The same, of the text itself, as a plain calculator reads it.
  claim every context: Context {
    if read_formula(text, units, context) is some(written) {
      if written.mismatch is some(offset) {
        fails error
          and error.offset == offset
          and error.problem is :cannot_add(_, _) | :cannot_compare(_, _)
      } else if not written.can_be(kind) {
        fails
      } else {
        (succeeds or written.divides_by_zero)
          and if succeeds { syntax.meaning_of(result.original, context) == written }
      }
    } else {
      fails
    }
  }

  // A formula that isn't of the kind that was asked for is only let through if it's always zero.
  claim every context: Context {
    if succeeds and read_formula(text, units, context) is some(written) {
      written.dimension == kind.dimension
        or (kind == :length and written.is_plain(rational.whole(0), 0))
    }
  }

  // A dimension could only overflow in a formula of 2^63 units.
  claim never panics except [
    ratio.without,
    dimensions.dimension_of_product,
    dimensions.cause_in_product,
    "deep recursion",
    "deep values",
  ]

  formula_of(syntax.parse(text, units), Frozen.of(units), kind)
}

fn formula_of(expression: syntax.Expression, take units: Frozen<Units>, kind: Kind) -> Formula
    fails FormulaError {
  proved require expression.is_in(units), nesting.fits(expression, errors.max_nesting)

  dimensions.check(expression, kind)

  var divisors = List<Divisor>()
  sum = simplify(expression, edit divisors)
  Formula {
    kind,
    sum,
    divisors,
    supplied: Frozen.of(Map()),
    units,
    original: proof_only(expression),
  }
}

// Returns the names of the context values that are still needed, sorted. That includes any that
// could make the formula divide by zero, even if they've cancelled, as in 2em / 1em.
pub fn Formula.needs(self) -> List<Text> {
  claim every name: Text { result.has(name) == @waits_for(name) }
  claim result.is_sorted()

  claim never panics except ["deep recursion"]

  names_in(@sum, @divisors).keys().sorted()
}

fn names_in(sum: Sum, divisors: [Divisor]) -> Set<Text> {
  claim every name: Text {
    result.has(name) == not (sum.lacks(name) and divisors_lack(divisors, name))
  }

  var names = Set<Text>()
  sum.add_names_to(edit names)
  for divisor in divisors { divisor.sum.add_names_to(edit names) }

  names
}

// Returns the formula with one value from the context worked in. The value is in base units.
pub fn Formula.supply(self, name: Str, value: Ratio) -> Formula
    fails FormulaError | AlreadySupplied {
  claim if succeeds {
    result.follows(self)
      and agrees(result.supplied, @supplied)
      and look_up(result.supplied, name) == value.exact()
      and every other: Text {
        result.supplied.has(other) == (other == name or @supplied.has(other))
      }
  }

  claim fails AlreadySupplied == @was_given_another(name, value)

  claim every context: Context {
    if agrees(context, @supplied)
        and look_up(context, name) == value.exact()
        and has_result(@original, context) {
      never fails FormulaError
    }
  }

  claim never panics except [ratio.without, "deep recursion", "deep values"]

  var values = Map<Text, Ratio>()
  values[name] = value
  @supply_all(values)
}

// Returns the formula with these values worked in. It may be given values that it doesn't need.
// If they make it divide by zero, the error points at that / in the text or setting that has it.
pub fn Formula.supply_all(self, values: Map<Text, Ratio>) -> Formula
    fails FormulaError | AlreadySupplied {
  claim if succeeds {
    result.follows(self) and are_merged(result.supplied, @supplied, values)
  }

  claim fails AlreadySupplied == any name, value in values { @was_given_another(name, value) }

  // It only finds a division by zero if the original has one, whatever the other values are.
  claim every context: Context {
    if agrees(context, @supplied) and agrees(context, values) and has_result(@original, context) {
      never fails FormulaError
    }
  }

  claim never panics except [ratio.without, "deep recursion", "deep values"]

  @with_values(Frozen.of(merge(@supplied, values)))
}

// Adds values to those that were supplied earlier.
fn merge(earlier: Values, values: Values) -> Values fails AlreadySupplied {
  claim if succeeds { are_merged(result, earlier, values) }
  claim fails == any name, value in values { has_another(earlier, name, value) }

  var supplied = copy earlier
  for name, value in values {
    // `compare` is proved to go by value, and `==` relies on lowest terms, which are only tested.
    if earlier.get(name) is some(first) and first.compare(value) != 0 {
      fail AlreadySupplied { name }
    }

    supplied[name] = value
  }

  supplied
}

// `supplied` is all that the new formula has had. The earlier values among them are already gone
// from this one, so working them in again changes nothing.
fn Formula.with_values(self, take supplied: Frozen<Values>) -> Formula fails FormulaError {
  proved require agrees(supplied, @supplied), every name, _ in @supplied { supplied.has(name) }

  (sum, divisors) = work_in(supplied, @sum, @divisors)
  Formula { kind: @kind, sum, divisors, supplied, units: @units, original: @original }
}

// Returns the exact result, or none if the formula still needs values. A length is in base units.
pub fn Formula.value(self) -> Ratio? {
  // It's the original's result, whatever the values that weren't supplied turn out to be.
  claim if result is some(answer) {
    every context: Context {
      if agrees(context, @supplied) {
        has_result(@original, context) and result_of(@original, context) == answer.exact()
      }
    }
  }

  claim (result is none) == any name: Text { @waits_for(name) }

  claim never panics

  proof an_unknown_has_a_name(self)
  if @sum.is_constant() and @divisors.is_empty() { @sum.constant } else { none }
}

spec fn Formula.is_in(self, units: Units) -> Bool { identical(@units, units) }

// The names that `needs` lists.
spec fn Formula.waits_for(self, name: Str) -> Bool {
  not (@sum.lacks(name) and divisors_lack(@divisors, name))
}

// It's the same formula as the earlier one, and needs nothing that that one didn't.
spec fn Formula.follows(self, earlier: Formula) -> Bool {
  @original == earlier.original
    and @kind == earlier.kind
    and identical(@units, earlier.units)
    and every name: Text {
      if @waits_for(name) { earlier.waits_for(name) }
    }
}

spec fn Formula.was_given_another(self, name: Str, value: Ratio) -> Bool {
  has_another(@supplied, name, value)
}

// The name already stands for a different number.
spec fn has_another(supplied: Values, name: Str, value: Ratio) -> Bool {
  supplied.get(name) is some(earlier) and earlier.exact() != value.exact()
}

// `merged` has all the values of the other two maps, and no others.
spec fn are_merged(merged: Values, a: Values, b: Values) -> Bool {
  agrees(merged, a)
    and agrees(merged, b)
    and every name: Text { merged.has(name) == (a.has(name) or b.has(name)) }
}
