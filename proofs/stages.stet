// Supplying values in stages gives the same answer as supplying them together.

part of lengths

// Two formulas that were parsed alike and have been given the same values can't disagree, however
// those values were split up and ordered.
pub proof fn stages_do_not_matter(a: Formula, b: Formula) {
  require a.original == b.original, agrees(a.supplied, b.supplied)
  claim if a.value() is some(x) and b.value() is some(y) { x.compare(y) == 0 }

  prove agrees(a.supplied, a.supplied)
}

// If some values have given an answer, no stage of supplying them another way divides by zero.
pub proof fn an_answer_rules_out_failure(answered: Formula, other: Formula, stage: Values) {
  require answered.original == other.original
  require agrees(answered.supplied, other.supplied), agrees(answered.supplied, stage)
  claim if answered.value() is not none { not (other.supply_all(stage) fails FormulaError) }
}

// Once a formula has all the values that it needs, there's an answer, unless a stage failed. Each
// `supply` follows the formula before it, so this covers any number of stages.
pub proof fn what_is_needed_is_enough(start: Formula, end: Formula) {
  require end.follows(start)
  claim if start.needs().all(name => end.supplied.has(name)) { end.value() is not none }
}

pub proof fn stages_follow_on(first: Formula, second: Formula, third: Formula) {
  require second.follows(first), third.follows(second)
  claim third.follows(first)
}

// The same, on the calls themselves. With all that the formula needs, two stages and one both give
// an answer, and it's the same, or else both are refused.
pub proof fn two_stages_end_as_one_does(
  formula: Formula,
  first: Values,
  second: Values,
  both: Values,
) {
  require are_merged(both, first, second)
  require every name: Text {
    if formula.waits_for(name) { both.has(name) }
  }

  claim if formula.supply_all(both) returns _ { not (formula.supply_all(first) fails _) }
  claim if formula.supply_all(both) returns _ and formula.supply_all(first) returns halfway {
    not (halfway.supply_all(second) fails _)
  }

  claim if formula.supply_all(first) returns halfway and halfway.supply_all(second) returns _ {
    not (formula.supply_all(both) fails _)
  }

  claim if formula.supply_all(both) returns together
      and formula.supply_all(first) returns halfway
      and halfway.supply_all(second) returns staged {
    together.value() is some(x) and staged.value() is some(y) and x.exact() == y.exact()
  }

  if formula.supply_all(both) returns together {
    prove agrees(together.supplied, first) and agrees(together.supplied, second)
    prove together.sum.terms.size == 0 and together.divisors.size == 0 by {
      an_unknown_has_a_name(together)
    }

    prove has_result(formula.original, together.supplied)
  }

  if formula.supply_all(first) returns halfway and halfway.supply_all(second) returns staged {
    prove agrees(staged.supplied, formula.supplied) and agrees(staged.supplied, first)
    prove agrees(staged.supplied, both) by {
      merged_maps_agree(staged.supplied, both, first, second)
    }

    prove staged.sum.terms.size == 0 and staged.divisors.size == 0 by {
      an_unknown_has_a_name(staged)
    }
  }
}

proof fn an_unknown_has_a_name(formula: Formula) {
  claim if formula.sum.terms.size > 0 or formula.divisors.size > 0 {
    any name: Text { formula.waits_for(name) }
  }

  if formula.sum.terms.size > 0 { formula.sum.has_a_name() }
  if formula.divisors.size > 0 { formula.divisors[0].sum.has_a_name() }
}

proof fn merged_maps_agree(context: Context, both: Values, first: Values, second: Values) {
  require are_merged(both, first, second), agrees(context, first), agrees(context, second)
  claim agrees(context, both)

  prove every name: Text {
    if both.has(name) { look_up(context, name) == look_up(both, name) }
  } by {
    cases first.has(name)
  }
}
