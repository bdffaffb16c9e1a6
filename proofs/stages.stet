// Supplying values in stages gives the same answer as supplying them together.

part of lengths

// Two formulas that were parsed alike and have been given the same values can't disagree, however
// those values were split up and ordered.
pub proof fn stages_do_not_matter(a: Formula, b: Formula) {
  require a.original == b.original, agrees(a.supplied, b.supplied)
  claim if a.value() is some(x) and b.value() is some(y) { x.compare(y) == 0 }

  prove agrees(a.supplied, a.supplied)
}

// If some values have given an answer, no stage of supplying them another way divides by zero.
pub proof fn an_answer_rules_out_failure(
  answered: Formula,
  other: Formula,
  stage: Map<Text, Ratio>,
) {
  require answered.original == other.original
  require agrees(answered.supplied, other.supplied), agrees(answered.supplied, stage)
  claim if answered.value() is not none { not (other.supply_all(stage) fails FormulaError) }
}
