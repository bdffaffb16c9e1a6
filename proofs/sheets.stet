// It doesn't matter whether values go to a sheet or to the formula that's taken out of it.

part of lengths

// Giving values to the sheet and then taking a setting out has the outcome of doing those the other
// way around. The sheet may have had some already. Both formulas have the same original and values,
// so `stages_do_not_matter` covers any that they get afterward.
pub proof fn sheet_or_formula_may_be_supplied(sheet: Sheet, name: Text, values: Values) {
  claim if sheet.supply_all(values) returns given
      and given.formula(name) returns early
      and sheet.formula(name) returns taken
      and taken.supply_all(values) returns late {
    early.original == late.original
      and agrees(early.supplied, late.supplied)
      and if early.value() is some(x) and late.value() is some(y) { x.exact() == y.exact() }
  }

  // If one way gives an answer, the other doesn't report a division by zero.
  claim if sheet.supply_all(values) returns given
      and given.formula(name) returns early
      and early.value() is not none {
    not (sheet.formula(name) fails _)
  }

  claim if sheet.supply_all(values) returns given
      and given.formula(name) returns early
      and early.value() is not none
      and sheet.formula(name) returns taken {
    not (taken.supply_all(values) fails _)
  }

  claim if sheet.formula(name) returns taken
      and taken.supply_all(values) returns late
      and late.value() is not none {
    not (sheet.supply_all(values) fails _)
      and if sheet.supply_all(values) returns given { not (given.formula(name) fails _) }
  }

  // Both ways end with the same values, so those of one are a context for the other.
  if sheet.supply_all(values) returns given and given.formula(name) returns early {
    prove agrees(early.supplied, early.supplied)
    prove agrees(early.supplied, sheet.supplied) and agrees(early.supplied, values)
    if sheet.formula(name) returns taken and taken.supply_all(values) returns late {
      merged_maps_agree(early.supplied, late.supplied, sheet.supplied, values)
    }
  }

  if sheet.formula(name) returns taken
      and taken.supply_all(values) returns late
      and sheet.supply_all(values) returns given {
    merged_maps_agree(late.supplied, given.supplied, sheet.supplied, values)
  }
}
