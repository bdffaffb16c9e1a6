// The simplified formula that's shown can be parsed again, and means the same.

part of lengths

// Take any context in which a formula has a result. With the same units, what's shown of it isn't
// refused, and has that result there.
pub proof fn shown_text_means_the_same(formula: Formula, units: Units, context: Context) {
  require formula.is_in(units),
    agrees(context, formula.supplied),
    has_result(formula.original, context)

  claim if formula.text() returns shown { not (parse(shown, units, formula.kind) fails _) }
  claim if formula.text() returns shown and parse(shown, units, formula.kind) returns again {
    has_result(again.original, context)
      and result_of(again.original, context) == result_of(formula.original, context)
  }
}
