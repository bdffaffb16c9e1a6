// The calls that several test files make. Each model stays in the file that uses it.

import random { Rng }
import ./lengths { Formula, Kind, Sheet, parse }
import ./samples { screen_units }

pub fn pick<T: Copy>(edit rng: Rng, choices: [T]) -> T { choices[rng.below(choices.size)] }

pub fn sheet_of(settings: [(Text, Text)], limit: Int? = none) -> Sheet {
  Sheet.new(screen_units(), settings, limit)
}

// Returns the message that a step fails with.
pub fn error_of<T: Owned, E: Shown>(step: fn() -> T fails E) -> Text {
  _ = step() catch error { return "{error}" }
  "no error"
}

pub fn formula_error(text: Str, kind: Kind = :length) -> Text {
  error_of(() => parse(text, screen_units(), kind))
}

pub fn sheet_error(settings: [(Text, Text)], limit: Int? = none) -> Text {
  error_of(() => sheet_of(settings, limit))
}

pub fn one_off_error(sheet: Sheet, text: Str) -> Text { error_of(() => sheet.parse(text)) }

// All that a caller can see of a formula.
pub fn describe(formula: Formula) -> Text {
  value = formula.value().map(exact => "{exact}") else "open"
  "{formula.kind} {formula} needs {formula.needs()} is {value}"
}

// Describes the formula that's made, or else returns the message that it's refused with.
pub fn outcome<E: Shown>(make: fn() -> Formula fails E) -> Text {
  formula = make() catch error { return "{error}" }
  describe(formula)
}
