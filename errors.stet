// Why a formula is refused.

// `offset` counts bytes from the start of the formula's text. If that's the text of one of a
// sheet's settings, `setting` is its name.
pub data FormulaError { offset: Size, problem: Problem, setting: Text? = none }

pub type Problem =
  | expected(Text)
  | unknown_unit(Text)
  | unknown_function(Text)
  | clamp_needs_three_arguments
  | nested_too_deeply
  // The dimensions to the left and right of a + or -.
  | cannot_add(Dimension, Dimension)
  // The dimensions of a function's first argument, and of one that differs.
  | cannot_compare(Dimension, Dimension)
  // The dimension that the caller asked for, and the one that the formula has.
  | wrong_kind(Dimension, Dimension)
  | division_by_zero
  // The dimension of a setting that's neither a length nor a plain number.
  | neither_kind(Dimension)
  | unknown_setting(Text)
  // Each of these settings refers to the next, and the last to the first.
  | circle(List<Text>)
  | too_large_when_written_out
  | decimal_comma
  // The limit in bytes that the caller gave the sheet.
  | over_limit(Int)

// A power of length: 0 for a plain number, 1 for a length and 2 for an area.
pub type Dimension = Int

// Everything that walks a formula recurses, so its nesting is limited to what fits on the stack.
pub const max_nesting = 100

// Each reference can double a formula, so a few short settings could stand for an enormous one.
pub const max_written_size = 1_000_000

pub FormulaError is Shown {
  fn text(self) -> Text {
    place = if @setting is some(name) { "in {name} at" } else { "at" }
    "{place} offset {@offset}: {@problem}"
  }
}

pub Problem is Shown {
  fn text(self) -> Text {
    match self {
      :expected(what) => "expected {what}"
      :unknown_unit(name) => "the unit {name} isn't declared"
      :unknown_function(name) => "{name} isn't min, max, clamp or calc"
      :clamp_needs_three_arguments => "clamp takes a lowest, a preferred and a highest value"
      :nested_too_deeply => "parentheses can't be nested more than {max_nesting} deep"
      :cannot_add(left, right) => "can't add or subtract {in_words(left)} and {in_words(right)}"
      :cannot_compare(first, other) => "can't compare {in_words(first)} with {in_words(other)}"
      :wrong_kind(wanted, found) => "expected {in_words(wanted)}, but this is {in_words(found)}"
      :division_by_zero => "division by zero"
      :neither_kind(found) => "expected a length or a plain number, but this is {in_words(found)}"
      :unknown_setting(name) => "there's no setting named {name}"
      :circle(names) =>
        "a setting refers to itself: {(names + names.first_items(1)).join(" uses ")}"
      :too_large_when_written_out =>
        "with its references written out, this would be over {max_written_size.with_commas()} bytes"
      :decimal_comma => "a comma can't be between two digits: "
        + "write a point for a decimal, or a space after the comma"
      :over_limit(limit) =>
        "when written out, this would be over the limit of {limit.with_noun("byte")} in all"
    }
  }
}

fn in_words(dimension: Dimension) -> Text {
  match dimension {
    0 => "a plain number"
    1 => "a length"
    2 => "an area"
    else => "a length to the power {dimension}"
  }
}

internal fn refusal(offset: Size, take problem: Problem) -> FormulaError {
  FormulaError { offset, problem }
}

// Runs a step that works on one setting's text, and names that setting if the step is refused.
internal fn in_setting<T: Owned>(name: Str, step: fn() -> T fails FormulaError) -> T
    fails FormulaError {
  step() catch error { fail FormulaError { ..error, setting: name } }
}
