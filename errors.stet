// Why a formula is refused.

// `offset` counts bytes from the start of the formula's text.
pub data FormulaError { offset: Size, problem: Problem }

pub type Problem =
  | expected(Text)
  | unknown_unit(Text)
  | unknown_function(Text)
  | clamp_needs_three_arguments
  | nested_too_deeply
  // The dimensions to the left and right of a + or -.
  | cannot_add(Dimension, Dimension)
  // The dimensions of a function's first argument, and of one that differs.
  | cannot_compare(Dimension, Dimension)
  // The dimension that the caller asked for, and the one that the formula has.
  | wrong_kind(Dimension, Dimension)
  | division_by_zero

// A power of length: 0 for a plain number, 1 for a length and 2 for an area.
pub type Dimension = Int

// Everything that walks a formula recurses, so its nesting is limited to what fits on the stack.
pub const max_nesting = 100

pub FormulaError is Shown {
  fn text(self) -> Text { "at offset {@offset}: {@problem}" }
}

pub Problem is Shown {
  fn text(self) -> Text {
    match self {
      :expected(what) => "expected {what}"
      :unknown_unit(name) => "the unit {name} isn't declared"
      :unknown_function(name) => "{name} isn't min, max, clamp or calc"
      :clamp_needs_three_arguments => "clamp takes a lowest, a preferred and a highest value"
      :nested_too_deeply => "parentheses can't be nested more than {max_nesting} deep"
      :cannot_add(left, right) => "can't add or subtract {in_words(left)} and {in_words(right)}"
      :cannot_compare(first, other) => "can't compare {in_words(first)} with {in_words(other)}"
      :wrong_kind(wanted, found) => "expected {in_words(wanted)}, but this is {in_words(found)}"
      :division_by_zero => "division by zero"
    }
  }
}

fn in_words(dimension: Dimension) -> Text {
  match dimension {
    0 => "a plain number"
    1 => "a length"
    2 => "an area"
    else => "a length to the power {dimension}"
  }
}

internal fn refusal(offset: Size, take problem: Problem) -> FormulaError {
  FormulaError { offset, problem }
}
