// Why a formula is refused.

// `offset` counts bytes from the start of the formula's text.
pub data FormulaError { offset: Size, problem: Problem }

pub type Problem =
  | expected(Text)
  | unknown_unit(Text)
  | unknown_function(Text)
  | clamp_needs_three_arguments
  | nested_too_deeply

// Everything that walks a formula recurses, so its nesting is limited to what fits on the stack.
pub const max_nesting = 100

pub FormulaError is Shown {
  fn text(self) -> Text { "at offset {@offset}: {@problem}" }
}

pub Problem is Shown {
  fn text(self) -> Text {
    match self {
      :expected(what) => "expected {what}"
      :unknown_unit(name) => "the unit {name} isn't declared"
      :unknown_function(name) => "{name} isn't min, max, clamp or calc"
      :clamp_needs_three_arguments => "clamp takes a lowest, a preferred and a highest value"
      :nested_too_deeply => "parentheses can't be nested more than {max_nesting} deep"
    }
  }
}

internal fn refusal(offset: Size, take problem: Problem) -> FormulaError {
  FormulaError { offset, problem }
}
