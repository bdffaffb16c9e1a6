import ./helpers { error_of }
import ./samples { screen_units }
import ./syntax

fn dimension_error(text: Str, kind: Kind = :length) -> Text {
  error_of(() => check(syntax.parse(text, screen_units()), kind))
}

test "adding a length and a plain number is refused at the operator" {
  expect dimension_error("1px + 2")
    == "at offset 4: can't add or subtract a length and a plain number"
  expect dimension_error("1 + 2 - 3em")
    == "at offset 6: can't add or subtract a plain number and a length"
  expect dimension_error("min(1px, 2 * (50% + 3) + 1px)").starts_with("at offset 18: can't add")
  expect dimension_error("1em / 1px + 1px").starts_with("at offset 10: can't add")
}

test "adding zero, multiplying by it or cancelling to it doesn't excuse a mismatch" {
  expect dimension_error("1px + 0").starts_with("at offset 4: can't add")
  expect dimension_error("0 * (1 + 1px)").starts_with("at offset 7: can't add")
  expect dimension_error("1px - 1px + 1").starts_with("at offset 10: can't add")
}

test "a function's arguments have one dimension" {
  expect dimension_error("2 * max(1px, 2em, 3)")
    == "at offset 4: can't compare a length with a plain number"
  expect dimension_error("clamp(1, 2em / 1px, 3) * 1px") == "no error"
}

test "a formula may pass through other dimensions" {
  expect dimension_error("8px * (100% - 320px) / 880px") == "no error"
  expect dimension_error("1 / (1 / 1em + 1 / 1px)") == "no error"
  expect dimension_error("100% / 1em", :number) == "no error"
}

test "the wrong kind of result is refused at the operator that made it" {
  expect dimension_error("1px * 2em") == "at offset 4: expected a length, but this is an area"
  expect dimension_error("2 / 1em")
    == "at offset 2: expected a length, but this is a length to the power -1"
  expect dimension_error("100% / 1em")
    == "at offset 5: expected a length, but this is a plain number"
  expect dimension_error("2 * min(1px * 1px, 1em * 1em) / 3").starts_with("at offset 12:")
  expect dimension_error("2 * (1px / 1em) * 3").starts_with("at offset 9:")
}

test "if no operator made it, the whole formula is at fault" {
  expect dimension_error("2 * 3") == "at offset 0: expected a length, but this is a plain number"
  expect dimension_error("2 * 3px", :number)
    == "at offset 0: expected a plain number, but this is a length"
}
