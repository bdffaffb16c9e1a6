import ./divisors { Divisor }
import ./samples { screen_units }
import ./simplify { simplify }
import ./syntax

fn shown(text: Str, dimension: ShownDimension = 1) -> Text {
  var divisors = List<Divisor>()
  units = screen_units()
  sum_text(simplify(syntax.parse(text, units), edit divisors), dimension, units)
}

test "a formula that's already simple is shown as it was written" {
  text = each(
    "min(50% - 2em, 300px)",
    "clamp(1em, 2.5% + 4px, 48px)",
    "300px - 2 * max(1em, 1vh)",
    "-1em - 0.5px",
    "100% / 3",
    "max(1em, 0px) / 3",
    "2em * 1% / 1px",
    "1em * (100% - 320px) / 1vh",
    "1em * min(50% / 1vh, 2)",
    "1px * 1px / (1em + 1px)",
  )

  expect shown(text) == text
}

test "each value is shown in its first unit, and fixed lengths in the base unit" {
  expect shown("3col + 1ex + 1in") == "0.5em + 25% + 96px"
  expect shown("1mm") == "480px / 127"
}

test "zero keeps its dimension" {
  expect shown("1em - 1em") == "0px"
  expect shown("0 * 1em / 1px", 0) == "0"
}

test "base units are put back where they're needed" {
  expect shown("1em + 8px * (100% - 320px) / 800px") == "1em + 1% - 3.2px"
  expect shown("1in / 1em", 0) == "96px / 1em"
  expect shown("1em / 2px + 1", 0) == "0.5em / 1px + 1"
  expect shown("min(1em / 1px, 2) * 1px") == "min(1em, 2px)"
  expect shown("1 / (1 / 1em + 1 / 1px)") == "1px / (1px / 1em + 1)"
}
