# lengths
A Stet package for formulas such as `min(50% - 2em, 300px)`, which mix fixed lengths with ones that
depend on context. It checks a formula's dimensions, simplifies what's known now, says which values
it still needs, and gives an exact result once you've supplied them.

Add it with `stet add DIR local/lengths`, where DIR is this folder.

```stet
import local/lengths { Ratio, Units }

fn main() {
  var units = Units.new("px")
  units.add_fixed("in", Ratio(96))
  units.add_deferred("%", "width", Ratio(1, 100))
  units.add_deferred("em", "font_size")

  formula = lengths.parse("min(50% - 1em - 1em, 3in + 12px)", units)
  Console.print("{formula}")          // min(50% - 2em, 300px)
  Console.print("{formula.needs()}")  // ["font_size", "width"]

  with_font = formula.supply("font_size", Ratio(16))
  Console.print("{with_font}")        // min(50% - 32px, 300px)

  if with_font.supply("width", Ratio(375)).value() is some(pixels) {
    Console.print("{pixels}")         // 155.5
  }

  _ = lengths.parse("50% + 2", units) catch error {
    Console.print("{error}")          // at offset 4: can't add or subtract a length and a plain number
    return
  }
}
```

demo/main.stet is a longer example.

## Calls
| Call | What it does |
|-|-|
| `Units.new(base)` | Names the base unit, which results and context values are measured in. |
| `units.add_fixed(name, size)` | Declares a unit of `size` base units. |
| `units.add_deferred(name, value_name, share)` | Declares a unit that's `share` times a context value. The share is 1 if it's left out. |
| `parse(text, units)` | Returns a simplified `Formula` for a length. For a plain number, such as `100% / 1em`, pass `:number` too. |
| `"{formula}"` | Shows it as text that `parse` reads back. If it can never have a result, `parse` may refuse that text for dividing by zero. |
| `formula.needs()` | Lists the context values that it still needs, sorted by name. |
| `formula.supply(name, value)`, `formula.supply_all(map)` | Returns a new formula with those values worked in. Keep the old one to try other values, since a value that's been supplied can't be changed. |
| `formula.value()` | Returns the exact result, or none while it needs values. |

A `FormulaError` has a `problem`, and the byte `offset` in the parsed text of what's responsible.
`supply` fails with one if a divisor turns out to be zero.

A `Ratio` is an exact fraction of any size. Make one with `Ratio(16)`, `Ratio(1, 3)`,
`Ratio.parse("12.5")` or `Ratio.from_float(x)`, and read one with `round(:half_even)` or `to_float()`.

## Formulas
A formula has decimals with or without a unit, `+ - * /`, parentheses, `min(…)`, `max(…)`,
`clamp(low, preferred, high)` and `calc(…)`. As in CSS, a clamp's `low` wins if it's above `high`.

Only things of the same dimension can be added, subtracted or compared, and a bare `0` is a plain
number. Anything can be multiplied or divided, as in `8px * (100% - 320px) / 800px`, as long as the
whole formula is of the kind that you asked for.

Parentheses and calls can be nested 100 deep. Length isn't limited, and a megabyte of ordinary terms
takes about a second. But limit the size of text that strangers send, since some shapes cost far
more:
- Exact numbers grow in a long chain such as `1.1 * 1.1 * …`, which takes quadratic time.
- A long sum times a very long decimal takes cubic time. 65 KB of that takes about 10 seconds to
  supply or to show, and is shown as 60 MB.
- Supplying values works through a divisor again for each divisor that it's inside.

## What's proved
These hold for every text, set of units and context, in calls that return. "The original" is your
text as a plain calculator works it out. That calculator is reading.stet.
- A unit has the size or share that you declared. A new, well-spelled name with a size above 0 is
  accepted, and a unit that's refused changes nothing.
- Text that breaks the grammar, uses an unknown unit or nests too deeply is refused.
- A formula that adds, subtracts or compares different dimensions, such as a length and a plain
  number, is refused with the offset of the first operator or function that does so. One of the
  right kind that makes sense is accepted if any context gives it a result.
- Simplifying and supplying values never change the result, in any context in which the original has
  one.
- A result that you're given is exactly the original's, whatever the values that you didn't supply
  are. A division by zero is only reported if the original has no result for any of them.
- `value()` is none exactly while `needs()` lists something. Supplying never adds to that list, and
  takes off what you supplied, so those values give a result unless they're refused.
- If you supply all that a formula needs, stages and one go both give the same number, or are both
  refused. With fewer values, they never give different numbers, and if one way gives an answer, the
  other doesn't report a division by zero.
- A value is refused as already supplied exactly when it's a different number.
- In any context in which a formula has a result, the text that's shown parses with the same units
  and kind, and has that result.
- Parsing, supplying, showing, `needs()` and `value()` don't panic, with three exceptions that are
  checked as they run: the stack could run out, a dimension could overflow an Int, and the common
  factor that the `big` library finds has to divide evenly.
- Adding, subtracting, multiplying, dividing and comparing Ratios is exact, given that last check.
  So are reading a decimal and writing one.

## What's only tested
- That with only some of the values, stages and one go leave the same text and the same needs.
- How far a formula is simplified, such as that like terms are collected, and how its text is laid
  out.
- What the text that's shown means where the original divides by zero. If the divisor has cancelled,
  that text has a result there, as `2` does for `2em / 1em`.
- Where a syntax error, a division by zero or the wrong kind of result is reported, and the
  messages.
- Which characters count as letters in a name. The calculator uses the package's own test for that.
- That Ratios are in lowest terms, so that `==` compares their values. No result depends on it, but
  collecting like terms does, and so does your own use of `==`. `compare` is proved.
- Rounding a Ratio, converting one to or from a float, and when and how one is shown as a fraction.
- That 100 levels of nesting fit on the stack, and that every call ends.

tests/model.tests tries random formulas against plain evaluation, tests/stages.tests supplies some
of their values in different ways, and test/large.stet tries very large ones.
