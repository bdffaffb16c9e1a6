# lengths
A Stet package for formulas such as `min(50% - 2em, 300px)`, which mix fixed lengths with ones that
depend on context. It checks a formula's dimensions, simplifies what's known now, says which values
it still needs, and gives an exact result once you've supplied them. In a [sheet](#sheets), formulas
can refer to each other by name.

Add it with `stet add DIR local/lengths`, where DIR is this folder.

```stet
import local/lengths { Ratio, Units }

fn main() {
  var units = Units.new("px")
  units.add_fixed("in", Ratio(96))
  units.add_deferred("%", "width", Ratio(1, 100))
  units.add_deferred("em", "font_size")

  formula = lengths.parse("min(50% - 1em - 1em, 3in + 12px)", units)
  Console.print("{formula}")          // min(50% - 2em, 300px)
  Console.print("{formula.needs()}")  // ["font_size", "width"]

  with_font = formula.supply("font_size", Ratio(16))
  Console.print("{with_font}")        // min(50% - 32px, 300px)

  if with_font.supply("width", Ratio(375)).value() is some(pixels) {
    Console.print("{pixels}")         // 155.5
  }

  _ = lengths.parse("50% + 2", units) catch error {
    Console.print("{error}")          // at offset 4: can't add or subtract a length and a plain number
    return
  }
}
```

demo/main.stet is a longer example.

## Calls
| Call | What it does |
|-|-|
| `Units.new(base)` | Names the base unit, which results and context values are measured in. |
| `units.add_fixed(name, size)` | Declares a unit of `size` base units. |
| `units.add_deferred(name, value_name, share)` | Declares a unit that's `share` times a context value. The share is 1 if it's left out. |
| `parse(text, units)` | Returns a simplified `Formula` for a length. For a plain number, such as `100% / 1em`, pass `:number` too. |
| `"{formula}"` | Shows it as text that `parse` reads back. If it can never have a result, `parse` may refuse that text for dividing by zero. |
| `formula.needs()` | Lists the context values that it still needs, sorted by name. |
| `formula.supply(name, value)`, `formula.supply_all(map)` | Returns a new formula with those values worked in. Keep the old one to try other values, since a value that's been supplied can't be changed. |
| `formula.value()` | Returns the exact result, or none while it needs values. |

A unit's name has letters and `%`. After its first character it may also have combining marks
(Unicode's category M), as `सेमी` and `นิ้ว` do. Names are compared exactly as written, so case
matters, and `é` differs from `e` followed by an accent.

A `FormulaError` has a `problem`, and the byte `offset` in the parsed text of what's responsible.
`supply` fails with one if a divisor turns out to be zero. If the text is one of a sheet's settings,
the error's `setting` is its name, and otherwise that's none.

A `Ratio` is an exact fraction of any size. Make one with `Ratio(16)`, `Ratio(1, 3)`,
`Ratio.parse("12.5")` or `Ratio.from_float(x)`, and read one with `round(:half_even)` or `to_float()`.

**`Ratio.from_float(16.1)` isn't exactly 16.1.** It's the value that the float holds, which is a
little more. With that as the font size, `1px * 1px / (1em - 16.1px)` gives 703687441776640, and not
a division by zero. To supply exactly 16.1, use `Ratio(161, 10)`, or read it from text:

```stet
size = Ratio.parse("16.1") else panic("it's a decimal")
with_font = formula.supply("font_size", size)
```

## Formulas
A formula has decimals with or without a unit, `+ - * /`, parentheses, `min(…)`, `max(…)`,
`clamp(low, preferred, high)` and `calc(…)`. As in CSS, a clamp's `low` wins if it's above `high`.

A decimal is written with a point. A comma with a digit directly on each side is a syntax error at
that comma, even in `max(1,2)`, since nobody can tell whether `max(0,5em, 10px)` has half an em in
it. Write `0.5em` for a decimal, or put a space after the comma. Any other comma needs no space, as
in `clamp(1em,5%,3em)`.

Only things of the same dimension can be added, subtracted or compared. Anything can be multiplied or
divided, as in `8px * (100% - 320px) / 800px`, as long as the whole formula is of the kind that you
asked for.

A bare zero is a zero with no unit, such as `0` or `.00`, with nothing around it but signs,
parentheses or `calc(…)`. It means `0px`, or zero of your base unit, and is shown that way:
- as the whole of a formula that you parse as a length.
- as an argument of `min`, `max` or `clamp` where another is a length, as in `max(0, 50% - 2em)`.

Anywhere else it's a plain number, so `1px + 0` is refused. No other plain number becomes a length,
not even `1 - 1` or `min(0, 0)`.

Parentheses and calls can be nested 100 deep. Length isn't limited, and a megabyte of ordinary terms
takes about a second. But limit the size of text that strangers send, since some shapes cost far
more:
- Exact numbers grow in a long chain such as `1.1 * 1.1 * …`, which takes quadratic time.
- A long sum times a very long decimal takes cubic time. 65 KB of that takes about 10 seconds to
  supply or to show, and is shown as 60 MB.
- Supplying values works through a divisor again for each divisor that it's inside.
- Deeply nested divisors cost memory even to parse. A megabyte of them took 2 GB.

## Sheets
A sheet is a list of named settings, in any order. `var(--name)` can stand wherever a number can, and
means that setting's formula in parentheses.

```stet
sheet = lengths.Sheet.new(units, [
  ("--card", "var(--column) * 2 + var(--gutter)"),
  ("--column", "(100% - (var(--count) - 1) * var(--gutter)) / var(--count)"),
  ("--gutter", "1em + 4px"),
  ("--count", "4"),
])

Console.print("{sheet.formula("--card")}")               // 50% - 0.5em - 2px
sized = sheet.supply("font_size", Ratio(16))
Console.print("{sized.needs()}")                         // ["width"]
Console.print("{sized.parse("min(var(--card), 3in)")}")  // min(50% - 10px, 288px)
```

| Call | What it does |
|-|-|
| `Sheet.new(units, settings)` | Makes a sheet from pairs of a name and a text. A name is `--` and then ASCII letters, digits, `-` or `_`. Each setting is a length or a plain number. |
| `Sheet.new(units, settings, max_total_size)` | The same, with [a limit](#strangers-sheets) in bytes. |
| `sheet.names()` | Lists the names, in the order given. |
| `sheet.needs()` | Lists the context values that its settings still need, sorted. |
| `sheet.supply(name, value)`, `sheet.supply_all(map)` | Returns a new sheet with those values. One that's been supplied can't be changed. |
| `sheet.formula(name)` | Takes out a setting, as a `Formula` that has had the sheet's values. Its `kind` says which it is. |
| `sheet.parse(text)` | Like `parse`, but the text may have references, and gets the sheet's values. For a plain number, pass `:number` too. |

A bad, repeated or unknown name fails with a `NameError`. A sheet is refused with a `FormulaError`,
such as `in --pad at offset 6: there's no setting named --gap`, if a setting:
- has anything that `parse` refuses, or is neither a length nor a plain number.
- refers to a name that's missing, or to itself, even through others.
- would be nested more than 100 deep with its references written out.
- has a reference, and would be over 1,000,000 bytes when written out.

A setting that's just a bare zero is taken out as a plain number. A reference to it is a bare zero, as
its written-out text is, so `max(var(--none), 1em)` is a length if `--none` is `0`, and
`100% - var(--none)` is refused.

A value that makes a setting divide by zero doesn't spoil the sheet. Taking out that setting, or
anything that uses it, fails with the place of the `/`, and those add nothing to the sheet's needs.

Nothing is really written out. Each setting is simplified once, and values are worked in each time
that it's taken out. So time and memory go by the total size of the simplified settings. Divisors that
have cancelled count towards that, though they aren't shown. 10,000 short settings, five deep, take
about a second to make, supply and read. If each of them comes to 100 unlike terms, they take about
3 seconds and 1 GB.

### Strangers' sheets
**Give a limit for any sheet that a stranger sends.** Limiting the size of its text isn't enough,
since references let 500 bytes take half a minute, and 300 KB take 8.5 GB. 5,000 bytes is a good
limit to start with, and is over 40 times what the sheet above needs.

```stet
sheet = lengths.Sheet.new(units, settings, max_total_size: 5_000)
```

The sheet is refused if its settings' texts come to more than that in all, with each reference
written out as its setting's text in parentheses. Every setting counts, and their names don't. The
`FormulaError` has the problem `:over_limit(5_000)`, offset 0 and no setting. It's looked for after
the other faults of nesting and size, and before dimensions and divisions by zero. `sheet.parse`
refuses a text in the same way if its own written-out size is over the limit, even once the sheet
has had values. Anything within the limit is just as it would be without one. With no limit, the
total isn't limited.

These are the worst costs that were measured, and aren't bounds. Each is to make the sheet, give it
a font size of 16.1 and then a width of 375.3, both from floats, and list its needs and show its
settings at all three stages. Of about 50 contrived shapes at 5,000 bytes, the worst was a long
product inside 100 divisors, and it's the one in each row.

| Limit | Time | Memory |
|-|-|-|
| 2,000 | 1 second | 35 MB |
| **5,000** | **6 seconds** | **100 MB** |
| 10,000 | 21 seconds | 200 MB |
| 20,000 | 75 seconds | 360 MB |

The limit doesn't cover two things:
- The digits in the values that you supply. With the float 1e-300 as the font size, the same 5,000
  bytes took 65 seconds and over 500 MB.
- The size of the text as it's sent, so limit that too. All of it is read before the total is known,
  which for one setting of 10 MB took about a second and 500 MB. And each divisor keeps its
  setting's name, so a name of 100 KB took over 120 MB.

## What's proved
"The original" is your text as a plain calculator works it out, with no simplifying. That calculator
is reading.stet. A context is a choice of all the values, such as the width and the font size. The
proofs cover every text, set of units and context, but not a call that runs out of memory or time.

Of units and numbers:
- A unit has the size or share that you declared. A new, well-spelled name with a size above 0 is
  accepted, and a unit that's refused changes nothing.
- Adding, subtracting, multiplying, dividing and comparing Ratios is exact. So are reading a decimal
  and writing one.

Of every formula and setting:
- Text that has a comma directly between two digits is never accepted.

Of parsing without a sheet:
- Text that breaks the grammar, uses an unknown unit or nests too deeply is refused. So is a formula
  that isn't of the kind that you asked for.
- A formula that adds, subtracts or compares different dimensions, such as a length and a plain
  number, is refused with the offset of the first operator or function that does so.
- Any other formula is accepted, unless it divides by zero in every context.
- A bare zero counts as a length only as a whole formula or as an argument beside a length, and is
  worth 0 there. No other plain number counts as one.

Of any formula that you've been given, with or without a sheet:
- Simplifying and supplying values never change the result, in any context in which the original has
  one.
- A result from `value()` is exactly the original's, whatever the values that you didn't supply.
- Supplying only reports a division by zero if no choice of the remaining values would give the
  original a result.
- `value()` is none exactly while `needs()` lists something. Supplying takes values off that list and
  never adds any. So once you've supplied them all without an error, you get a result.
- Supplying values in stages and supplying them together never give different numbers. If one way
  gives a result, the other doesn't report a division by zero. With all that the formula needs, both
  give a result or both are refused.
- A value is refused as already supplied exactly when it differs from the one that you gave before.
- In any context in which a formula has a result, the text that's shown parses with the same units
  and kind, and has that result.

Of a sheet that's accepted, in whatever order it's listed:
- Each setting, and each one-off formula that's accepted, has the dimension and the result that the
  calculator finds for its text. Where that divides by zero, it has no result. The calculator takes a
  reference to mean what its setting does.
- No setting or one-off formula is nested more than 100 deep, counting through its references.
- A setting that you take out has that result and the sheet's values. It's only refused for dividing
  by zero if those values leave it with no result.
- A setting never comes to different numbers, whether you give values to the sheet, to the formula
  that you take out or some to each. If one way gives a result, the other doesn't report a division
  by zero. For a one-off formula, that last part is only tested.
- A sheet refuses a value exactly when it already has a different one.

Parsing without a sheet doesn't panic. Nor does supplying or showing a formula, or its `needs()` or
`value()`. There are three exceptions, which are checked as the code runs:
- The stack could run out.
- A dimension could overflow an Int.
- The `big` library could give a wrong common factor when a fraction is reduced.

## What's only tested
- That with only some of the values, stages and one go leave the same text and the same needs.
- That a bare zero that counts as a length gives the same shown text and needs as `0px`.
- How far a formula is simplified, such as that like terms are collected, and how its text is laid
  out.
- What the text that's shown means where the original divides by zero. If the divisor has cancelled,
  that text has a result there, as `2` does for `2em / 1em`.
- Where a syntax error, a division by zero or the wrong kind of result is reported, and the
  messages.
- Which characters a unit's name may have, and may start with. The calculator uses the package's own
  test for that, and tests/marks.tests tries it on every character.
- That Ratios are in lowest terms, so that `==` compares their values. No result depends on it, but
  collecting like terms does, and so does your own use of `==`. `compare` is proved.
- Rounding a Ratio, converting one to or from a float, and when and how one is shown as a fraction.
- That a setting is the same as its written-out text, pasted together and parsed, down to its shown
  text and its needs. And that it has the same text and needs wherever its values went.
- That a sheet or a one-off formula with no fault is accepted, with or without bare zeros.
- Which setting and offset a sheet's error gives, even for adding a length and a plain number.
- The rules for settings' names, and the limit on their size.
- Your limit on the total: that a sheet or a one-off formula is refused when it's over, and is as it
  would be with no limit when it isn't.
- A sheet's `names()` and `needs()`, and that its calls don't panic.
- That 100 levels of nesting fit on the stack, and that every call ends.

tests/model.tests tries random formulas against plain evaluation, tests/stages.tests supplies some
of their values in different ways, and test/large.stet tries very large ones.
tests/as_if_px.tests tries random formulas with bare zeros against the same with `0px`.
tests/written_out.tests tries random sheets against their written-out texts and sizes, and
test/large_sheets.stet tries very large sheets.
