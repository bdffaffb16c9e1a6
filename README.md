# lengths
This is a Stet package for programs that lay out screens, labels or charts. It reads formulas such as
`min(50% - 2em, 300px)`, which mix fixed lengths with ones that depend on context. It checks a
formula's dimensions, simplifies what's known now, says which values it still needs, and gives an
exact result once you've supplied them. In a [sheet](#sheets), formulas can refer to each other by
name.

Its results are [proved](#whats-proved-and-whats-only-tested) to be those of a plain calculator. Its
time and memory aren't bounded, so read [Costs and limits](#costs-and-limits) before you give it text
that strangers send.

## Getting started
Make a project, and add the package to it. DIR is the folder that this file is in.

```sh
stet new layout tool empty
cd layout
stet add DIR local/lengths
```

Put this program in src/main.stet, and run it with `stet run`. Its comments show what it prints.

```stet
import local/lengths { Ratio, Units }

fn main() {
  var units = Units.new("px")
  units.add_fixed("in", Ratio(96))
  units.add_deferred("%", "width", Ratio(1, 100))
  units.add_deferred("em", "font_size")

  formula = lengths.parse("min(50% - 1em - 1em, 3in + 12px)", units)
  Console.print("{formula}")          // min(50% - 2em, 300px)
  Console.print("{formula.needs()}")  // ["font_size", "width"]

  with_font = formula.supply("font_size", Ratio(16))
  Console.print("{with_font}")        // min(50% - 32px, 300px)

  if with_font.supply("width", Ratio(375)).value() is some(pixels) {
    Console.print("{pixels}")         // 155.5
  }

  _ = lengths.parse("50% + 2", units) catch error {
    Console.print("{error}")          // at offset 4: can't add or subtract a length and a plain number
    return
  }
}
```

For a longer example, run `stet run demo/main.stet` in this folder.

## Calls
| Call | What it does |
|-|-|
| `Units.new(base)` | Names the base unit, which results and context values are measured in. |
| `units.add_fixed(name, size)` | Declares a unit of `size` base units. |
| `units.add_deferred(name, value_name, share)` | Declares a unit that's `share` times a context value. The share is 1 if it's left out. |
| `parse(text, units)` | Returns a simplified `Formula` for a length. For a plain number, such as `100% / 1em`, pass `:number` too. |
| `"{formula}"` | Shows it as text that `parse` reads back. If it can never have a result, `parse` may refuse that text for dividing by zero. |
| `formula.needs()` | Lists the context values that it still needs, sorted by name. |
| `formula.supply(name, value)`, `formula.supply_all(map)` | Returns a new formula with those values worked in. Keep the old one to try other values, since a value that's been supplied can't be changed. |
| `formula.value()` | Returns the exact result, or none while it needs values. |

A unit's name has letters and `%`. After its first character it may also have combining marks
(Unicode's category M), as `सेमी` and `นิ้ว` do. Names are compared exactly as written, so case
matters, and `é` differs from `e` followed by an accent.

A `FormulaError` has a `problem`, and the byte `offset` in the parsed text of what's responsible.
`supply` fails with one if a divisor turns out to be zero. If the text is one of a sheet's settings,
the error's `setting` is its name, and otherwise that's none.

A `Ratio` is an exact fraction of any size. Make one with `Ratio(16)`, `Ratio(1, 3)`,
`Ratio.parse("12.5")` or `Ratio.from_float(x)`, and read one with `round(:half_even)` or `to_float()`.

**`Ratio.from_float(16.1)` isn't exactly 16.1.** It's the value that the float holds, which is a
little more. With that as the font size, `1px * 1px / (1em - 16.1px)` gives 703687441776640, and not
a division by zero. To supply exactly 16.1, use `Ratio(161, 10)`, or read it from text with
`Ratio.parse("16.1")`, which returns none if the text isn't a decimal.

## Formulas
A formula has decimals with or without a unit, `+ - * /`, parentheses, `min(…)`, `max(…)`,
`clamp(low, preferred, high)` and `calc(…)`. As in CSS, a clamp's `low` wins if it's above `high`.

A decimal is written with a point. A comma with a digit directly on each side is a syntax error at
that comma, even in `max(1,2)`, since nobody can tell whether `max(0,5em, 10px)` has half an em in
it. Write `0.5em` for a decimal, or put a space after the comma. Any other comma needs no space, as
in `clamp(1em,5%,3em)`.

Only things of the same dimension can be added, subtracted or compared. Anything can be multiplied or
divided, as in `8px * (100% - 320px) / 800px`, as long as the whole formula is of the kind that you
asked for.

A bare zero is a zero with no unit, such as `0` or `.00`, with nothing around it but signs,
parentheses or `calc(…)`. It means `0px`, or zero of your base unit, and is shown that way:
- as the whole of a formula that you parse as a length.
- as an argument of `min`, `max` or `clamp` where another is a length, as in `max(0, 50% - 2em)`.

Anywhere else it's a plain number, so `1px + 0` is refused. No other plain number becomes a length,
not even `1 - 1` or `min(0, 0)`.

Parentheses and calls can be nested 100 deep. The length of a formula isn't limited.

## Sheets
A sheet is a list of named settings, in any order. `var(--name)` can stand wherever a number can, and
means that setting's formula in parentheses. This program runs in the same way as the first.

```stet
import local/lengths { Ratio, Sheet, Units }

fn main() {
  var units = Units.new("px")
  units.add_fixed("in", Ratio(96))
  units.add_deferred("%", "width", Ratio(1, 100))
  units.add_deferred("em", "font_size")

  settings: List<(Text, Text)> = [
    ("--card", "var(--column) * 2 + var(--gutter)"),
    ("--column", "(100% - (var(--count) - 1) * var(--gutter)) / var(--count)"),
    ("--gutter", "1em + 4px"),
    ("--count", "4"),
  ]

  sheet = Sheet.new(units, settings, max_total_size: 5_000)
  Console.print("{sheet.formula("--card")}")               // 50% - 0.5em - 2px

  sized = sheet.supply("font_size", Ratio(16))
  Console.print("{sized.needs()}")                         // ["width"]
  Console.print("{sized.parse("min(var(--card), 3in)")}")  // min(50% - 10px, 288px)
}
```

| Call | What it does |
|-|-|
| `Sheet.new(units, settings)` | Makes a sheet from pairs of a name and a text. A name is `--` and then ASCII letters, digits, `-` or `_`. Each setting is a length or a plain number. |
| `Sheet.new(units, settings, max_total_size)` | Does the same, with [a limit](#the-limit-on-a-sheet) in bytes. |
| `sheet.names()` | Lists the names, in the order given. |
| `sheet.needs()` | Lists the context values that its settings still need, sorted. |
| `sheet.supply(name, value)`, `sheet.supply_all(map)` | Returns a new sheet with those values. One that's been supplied can't be changed. |
| `sheet.formula(name)` | Takes out a setting, as a `Formula` that has had the sheet's values. Its `kind` says which it is. |
| `sheet.parse(text)` | Parses a one-off formula, which may have references, and gets the sheet's values. For a plain number, pass `:number` too. |

A bad, repeated or unknown name fails with a `NameError`. A sheet is refused with a `FormulaError`,
such as `in --pad at offset 6: there's no setting named --gap`, if a setting:
- has anything that `parse` refuses, or is neither a length nor a plain number.
- refers to a name that's missing, or to itself, even through others.
- would be nested more than 100 deep with its references written out.
- has a reference, and would be over 1,000,000 bytes when written out.

A setting that's just a bare zero is taken out as a plain number. A reference to it is a bare zero, as
its written-out text is, so `max(var(--none), 1em)` is a length if `--none` is `0`, and
`100% - var(--none)` is refused.

A value that makes a setting divide by zero doesn't spoil the sheet. Taking out that setting, or
anything that uses it, fails with the place of the `/`, and those add nothing to the sheet's needs.

## Costs and limits
Ordinary text is cheap, but a little contrived text can take minutes or gigabytes. So when a stranger
sends it, do both of these:
- **Limit the size of the text as it's sent,** whether it's a formula or a sheet.
- **Give every sheet a `max_total_size`.** 5,000 bytes is a good limit to start with, and is over 40
  times what the sheet above needs.

### What a formula costs
A megabyte of ordinary terms takes about a second. These shapes cost far more:
- Exact numbers grow in a long chain such as `1.1 * 1.1 * …`, which takes quadratic time.
- A long sum times a very long decimal takes cubic time. 65 KB of that takes about 10 seconds to
  supply or to show, and is shown as 60 MB.
- Supplying values works through a divisor again for each divisor that it's inside.
- Deeply nested divisors cost memory even to parse. A megabyte of them took 2 GB.

### What a sheet costs
Nothing is really written out. Each setting is simplified once, and values are worked in each time
that it's taken out. So time and memory go by the total size of the simplified settings. Divisors that
have cancelled count towards that, though they aren't shown. 10,000 short settings, five deep, take
about a second to make, supply and read. If each of them comes to 100 unlike terms, they take about
3 seconds and 1 GB. Limiting the size of a sheet's text isn't enough, since references let 500 bytes
take half a minute, and 300 KB take 8.5 GB.

### The limit on a sheet
A sheet is refused if its settings' texts come to more than `max_total_size` bytes in all, with each
reference written out as its setting's text in parentheses. Every setting counts, and their names
don't. The `FormulaError` has the problem `:over_limit(max_total_size)`, offset 0 and no setting.
`sheet.parse` refuses a text in the same way if its own written-out size is over the limit, even once
the sheet has had values. Anything within the limit is just as it would be without one. With no
limit, the total isn't limited.

These are the worst costs that were measured, and aren't bounds. Each is to make the sheet, give it
a font size of 16.1 and then a width of 375.3, both from floats, and list its needs and show its
settings at all three stages. Of about 50 contrived shapes at 5,000 bytes, the worst was a long
product inside 100 divisors, and it's the one in each row.

| Limit | Time | Memory |
|-|-|-|
| 2,000 | 1 second | 35 MB |
| **5,000** | **6 seconds** | **100 MB** |
| 10,000 | 21 seconds | 200 MB |
| 20,000 | 75 seconds | 360 MB |

The limit doesn't cover the digits in the values that you supply. With the float 1e-300 as the font
size, the same 5,000 bytes took 65 seconds and over 500 MB.

Nor does it cover the size of the text as it's sent. All of that is read before the total is known,
which for one setting of 10 MB took about a second and 500 MB. And each divisor keeps its setting's
name, so a name of 100 KB took over 120 MB.

## What's proved and what's only tested
In short, it's proved that a result is exactly what your text works out to, however you supply the
values, and that a formula or a sheet that adds a length to a plain number is never accepted. How
simple the shown text is, where most errors point, whether a faultless sheet is accepted and the
limits on size are only tested.

Below, "the original" is your text as a plain calculator works it out, with no simplifying. That
calculator is reading.stet. A context is a choice of all the values, such as the width and the font
size. The proofs cover every text, set of units and context, but not a call that runs out of memory
or time.

### Units and numbers
**It's proved** that a unit has the size or share that you declared. A new, well-spelled name with a
size above 0 is accepted, and a unit that's refused changes nothing. Adding, subtracting,
multiplying, dividing and comparing Ratios is exact, and so are reading a decimal and writing one.

**Only tests check** which characters a unit's name may have or start with, since the calculator
uses the package's own test for that. They also check rounding, converting to and from floats, when
and how a Ratio is shown as a fraction, and that Ratios are in lowest terms. No result depends on
lowest terms, but collecting like terms does, and so does your own use of `==`. `compare` is proved.

### Parsing
**It's proved** that no formula or setting with a comma directly between two digits is accepted.
Without a sheet, a text is refused if it breaks the grammar, uses an unknown unit, nests too deeply
or isn't of the kind that you asked for. One that adds, subtracts or compares different dimensions is
refused with the offset of the first operator or function that does so. Any other is accepted, unless
it divides by zero in every context. A bare zero counts as a length only as a whole formula or as an
argument beside a length, where it's worth 0, and no other plain number counts as one.

**Only tests check** the messages, and where a syntax error, a division by zero or the wrong kind of
result is reported. They also check that a bare zero that counts as a length gives the same shown
text and needs as `0px`.

### Results and values
**It's proved,** with or without a sheet, that simplifying and supplying values never change the
result in any context in which the original has one. A result from `value()` is exactly the
original's, whatever the values that you didn't supply. `value()` is none exactly while `needs()`
lists something, and supplying takes values off that list and never adds any. So once you've supplied
them all without an error, you get a result. Supplying only reports a division by zero if no choice
of the remaining values would give the original a result. It refuses a value as already supplied
exactly when that differs from the one that you gave before.

It's also proved that supplying values in stages and together never give different numbers. If one
way gives a result, the other doesn't report a division by zero. With all that the formula needs,
both give a result or both are refused.

**Only tests check** that both ways leave the same text and needs when they've had just some of the
values.

### Shown text
**It's proved** that in any context in which a formula has a result, the text that's shown parses
with the same units and kind, and has that result.

**Only tests check** how far a formula is simplified, such as that like terms are collected, and how
its text is laid out. They also check what the text means where the original divides by zero. If the
divisor has cancelled, the text has a result there, as `2` does for `2em / 1em`.

### Settings and one-off formulas
**It's proved** of a sheet that's accepted, in whatever order it's listed, that each setting and each
accepted one-off formula has the dimension and the result that the calculator finds for its text. It
has no result where that divides by zero, and it's nested at most 100 deep, counting through its
references. The calculator takes a reference to mean what its setting does. A setting that you take
out has that result and the sheet's values, and is only refused for dividing by zero if those values
leave it with no result. It never comes to different numbers, whether you give values to the sheet,
to the formula or some to each, and if one way gives a result, the other doesn't report a division by
zero. A sheet refuses a value exactly when it already has a different one.

**Only tests check** that a sheet or a one-off formula with no fault is accepted, with or without
bare zeros, and which setting and offset a sheet's error gives, even for adding a length and a plain
number. They check that a setting is the same as its written-out text, down to its shown text and
needs, wherever its values went. They check that a one-off formula that has a result one way isn't
refused for dividing by zero another way. And they check `names()`, a sheet's `needs()`, the rules for
settings' names, the limit on a setting's size and your limit on the total.

### Panics
**It's proved** that parsing without a sheet doesn't panic, and nor does supplying or showing a
formula, or its `needs()` or `value()`. There are three exceptions, which are checked as the code
runs. The stack could run out, a dimension could overflow an Int, or the `big` library could give a
wrong common factor when a fraction is reduced.

**Only tests check** that a sheet's calls don't panic, that 100 levels of nesting fit on the stack,
and that every call ends.

## Working on the package
In this folder, `stet prove` runs the proofs, and `stet test --scripts` runs the tests. The tests in
tests/ use the package as a caller would. Several of them try random formulas and sheets against
plain evaluation, against the same text with `0px` for each bare zero, or against a sheet's
written-out texts. The scripts in test/ try very large formulas and sheets. NOTES.md has the rules
that must always hold, and the smaller ones that this page leaves out.

The calculator, the spec functions and the tests' models may look like copies of the code that they
check. Keep them apart from it, or one slip would change both.
