# Notes

## Rules that must always hold
1. Simplifying never changes my result, in any context in which my formula has one.
2. Adding a length to a plain number is refused, and the error points at the operator that does it.
3. I get the same answer however I supply the context's values: together or in stages, and to a
   sheet, to the formula that I take out of it, or some to each.
4. My result is exact. Nothing is rounded, and nothing overflows.
5. Once I've supplied what a formula says that it needs, I get its result, unless it divides by zero.
6. The simplified formula that I'm shown means the same when it's parsed again. It's only refused if
   my formula can never have a result.
7. A setting has exactly the result of its written-out text, in every context, and none where that
   has none, however the list is ordered.
8. Where a bare zero counts as a length, I get the same results, shown text and needs as if I had
   written `0px` there. No other plain number becomes a length, even one that works out to zero.
9. A comma directly between two digits is never accepted.
10. A sheet or one-off formula that's over my limit is never accepted. One that's within it behaves
    exactly as with no limit.

## Other rules
These are the ones that neither SPEC.md nor README.md gives.

### What's accepted
- A unit can be declared only once, and its size has to be more than 0. A zero-width joiner or
  non-joiner isn't a mark, so a name that has one is refused.
- A number may have any number of digits, but no exponent, and `5.` isn't one.
- A unit's name follows its number with no space. Spaces around `+` and `-` are optional.
- A reference may have spaces between `var` and `(`, as any call may. They're part of what's replaced
  when it's written out. It has no fallback, so `var(--a, 1px)` is a syntax error.
- A negative limit refuses every sheet, even an empty one.

### Which fault is reported
- Faults are looked for in this order: bad or repeated names of settings, then syntax errors and
  missing names, then circles, then nesting and size, then my limit on the total, then dimensions and
  divisions by zero. So a setting that's itself over a limit may be reported before a different
  fault in one that it uses. Within one text, the first syntax error to be reached is reported, even
  if a later one is a decimal comma, and a mismatch comes before a division by zero.
- A call's arguments are checked from left to right, and it's refused as soon as those so far differ.
  A bare zero is a length in that message only if a length has been reached. So `max(0, 1em, 2)`
  can't compare a length with a plain number, and `max(0, 2, 1px + 2, 1em)` is refused at its `+`.
- If several divisors are zero, which one is reported may depend on the order of the values.

### Values and needs
- A context value may be negative. That's why `min(1em, 2em)` isn't simplified to `1em`.
- A formula accepts a value that it doesn't need, even from its sheet, and from then on refuses a
  different one.
- A formula may need a value that can't change its result. It needs those in a divisor that has
  cancelled, so `2em / 1em` is shown as `2`, but needs the font size, and divides by zero if that's 0.
  It also needs those that simplifying can't rule out, so `min(max(1em, 5px), 3px)` needs the font
  size, though it's always 3px.

### How a formula is shown
- A formula is shown in the base unit and in the first unit that was declared for each value, with
  positive terms first. An amount that has no exact decimal is shown as a division, as in `100% / 3`.
- Products of sums aren't multiplied out, so two formulas that are equal may be shown differently.
- A `min` that a supplied value leaves directly inside another `min` is shown merged with it, and so
  is a `max` in a `max`. If that makes something cancel, its values are still needed, so that what's
  needed doesn't depend on the order of the values. If it makes a divisor zero, the formula is shown
  unmerged, and parsing that text reports the division by zero.
