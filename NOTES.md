# Notes

## Open questions
- **Does "little memory, however large the total" cover a text that's itself enormous?** I took it
  to be about what references stand for. Syntax errors come before the total, so each text is still
  parsed, one at a time, and that takes about 50 times its own size. README.md says to limit the
  size of what's sent as well.

## Rules that must always hold
1. Simplifying never changes my result, in any context in which my formula has one.
2. Adding a length to a plain number is refused, and the error points at the operator that does it.
3. I get the same answer whether I supply the context's values in stages or together.
4. My result is exact. Nothing is rounded, and nothing overflows.
5. Once I've supplied what a formula says that it needs, I get its result, unless it divides by zero.
6. The simplified formula that I'm shown means the same when it's parsed again. It's only refused if
   my formula can never have a result.
7. A setting has exactly the result of its written-out text, in every context, and none where that
   has none, however the list is ordered.
8. I get the same answer whether I supply values to the sheet, to the formula that I take out, or
   some to each.
9. Where a bare zero counts as a length, I get the same results, shown text and needs as if I had
   written `0px` there. No other plain number becomes a length, even one that works out to zero.
10. A comma directly between two digits is never accepted.
11. A sheet or one-off formula that's over my limit is never accepted. One that's within it behaves
    exactly as with no limit.

## Other rules
- A unit's name follows its number with no space. A zero-width joiner or non-joiner isn't a mark, so
  a name that has one is refused.
- A unit's size has to be more than 0, and a name can be declared only once.
- Numbers have no exponents, and `5.` isn't one. Spaces around `+` and `-` are optional.
- Numbers have no size limit, and a context value may be negative. That's why `min(1em, 2em)` isn't
  simplified to `1em`.
- A formula still needs the values in a divisor that has cancelled. `2em / 1em` is shown as `2`, but
  needs the font size, and divides by zero if that's 0.
- A formula may need a value that can't affect it, where simplifying can't see that.
  `min(max(1em, 5px), 3px)` is always 3px, but needs the font size.
- A value that a formula doesn't need is accepted. One that's supplied twice has to be the same.
- A syntax error is reported before a mismatch, and a mismatch before a division by zero. Of several
  syntax errors, the first to be reached is reported, even if a later one is a decimal comma.
- A call's arguments are checked from left to right, and it's refused as soon as those so far differ.
  A bare zero is a length in that message only if a length has been reached. So `max(0, 1em, 2)`
  can't compare a length with a plain number, and `max(0, 2, 1px + 2, 1em)` is refused at its `+`.
- A `min` that a supplied value leaves directly inside another `min` is shown merged with it, and so
  is a `max` in a `max`. If that makes something cancel, its values are still needed, so that what's
  needed doesn't depend on the order of the values. If it makes a divisor zero, the formula is shown
  unmerged, and parsing that text reports the division by zero.
- If several divisors are zero, which one is reported may depend on the order of the values.
- A formula is shown in the base unit and in the first unit that was declared for each value, with
  positive terms first. An amount that has no exact decimal is shown as a division, as in `100% / 3`.
- Products of sums aren't multiplied out, so two formulas that are equal may be shown differently.
- A reference may have spaces between `var` and `(`, as any call may. They're part of what's replaced
  when it's written out. It has no fallback, so `var(--a, 1px)` is a syntax error.
- A sheet's faults are looked for in this order: bad or repeated names, then syntax errors and
  missing names, then circles, then nesting and size, then my limit on the total, then dimensions and
  divisions by zero. So a setting that's itself over a limit may be reported before a different
  fault in one that it uses.
- A negative limit refuses every sheet, even an empty one.
- A setting that divides by zero before any value is supplied, as parsing would find of its
  written-out text, has the whole sheet refused. One that a value makes do so only fails when it, or
  something that uses it, is taken out or parsed.
- A formula that comes from a sheet has had all of the sheet's values, even those that it doesn't
  need, so it refuses a different one for any of them.
