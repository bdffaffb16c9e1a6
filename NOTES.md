# Notes

## Open questions
- **May a divisor be forgotten once it has cancelled?** `2em / 1em` simplifies to `2`, but the
  original has no result if the font size is 0. SPEC.md lets the simplified formula have one there.
  But then `1em / 1% * 1px` would give 0 when a font size of 0 comes first, and a division by zero
  when a width of 0 comes with it. To keep stages and one go alike, a formula still needs the values
  in its divisors, even when its simplified text no longer shows them.
- **May a context value be negative?** SPEC.md doesn't say, so it may. That's why `min(1em, 2em)`
  isn't simplified to `1em`.
- **May a formula need a value that can't affect it?** It does where simplifying can't see that.
  `min(max(1em, 5px), 3px)` is always 3px, but needs the font size. With a height of 0,
  `min(min(1em, 1%) + 1vh, 3px) - min(1em, 1%, 3px)` is even shown as `0px`, but has no value until
  the other two come. Answering that one early would make what's needed depend on the values' order.
- **Should the size of a formula's numbers be limited?** It isn't, since results are exact. So 65 KB
  of hostile text can take 10 seconds (README.md), and the caller has to limit what it accepts.

## Rules that must always hold
1. Simplifying never changes my result, in any context in which my formula has one.
2. Adding a length to a plain number is refused, and the error points at the operator that does it.
3. I get the same answer whether I supply the context's values in stages or together.
4. My result is exact. Nothing is rounded, and nothing overflows.
5. Once I've supplied what a formula says that it needs, I get its result, unless it divides by zero.
6. The simplified formula that I'm shown means the same when it's parsed again. It's only refused if
   my formula can never have a result.

## Other rules
- A unit's name has only letters and `%`, and case matters. It follows its number with no space. A
  combining accent or vowel sign isn't a letter, so a name such as `सेमी` is refused.
- A unit's size has to be more than 0, and a name can be declared only once.
- Numbers have no exponents, and `5.` isn't one. Spaces around `+` and `-` are optional.
- A value that a formula doesn't need is accepted. One that's supplied twice has to be the same.
- A syntax error is reported before a mismatch, and a mismatch before a division by zero.
- A `min` that a supplied value leaves directly inside another `min` is shown merged with it, and so
  is a `max` in a `max`. If that makes something cancel, its values are still needed, so that what's
  needed doesn't depend on the order of the values. If it makes a divisor zero, the formula is shown
  unmerged, and parsing that text reports the division by zero.
- If several divisors are zero, which one is reported may depend on the order of the values.
- A formula is shown in the base unit and in the first unit that was declared for each value, with
  positive terms first. An amount that has no exact decimal is shown as a division, as in `100% / 3`.
- Products of sums aren't multiplied out, so two formulas that are equal may be shown differently.
