# Reviews

## 2027-01-09, at e2b0f63
**No bug found.** Three gaps are left for the owner, below.

What I tried, through a caller that isn't committed:
- About 100,000 random sheets, full of ties, cancelling parts and bare zeros, against a separate
  calculator with exact fractions. Results agreed. Shown text and needs were the same for the
  written-out text, a one-off formula, and values given in stages, to the sheet or to the formula.
  Shown text parsed back to itself. About 9,000 more had a fault, and each was refused.
- 30,000 random sheets with circles, mismatches and nesting near 100. Each refusal named a setting
  that was at fault. Also exactly 1,000,000 bytes when written out, and one more.
- 36,000 roundings and float conversions, with ties, subnormals and the largest Ints and floats.
- Odd text, odd unit names, and the README's examples from a project that adds the package.
- A megabyte of ties, of unlike fractions and of one decimal. Each took under 2 seconds.

### For the owner to decide
README.md or NOTES.md names each of these gaps, so I don't count them as bugs.

1. **Should a sheet or a formula have a limit on its memory?** A small one can take gigabytes, and
   nothing refuses it. These shapes are contrived, so they matter most if strangers send the text.
   - A sheet of 10,000 short settings, four references deep and 280 KB in all, took 24 seconds and
     8.5 GB to make, supply and read. The ticket for sheets asked for seconds. It has 1,000 settings
     `min(1%, 1em + Npx)`, with N from 0 to 999, added up ten at a time into one total. The other
     8,889 are `var(--total) + Npx`. The limit on size is for each setting, so it doesn't help.
   - With `1px * (1em + Npx) / (1em + Npx)` as the 1,000 settings, it took 11 seconds and 3.5 GB,
     though each setting is shown as just a number of px. The README says that cost goes by the size
     of the simplified settings, but not that this counts divisors that have cancelled.
   - Without a sheet, nest `1%*1px/(1em + …)` 100 deep around `1px`, and add up 660 of those. That
     megabyte took 2 GB just to parse, and 12 seconds and 3 GB with its values. The README only warns
     of the time to supply it.
2. **Should `100% - var(--gap)` be accepted when `--gap` is `0`?** Changing `--gap` from `8px` to `0`
   has the whole sheet refused, in the other setting, for adding a length and a plain number. That's
   what the ticket says. But someone who has learned that `0` means no margin is likely to try it,
   and the error doesn't point at what they changed.
3. **Should a unit's name allow combining marks?** `सेमी` is refused, as are most words in scripts
   like it. So is `é` when it's written as `e` and an accent, though the single character is accepted.
   The message says that a name has only letters, which to its writer it does.

## 2027-01-09, a second review, at d5212a8
**No bug found.** The three gaps above are still open, and there are three more below.

I looked where the first review hadn't, through callers that aren't committed:
- **Earlier versions.** On 300,000 random and damaged formulas, adding sheets changed no answer or
  error, and adding bare zeros changed none of the 48,000 that had been accepted.
- **Odd units and more values.** 128,000 random sheets against exact fractions, with four values,
  units that share one, sizes such as 480/127, and names such as `min`, `var` and `寸`, even for the
  base unit. Results agreed, and so did text and needs in stages. Each bare zero gave what a zero
  with a unit did before that ticket.
- **Where errors point.** Each of 26,000 divisions by zero named a `/` whose divisor was zero or had
  no result. 100,000 random and damaged sheets gave no panic, and each mismatch, missing name and
  circle pointed at an operator, call or `var` of the right sort.
- **Other places to run it.** The tests pass as JavaScript and as Wasm. 100 levels of nesting fit on
  the stack in a page's test, and in 32 tasks that shared one sheet and gave it different values.
- **Speed.** 100,000 float widths for one formula took 0.3 seconds. 10,000 settings, each with its
  own unit and value, took at most about 3 seconds, however the values were supplied.

### For the owner to decide
Each of these is as the ticket or the package's own words say, so I don't count them as bugs.

4. **Should `max(0,5em, 10px)` be accepted?** Someone who writes a decimal comma means `0.5em`, which
   gives 10px with a font of 16. It's read as `max(0, 5em, 10px)`, which gives 80px, with no warning.
   It was refused before bare zeros, and `max(1,5em, 10px)` still is. But refusing it would also
   refuse `max(0,5em)` from someone who just leaves out spaces.
5. **Should the README warn that `Ratio.from_float(16.1)` isn't 16.1?** It's the float's exact value,
   as only the function's comment says. With it as the font, `1px * 1px / (1em - 16.1px)` gives
   703687441776640, where `Ratio(161, 10)` reports a division by zero. Supplying one of them after
   the other is refused as a different value.
6. **Should the limit on size also limit time?** This goes with the first gap, and is as contrived.
   Let `--c0` be `1em / 1px`, and each setting up to `--c16` be the one before times itself. That
   sheet is under 500 bytes, and is accepted. Giving `--c16` the float 16.1 and showing it took 26
   seconds. The README says to limit the size of strangers' text, which wouldn't stop this one.
   A megabyte of `1px*1.1*1.1*…`, which it does warn of, took 25 seconds.
