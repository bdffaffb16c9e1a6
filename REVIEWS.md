# Reviews

## 2027-01-09, at e2b0f63
**No bug found.** Three gaps are left for the owner, below.

What I tried, through a caller that isn't committed:
- About 100,000 random sheets, full of ties, cancelling parts and bare zeros, against a separate
  calculator with exact fractions. Results agreed. Shown text and needs were the same for the
  written-out text, a one-off formula, and values given in stages, to the sheet or to the formula.
  Shown text parsed back to itself. About 9,000 more had a fault, and each was refused.
- 30,000 random sheets with circles, mismatches and nesting near 100. Each refusal named a setting
  that was at fault. Also exactly 1,000,000 bytes when written out, and one more.
- 36,000 roundings and float conversions, with ties, subnormals and the largest Ints and floats.
- Odd text, odd unit names, and the README's examples from a project that adds the package.
- A megabyte of ties, of unlike fractions and of one decimal. Each took under 2 seconds.

### For the owner to decide
README.md or NOTES.md names each of these gaps, so I don't count them as bugs.

1. **Should a sheet or a formula have a limit on its memory?** A small one can take gigabytes, and
   nothing refuses it. These shapes are contrived, so they matter most if strangers send the text.
   - A sheet of 10,000 short settings, four references deep and 280 KB in all, took 24 seconds and
     8.5 GB to make, supply and read. The ticket for sheets asked for seconds. It has 1,000 settings
     `min(1%, 1em + Npx)`, with N from 0 to 999, added up ten at a time into one total. The other
     8,889 are `var(--total) + Npx`. The limit on size is for each setting, so it doesn't help.
   - With `1px * (1em + Npx) / (1em + Npx)` as the 1,000 settings, it took 11 seconds and 3.5 GB,
     though each setting is shown as just a number of px. The README says that cost goes by the size
     of the simplified settings, but not that this counts divisors that have cancelled.
   - Without a sheet, nest `1%*1px/(1em + …)` 100 deep around `1px`, and add up 660 of those. That
     megabyte took 2 GB just to parse, and 12 seconds and 3 GB with its values. The README only warns
     of the time to supply it.
2. **Should `100% - var(--gap)` be accepted when `--gap` is `0`?** Changing `--gap` from `8px` to `0`
   has the whole sheet refused, in the other setting, for adding a length and a plain number. That's
   what the ticket says. But someone who has learned that `0` means no margin is likely to try it,
   and the error doesn't point at what they changed.
3. **Should a unit's name allow combining marks?** `सेमी` is refused, as are most words in scripts
   like it. So is `é` when it's written as `e` and an accent, though the single character is accepted.
   The message says that a name has only letters, which to its writer it does.
