# Reviews

## 2027-01-07, at 9a42487
**No bug found.**

### Tried, on the built program
- 6,000 random inputs against a separate model: the series, the country, the report and `shares`,
  with links and without. They had ties, gaps, counts near 2^63, shuffled rows and columns, byte-order
  marks, and names with commas, quotes and line breaks. All agreed, as did the 24 given cases.
- A year's total of just 2^63 - 1, and of one more. Blank, padded and clashing names for the country.
- Files that are empty, joined, given twice, cut short or badly quoted, and the output piped back in.
- `--out` as an input under another name, a save that fails partway, and six runs saving at once.
- A closed standard output, and pipes that stall for 45 s on the input, the output and the report.
- 200,000 regions, years, codes or links of one code, each in under 2 s. 10 million figures with
  links and the country took 6 s and 1 GB.

### For the owner to decide
Each follows README.md or NOTES.md, but could put a wrong figure in print, with exit code 0. The worst
is first. Unless it says otherwise, N and S each have 30 records from 52 to 47, and the run has
`--country UK`.

1. **A region that's left out of every table leaves the country `exact`.** With only `N,1991,52,20`,
   the country gets `20,exact` and the report is empty, though the records name S. Add 1990's tables,
   which have S, and the same 1991 figure is blank and `missing`. So running a year at a time can hide
   a lost region. Should a region that has records and no table be reported, or count as missing?
2. **A region of totals in the old tables doubles the country.** N 10, S 20 and `Total` 30 give
   `60,exact`. The only hint is the report's line that `Total` gets the national shares. The
   country's own name in another form does it too: with a region `España`, `--country ESPAÑA`
   isn't refused, and nor is that name with a combining tilde, or in Latin-1. Should `Total` and such
   near matches be refused with `--country`?
3. **The country's own rows in the dual-coded records count twice.** With just 5 records from 52 to 47
   in N, a figure is `estimated` and `thin`. Add the same 5 under the region `UK`, and it's `exact`,
   with an empty report. `--country UK` now says what that name means. Should it be refused there too?
4. **The country's count can be `exact` beside an unassigned amount that may belong in it.** With 99
   having no records, N's 4 and S's withheld figure for it leave the country's 47 at `30,exact`. It's
   the regions' rule, and the output and the report both show 99. Is it wanted for the country too?
5. **One region's gap blanks the country's count,** where the ticket asks for the sum of the counts
   that are shown. N 10, S withheld and W 5 give a blank count, and a `partial_count` of 15. That's
   what SPEC.md's rule on zeros needs, so I'd keep it. A year that a region lacks is blanked too, and
   the report doesn't say which region it was. These are NOTES.md's first two open questions.

These were settled earlier, and still happen:
- A file that's cut short in its last count reads as a smaller one: 20 became an `exact` 2.
- A `Total` in a column that isn't read counts its records twice, which made thin evidence `exact`.
- If standard error can't be written, nothing warns that a `businesses` column wasn't read. Shares of
  900 to 3 came out even.
- Rounding doesn't even out, and the country now shows it: 100 regions with one business each, and
  shares of 55 to 45, give 100 and 0.
- `>> old.csv` adds the series to that input.
