# Reviews

## 2027-01-07, at 9a42487
**No bug found.**

### Tried, on the built program
- 6,000 random inputs against a separate model: the series, the country, the report and `shares`,
  with links and without. They had ties, gaps, counts near 2^63, shuffled rows and columns, byte-order
  marks, and names with commas, quotes and line breaks. All agreed, as did the 24 given cases.
- A year's total of just 2^63 - 1, and of one more. Blank, padded and clashing names for the country.
- Files that are empty, joined, given twice, cut short or badly quoted, and the output piped back in.
- `--out` as an input under another name, a save that fails partway, and six runs saving at once.
- A closed standard output, and pipes that stall for 45 s on the input, the output and the report.
- 200,000 regions, years, codes or links of one code, each in under 2 s. 10 million figures with
  links and the country took 6 s and 1 GB.

### For the owner to decide
Each follows README.md or NOTES.md, but could put a wrong figure in print, with exit code 0. The worst
is first. Unless it says otherwise, N and S each have 30 records from 52 to 47, and the run has
`--country UK`.

1. **A region that's left out of every table leaves the country `exact`.** With only `N,1991,52,20`,
   the country gets `20,exact` and the report is empty, though the records name S. Add 1990's tables,
   which have S, and the same 1991 figure is blank and `missing`. So running a year at a time can hide
   a lost region. Should a region that has records and no table be reported, or count as missing?
2. **A region of totals in the old tables doubles the country.** N 10, S 20 and `Total` 30 give
   `60,exact`. The only hint is the report's line that `Total` gets the national shares. The
   country's own name in another form does it too: with a region `España`, `--country ESPAÑA`
   isn't refused, and nor is that name with a combining tilde, or in Latin-1. Should `Total` and such
   near matches be refused with `--country`?
3. **The country's own rows in the dual-coded records count twice.** With just 5 records from 52 to 47
   in N, a figure is `estimated` and `thin`. Add the same 5 under the region `UK`, and it's `exact`,
   with an empty report. `--country UK` now says what that name means. Should it be refused there too?
4. **The country's count can be `exact` beside an unassigned amount that may belong in it.** With 99
   having no records, N's 4 and S's withheld figure for it leave the country's 47 at `30,exact`. It's
   the regions' rule, and the output and the report both show 99. Is it wanted for the country too?
5. **One region's gap blanks the country's count,** where the ticket asks for the sum of the counts
   that are shown. N 10, S withheld and W 5 give a blank count, and a `partial_count` of 15. That's
   what SPEC.md's rule on zeros needs, so I'd keep it. A year that a region lacks is blanked too, and
   the report doesn't say which region it was. These are NOTES.md's first two open questions.

These were settled earlier, and still happen:
- A file that's cut short in its last count reads as a smaller one: 20 became an `exact` 2.
- A `Total` in a column that isn't read counts its records twice, which made thin evidence `exact`.
- If standard error can't be written, nothing warns that a `businesses` column wasn't read. Shares of
  900 to 3 came out even.
- Rounding doesn't even out, and the country now shows it: 100 regions with one business each, and
  shares of 55 to 45, give 100 and 0.
- `>> old.csv` adds the series to that input.

## 2027-01-07, second review, at cc420ca
**No bug found.**

### Tried, on the built program
- 1,000 inputs with a known answer, with links and without, and with unusual names. Multiples of the
  dual-coded year's old totals gave back just those multiples of its new ones, in each region and in
  the country. The rows of `shares` reproduced the series, and a region run alone kept its rows.
- Exports with semicolons, bare CRs, UTF-16, empty rows or trailing NULs, and counts such as `1.200`,
  `1e3`, `<5` and `8 c`. All were refused. So were options that are empty, repeated or out of range.
- `--out` as a link, a dangling link, a loop, a folder, a named pipe, a device, and an input reached
  by a hard link, `..` or a descriptor. No input was changed, and a private file stayed private.
- 60 runs sent one of five signals, an input replaced in use, and a pipe that doesn't block. The
  output was always whole, or left as it was.
- 20,000 files, 100,000 columns, 600,000 lines of report and a 4.5 GB file, each in under 5 s. The
  slowest was 4.8 million figures that each split about 90 ways, at 28 s.

### For the owner to decide
These are new, and the worst is first. Each follows README.md or NOTES.md and exits with 0. The report
is empty unless it says otherwise.

1. **A mark in a column of its own is ignored, so a withheld figure can become an exact 0.** With 20
   records from 15 to 10, and the header `region,year,old_code,count,flag`, `N,1990,15,0,withheld`
   gives `0,exact`, in the country too. In the dual-coded records, `N,52,47,20,` and
   `N,52,95,0,withheld` make all of 52 an `exact` 47. Estimates lose their mark in the same way:
   rename the series' `new_code` to `old_code` for a second revision, and `75,estimated` comes out
   as `75,exact`. Should the report name an old table's unread columns, or `quality` be refused?
2. **Ditto marks in a label column swallow rows.** Under `region,old_code,new_code,count,label`, the
   rows `N,52,47,30,Retail`, `S,52,47,30,"` and `N,52,95,30,"` turn N's 100 into an `exact` 47.
   Without the marks it splits 50 and 50. It's valid CSV, as the two quotes enclose the last row.
   Should a line break in an unread cell be reported?
3. **Subtotals under ordinary codes count twice.** With 52.1 of 10, 52.2 of 20 and their division 52
   of 30, and records or links for all three, the table holds 60 businesses, all `exact`. README.md
   says to leave out totals, but a table of links that covers every level hides the slip. If 52 has
   neither, it's reported as unassigned. Should a code that begins another be reported?
4. **An option whose value is forgotten takes the first old table.** `--out old*.csv` overwrites
   old1990.csv with 1991's series. `--country old*.csv` drops 1990, and calls the country
   `old1990.csv`. Should `--out` refuse a file that has an old table's header?
5. **A repeated row with a count adds to the evidence.** `N,52,47,5` twice makes thin evidence
   `exact`, as does having it for 2007 and 2008 under a column called `period`. An old table's
   repeated figure is refused. Should these be reported?
6. **Other words for "no code" become industries.** `#N/A`, `N/A`, `NULL`, `NaN`, `.` and `-` each
   take a share as a new code. They do show in the output. Should they be refused like `NA`?
7. **One link is `exact` even if nearly all the records disagree.** With only 52 to 47 linked, and 999
   of 1,000 records going to 95, 100 gives `100,exact`. So does a cell that lists two links, `"47, 95"`,
   which is read as one code. That's rule 11, and the report counts what was set aside, but the series
   has no sign of it. Should such a figure be marked?
