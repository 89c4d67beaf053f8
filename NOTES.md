# Notes

## Open questions
None.

## Rules that must always hold
1. No business is lost or invented: for every region and year, the new counts plus the unassigned
   remainder equal the old total exactly.
2. Any figure that relies on a split is marked as estimated. A code with several links and some kept
   records is a split among all its links, even if those records all went one way.
3. A missing or withheld figure is never treated as zero, in a region's rows or in the country's.
4. A region's own shares are used when it has enough records, and the national ones when it hasn't.
   With links, only the records that are kept count.
5. Each part of a split is a whole number, less than one business away from its exact share.
6. Without links, a count is left unassigned only if no record shows where its code went. With links,
   that's only if its code has none, or has several and no kept records. It's always reported.
7. A run that fails leaves the `--out` file as it was, and `--out` never overwrites an input, which
   includes the links, or a readable file with an old table's header.
8. In the dual-coded records and the links, an old or new code of `NA`, `missing`, `withheld`, `..`,
   `...`, `:` or `*` never takes a share of a count or adds to the evidence. Nor does a region or
   code of `Total`.
9. If dual-coded rows are counted as one business each while a column goes unread, the report names
   that column.
10. With links, no business reaches a new code except along a link. A record whose pair of codes isn't
    a link is set aside, and never changes the series.
11. An old code with one link gives it the whole count, which is exact, whatever its records.
12. An old code with several links and no kept records is never split by a guess. Unless its figure is
    0, each new code that it's linked to has a blank count.
13. With links, each table has a row for each new code in the links, and for no other new code.
14. In each year, the country's rows hold just as many businesses as the regions' rows do together.
    They're added up from those rows, and nothing is split or rounded again.
15. The regions' rows are the same with `--country` as without it. So is the report, but for a last
    line about the tables that the country lacks.
16. No country is written if an old table has a region of `Total`, in any letter case, or if an old
    table or any dual-coded row has a region with the country's name.
17. The country has a count only where every region of the old tables or the kept records has one.
18. If a series is written while an old table's column goes unread, the report names that column.

## Other rules
- Evidence is thin below 10 dual-coded records of one old code. `--min-records` changes that.
- A row that isn't in a table is missing, and not zero. An office whose tables leave out their zeros
  has to write them in.
- Where a figure is missing or withheld, nobody knows the old total, so the sum is kept for the
  published counts. A new figure that lacks a part has a blank count, and the part that is known
  goes in a column of its own.
- A code that splits in any region is split in all of them, since one year doesn't show that it
  never split there. So all its new codes are estimates in every region, and all of them lose their
  count when it's missing or withheld. With links, it's they that say whether a code splits.
- If even the national evidence is thin, it's still used, but the figure is an estimate, even if the
  few records all went one way. A code with one link needs no evidence.
- A figure can be exact while its table has an unassigned amount, though some of that amount may
  belong in it, and even if the amount is withheld. Otherwise one such code would leave nothing exact.
  The exception is an unassigned code with several links, since they say where it may belong.
- An unassigned code gets no row in a table that lacks it. Otherwise a code that's mistyped once
  would add a `missing` row to every table. Unless it has links, only the report tells of that gap.
- Each figure is rounded by itself, so rounding doesn't even out over regions. If 100 regions each
  have one business of a code that splits 55 to 45, the series shows 100 and 0.
- A split is rounded by largest remainder. A tie goes to the new code that sorts first, so the order
  of the input never matters.
- Every part of a split is an estimate, even a part that's 0, or a part of an old count of 0. A
  code with several links and no kept records isn't split, so its 0 gives each link an exact 0.
- A new figure that has both a missing and a withheld part is marked as withheld.
- Regions and codes are compared as text, without the spaces around them: 01.1, 1.1 and 1.10 are
  three codes. Column names and the marks for missing and withheld can be in either case.
- A year is a whole number. A region's year that has no rows at all has none in the output.
- The output is sorted by region, year and code, but the country comes last. Names are written as they
  came, with nothing added to stop a spreadsheet from converting them.
- The first mistake in a file stops the run before anything is written. These are mistakes:
  - a blank region or code, or a figure that's given twice
  - two columns with the same name, if it's one that's read
  - an old table's column called `quality`, even if it's empty. The other files can have one
  - a second header row, as when files are joined, since its columns may be in another order
  - a count of `-`, which means zero in some tables and "not available" in others
  - a count in the dual-coded records that's missing or withheld
  - dual-coded records whose `year` column, if they have one, holds more than one year
  - a table's counts, or all the records, kept or set aside, adding up to more than 2^63 - 1
- The links are read first, then the dual-coded records, and then the old tables.
- A name for the country that's blank or ends in `.csv` is refused before any file is read, and then
  `--out` is checked. Once all the files have been read, these are refused in turn: the country's
  name in the old tables, that name in the dual-coded records, an old table's region of `Total`, and a
  year whose counts are too large to add up.
- A file at `--out` has an old table's header if its first row is CSV with those four columns, even if
  it has one of them twice, or other headings that aren't UTF-8. So dual-coded records with a `year`
  and a `count` are spared too. Only that row is read, but it's held in memory however long it is.
- Where a region's count is blank, the country's is too, and is marked as missing or withheld. What
  the regions do show, in `count` or `partial_count`, is added up in its `partial_count`. The same
  goes for an unassigned code that some region's table has no row for.
- A region that has no table for a year is missing then, so all the country's counts for that year are
  blank. The files can't show that a region didn't exist yet, or had been merged.
- The country's years are those that any old table has. With no rows in the old tables, it has none,
  and so lacks no tables.
- The country's name is compared as regions are, so `uk` isn't `UK`. Without `--country`, an old
  table's `Total` is a region like any other.
- If the country's name isn't UTF-8, its stray bytes are written as private-use characters, and it
  matches no region in UTF-8.
- A file of links that has only its header leaves every old code unassigned.
- A dual-coded row with a count of 0 is no evidence of a flow. If it follows no link, it isn't
  reported or listed as set aside.
- The report also names each region that has no dual-coded records, and counts the figures that have
  no row, since either can come from a name that's spelled in two ways. Those of an unassigned code
  are counted on a line of their own, and not again with the rest. If it has several links, it gets
  that line even if no table has it.
- A region whose records are all set aside still counts as having records, in the report and in the
  list of shares.
- The report lists unread columns in the header's order, as they're written but without the spaces
  around them, and with control characters escaped. One with no name is `(no name)`.
- An old table's unread column is listed even if the table has no rows. Names that differ in letter
  case are both listed, so `flag` and `Flag` are two.
- The report follows the output. If standard error can't be written, the report is lost and the run
  still succeeds. The output has a row for each unassigned figure, but no sign of an unread column.
- Standard output isn't compared with the inputs, so `>> old.csv` adds the series to that table.
- A run that's interrupted as it saves leaves a hidden file beside `--out`, until the next save.
- A file needn't end in a line break, so one that's cut short in its last count reads as a smaller one.
- `shares` lists the whole country first, with a blank region. It shows numbers of records however
  small they are, so it may not be fit to publish.
