# Notes

## Rules that must always hold
1. No business is lost or invented. For every region and year, the new counts plus the unassigned
   remainder equal the old total exactly. Where some figures aren't known, that's the total of the
   published ones.
2. Any figure that relies on a split is marked as estimated, even if its part or the old count is 0.
   A code with several links and some kept records is a split among all its links, even if those
   records all went one way.
3. A missing or withheld figure is never treated as zero. So the country has a count only where
   every region of the old tables or the kept records has one.
4. A region's own shares are used when it has enough kept records, and the national ones when it
   hasn't.
5. Each part of a split is a whole number, less than one business away from its exact share. An old
   code with one link gives it the whole count, which is exact, whatever its records.
6. A count is left unassigned only if its code has no kept records, and doesn't have exactly one
   link. It's always reported, and is never split by a guess. If the code has several links, each of
   them has a blank count, unless the old figure is 0.
7. With links, no business reaches a new code except along a link, and each table has a row for just
   the new codes in the links. A record that follows no link is set aside, and never changes the
   series.
8. The country is added up from the regions' rows, and nothing is split or rounded again, so each
   year it holds just as many businesses as they do. It changes none of their rows, and adds to the
   report only a last line about the tables that it lacks.
9. In the dual-coded records and the links, a code of `NA`, `missing`, `withheld`, `..`, `...`, `:`
   or `*` never takes a share of a count or adds to the evidence. Nor does a region or code of `Total`.
10. No country is written if an old table has a region of `Total`, in any letter case, or if an old
    table or any dual-coded row has a region with the country's name.
11. The report names each column that goes unread in an old table, or in dual-coded records that have
    no `count` column.
12. A run that fails leaves the `--out` file as it was. `--out` never overwrites an input, which
    includes the links, or a readable file with an old table's header.

## Other rules
### Reading
- Regions, codes and the country's name are compared as text, without the spaces around them. So
  01.1, 1.1 and 1.10 are three codes, and `uk` isn't `UK`. Column names and the marks for missing and
  withheld can be in either case.
- The first mistake in a file stops the run before anything is written. Besides those in README.md,
  these are mistakes:
  - a blank region or code, a year that isn't a whole number, or a figure that's given twice
  - two columns with the same name, if it's one that's read
  - a second header row, as when files are joined, since its columns may be in another order
  - a count of `-`, which means zero in some tables and "not available" in others
  - a count in the dual-coded records that's missing or withheld
  - dual-coded records whose `year` column, if they have one, holds more than one year
  - a table's counts, or all the records, kept or set aside, adding up to more than 2^63 - 1
- The checks come in this order: the form of the country's name, `--out`, the links, the dual-coded
  records, and the old tables. Then the country is refused for its name in the old tables, that name
  in the dual-coded records, an old table's region of `Total`, or a year that's too large to add up.
- A file needn't end in a line break, so one that's cut short in its last count reads as a smaller one.
- A file of links can have only its header, which leaves every old code unassigned.
- A dual-coded row with a count of 0 is no evidence of a flow. If it follows no link, it isn't
  reported or listed as set aside.

### Splitting
- Without links, a code that splits in any region is split in all of them, since one year doesn't
  show that it never split there. So all its new codes are estimates in every region, and all of them
  lose their count when it's missing or withheld.
- A split is rounded by largest remainder. A tie goes to the new code that sorts first, so the order
  of the input never matters.
- Each figure is rounded by itself, so rounding doesn't even out over regions. If 100 regions each
  have one business of a code that splits 55 to 45, the series shows 100 and 0.

### Writing
- The output is sorted by region, year and code. A region's year that has no rows in the old tables
  has none in the output.
- Names are written as they came, with nothing added to stop a spreadsheet from converting them. If
  the country's name isn't UTF-8, its stray bytes are written as private-use characters, and it
  matches no region in UTF-8.
- `shares` lists the whole country first, with a blank region. It shows numbers of records however
  small they are, so it may not be fit to publish.
- A file at `--out` has an old table's header if its first row is CSV with those four columns, even if
  it has one of them twice, or other headings that aren't UTF-8. So dual-coded records with a `year`
  and a `count` are spared too. Only that row is read, but it's held in memory however long it is.
- A run that's interrupted as it saves leaves a hidden file beside `--out`, until the next save.

### The report
- It names each region that has no dual-coded records, since that can come from a name that's spelled
  in two ways. A region whose records are all set aside counts as having records, here and in the list
  of shares.
- For the same reason, it counts the figures that have no row. Those of an unassigned code are counted
  on a line of their own, and not again with the rest. Unless that code has links, nothing in a
  region's rows shows such a gap. If it has several, it gets the line even if no table has it.
- It lists unread columns in the header's order, as they're written but without the spaces around
  them, and with control characters escaped. One with no name is `(no name)`, and `flag` and `Flag` are
  two. An old table's are listed even if it has no rows.
- It follows the output. If standard error can't be written, the report is lost and the run still
  succeeds. The output has a row for each unassigned figure, but no sign of an unread column.
