# recast

Recasts historical business counts into a revised industry classification. It derives shares from a
year of records that were coded both ways, splits whole counts by them, marks the estimates, and
reports what it couldn't assign.

Build it with `stet build`, which writes tmp/main. Then:

    $ tmp/main series --dual example/dual.csv example/old.csv
    region,year,new_code,count,quality,partial_count,basis,unassigned_old_code
    North,1990,10.7,20,exact,,direct,
    North,1990,47.9,13,estimated,,regional,
    North,1990,95.2,2,estimated,,regional,
    North,1990,,4,exact,,unassigned,99.0
    South,1990,10.7,,missing,,,
    South,1990,47.9,,withheld+estimated,6,national,
    South,1990,95.2,4,estimated,,national,
    recast: old code 99.0 has no dual-coded records. Unassigned: 4 in 1 table
    recast: old code 99.0 has no row in 1 table, where it counts as missing

The last two lines are the report, which goes to standard error. To review the shares themselves:

    $ tmp/main shares --dual example/dual.csv

It rounds each exact share to four places, with halves going up.

If the revision has an official table of where each old code may go, give it to either command, so
that a miscoded record can't make a code a split (see [With links](#with-links)):

    $ tmp/main series --dual example/dual.csv --links example/links.csv example/old.csv

To end the series with the sum of all the regions, name the country (see
[The whole country](#the-whole-country)):

    $ tmp/main series --dual example/dual.csv --country Country example/old.csv

Both commands take `--out FILE`, and `--min-records N` (10 by default): fewer than N records of an
old code are thin evidence. The exit code is 0 if the output was written, even with amounts
unassigned, 1 for a mistake in a file, 2 for a wrong command line or a file that can't be opened,
and 3 if the output couldn't be written.

`--out` is refused, with exit code 2, if it names an input, or a readable file whose header has an old
table's four columns. So `--out old*.csv`, with the output's name forgotten, harms nothing.

## Input
Files are CSV in UTF-8, with a header row. Columns can be in any order, and others aren't read.

- **Old tables,** in any number of files, have `region,year,old_code,count`. A count is a whole
  number, or is missing (blank, `..`, `...`, `:`, `NA`, `missing`) or withheld (`x`, `c`, `*`,
  `withheld`). A code that has no row in a region's year is missing too. Leave out rows of totals,
  which would be taken for a code.
  - Marks are read only from `count`. A column called `quality` is a mistake, so a series can't be
    recast a second time with its marks lost.
  - Any other columns are listed in one line of the report, each name once. It comes first, or just
    after the line about the records' unread columns. If one holds marks, move them into `count`.

        recast: marks in the old tables are read only from count. Not read: flag, label

- **Dual-coded records** have `region,old_code,new_code`, with a row for each business. With a
  column called `count`, a row stands for that many.
  - A code that isn't known is a mistake: blank, `NA`, `missing`, `withheld`, `..`, `...`, `:` or
    `*`. `x` and `c` are codes here, and `NA` can be a region.
  - A region, old code or new code of `Total` is a mistake.
  - Letter case and the spaces around the word don't matter, and nor does a count of 0. Any other
    word, such as `All`, `Totals` or `Unknown`, is an ordinary name, so take such rows out yourself.
    That goes for a `Total` in a column that isn't read, too.
  - Counts under any other heading aren't used, since the file can't show whether a column holds
    counts or identifiers. If there's no `count` column, and any column isn't read, both commands
    go on, and begin their report with a line that lists those columns. `year` is read, so it's
    never listed. If one of them holds the counts, rename it `count` and run again.

        recast: the dual-coded records have no count column, so each row is one business. Not read: businesses, label

- **Links** have `old_code,new_code`, with a row for each link. A repeated link counts once. Other
  columns are ignored, even `count` and `year`. The header and the codes are read and refused like
  those of the dual-coded records.

### Limits
These slips in the files aren't refused, and can give a wrong figure that's marked `exact`:
- **Totals under other names or codes** count twice. That goes for a region such as `All`, the
  country's name in another spelling or letter case, and a subtotal such as 52 beside 52.1 and 52.2.
- **Marks in unread columns** aren't used, so a count of 0 that's flagged `withheld` is an exact 0. The
  report names such a column of an old table, but not of dual-coded records that have a `count`.
- **Repeated records** all count, so a dual-coded row that's given twice can make thin evidence look
  firm.
- **Ditto marks** (`"`) are quotes in CSV. Two of them make one cell of all that's between, so in a
  column that isn't read, they swallow rows.

## Output
Each region and year has a row for each new code, and then one for each old code in its table that
couldn't be assigned. Its `count` and `partial_count` columns add up to the published old counts.

| `quality` | Meaning |
|-|-|
| `exact` | It's the sum of whole old counts. Nobody knows whether an unassigned amount belongs in it too. |
| `estimated` | Some of it comes from a split, or from thin evidence. |
| `missing`, `withheld` | An old figure that flows here isn't known, or can't be divided among its links, so `count` is blank. What the others gave is in `partial_count`, with `+estimated` if that's an estimate. |

`basis` is the weakest evidence behind the row's number:

| `basis` | The old code |
|-|-|
| `linked` | has one link, or has several with no records to choose by and a figure of 0 |
| `direct` | goes to one new code all over the country |
| `regional` | is split by the region's own records |
| `national` | is split by the whole country's records, as the region's are thin |
| `thin` | follows the whole country's records, though even those are thin |
| `unassigned` | has no records, or with links, is unassigned as below. The row names it in `unassigned_old_code` |

## With links
A record whose pair of codes isn't a link is *set aside*. It's still checked for mistakes, but counts
toward no share and no `--min-records`. The rest are *kept*. Each table has a row for each new code
in the links, and for no other.

| An old code with | Its count |
|-|-|
| one link | all goes there, however few records it has. That's exact, with the basis `linked`. |
| several links, and kept records | is split among all its links, even if the records all went one way. A link with no records gets an estimated 0. |
| several links, and no kept records | is unassigned. Each of its links may lack a part, so has a blank count and is marked as missing, or as withheld if the old figure is. But a figure of 0 gives each an exact 0. |
| no links | is unassigned, whatever its records say, and marks no new code. |

The report of both commands has a line for each old code with records set aside, after any lines about
unread columns. It counts businesses, out of all that the code has:

    recast: old code 52 has records that follow no link. Set aside: 3 of 43

`shares` lists every link of each old code that isn't unassigned, by the kept records. It ends with a
row for each pair that was set aside, with its businesses in the whole country. A large one may be a
link that's been left out:

    ,52,10,3,,,set_aside

## The whole country
With `series --country NAME`, the last region is followed by a table for each year of the old tables,
with NAME as its region. It has a row for each new code, and for each old code that has an unassigned
row that year. Each row is the sum of the regions', and nothing is split or rounded again. It's an
estimate if any of theirs is, and has the weakest of their bases.

    Country,1990,10.7,,missing,20,direct,
    Country,1990,47.9,,withheld+estimated,19,national,
    Country,1990,95.2,6,estimated,,national,
    Country,1990,,,missing,4,unassigned,99.0

The country is the regions of the old tables, and every region with a kept dual-coded record whose
count is above 0. It has a `count` only if each of them has one. Otherwise the row is marked as
withheld if any region's is, or else as missing, and `partial_count` adds up the regions' counts and
partial counts. That includes:
- an unassigned code that some region's table has no row for, as South has none for 99.0
- every row of a year for which some region has no table. If the region didn't exist then, write in
  its zeros. One with no tables at all is missing in every year, and gets no rows of its own.

If any tables are lacking, the report ends with a line that counts them, one for each region and year.
It names the first, by region and then year. That's all that `--country` adds to the report.

    recast: tables that the country lacks: 1, such as South in 1991

NAME is taken without the spaces around it. Nothing is written if:
- it's blank, or ends in `.csv` in any letter case, as when it's forgotten before `old*.csv` (exit
  code 2)
- an old table has a region of that name, or of `Total` in any letter case (1). NAME itself can be
  `Total`.
- a dual-coded row has a region of that name, even if it's set aside or its count is 0 (1)
- a year's counts add up to more than 2^63 - 1 over all regions (1)

## What's proved, and what's tested
The proofs start from the links, records and figures that were read, and end at the CSV text of each
table. They have two limits that several rules share:
- An unassigned old code flows to no new code, unless it has several links. So a count can be `exact`,
  in a region or in the country, and still lack some of that code's businesses.
- The country is just the regions that the old tables or the kept records name. It's too small if both
  leave one out, and too large if one is a total of others under a name that isn't refused.

**The shares,** proved for any records and links (src/evidence.stet, src/shares.stet):
- Each record is counted under its own region and codes. With links, it's set aside just if it
  follows none, and only the kept records decide a share or a basis.
- Without links, an old code has shares just if it has records, and flows to just the new codes that
  they reach anywhere in the country. With links, it flows to just those that it's linked to.
- No record is kept if it has a name that's recognized as a total, or a code that's recognized as
  not known, and no count flows from or to such a code. Recognizing those words is only tested.
- A split uses the region's own records if they're enough, and otherwise the country's. Its `basis`
  is as the table above says.
- A new code's part of a count is a whole number, less than one away from its exact share. An old
  code's only link gets the whole count.

**The figures,** proved for any table and shares (src/recast.stet, src/series.stet):
- Each region's table is recast with its own shares, with `--country` or without.
- A new code gets its part of each published count, and nothing else. If it's `exact`, that's the
  sum of the whole old counts that flow to it.
- A new code has just the marks of the old figures that flow to it, and their weakest basis. If an
  old code has several links and no kept records, a count above 0 marks each link as missing.

**A region's rows,** proved of the text in their cells (src/series_rows.stet, src/series_rows_rules.stet):
- A table has a row for each new code and each unassigned figure, and no others. `count` and
  `partial_count` together add up to its published old counts.
- With links, its new codes are just those in the links, and none shows more businesses than the old
  codes that are linked to it have.
- A new code that gets a part of a split, or of a count with thin evidence, is marked as estimated.
- When a figure is missing, withheld or has no row, each new code that it flows to has a blank
  count. That's marked as withheld if any such figure is, and otherwise as missing. Its
  `partial_count` is blank too, unless a published count flows there.
- When an old code has several links and no kept records, each new code that it's linked to has a
  blank count, unless the old figure is 0.
- An old code is unassigned just if it has no kept records, and doesn't have exactly one link. Its
  row shows its number, or a blank and its mark. It gets no row if the old table has none for it.
- The CSV text reads back as those cells, whatever the names hold (src/csv_text.stet).

**The country,** proved for any tables (src/country.stet, src/country_rules.stet, src/series.stet):
- Each year's table holds just as many businesses as the regions' do together, counting both `count`
  and `partial_count`.
- It has a row for a code just if some region has one that year. The row adds up the regions'
  numbers, and has their marks and their weakest basis.
- The only mark that it adds is `missing`, where a region has no table that year, or no row for an
  unassigned code.
- If a region's figure is missing or withheld, or has no row or table, the country's count is blank
  for each new code that the figure flows to, and in any unassigned row of its old code. That goes
  for a region that's only in the kept records too.
- It adds nothing to the report's unassigned amounts.
- Adding it up is refused just if an old table or a dual-coded row has a region with exactly its name,
  an old table has one that's recognized as a total, or a year's total is too large. No series is
  written with such a region in the country, or with a kept record under the country's name.

**Also proved:**
- An old table's cell is only read as a count if it spells that number, so a blank or a mark isn't
  read as 0. Which marks mean missing or withheld, and storing what was read, are only tested.
- The report has a line for each old code of the tables that's unassigned, with the sum of its
  published counts over all regions and years. If any of its rows is missing or withheld, the line
  says that there's an unknown number.
- No file is written but the output, and `--out` only once the system has said that it isn't an
  input, and a search for an old table's header there has found none. That search is only tested.
  Another program could still move a file between those checks and the save. Standard output isn't
  checked, so don't redirect it to an input or an old table.

**Only tested:**
- Reading the files into links, records and tables, and passing on the options.
- Which words are refused in the dual-coded records and the links, in any case and with any spaces,
  and that they stop the run with a message. So too an old table's `quality` column.
- That the header names the right columns, and that each table's text reaches the output once and
  in order.
- That the country has a table for each year, and that its name is trimmed, and can't be blank or end
  in `.csv`.
- That refusing the country stops the run, with a message and before anything is written.
- That the whole text of the regions' rows is the same without `--country`, as is the report but for
  its line about the tables that the country lacks.
- Which parts of a split are rounded up, and so that the whole series is the same without the records
  that are set aside.
- Printing the report, the reason that it gives for an unassigned code, and its lines about unread
  columns, records that were set aside, regions with no records, figures with no row and tables that
  the country lacks.
- The rows that `shares` lists, and how it rounds.
- That a run which fails leaves the output file as it was.

The series, the country, the report and the list of shares are compared with plain models on generated files,
with links and without.

**Checked at run time:** overflow, and that a split has records to go by. The proofs about results
cover the runs that finish, and don't rule out a panic. Totals that are too large are refused as
they're read.

The inputs are held in memory. 10 million old figures and 3 million records took 9 seconds and 1 GB.
With links, they took no more. The country added about a second.
