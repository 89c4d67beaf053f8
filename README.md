# recast

When a statistics office revises its industry codes, its old tables of business counts can no longer
be compared with new ones. `recast` is a command that converts the old tables into the new codes, and
marks which of the resulting figures are estimates.

It learns how to do that from one year in which businesses were given both an old code and a new one.
These are the *dual-coded records*. If three quarters of the records with some old code have a
certain new code, then that new code's *share* is three quarters, and it gets that much of the old
code's count in each old table. Counts stay whole numbers, and no business is lost. A count whose
code has no records is left *unassigned*, and is reported.

## An example
The dual-coded records are in example/dual.csv. Its first row says that 12 businesses in North have
the old code 15.8 and the new code 10.7.

```
region,old_code,new_code,count
North,15.8,10.7,12
North,52.7,47.9,9
North,52.7,95.2,3
South,52.7,47.9,1
South,52.7,95.2,3
South,52.6,47.9,10
```

The old tables are in example/old.csv. Here `..` means that a figure is missing, and `x` means that
it was withheld from publication.

```
region,year,old_code,count
North,1990,15.8,20
North,1990,52.6,5
North,1990,52.7,10
North,1990,99.0,4
South,1990,15.8,..
South,1990,52.6,x
South,1990,52.7,10
```

Run these two commands in the project's top folder. The first builds the program as tmp/main.

```
stet build
tmp/main series --dual example/dual.csv example/old.csv
```

The program prints the recast *series*:

```
region,year,new_code,count,quality,partial_count,basis,unassigned_old_code
North,1990,10.7,20,exact,,direct,
North,1990,47.9,13,estimated,,regional,
North,1990,95.2,2,estimated,,regional,
North,1990,,4,exact,,unassigned,99.0
South,1990,10.7,,missing,,,
South,1990,47.9,,withheld+estimated,6,national,
South,1990,95.2,4,estimated,,national,
```

- **South's 95.2 is an estimate.** It's a part of South's 10 businesses with the old code 52.7. South
  has only 4 records of that code, which is too few, so the whole country's 16 are used. Of those, 6
  went to 95.2, and 6/16 of 10 is rounded to 4.
- **South's 47.9 is blank.** It gets the other 6 of those businesses, and also all of 52.6, whose
  figure was withheld. So nobody knows its count, and the 6 that are known go in `partial_count`.

Then it prints a *report* to standard error, which says what needs a closer look:

```
recast: old code 99.0 has no dual-coded records. Unassigned: 4 in 1 table
recast: old code 99.0 has no row in 1 table, where it counts as missing
```

## Commands and options
`series` recasts the old tables, which can be in any number of files. `shares` lists the shares for
review, each rounded to four places with halves going up:

    tmp/main shares --dual example/dual.csv

| Option | What it does |
|-|-|
| `--dual FILE` | It names the dual-coded records, and is required. |
| `--min-records N` | It makes fewer than N records of an old code too few, or *thin* evidence. N is 10 by default. |
| `--links FILE` | It names an official table of where each old code may go, such as example/links.csv, so that a miscoded record can't make a code split. See [With links](#with-links). |
| `--country NAME` | It ends the series with the sum of all the regions. See [The whole country](#the-whole-country). |
| `--out FILE` | It saves the output in place of printing it. |

The exit code is 0 if the output was written, even with amounts unassigned, 1 for a mistake in a file,
2 for a wrong command line or a file that can't be opened, and 3 if the output couldn't be written.

`--out` is refused, with exit code 2, if it names an input, or a readable file whose header has an old
table's four columns. So `--out old*.csv`, with the output's name forgotten, harms nothing. Another
program could still move a file between that check and the save. Standard output isn't checked, so
don't redirect it to an input or an old table.

## Input
Files are CSV in UTF-8, with a header row. Columns can be in any order, and others aren't read.

- **Old tables** have `region,year,old_code,count`. A count is a whole number, or is missing (blank,
  `..`, `...`, `:`, `NA`, `missing`) or withheld (`x`, `c`, `*`, `withheld`). A code that has no row in
  a region's year is missing too, so write in any zeros. Leave out rows of totals, which would be taken
  for a code or a region.
  - Marks are read only from `count`. A column called `quality` is a mistake, so a series can't be
    recast a second time with its marks lost.
  - Any other columns are listed in one line of the report, each name once. It comes first, or just
    after the line about the records' unread columns. If one holds marks, move them into `count`.

        recast: marks in the old tables are read only from count. Not read: flag, label

- **Dual-coded records** have `region,old_code,new_code`, with a row for each business. With a
  column called `count`, a row stands for that many.
  - A code that isn't known is a mistake: blank, `NA`, `missing`, `withheld`, `..`, `...`, `:` or
    `*`. `x` and `c` are codes here, and `NA` can be a region.
  - A region, old code or new code of `Total` is a mistake.
  - Letter case and the spaces around the word don't matter, and nor does a count of 0. Any other
    word, such as `All`, `Totals` or `Unknown`, is an ordinary name, so take such rows out yourself.
    That goes for a `Total` in a column that isn't read, too.
  - Counts under any other heading aren't used, since the file can't show whether a column holds
    counts or identifiers. If there's no `count` column, and any column isn't read, both commands
    go on, and begin their report with a line that lists those columns. `year` is read, so it's
    never listed. If one of them holds the counts, rename it `count` and run again.

        recast: the dual-coded records have no count column, so each row is one business. Not read: businesses, label

- **Links** have `old_code,new_code`, with a row for each link. A repeated link counts once. Other
  columns are ignored, even `count` and `year`. The header and the codes are read and refused like
  those of the dual-coded records.

### Limits
These slips in the files aren't refused, and can give a wrong figure that's marked `exact`:
- **Totals under other names or codes** count twice. That goes for a region such as `All`, the
  country's name in another spelling or letter case, and a subtotal such as 52 beside 52.1 and 52.2.
- **Marks in unread columns** aren't used, so a count of 0 that's flagged `withheld` is an exact 0. The
  report names such a column of an old table, but not of dual-coded records that have a `count`.
- **Repeated records** all count, so a dual-coded row that's given twice can make thin evidence look
  firm.
- **Ditto marks** (`"`) are quotes in CSV. Two of them make one cell of all that's between, so in a
  column that isn't read, they swallow rows.

The inputs are held in memory. 10 million old figures and 3 million records took 9 seconds and 1 GB.
With links, they took no more, and the country added about a second.

## Output
Each region and year has a row for each new code, and then one for each old code in its table that
couldn't be assigned. Its `count` and `partial_count` columns add up to the published old counts.

| `quality` | Meaning |
|-|-|
| `exact` | It's the sum of whole old counts. Nobody knows whether an unassigned amount belongs in it too. |
| `estimated` | Some of it comes from a split, or from thin evidence. |
| `missing`, `withheld` | An old figure that flows here isn't known, or can't be divided among its links, so `count` is blank. What the others gave is in `partial_count`, with `+estimated` if that's an estimate. It's `withheld` if any such figure is. |

`basis` is the weakest evidence behind the row's number:

| `basis` | The old code |
|-|-|
| `linked` | has one link, or has several with no records to choose by and a figure of 0 |
| `direct` | goes to one new code all over the country |
| `regional` | is split by the region's own records |
| `national` | is split by the whole country's records, as the region's are thin |
| `thin` | follows the whole country's records, though even those are thin |
| `unassigned` | has no records, or with links, is unassigned as below. The row names it in `unassigned_old_code` |

## With links
A record whose pair of codes isn't a link is *set aside*. It's still checked for mistakes, but counts
toward no share and no `--min-records`. The rest are *kept*, as all records are without links. Each
table has a row for each new code in the links, and for no other.

| An old code with | Its count |
|-|-|
| one link | all goes there, however few records it has. That's exact, with the basis `linked`. |
| several links, and kept records | is split among all its links, even if the records all went one way. A link with no records gets an estimated 0. |
| several links, and no kept records | is unassigned. Each of its links may lack a part, so has a blank count and is marked as missing, or as withheld if the old figure is. But a figure of 0 gives each an exact 0. |
| no links | is unassigned, whatever its records say, and marks no new code. |

The report of both commands has a line for each old code with records set aside, after any lines about
unread columns. It counts businesses, out of all that the code has:

    recast: old code 52 has records that follow no link. Set aside: 3 of 43

`shares` lists every link of each old code that isn't unassigned, by the kept records. It ends with a
row for each pair that was set aside, with its businesses in the whole country. A large one may be a
link that's been left out:

    ,52,10,3,,,set_aside

## The whole country
With `series --country NAME`, the last region is followed by a table for each year of the old tables,
with NAME as its region. It has a row for each new code, and for each old code that has an unassigned
row that year. Each row is the sum of the regions', and nothing is split or rounded again. It's an
estimate if any of theirs is, and has the weakest of their bases. `--country Country` adds these rows
to the example:

    Country,1990,10.7,,missing,20,direct,
    Country,1990,47.9,,withheld+estimated,19,national,
    Country,1990,95.2,6,estimated,,national,
    Country,1990,,,missing,4,unassigned,99.0

The country is the regions of the old tables, and every region with a kept dual-coded record whose
count is above 0. It has a `count` only if each of them has one. Otherwise the row is marked as
withheld if any region's is, or else as missing, and `partial_count` adds up the regions' counts and
partial counts. That includes:
- an unassigned code that some region's table has no row for, as South has none for 99.0
- every row of a year for which some region has no table. If the region didn't exist then, write in
  its zeros. One with no tables at all is missing in every year, and gets no rows of its own.

If any tables are lacking, the report ends with a line that counts them, one for each region and year.
It names the first, by region and then year. That's all that `--country` adds to the report.

    recast: tables that the country lacks: 1, such as South in 1991

NAME is taken without the spaces around it. Nothing is written if:
- it's blank, or ends in `.csv` in any letter case, as when it's forgotten before `old*.csv` (exit
  code 2)
- an old table has a region of that name, or of `Total` in any letter case (1). NAME itself can be
  `Total`.
- a dual-coded row has a region of that name, even if it's set aside or its count is 0 (1)
- a year's counts add up to more than 2^63 - 1 over all regions (1)

## What's proved, and what's tested
`stet prove` proves these rules for any links, records and figures, from the point where they have
been read to the CSV text of each table:
- **No business is lost or invented.** In each region and year, `count` and `partial_count` add up to
  the published old counts, and the country holds as many as the regions do together.
- **Each count is split by the right shares.** They come from the region's kept records if those are
  enough, and otherwise from the country's. Each part is a whole number, less than one away from its
  exact share. With links, businesses move only along them.
- **Estimates are marked.** A figure with a part from a split or from thin evidence is marked as
  estimated, and shows its weakest basis. A new code's `exact` figure is a sum of whole old counts.
- **An unknown figure is never taken for zero.** If a figure is missing or withheld, or has no row,
  each new code that it flows to has a blank count, in its region and in the country. So do the links
  of a code that has several and no kept records, unless its figure is 0. The country has no count in
  a year for which one of its regions has no table. An old table's cell is only read as a count if it
  spells that number.
- **What can't be assigned is shown.** An old code is unassigned just if it has no kept records and
  doesn't have exactly one link. Its figures get rows of their own, and the report adds them up.
- **The country is the sum of the regions' rows.** Adding it up is refused just if an old table or a
  dual-coded row has a region of its name, an old table has one that's recognized as a total, or a
  year's total is too large.
- **Totals and unknown codes are no evidence,** if their words are recognized.

It's also proved that no file is written but the output, and `--out` only after both of its checks.

The proofs have these limits:
- An unassigned old code flows to no new code, unless it has several links. So a count can be `exact`,
  in a region or in the country, and still lack some of that code's businesses.
- The country is just the regions that the old tables or the kept records name. It's too small if both
  leave one out, and too large if one is a total of others under a name that isn't refused.
- They cover the runs that finish, and don't rule out a panic. Overflow, and that a split has records
  to go by, are checked at run time. Totals that are too large are refused as they're read.

Everything else is only tested, by `stet test --scripts`. That includes:
- reading the files and the options, and recognizing marks, refused words and an old table's header
- that a mistake or a refusal stops the run, and that a run which fails leaves `--out` as it was
- that the output has the right header, and each region's and the country's tables once and in order
- which parts of a split are rounded up, and so that the whole series is the same without the records
  that are set aside
- that `--country` changes nothing in the text of the regions' rows, or in the rest of the report
- printing the report, and all that it says apart from the unassigned amounts
- all that `shares` lists

The tests also compare the series, the country, the report and the list of shares with plain models on
generated files, with links and without.
