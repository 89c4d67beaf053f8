# recast

Recasts historical business counts into a revised industry classification. It derives shares from a
year of records that were coded both ways, splits whole counts by them, marks the estimates, and
reports what it couldn't assign.

Build it with `stet build`, which writes tmp/main. Then:

    $ tmp/main series --dual example/dual.csv example/old.csv
    region,year,new_code,count,quality,partial_count,basis,unassigned_old_code
    North,1990,10.7,20,exact,,direct,
    North,1990,47.9,13,estimated,,regional,
    North,1990,95.2,2,estimated,,regional,
    North,1990,,4,exact,,unassigned,99.0
    South,1990,10.7,,missing,,,
    South,1990,47.9,,withheld+estimated,6,national,
    South,1990,95.2,4,estimated,,national,
    recast: old code 99.0 has no dual-coded records. Unassigned: 4 in 1 table

The last line is the report, which goes to standard error. To review the shares themselves:

    $ tmp/main shares --dual example/dual.csv

Both commands take `--out FILE`, and `--min-records N` (10 by default): fewer than N records of an
old code are thin evidence. The exit code is 0 if the output was written, even with amounts
unassigned, 1 for a mistake in a file, 2 for a wrong command line or a file that can't be opened,
and 3 if the output couldn't be written.

## Input
Files are CSV in UTF-8, with a header row. Columns can be in any order, and others are ignored.

- **Old tables,** in any number of files, have `region,year,old_code,count`. A count is a whole
  number, or is missing (blank, `..`, `...`, `:`, `NA`, `missing`) or withheld (`x`, `c`, `*`,
  `withheld`). A code that has no row in a region's year is missing too. Leave out rows of totals,
  which would be taken for a code.
- **Dual-coded records** have `region,old_code,new_code`, with a row for each business. With a
  `count` column, a row stands for that many.

## Output
Each region and year has a row for each new code, and then one for each old code in its table that
no record could assign. Its `count` and `partial_count` columns add up to the published old counts.

| `quality` | Meaning |
|-|-|
| `exact` | It's the sum of whole old counts. Nobody knows whether an unassigned amount belongs in it too. |
| `estimated` | Some of it comes from a split, or from thin evidence. |
| `missing`, `withheld` | An old figure that flows here isn't known, so `count` is blank. What the others gave is in `partial_count`, with `+estimated` if that's an estimate. |

`basis` is the weakest evidence behind the row's number:

| `basis` | The old code |
|-|-|
| `direct` | goes to one new code all over the country |
| `regional` | is split by the region's own records |
| `national` | is split by the whole country's records, as the region's are thin |
| `thin` | follows the whole country's records, though even those are thin |
| `unassigned` | has no records. The row names it in `unassigned_old_code` |

## What's proved, and what's tested
Proved, for any one table and the shares that it's given:
- The new counts, the partial counts and the unassigned counts add up to the published old counts.
- When a published count's code flows to several new codes, each of them is marked as estimated.
- When a figure is missing, withheld or has no row, each new code that it flows to has no count,
  and isn't marked as exact.
- Just the old codes that have no shares are unassigned, and their figures are unchanged.

Proved, for any one old code and the numbers of its records:
- It flows to every new code that it reaches anywhere in the country.
- A split uses the region's records if they're enough, and otherwise the country's.
- Each part of a split is a whole number, less than one away from its exact share.

The rest is only tested: reading the files, counting the records, giving each table its region's
shares, adding each part to the right new code, marking no more figures than need it, writing the
rows and the report, and replacing the output file all at once. The series is compared with a plain
model on generated files. Overflow is checked at run time.

The inputs are held in memory. 10 million old figures and 3 million records took 9 seconds and 1 GB.
