// What the country is made of, and what its tables have to hold, stated of the regions' tables.
part of country

spec fn is_in_country(region: Text, tables: OldTables, evidence: Evidence) -> Bool {
  tables.by_region.has(region) or evidence.has_kept_records(region)
}

// Whether the country has just those regions. No totals are among them, and its own name has no
// table and no records that are evidence.
pub spec fn Country.is_made_of(self, tables: OldTables, evidence: Evidence) -> Bool {
  (every region: Text {
    @regions.has(region) == is_in_country(region, tables, evidence)
  })
    and (every region, _ in tables.by_region { not is_total(region) })
    and not tables.by_region.has(@name)
    and not evidence.has_kept_records(@name)
}

// The number in one row of a table, or in all of them together.
spec type Amount = new_code(Text) | unassigned(Text) | all_rows

spec fn amount_in(table: NewTable?, amount: Amount) -> Int {
  some(rows) = table else return 0
  match amount {
    :new_code(code) => known_at(rows.cells, code)
    :unassigned(code) => known_at(rows.unassigned, code)
    :all_rows => known_sum(rows.cells) + known_sum(rows.unassigned)
  }
}

// A mark on one row of a table.
spec type RowMark = new_code(Text, Mark) | unassigned(Text, Mark)

spec fn has_row_mark(table: NewTable?, row_mark: RowMark) -> Bool {
  some(rows) = table else return false
  match row_mark {
    :new_code(code, mark) => has_mark(rows.cells, code, mark)
    :unassigned(code, mark) => has_mark(rows.unassigned, code, mark)
  }
}

spec fn published_in_region(years: Map<Int, YearTable>, year: Int) -> Int {
  if years.get(year) is some(table) { published_sum(table.figures) } else { 0 }
}

// The published old counts of these regions in one year.
spec fn published_in_regions(tables: OldTables, regions: [Text], year: Int) -> Int {
  regions.sum(region => if tables.by_region.get(region) is some(years) {
    published_in_region(years, year)
  } else {
    0
  })
}

spec fn old_total(tables: OldTables, year: Int) -> Int {
  published_in_regions(tables, tables.by_region.keys(), year)
}

// Whether the country's table for a year has gained another's amounts and marks, and no others.
spec fn has_gained(before: NewTable?, after: NewTable?, table: NewTable?) -> Bool {
  (after is none) == (before is none and table is none)
    and (every amount: Amount {
      amount_in(after, amount) == amount_in(before, amount) + amount_in(table, amount)
    })
    and every row_mark: RowMark {
      has_row_mark(after, row_mark)
        == (has_row_mark(before, row_mark) or has_row_mark(table, row_mark))
    }
}

// Whether the sums have gained this table in its year, and their other years are as they were.
spec fn have_gained_one_table(before: Sums, after: Sums, year: Int, table: NewTable?) -> Bool {
  has_gained(before.get(year), after.get(year), table) and every other: Int {
    other == year or identical(after.get(other), before.get(other))
  }
}

// Whether the sums have gained a region's tables for just these years, each once. Each table holds
// its published old counts.
pub spec fn have_gained_years(
  before: Sums,
  after: Sums,
  inputs: Inputs,
  region: Text,
  years: [Int],
) -> Bool {
  every year: Int {
    if years.has(year) {
      table = inputs.recast_table(region, year)
      has_gained(before.get(year), after.get(year), table)
        and amount_in(table, :all_rows) == published_in_regions(inputs.tables, [region], year)
    } else {
      identical(after.get(year), before.get(year))
    }
  }
}

// Whether a table has just the amounts and marks of these regions' tables for the year, and the
// marks that `is_added` picks. It holds just the published old counts, as theirs do together.
spec fn is_sum_of(
  sum: NewTable?,
  inputs: Inputs,
  regions: [Text],
  year: Int,
  is_added: fn(RowMark) -> Bool,
) -> Bool {
  amount_in(sum, :all_rows) == published_in_regions(inputs.tables, regions, year)
    and (every amount: Amount {
      amount_in(sum, amount)
        == regions.sum(region => amount_in(inputs.recast_table(region, year), amount))
    })
    and every row_mark: RowMark {
      has_row_mark(sum, row_mark)
        == (is_added(row_mark)
          or any region in regions { has_row_mark(inputs.recast_table(region, year), row_mark) })
    }
}

// Whether there's a sum for just the years that these regions have tables for, with nothing added.
pub spec fn are_sums_of(sums: Sums, inputs: Inputs, regions: [Text]) -> Bool {
  every year: Int {
    sums.has(year)
        == (any region in regions { inputs.tables.by_region.get(region)?.has(year) == true })
      and is_sum_of(sums.get(year), inputs, regions, year, _ => false)
  }
}

// Whether this is the gap that's due on a row of the table, because some region has no row to add.
spec fn Country.is_left_out(
  self,
  table: NewTable,
  tables: OldTables,
  year: Int,
  row_mark: RowMark,
) -> Bool {
  match row_mark {
    :new_code(code, :gap) => table.cells.has(code)
      and any region in @regions { tables.by_region.get(region)?.has(year) != true }
    :unassigned(code, :gap) => table.unassigned.has(code) and any region in @regions {
      tables.by_region.get(region)?.get(year)?.figures.has(code) != true
    }
    else => false
  }
}

// Whether just the chosen cells have gained a gap, and nothing else has changed.
spec fn are_marked(
  before: Map<Text, Cell>,
  after: Map<Text, Cell>,
  is_chosen: fn(Text) -> Bool,
) -> Bool {
  every code: Text {
    after.has(code) == before.has(code)
      and known_at(after, code) == known_at(before, code)
      and every mark: Mark {
        has_mark(after, code, mark)
          == (has_mark(before, code, mark)
            or (mark is :gap and before.has(code) and is_chosen(code)))
      }
  }
}

// The country's table is the sum of all the regions' for the year, with a gap wherever one of them
// has no row to add.
pub spec fn Country.is_table_for(self, year: Int, table: NewTable, inputs: Inputs) -> Bool {
  is_sum_of(
    table,
    inputs,
    inputs.tables.by_region.keys(),
    year,
    row_mark => @is_left_out(table, inputs.tables, year, row_mark),
  )
}

// If a region's figure is missing or withheld, or it has no row or no table for it, the country has
// no count wherever that figure could have gone. That goes for a region with only kept records too.
pub proof fn unknowns_leave_no_count(
  country: Country,
  table: NewTable,
  inputs: Inputs,
  year: Int,
  region: Text,
  old_code: Text,
  new_code: Text,
) {
  spec tables = inputs.tables
  spec evidence = inputs.evidence
  spec figures = tables.by_region.get(region)?.get(year)?.figures else Map()

  require country.is_made_of(tables, evidence) and country.is_table_for(year, table, inputs)
  require is_in_country(region, tables, evidence)
  require figures.get(old_code) is not some(:published(_))

  claim if evidence.crosswalk(region, inputs.min_records) returns crosswalk
      and recast(figures, crosswalk) returns _ {
    (evidence.assigns(old_code) or table.unassigned.get(old_code)?.count() is none)
      and (crosswalk.get(old_code)?.reaches(new_code) != true
        or table.cells.get(new_code)?.count() is none)
  }

  prove tables.by_region.keys().has(region) == tables.by_region.has(region)
  if evidence.crosswalk(region, inputs.min_records) returns crosswalk
      and recast(figures, crosswalk) returns _ {
    own = inputs.recast_table(region, year)
    if not evidence.assigns(old_code) and table.unassigned.has(old_code) {
      gap = RowMark.unassigned(old_code, :gap)
      prove has_row_mark(own, gap) or country.is_left_out(table, tables, year, gap)
      prove has_row_mark(table, gap)
    }

    if crosswalk.get(old_code)?.reaches(new_code) == true and table.cells.has(new_code) {
      gap = RowMark.new_code(new_code, :gap)
      prove has_row_mark(own, gap) or country.is_left_out(table, tables, year, gap)
      prove has_row_mark(table, gap)
    }
  }
}

// The rest are the steps by which the series gets to the country's table. It adds a region's years
// in turn, and the regions in sorted order.
pub proof fn one_more_year(
  start: Sums,
  before: Sums,
  after: Sums,
  inputs: Inputs,
  region: Text,
  years: [Int],
  at: Size,
) {
  require at < years.size and not years[..at].has(years[at])
  require have_gained_years(start, before, inputs, region, years[..at])

  spec table = inputs.recast_table(region, years[at])

  require have_gained_one_table(before, after, years[at], table)
  require amount_in(table, :all_rows) == published_in_regions(inputs.tables, [region], years[at])

  claim have_gained_years(start, after, inputs, region, years[..at + 1])
}

pub proof fn one_more_region(before: Sums, after: Sums, inputs: Inputs, regions: [Text], at: Size) {
  require at < regions.size and are_sums_of(before, inputs, regions[..at])
  require inputs.tables.by_region.get(regions[at]) is some(years)
    and have_gained_years(before, after, inputs, regions[at], years.keys())
  claim are_sums_of(after, inputs, regions[..at + 1])
}

pub proof fn order_is_ignored(sums: Sums, inputs: Inputs, regions: [Text], reordered: [Text]) {
  require is_permutation(regions, reordered) and are_sums_of(sums, inputs, regions)
  claim are_sums_of(sums, inputs, reordered)

  prove every region: Text { regions.has(region) == reordered.has(region) }
}

pub proof fn Country.sums_give_its_table(self, year: Int, sums: Sums, inputs: Inputs) {
  require are_sums_of(sums, inputs, inputs.tables.by_region.keys())
  claim if sums.get(year) is some(sum) and @table(year, sum, inputs.tables) returns table {
    @is_table_for(year, table, inputs)
  }
}
