// Adds up the regions' recast tables into one for the whole country in each year.
import ./old_tables { OldTables }
import ./recast { Cell, NewTable }

pub type Country { pub readonly name: Text, sums: Map<Int, NewTable> = Map() }

pub type Refusal = name_is_a_region | too_many_in(year: Int)

fn totals_by_year(tables: OldTables) -> Map<Int, i128> {
  var totals = Map<Int, i128>()
  for _, years in tables.by_region {
    for year, table in years { totals.get_or_insert(year, 0) += i128(table.total) }
  }

  totals
}

// Fails unless these tables can be added up under this name. No sum of a year's counts can overflow
// as long as its total doesn't.
pub fn Country.new(name: Str, tables: OldTables) -> Country {
  if tables.by_region.has(name) { fail Refusal.name_is_a_region }

  totals = totals_by_year(tables)
  for year in totals.keys().sorted() {
    if totals[year] > Int.max_value() { fail Refusal.too_many_in(year) }
  }

  Country { name }
}

// Call this once for each table of each region.
pub fn Country.add(edit self, year: Int, table: NewTable) {
  @sums.get_or_insert(year, NewTable { cells: Map(), unassigned: Map() }).add(table)
}

pub fn Country.years(self) -> List<Int> { @sums.keys().sorted() }

fn mark_missing(edit cells: Map<Text, Cell>, is_missing: fn(Text) -> Bool) {
  for code in cells.keys() {
    if is_missing(code) { cells[code].add_gap(:missing) }
  }
}

// A region has no row to add for a year that it lacks, or for an unassigned code that its table
// lacks. Those figures are missing, and not zero.
pub fn Country.table(self, year: Int, tables: OldTables) -> NewTable {
  var table = @sums[year]
  lacks_a_region = tables.by_region.any((_, years) => not years.has(year))
  mark_missing(edit table.cells, _ => lacks_a_region)
  mark_missing(
    edit table.unassigned,
    code => tables.by_region.any((_, years) => years.get(year)?.figures.has(code) != true),
  )

  table
}
