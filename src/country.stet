// Adds up the regions' recast tables into one for the whole country in each year.
import ./old_tables { OldTables }
import ./recast { Cell, NewTable }

pub type Country { pub readonly name: Text, sums: Map<Int, NewTable> = Map() }

pub fn Country.new(name: Str) -> Country { Country { name } }

// Call this once for each table of each region.
pub fn Country.add(edit self, year: Int, table: NewTable) {
  @sums.get_or_insert(year, NewTable { cells: Map(), unassigned: Map() }).add(table)
}

pub fn Country.years(self) -> List<Int> { @sums.keys().sorted() }

fn mark_missing(edit cells: Map<Text, Cell>, is_missing: fn(Text) -> Bool) {
  for code in cells.keys() {
    if is_missing(code) { cells[code].add_gap(:missing) }
  }
}

// A region has no row to add for a year that it lacks, or for an unassigned code that its table
// lacks. Those figures are missing, and not zero.
pub fn Country.table(self, year: Int, tables: OldTables) -> NewTable {
  var table = @sums[year]
  lacks_a_region = tables.by_region.any((_, years) => not years.has(year))
  mark_missing(edit table.cells, _ => lacks_a_region)
  mark_missing(
    edit table.unassigned,
    code => tables.by_region.any((_, years) => years.get(year)?.figures.has(code) != true),
  )

  table
}
