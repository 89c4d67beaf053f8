// Writes the recast series as CSV, sorted by region, year and code.
import ./csv_text { csv_text }
import ./evidence { Evidence }
import ./figures { Count, Figure }
import ./old_tables { OldTables }
import ./recast { Cell, NewTable, recast }
import ./report { Report }
import ./shares { MinRecords }

const header = "region,year,new_code,count,quality,partial_count,basis,unassigned_old_code\n"

// A partial count that relies on a split needs both marks.
fn quality(cell: Cell) -> Text {
  claim (result == "exact") == (cell.gap is none and not cell.basis.is_estimate)
  claim cell.basis.is_estimate
    == (result == "estimated" or result == "missing+estimated" or result == "withheld+estimated")
  claim (cell.gap == :missing) == (result == "missing" or result == "missing+estimated")
  claim (cell.gap == :withheld) == (result == "withheld" or result == "withheld+estimated")

  match (cell.gap, cell.basis.is_estimate) {
    (none, false) => "exact"
    (none, true) => "estimated"
    (some(:missing), false) => "missing"
    (some(:missing), true) => "missing+estimated"
    (some(:withheld), false) => "withheld"
    (some(:withheld), true) => "withheld+estimated"
  }
}

fn number_or_blank(count: Count?) -> Text {
  if count is some(number) { "{number}" } else { "" }
}

fn table_rows(region: Str, year: Int, table: NewTable) -> List<List<Text>> {
  var rows = List<List<Text>>()
  for code in table.cells.keys().sorted() {
    cell = table.cells[code]
    count = number_or_blank(cell.count())
    partial = number_or_blank(cell.partial())
    basis = if cell.known is none { "" } else { cell.basis.name }
    rows.push([region, "{year}", code, count, quality(cell), partial, basis, ""])
  }

  for code in table.unassigned.keys().sorted() {
    (count, mark): (Text, Text) = match table.unassigned[code] {
      :published(number) => ("{number}", "exact")
      :unknown(gap) => ("", gap.name)
    }

    rows.push([region, "{year}", "", count, mark, "", "unassigned", code])
  }

  rows
}

// Passes the output to `add` a table at a time, so that it needn't all be in memory.
pub fn write_series<E>(
  tables: OldTables,
  evidence: Evidence,
  min_records: MinRecords,
  edit report: Report,
  add: fn([u8]) fails E,
) {
  add(header)
  for region in tables.by_region.keys().sorted() {
    if not evidence.has_region(region) { report.note_region_without_records(region) }
    crosswalk = evidence.crosswalk(region, min_records)
    years = tables.by_region[region]
    for year in years.keys().sorted() {
      old_table = years[year].figures
      new_table = recast(old_table, crosswalk)
      report.note_absent_rows(region, year, old_table, crosswalk)
      report.note_unassigned(new_table.unassigned)
      add(csv_text(table_rows(region, year, new_table)))
    }
  }
}
