// Writes the recast series as CSV, sorted by region, year and code.
import ./csv_text { csv_text }
import ./evidence { Evidence }
import ./old_tables { OldTables }
import ./recast { recast }
import ./report { Report }
import ./series_rows { header, table_rows }
import ./shares { MinRecords }

// Passes the output to `add` a table at a time, so that it needn't all be in memory.
pub fn write_series<E>(
  tables: OldTables,
  evidence: Evidence,
  min_records: MinRecords,
  edit report: Report,
  add: fn([u8]) fails E,
) {
  add(header)
  for region in tables.by_region.keys().sorted() {
    if not evidence.has_region(region) { report.note_region_without_records(region) }
    crosswalk = evidence.crosswalk(region, min_records)
    years = tables.by_region[region]
    for year in years.keys().sorted() {
      old_table = years[year].figures
      new_table = recast(old_table, crosswalk)
      report.note_absent_rows(region, year, old_table, crosswalk)
      report.note_unassigned(new_table.unassigned)
      add(csv_text(table_rows(region, year, new_table)))
    }
  }
}
