// All that the regions' tables in a series are made from.
import ./evidence { Evidence }
import ./old_tables { OldTables }
import ./recast { NewTable, recast }
import ./shares { MinRecords }

pub data Inputs { tables: OldTables, evidence: Evidence, min_records: MinRecords }

// A region's own table for a year, if it has one, recast with that region's own shares.
pub spec fn Inputs.recast_table(self, region: Text, year: Int) -> NewTable? {
  opaque
  table = try @tables.by_region.get(region)?.get(year)
  recast(table.figures, @evidence.crosswalk(region, @min_records))
}
