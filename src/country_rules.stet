// What the country's tables have to hold, stated of the regions' tables.
part of series

// A region's recast table for a year, if it has one.
spec fn recast_in(
  region: Text,
  years: Years,
  year: Int,
  evidence: Evidence,
  min_records: MinRecords,
) -> NewTable? {
  table = try years.get(year)
  recast(table.figures, evidence.crosswalk(region, min_records))
}

// Whether a table has just the amounts and marks of these regions' tables for the year.
spec fn is_sum_of(
  sum: NewTable?,
  tables: OldTables,
  which: [Text],
  year: Int,
  evidence: Evidence,
  min_records: MinRecords,
) -> Bool {
  (sum is not none) == (any region in which { tables.by_region.get(region)?.has(year) == true })
    and amount_in(sum, :all_rows)
      == which.sum(region => if tables.by_region.get(region) is some(years) {
        published_in(years, year)
      } else {
        0
      })
    and (every amount: Amount {
      amount_in(sum, amount) == which.sum(
        region => amount_in(table_of(tables, region, year, evidence, min_records), amount)
      )
    })
    and every sign: Sign {
      has_sign(sum, sign) == any region in which {
        has_sign(table_of(tables, region, year, evidence, min_records), sign)
      }
    }
}

spec fn table_of(
  tables: OldTables,
  region: Text,
  year: Int,
  evidence: Evidence,
  min_records: MinRecords,
) -> NewTable? {
  recast_in(region, try tables.by_region.get(region), year, evidence, min_records)
}

spec fn is_lacking(
  table: NewTable,
  tables: OldTables,
  evidence: Evidence,
  year: Int,
  sign: Sign,
) -> Bool {
  is_left_out(table, tables, region => is_in_country(region, tables, evidence), year, sign)
}

// Whether a table is the sum of all the regions' for the year, with a gap wherever one of them has
// no row to add. It holds just the published old counts, as theirs do together.
spec fn is_country_table(
  table: NewTable,
  tables: OldTables,
  year: Int,
  evidence: Evidence,
  min_records: MinRecords,
) -> Bool {
  regions = tables.by_region.keys()
  amount_in(table, :all_rows) == old_total(tables, year)
    and (every amount: Amount {
      amount_in(table, amount) == regions.sum(
        region => amount_in(table_of(tables, region, year, evidence, min_records), amount)
      )
    })
    and every sign: Sign {
      has_sign(table, sign)
        == (is_lacking(table, tables, evidence, year, sign) or any region in regions {
          has_sign(table_of(tables, region, year, evidence, min_records), sign)
        })
    }
}

proof fn sum_gives_country_table(
  country: Country,
  sum: NewTable,
  tables: OldTables,
  year: Int,
  evidence: Evidence,
  min_records: MinRecords,
) {
  require is_sum_of(sum, tables, tables.by_region.keys(), year, evidence, min_records)
  require every region: Text {
    country.regions.has(region) == is_in_country(region, tables, evidence)
  }

  claim if country.table(year, sum, tables) returns table {
    is_country_table(table, tables, year, evidence, min_records)
  }
}

// If a region's figure is missing or withheld, or it has no row or no table for it, the country has
// no count wherever that figure could have gone. That goes for a region with only kept records too.
pub proof fn unknowns_leave_no_count(
  table: NewTable,
  tables: OldTables,
  year: Int,
  evidence: Evidence,
  min_records: MinRecords,
  region: Text,
  old_code: Text,
  new_code: Text,
) {
  require is_country_table(table, tables, year, evidence, min_records)
  require tables.by_region.has(region) or evidence.has_kept_records(region)

  spec figures = tables.by_region.get(region)?.get(year)?.figures else Map()

  require figures.get(old_code) is not some(:published(_))

  claim if evidence.crosswalk(region, min_records) returns crosswalk
      and recast(figures, crosswalk) returns _ {
    (evidence.assigns(old_code) or table.unassigned.get(old_code)?.count() is none)
      and (crosswalk.get(old_code)?.reaches(new_code) != true
        or table.cells.get(new_code)?.count() is none)
  }

  prove tables.by_region.keys().has(region) == tables.by_region.has(region)
  if evidence.crosswalk(region, min_records) returns crosswalk
      and recast(figures, crosswalk) returns _ {
    own = table_of(tables, region, year, evidence, min_records)
    if not evidence.assigns(old_code) and table.unassigned.has(old_code) {
      gap = Sign.unassigned(old_code, :gap)
      prove has_sign(own, gap) or is_lacking(table, tables, evidence, year, gap)
      prove has_sign(table, gap)
    }

    if crosswalk.get(old_code)?.reaches(new_code) == true and table.cells.has(new_code) {
      gap = Sign.new_code(new_code, :gap)
      prove has_sign(own, gap) or is_lacking(table, tables, evidence, year, gap)
      prove has_sign(table, gap)
    }
  }
}
