// Writes the recast series as CSV, sorted by region, year and code, and then the country's tables.
part country_rules

import ./country {
  Amount, Country, Sign, amount_in, has_gained, has_sign, is_in_country, is_left_out, old_total,
  published_in,
}
import ./csv_text { csv_text }
import ./evidence { Evidence, is_total }
import ./old_tables { OldTables, YearTable }
import ./recast { NewTable, recast }
import ./report { Measure, Report, measure_of_figure }
import ./series_rows { header, table_rows }
import ./shares { MinRecords }

type Years = Map<Int, YearTable>

// An old code's figures in some of a region's years, added up.
spec fn in_years(years: Years, which: [Int], old_code: Text, measure: Measure) -> Int {
  which.sum(year => measure_of_figure(years.get(year)?.figures.get(old_code), measure))
}

// The same, in every year of some regions.
spec fn in_regions(tables: OldTables, which: [Text], old_code: Text, measure: Measure) -> Int {
  which.sum(region => if tables.by_region.get(region) is some(years) {
    in_years(years, years.keys(), old_code, measure)
  } else {
    0
  })
}

// Whether the report has gained the amounts of the old codes that are unassigned, and no others.
spec fn has_noted(
  before: Report,
  after: Report,
  evidence: Evidence,
  amount: fn(Text, Measure) -> Int,
) -> Bool {
  every code: Text {
    every measure: Measure {
      gain = if evidence.assigns(code) { 0 } else { amount(code, measure) }
      after.noted(code, measure) == before.noted(code, measure) + gain
    }
  }
}

fn write_region<E>(
  region: Str,
  years: Years,
  evidence: Evidence,
  min_records: MinRecords,
  edit report: Report,
  edit country: Country?,
  add: fn([u8]) fails E,
) {
  claim if succeeds {
    has_noted(
      old report,
      report,
      evidence,
      (code, measure) => in_years(years, years.keys(), code, measure),
    )
  }

  // The country gains each of the region's tables, just once.
  claim country?.name == (old country)?.name and country?.regions == (old country)?.regions
  claim if succeeds and country is not none {
    every year: Int {
      has_gained(
        (old country)?.sums.get(year),
        country?.sums.get(year),
        recast_in(region, years, year, evidence, min_records),
      )
        and amount_in(recast_in(region, years, year, evidence, min_records), :all_rows)
          == published_in(years, year)
    }
  }

  if not evidence.has_region(region) { report.note_region_without_records(region) }
  crosswalk = evidence.crosswalk(region, min_records)
  in_order = years.keys().sorted()
  for at, year in in_order {
    invariant has_noted(
      old report,
      report,
      evidence,
      (code, measure) => in_years(years, in_order[..at], code, measure),
    )

    invariant country?.name == (old country)?.name and country?.regions == (old country)?.regions
    invariant country is none or every other: Int {
      if in_order[..at].has(other) {
        has_gained(
          (old country)?.sums.get(other),
          country?.sums.get(other),
          recast_in(region, years, other, evidence, min_records),
        )
          and amount_in(recast_in(region, years, other, evidence, min_records), :all_rows)
            == published_in(years, other)
      } else {
        identical(country?.sums.get(other), (old country)?.sums.get(other))
      }
    }

    old_table = years[year].figures
    new_table = recast(old_table, crosswalk)
    report.note_table(region, year, old_table, crosswalk, new_table.unassigned)
    if edit country is some(whole) { whole.add(year, new_table) }
    add(csv_text(table_rows(region, year, new_table)))
  }
}

fn write_regions<E>(
  tables: OldTables,
  evidence: Evidence,
  min_records: MinRecords,
  edit report: Report,
  edit country: Country?,
  add: fn([u8]) fails E,
) {
  proved require if country is some(whole) { whole.sums.is_empty() }

  // Rows are only made from a region's own table for that year, and that region's own shares.
  claim before table_rows(region, year, new_table) {
    tables.by_region.get(region)?.get(year) is some(table)
      and identical(new_table, recast(table.figures, evidence.crosswalk(region, min_records)))
  }

  // The report gets each figure whose code is unassigned, in every region and year, just once.
  claim if succeeds {
    has_noted(
      old report,
      report,
      evidence,
      (code, measure) => in_regions(tables, tables.by_region.keys(), code, measure),
    )
  }

  claim country?.name == (old country)?.name and country?.regions == (old country)?.regions
  claim if succeeds and country is some(whole) {
    every year: Int {
      is_sum_of(whole.sums.get(year), tables, tables.by_region.keys(), year, evidence, min_records)
    }
  }

  regions = tables.by_region.keys().sorted()
  for at, region in regions {
    invariant has_noted(
      old report,
      report,
      evidence,
      (code, measure) => in_regions(tables, regions[..at], code, measure),
    )

    invariant country?.name == (old country)?.name and country?.regions == (old country)?.regions
    invariant country is none or every year: Int {
      is_sum_of(country?.sums.get(year), tables, regions[..at], year, evidence, min_records)
    }

    years = tables.by_region[region]
    write_region(region, years, evidence, min_records, edit report, edit country, add)
  }
}

fn write_country<E>(country: Country, tables: OldTables, add: fn([u8]) fails E) {
  for year in country.years() {
    add(csv_text(table_rows(country.name, year, country.table(year, tables))))
  }
}

// Passes the output to `add` a table at a time, so that it needn't all be in memory.
pub fn write_series<E>(
  tables: OldTables,
  evidence: Evidence,
  min_records: MinRecords,
  take country: Country?,
  edit report: Report,
  add: fn([u8]) fails E,
) {
  proved require if country is some(whole) {
    whole.sums.is_empty() and not tables.by_region.has(whole.name) and every region: Text {
      whole.regions.has(region) == is_in_country(region, tables, evidence)
    }
  }

  // No totals are added into the country, and its own records are no evidence.
  proved require if country is some(whole) {
    (every region, _ in tables.by_region { not is_total(region) })
      and every record in evidence.records { record.region != whole.name }
  }

  // A region's rows are made from its own table and shares, with a country or without. Any other
  // rows are the country's, and are the sum of the regions'.
  claim before table_rows(name, year, new_table) {
    if tables.by_region.has(name) {
      identical(some(new_table), table_of(tables, name, year, evidence, min_records))
    } else {
      (old country)?.name == name
        and is_country_table(new_table, tables, year, evidence, min_records)
    }
  }

  // The report has the regions' unassigned figures, and none of the country's.
  claim if succeeds {
    has_noted(
      old report,
      report,
      evidence,
      (code, measure) => in_regions(tables, tables.by_region.keys(), code, measure),
    )
  }

  add(header)
  write_regions(tables, evidence, min_records, edit report, edit country, add)
  if country is some(whole) {
    prove every year: Int {
      if whole.sums.has(year) and whole.table(year, tables) returns table {
        is_country_table(table, tables, year, evidence, min_records)
      }
    } by {
      sum_gives_country_table(whole, tables, year, evidence, min_records)
    }

    report.note_lacking_tables(whole.lacking(tables))
    write_country(whole, tables, add)
  }
}
