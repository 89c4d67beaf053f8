// Writes the recast series as CSV, sorted by region, year and code, and then the country's tables.
part country_rules

import ./country {
  Amount, Country, Sign, Sums, add_to_sums, amount_in, has_gained, has_sign, is_in_country,
  is_left_out, old_total, published_in,
}
import ./csv_text { csv_text }
import ./evidence { Evidence, is_total }
import ./old_tables { OldTables, YearTable }
import ./recast { NewTable, recast }
import ./report { Measure, Report, measure_of_figure }
import ./series_rows { header, table_rows }
import ./shares { MinRecords }

type Years = Map<Int, YearTable>

// An old code's figures in some of a region's years, added up.
spec fn in_years(years: Years, which: [Int], old_code: Text, measure: Measure) -> Int {
  which.sum(year => measure_of_figure(years.get(year)?.figures.get(old_code), measure))
}

// The same, in every year of some regions.
spec fn in_regions(tables: OldTables, which: [Text], old_code: Text, measure: Measure) -> Int {
  which.sum(region => if tables.by_region.get(region) is some(years) {
    in_years(years, years.keys(), old_code, measure)
  } else {
    0
  })
}

// Whether the report has gained the amounts of the old codes that are unassigned, and no others.
spec fn has_noted(
  before: Report,
  after: Report,
  evidence: Evidence,
  amount: fn(Text, Measure) -> Int,
) -> Bool {
  every code: Text {
    every measure: Measure {
      gain = if evidence.assigns(code) { 0 } else { amount(code, measure) }
      after.noted(code, measure) == before.noted(code, measure) + gain
    }
  }
}

fn write_region<E>(
  region: Str,
  years: Years,
  evidence: Evidence,
  min_records: MinRecords,
  has_country: Bool,
  edit sums: Sums,
  edit report: Report,
  add: fn([u8]) fails E,
) {
  claim if succeeds {
    has_noted(
      old report,
      report,
      evidence,
      (code, measure) => in_years(years, years.keys(), code, measure),
    )
  }

  // The country gains each of the region's tables, just once.
  claim if succeeds and has_country {
    every year: Int {
      has_gained(
        (old sums).get(year),
        sums.get(year),
        recast_in(region, years, year, evidence, min_records),
      )
        and amount_in(recast_in(region, years, year, evidence, min_records), :all_rows)
          == published_in(years, year)
    }
  }

  if not evidence.has_region(region) { report.note_region_without_records(region) }
  crosswalk = evidence.crosswalk(region, min_records)
  in_order = years.keys().sorted()
  for at, year in in_order {
    invariant has_noted(
      old report,
      report,
      evidence,
      (code, measure) => in_years(years, in_order[..at], code, measure),
    )

    invariant not has_country or every other: Int {
      if in_order[..at].has(other) {
        has_gained(
          (old sums).get(other),
          sums.get(other),
          recast_in(region, years, other, evidence, min_records),
        )
          and amount_in(recast_in(region, years, other, evidence, min_records), :all_rows)
            == published_in(years, other)
      } else {
        identical(sums.get(other), (old sums).get(other))
      }
    }

    old_table = years[year].figures
    new_table = recast(old_table, crosswalk)
    report.note_table(region, year, old_table, crosswalk, new_table.unassigned)
    if has_country { add_to_sums(edit sums, year, new_table) }
    add(csv_text(table_rows(region, year, new_table)))
  }
}

// Passes the output to `add` a table at a time, so that it needn't all be in memory.
pub fn write_series<E>(
  tables: OldTables,
  evidence: Evidence,
  min_records: MinRecords,
  country: Country?,
  edit report: Report,
  add: fn([u8]) fails E,
) {
  proved require if country is some(whole) {
    not tables.by_region.has(whole.name) and every region: Text {
      whole.regions.has(region) == is_in_country(region, tables, evidence)
    }
  }

  // No totals are added into the country, and its own records are no evidence.
  proved require if country is some(whole) {
    (every region, _ in tables.by_region { not is_total(region) })
      and every record in evidence.records { record.region != whole.name }
  }

  // A region's rows are made from its own table and shares, with a country or without. Any other
  // rows are the country's, and are the sum of the regions'.
  claim before table_rows(name, year, new_table) {
    if tables.by_region.has(name) {
      identical(some(new_table), table_of(tables, name, year, evidence, min_records))
    } else {
      country?.name == name and is_country_table(new_table, tables, year, evidence, min_records)
    }
  }

  // The report has the regions' unassigned figures, and none of the country's.
  claim if succeeds {
    has_noted(
      old report,
      report,
      evidence,
      (code, measure) => in_regions(tables, tables.by_region.keys(), code, measure),
    )
  }

  add(header)
  var sums: Sums = Map()
  has_country = country is not none
  regions = tables.by_region.keys().sorted()
  for at, region in regions {
    invariant has_noted(
      old report,
      report,
      evidence,
      (code, measure) => in_regions(tables, regions[..at], code, measure),
    )

    invariant not has_country or every year: Int {
      is_sum_of(sums.get(year), tables, regions[..at], year, evidence, min_records)
    }

    write_region(
      region,
      tables.by_region[region],
      evidence,
      min_records,
      has_country,
      edit sums,
      edit report,
      add,
    )
  }

  whole = country else return
  years = sums.keys().sorted()
  report.note_lacking_tables(whole.lacking(years, tables))
  for year in years {
    proof sum_gives_country_table(whole, sums[year], tables, year, evidence, min_records)
    add(csv_text(table_rows(whole.name, year, whole.table(year, sums[year], tables))))
  }
}
