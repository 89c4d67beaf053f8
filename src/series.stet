// Writes the recast series as CSV, sorted by region, year and code, and then the country's tables.
import ./country {
  Country, Sums, add_to_sums, are_sums_of, have_gained_years, one_more_region, one_more_year,
  order_is_ignored,
}
import ./csv_text { csv_text }
import ./evidence { Evidence }
import ./inputs { Inputs }
import ./old_tables { OldTables, YearTable }
import ./recast { recast }
import ./report { Measure, Report, measure_of_figure }
import ./series_rows { header, table_rows }

type Years = Map<Int, YearTable>

// An old code's figures in some of a region's years, added up.
spec fn in_years(years: Years, which: [Int], old_code: Text, measure: Measure) -> Int {
  which.sum(year => measure_of_figure(years.get(year)?.figures.get(old_code), measure))
}

// The same, in every year of some regions.
spec fn in_regions(tables: OldTables, which: [Text], old_code: Text, measure: Measure) -> Int {
  which.sum(region => if tables.by_region.get(region) is some(years) {
    in_years(years, years.keys(), old_code, measure)
  } else {
    0
  })
}

// Whether the report has gained the amounts of the old codes that are unassigned, and no others.
spec fn has_noted(
  before: Report,
  after: Report,
  evidence: Evidence,
  amount: fn(Text, Measure) -> Int,
) -> Bool {
  every code: Text {
    every measure: Measure {
      gain = if evidence.assigns(code) { 0 } else { amount(code, measure) }
      after.noted(code, measure) == before.noted(code, measure) + gain
    }
  }
}

// If there's a country, this also adds the region's tables to `sums`.
fn write_region<E>(
  region: Str,
  inputs: Inputs,
  has_country: Bool,
  edit sums: Sums,
  edit report: Report,
  add: fn([u8]) fails E,
) {
  proved require inputs.tables.by_region.has(region)
  claim if succeeds {
    has_noted(
      old report,
      report,
      inputs.evidence,
      (code, measure) => in_regions(inputs.tables, [region], code, measure),
    )
  }

  claim if succeeds and has_country {
    have_gained_years(old sums, sums, inputs, region, inputs.tables.by_region[region].keys())
  }

  if not inputs.evidence.has_region(region) { report.note_region_without_records(region) }
  crosswalk = inputs.evidence.crosswalk(region, inputs.min_records)
  years = inputs.tables.by_region[region]
  in_order = years.keys().sorted()
  for at, year in in_order {
    invariant has_noted(
      old report,
      report,
      inputs.evidence,
      (code, measure) => in_years(years, in_order[..at], code, measure),
    )

    invariant not has_country or have_gained_years(old sums, sums, inputs, region, in_order[..at])

    old_table = years[year].figures
    new_table = recast(old_table, crosswalk)
    prove identical(some(new_table), inputs.recast_table(region, year))
    report.note_table(region, year, old_table, crosswalk, new_table.unassigned)
    if has_country {
      spec before = sums
      add_to_sums(edit sums, year, new_table)
      proof one_more_year(old sums, before, sums, inputs, region, in_order, at)
    }

    add(csv_text(table_rows(region, year, new_table)))
  }
}

// Passes the output to `add` a table at a time, so that it needn't all be in memory.
pub fn write_series<E>(
  inputs: Inputs,
  country: Country?,
  edit report: Report,
  add: fn([u8]) fails E,
) {
  proved require if country is some(whole) { whole.is_made_of(inputs.tables, inputs.evidence) }

  // A region's rows are made from its own table and shares, with a country or without. Any other
  // rows are the country's, and are the sum of the regions'.
  claim before table_rows(name, year, new_table) {
    if inputs.tables.by_region.has(name) {
      identical(some(new_table), inputs.recast_table(name, year))
    } else {
      country is some(whole) and whole.name == name and whole.is_table_for(year, new_table, inputs)
    }
  }

  // The report gets each of the regions' unassigned figures just once, and none of the country's.
  claim if succeeds {
    has_noted(
      old report,
      report,
      inputs.evidence,
      (code, measure) => in_regions(inputs.tables, inputs.tables.by_region.keys(), code, measure),
    )
  }

  add(header)
  var sums: Sums = Map()
  has_country = country is not none
  regions = inputs.tables.by_region.keys().sorted()
  for at, region in regions {
    invariant has_noted(
      old report,
      report,
      inputs.evidence,
      (code, measure) => in_regions(inputs.tables, regions[..at], code, measure),
    )

    invariant not has_country or are_sums_of(sums, inputs, regions[..at])

    spec before = sums
    write_region(region, inputs, has_country, edit sums, edit report, add)
    prove if has_country { are_sums_of(sums, inputs, regions[..at + 1]) } by {
      one_more_region(before, sums, inputs, regions, at)
    }
  }

  whole = country else return
  proof order_is_ignored(sums, inputs, regions, inputs.tables.by_region.keys())
  years = sums.keys().sorted()
  report.note_lacking_tables(whole.lacking_tables(years, inputs.tables))
  for year in years {
    proof whole.sums_give_its_table(year, sums, inputs)
    add(csv_text(table_rows(whole.name, year, whole.table(year, sums[year], inputs.tables))))
  }
}
