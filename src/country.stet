// Adds up the regions' recast tables into one for the whole country in each year. The terms of
// the claims here are defined in country_rules.stet.
part country_rules

import ./evidence { Evidence }
import ./inputs { Inputs }
import ./names { is_total }
import ./old_tables { OldTables, YearTable }
import ./recast { Cell, Mark, NewTable, has_mark, known_at, known_sum, published_sum, recast }

pub type Country {
  pub readonly name: Text,
  pub readonly regions: List<Text>,  // In order. Some may have no tables.
}

// The regions' recast tables, added up for each year.
pub type Sums = Map<Int, NewTable>

pub type Refusal =
  | name_is_a_region
  | name_is_in_the_records
  | has_totals(region: Text)
  | too_many_in(year: Int)

fn totals_by_year(tables: OldTables) -> Map<Int, i128> {
  claim every year: Int { (result.get(year) else 0) == old_total(tables, year) }

  var totals = Map<Int, i128>()
  for _, years in tables.by_region {
    invariant every year: Int {
      (totals.get(year) else 0)
          + _rest.entry_list().sum(entry => published_in_region(entry.value, year))
        == old_total(tables, year)
    }

    spec before = totals
    for year, table in years {
      invariant every other: Int {
        gain = if _rest.has(other) { 0 } else { published_in_region(years, other) }
        (totals.get(other) else 0) == (before.get(other) else 0) + gain
      }

      totals.get_or_insert(year, 0) += i128(table.total)
    }
  }

  totals
}

// Fails unless these tables can be added up under this name. No sum of a year's counts can overflow
// as long as its total doesn't.
pub fn Country.new(name: Str, tables: OldTables, evidence: Evidence) -> Country {
  claim fails
    == (tables.by_region.has(name)
      or evidence.named_regions.has(name)
      or (any region, _ in tables.by_region { is_total(region) })
      or any year: Int { old_total(tables, year) > Int.max_value() })
  claim if succeeds { result.name == name and result.is_made_of(tables, evidence) }

  if tables.by_region.has(name) { fail Refusal.name_is_a_region }
  if evidence.named_regions.has(name) { fail Refusal.name_is_in_the_records }
  for region, _ in tables.by_region {
    if is_total(region) { fail Refusal.has_totals(region) }
  }

  totals = totals_by_year(tables)
  for year in totals.keys().sorted() {
    if totals[year] > Int.max_value() { fail Refusal.too_many_in(year) }
  }

  without_tables =
    evidence.regions_with_kept_records().filter(region => not tables.by_region.has(region))
  Country { name, regions: (tables.by_region.keys() + without_tables).sorted() }
}

// Call this once for each table of each region.
pub fn add_to_sums(edit sums: Sums, year: Int, table: NewTable) {
  claim have_gained_one_table(old sums, sums, year, table)

  sums.get_or_insert(year, NewTable { cells: Map(), unassigned: Map() }).add(table)
}

// How many tables the regions lack, and the first of them.
pub data LackingTables { tables: Int, region: Text, year: Int }

// `years` has all those of the old tables, in order.
pub fn Country.lacking_tables(self, years: [Int], tables: OldTables) -> LackingTables? {
  count = @regions.sum(region => years.size - (tables.by_region.get(region)?.size else 0))
  for region in @regions {
    year = years.first_where(year => tables.figures_of(region, year) is none) else continue
    return LackingTables { tables: count, region, year }
  }

  none
}

fn mark_missing(edit cells: Map<Text, Cell>, is_missing: fn(Text) -> Bool) {
  claim known_sum(cells) == known_sum(old cells)
  claim are_marked(old cells, cells, is_missing)

  codes = cells.keys()
  for at, code in codes {
    invariant known_sum(cells) == known_sum(old cells)
    invariant are_marked(old cells, cells, key => codes[..at].has(key) and is_missing(key))

    if is_missing(code) { cells[code].add_gap(:missing) }
  }
}

// A region has no row to add for a year that it lacks, or for an unassigned code that its table
// lacks. Those figures are missing, and not zero.
pub fn Country.table(self, year: Int, sum: NewTable, tables: OldTables) -> NewTable {
  claim every amount: Amount { amount_in(result, amount) == amount_in(sum, amount) }
  claim every mark: RowMark {
    has_row_mark(result, mark)
      == (has_row_mark(sum, mark) or @is_left_out(result, tables, year, mark))
  }

  var table = sum
  lacks_a_region = @regions.any(region => tables.figures_of(region, year) is none)
  mark_missing(edit table.cells, _ => lacks_a_region)
  mark_missing(
    edit table.unassigned,
    code => @regions.any(region => tables.figures_of(region, year)?.has(code) != true),
  )

  table
}
