// Adds up the regions' recast tables into one for the whole country in each year.
import ./evidence { Evidence, is_total }
import ./old_tables { OldTables, YearTable }
import ./recast { Cell, Mark, NewTable, has_mark, known_at, known_sum, published_sum }

pub type Country {
  pub readonly name: Text,
  pub readonly regions: List<Text>,  // In order. Some may have no tables.
}

// The regions' recast tables, added up for each year.
pub type Sums = Map<Int, NewTable>

pub spec fn is_in_country(region: Text, tables: OldTables, evidence: Evidence) -> Bool {
  tables.by_region.has(region) or evidence.has_kept_records(region)
}

pub type Refusal =
  | name_is_a_region
  | name_is_in_the_records
  | has_totals(region: Text)
  | too_many_in(year: Int)

// The number in one row of a table, or in all of them together.
pub spec type Amount = new_code(Text) | unassigned(Text) | all_rows

pub spec fn amount_in(table: NewTable?, amount: Amount) -> Int {
  some(rows) = table else return 0
  match amount {
    :new_code(code) => known_at(rows.cells, code)
    :unassigned(code) => known_at(rows.unassigned, code)
    :all_rows => known_sum(rows.cells) + known_sum(rows.unassigned)
  }
}

// A mark on one row of a table.
pub spec type Sign = new_code(Text, Mark) | unassigned(Text, Mark)

pub spec fn has_sign(table: NewTable?, sign: Sign) -> Bool {
  some(rows) = table else return false
  match sign {
    :new_code(code, mark) => has_mark(rows.cells, code, mark)
    :unassigned(code, mark) => has_mark(rows.unassigned, code, mark)
  }
}

pub spec fn published_in(years: Map<Int, YearTable>, year: Int) -> Int {
  if years.get(year) is some(table) { published_sum(table.figures) } else { 0 }
}

// The published old counts of all the regions in one year.
pub spec fn old_total(tables: OldTables, year: Int) -> Int {
  tables.by_region.entry_list().sum(entry => published_in(entry.value, year))
}

fn totals_by_year(tables: OldTables) -> Map<Int, i128> {
  claim every year: Int { (result.get(year) else 0) == old_total(tables, year) }

  var totals = Map<Int, i128>()
  for _, years in tables.by_region {
    invariant every year: Int {
      (totals.get(year) else 0) + _rest.entry_list().sum(entry => published_in(entry.value, year))
        == old_total(tables, year)
    }

    spec before = totals
    for year, table in years {
      invariant every other: Int {
        gain = if _rest.has(other) { 0 } else { published_in(years, other) }
        (totals.get(other) else 0) == (before.get(other) else 0) + gain
      }

      totals.get_or_insert(year, 0) += i128(table.total)
    }
  }

  totals
}

// Fails unless these tables can be added up under this name. No sum of a year's counts can overflow
// as long as its total doesn't.
pub fn Country.new(name: Str, tables: OldTables, evidence: Evidence) -> Country {
  claim fails
    == (tables.by_region.has(name)
      or evidence.named_regions.has(name)
      or (any region, _ in tables.by_region { is_total(region) })
      or any year: Int { old_total(tables, year) > Int.max_value() })
  claim if succeeds { result.name == name }
  claim if succeeds {
    every region: Text {
      result.regions.has(region) == is_in_country(region, tables, evidence)
    }
  }

  if tables.by_region.has(name) { fail Refusal.name_is_a_region }
  if evidence.named_regions.has(name) { fail Refusal.name_is_in_the_records }
  for region, _ in tables.by_region {
    if is_total(region) { fail Refusal.has_totals(region) }
  }

  totals = totals_by_year(tables)
  for year in totals.keys().sorted() {
    if totals[year] > Int.max_value() { fail Refusal.too_many_in(year) }
  }

  without_tables =
    evidence.regions_with_kept_records().filter(region => not tables.by_region.has(region))
  Country { name, regions: (tables.by_region.keys() + without_tables).sorted() }
}

// Whether the country's table for a year has gained another's amounts and marks, and no others.
pub spec fn has_gained(before: NewTable?, after: NewTable?, table: NewTable?) -> Bool {
  (after is none) == (before is none and table is none)
    and (every amount: Amount {
      amount_in(after, amount) == amount_in(before, amount) + amount_in(table, amount)
    })
    and every sign: Sign {
      has_sign(after, sign) == (has_sign(before, sign) or has_sign(table, sign))
    }
}

// Call this once for each table of each region.
pub fn add_to_sums(edit sums: Sums, year: Int, table: NewTable) {
  claim has_gained((old sums).get(year), sums.get(year), table)
  claim every other: Int {
    other == year or identical(sums.get(other), (old sums).get(other))
  }

  sums.get_or_insert(year, NewTable { cells: Map(), unassigned: Map() }).add(table)
}

// How many tables the regions lack, and the first of them.
pub data Lacking { tables: Int, region: Text, year: Int }

// `years` has all those of the old tables, in order.
pub fn Country.lacking(self, years: [Int], tables: OldTables) -> Lacking? {
  count = @regions.sum(region => years.size - (tables.by_region.get(region)?.size else 0))
  for region in @regions {
    year = years.first_where(year => tables.figures_of(region, year) is none) else continue
    return Lacking { tables: count, region, year }
  }

  none
}

// Whether just the chosen cells have gained a gap, and nothing else has changed.
spec fn are_marked(
  before: Map<Text, Cell>,
  after: Map<Text, Cell>,
  is_chosen: fn(Text) -> Bool,
) -> Bool {
  every code: Text {
    after.has(code) == before.has(code)
      and known_at(after, code) == known_at(before, code)
      and every mark: Mark {
        has_mark(after, code, mark)
          == (has_mark(before, code, mark)
            or (mark is :gap and before.has(code) and is_chosen(code)))
      }
  }
}

// Whether this is the gap that's due on a row of the sum, because some region has no row to add.
pub spec fn is_left_out(
  sum: NewTable,
  tables: OldTables,
  is_region: fn(Text) -> Bool,
  year: Int,
  sign: Sign,
) -> Bool {
  match sign {
    :new_code(code, :gap) => sum.cells.has(code) and any region: Text {
      is_region(region) and tables.by_region.get(region)?.has(year) != true
    }
    :unassigned(code, :gap) => sum.unassigned.has(code) and any region: Text {
      is_region(region) and tables.by_region.get(region)?.get(year)?.figures.has(code) != true
    }
    else => false
  }
}

fn mark_missing(edit cells: Map<Text, Cell>, is_missing: fn(Text) -> Bool) {
  claim known_sum(cells) == known_sum(old cells)
  claim are_marked(old cells, cells, is_missing)

  codes = cells.keys()
  for at, code in codes {
    invariant known_sum(cells) == known_sum(old cells)
    invariant are_marked(old cells, cells, key => codes[..at].has(key) and is_missing(key))

    if is_missing(code) { cells[code].add_gap(:missing) }
  }
}

// A region has no row to add for a year that it lacks, or for an unassigned code that its table
// lacks. Those figures are missing, and not zero.
pub fn Country.table(self, year: Int, sum: NewTable, tables: OldTables) -> NewTable {
  claim every amount: Amount { amount_in(result, amount) == amount_in(sum, amount) }
  claim every sign: Sign {
    has_sign(result, sign)
      == (has_sign(sum, sign)
        or is_left_out(result, tables, region => @regions.has(region), year, sign))
  }

  var table = sum
  lacks_a_region = @regions.any(region => tables.figures_of(region, year) is none)
  mark_missing(edit table.cells, _ => lacks_a_region)
  mark_missing(
    edit table.unassigned,
    code => @regions.any(region => tables.figures_of(region, year)?.has(code) != true),
  )

  table
}
