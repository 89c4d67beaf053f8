// The historical tables, gathered from any number of files, with one for each region and year.
import ./figures { Count, Figure, parse_figure }
import ./recast { OldTable, published_sum }
import ./sheet { Sheet, has_columns }

pub type YearTable {
  pub readonly figures: OldTable = Map(),
  // No sum of the table's counts can overflow as long as this doesn't.
  pub readonly total: Count = 0,
}
  claim @total == published_sum(@figures)

// Returns false if the total would be too large.
fn YearTable.add(edit self, code: Str, figure: Figure) -> Bool {
  proved require not @figures.has(code)

  if figure is :published(count) { @total = @total.checked_add(count) else return false }
  @figures[code] = figure
  true
}

pub type OldTables { pub readonly by_region: Map<Text, Map<Int, YearTable>> = Map() }

pub fn OldTables.new() -> OldTables { OldTables {} }

pub fn OldTables.figures_of(self, region: Str, year: Int) -> read OldTable? {
  from self

  @by_region.get(region)?.get(year)?.figures
}

const column_names: [Text; 4] = ["region", "year", "old_code", "count"]

pub fn is_old_header(headings: [Text]) -> Bool { has_columns(headings, column_names) }

// Returns the headings of the columns that weren't read, which the report has to name.
pub fn OldTables.add_file(edit self, text: Str) -> List<Text> {
  var rows = Sheet.open(text)
  [region_column, year_column, code_column, count_column] = rows.columns(column_names)

  // A series has its marks there. Any other column may hold some, but the file can't show that.
  if rows.optional_column("quality") is not none {
    fail rows.mistake(
      "there's a column called \"quality\", but marks in the old tables are read only from count"
    )
  }

  while rows.next() {
    region = rows.name(region_column)
    year = rows.whole_number(year_column)
    code = rows.name(code_column)
    figure = parse_figure(rows.cell(count_column)) else fail rows.bad_cell(
      count_column,
      "isn't a whole number, or a mark for missing or withheld",
    )

    edit table = @by_region.get_or_insert(region, Map()).get_or_insert(year, YearTable {})
    if table.figures.has(code) {
      fail rows.mistake("{region} already has a figure for {code} in {year}")
    }

    if not table.add(code, figure) {
      fail rows.mistake("{region}'s counts in {year} add up to more than {Int.max_value()}")
    }
  }

  rows.other_headings([region_column, year_column, code_column, count_column])
}
