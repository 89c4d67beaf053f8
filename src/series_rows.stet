// The rows of the series for one region and year, and the rules that they keep.
part series_rules

import ./evidence { Crosswalk }
import ./figures { Count, Figure }
import ./recast {
  Cell, NewTable, OldTable, figure_of, has_mark, known_at, known_sum, published, published_sum,
  recast,
}

pub const header = "region,year,new_code,count,quality,partial_count,basis,unassigned_old_code\n"

// The positions of the header's columns, for claims.
const region_column = 0
const year_column = 1
const new_code_column = 2
const count_column = 3
const quality_column = 4
const partial_column = 5
const basis_column = 6
const old_code_column = 7

type Row = List<Text> where it.size == 8

// A partial count that relies on a split needs both marks.
fn quality(cell: Cell) -> Text {
  claim (result == "exact") == (cell.gap is none and not cell.basis.is_estimate)
  claim cell.basis.is_estimate
    == (result == "estimated" or result == "missing+estimated" or result == "withheld+estimated")
  claim (cell.gap == :missing) == (result == "missing" or result == "missing+estimated")
  claim (cell.gap == :withheld) == (result == "withheld" or result == "withheld+estimated")

  match (cell.gap, cell.basis.is_estimate) {
    (none, false) => "exact"
    (none, true) => "estimated"
    (some(:missing), false) => "missing"
    (some(:missing), true) => "missing+estimated"
    (some(:withheld), false) => "withheld"
    (some(:withheld), true) => "withheld+estimated"
  }
}

// Whether a cell reads as the number, or is blank if there's none.
spec fn shows_number(text: Text, number: Int?) -> Bool {
  if number is some(value) { parsed_int(text) == value } else { text == "" }
}

fn number_or_blank(count: Count?) -> Text {
  claim shows_number(result, count)

  if count is some(number) { "{number}" } else { "" }
}

spec fn shows_cell(row: Row, new_code: Text, cell: Cell) -> Bool {
  row[new_code_column] == new_code
    and shows_number(row[count_column], cell.count())
    and row[quality_column] == quality(cell)
    and shows_number(row[partial_column], cell.partial())
    and row[basis_column] == (if cell.known is none { "" } else { cell.basis.name })
    and row[old_code_column] == ""
}

spec fn shows_unassigned(row: Row, old_code: Text, figure: Figure) -> Bool {
  row[new_code_column] == ""
    and row[partial_column] == ""
    and row[basis_column] == "unassigned"
    and row[old_code_column] == old_code
    and match figure {
      :published(count) => shows_number(row[count_column], count) and row[quality_column] == "exact"
      :unknown(:missing) => row[count_column] == "" and row[quality_column] == "missing"
      :unknown(:withheld) => row[count_column] == "" and row[quality_column] == "withheld"
    }
}

spec fn businesses_in(row: Row) -> Int {
  (parsed_int(row[count_column]) else 0) + (parsed_int(row[partial_column]) else 0)
}

pub fn table_rows(region: Str, year: Int, table: NewTable) -> List<Row> {
  spec new_codes = table.cells.keys().sorted()
  spec old_codes = table.unassigned.keys().sorted()

  // There's a row for each new code and then one for each unassigned old code, and no others.
  claim result.size == new_codes.size + old_codes.size
  claim every at, code in new_codes { shows_cell(result[at], code, table.cells[code]) }
  claim every at, code in old_codes {
    shows_unassigned(result[new_codes.size + at], code, table.unassigned[code])
  }

  claim every row in result {
    row[region_column] == region and parsed_int(row[year_column]) == year
  }

  claim result.sum(businesses_in) == known_sum(table.cells) + published_sum(table.unassigned)

  var rows = List<Row>()
  for at, code in table.cells.keys().sorted() {
    invariant rows.sum(businesses_in) == new_codes[..at].sum(done => known_at(table.cells, done))

    cell = table.cells[code]
    count = number_or_blank(cell.count())
    partial = number_or_blank(cell.partial())
    basis = if cell.known is none { "" } else { cell.basis.name }
    rows.push([region, "{year}", code, count, quality(cell), partial, basis, ""])
  }

  proof known_sum_by_code(table.cells, new_codes)
  for at, code in table.unassigned.keys().sorted() {
    invariant rows.sum(businesses_in)
      == known_sum(table.cells)
        + old_codes[..at].sum(done => published(figure_of(table.unassigned, done)))

    (count, mark): (Text, Text) = match table.unassigned[code] {
      :published(number) => ("{number}", "exact")
      :unknown(gap) => ("", gap.name)
    }

    rows.push([region, "{year}", "", count, mark, "", "unassigned", code])
  }

  proof published_sum_by_code(table.unassigned, old_codes)
  rows
}

proof fn known_sum_by_code(cells: Map<Text, Cell>, codes: [Text]) {
  require is_permutation(codes, cells.keys())
  claim codes.sum(code => known_at(cells, code)) == known_sum(cells)
}

proof fn published_sum_by_code(figures: OldTable, codes: [Text]) {
  require is_permutation(codes, figures.keys())
  claim codes.sum(code => published(figure_of(figures, code))) == published_sum(figures)

  permutation_sum(codes, figures.keys(), code => published(figure_of(figures, code)))
}
