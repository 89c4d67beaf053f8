// The rows of the series for one region and year, and the rules that they keep.
part series_rows_rules

import ./evidence { Crosswalk, Evidence }
import ./figures { Count, Figure }
import ./links { allows }
import ./recast {
  Cell, NewTable, OldTable, has_mark, is_assigned, known_sum, parts_are_within_wholes, wholes_sum,
  published, published_sum, recast,
}
import ./shares { Basis, MinRecords }

pub const header = "region,year,new_code,count,quality,partial_count,basis,unassigned_old_code\n"

// The positions of the header's columns, for claims.
const region_column = 0
const year_column = 1
const new_code_column = 2
const count_column = 3
const quality_column = 4
const partial_column = 5
const basis_column = 6
const old_code_column = 7

type Row = [Text; 8]

// A partial count that relies on a split needs both marks.
fn quality(cell: Cell) -> Text {
  claim (result == "exact") == (cell.gap is none and not cell.is_estimate())
  claim cell.is_estimate()
    == (result == "estimated" or result == "missing+estimated" or result == "withheld+estimated")
  claim (cell.gap == :missing) == (result == "missing" or result == "missing+estimated")
  claim (cell.gap == :withheld) == (result == "withheld" or result == "withheld+estimated")

  match (cell.gap, cell.is_estimate()) {
    (none, false) => "exact"
    (none, true) => "estimated"
    (some(:missing), false) => "missing"
    (some(:missing), true) => "missing+estimated"
    (some(:withheld), false) => "withheld"
    (some(:withheld), true) => "withheld+estimated"
  }
}

// Whether a cell reads as the number, or is blank if there's none.
spec fn shows_number(text: Text, number: Int?) -> Bool {
  if number is some(value) { parsed_int(text) == value } else { text == "" }
}

fn number_or_blank(count: Count?) -> Text {
  claim shows_number(result, count)

  if count is some(number) { "{number}" } else { "" }
}

spec fn shows_amount(row: Row, cell: Cell) -> Bool {
  shows_number(row[count_column], cell.count())
    and row[quality_column] == quality(cell)
    and shows_number(row[partial_column], cell.partial())
}

spec fn basis_word(basis: Basis?) -> Text {
  match basis {
    none => ""
    some(:one_link | :undecided) => "linked"
    some(other) => other.name
  }
}

spec fn shows_new_code_cell(row: Row, new_code: Text, cell: Cell) -> Bool {
  row[new_code_column] == new_code
    and shows_amount(row, cell)
    and row[basis_column] == basis_word(cell.basis)
    and row[old_code_column] == ""
}

spec fn shows_unassigned_cell(row: Row, old_code: Text, cell: Cell) -> Bool {
  row[new_code_column] == ""
    and shows_amount(row, cell)
    and row[basis_column] == "unassigned"
    and row[old_code_column] == old_code
}

spec fn shows_unassigned_figure(row: Row, old_code: Text, figure: Figure) -> Bool {
  row[new_code_column] == ""
    and row[partial_column] == ""
    and row[basis_column] == "unassigned"
    and row[old_code_column] == old_code
    and match figure {
      :published(count) => shows_number(row[count_column], count) and row[quality_column] == "exact"
      :unknown(:missing) => row[count_column] == "" and row[quality_column] == "missing"
      :unknown(:withheld) => row[count_column] == "" and row[quality_column] == "withheld"
    }
}

spec fn businesses_in(row: Row) -> Int {
  (parsed_int(row[count_column]) else 0) + (parsed_int(row[partial_column]) else 0)
}

fn by_code<V: Copy>(map: Map<Text, V>) -> List<MapEntry<Text, V>> {
  claim is_permutation(result, map.entry_list())
  claim every at in 1..result.size { result[at - 1].key <= result[at].key }

  var entries = map.entry_list()
  entries.sort_by(entry => entry.key[..])
  entries
}

pub fn table_rows(region: Str, year: Int, table: NewTable) -> List<Row> {
  spec cells = by_code(table.cells)
  spec unassigned = by_code(table.unassigned)

  // There's a row for each new code and then one for each unassigned old code, and no others.
  claim result.size == cells.size + unassigned.size
  claim every at, entry in cells { shows_new_code_cell(result[at], entry.key, entry.value) }
  claim every at, entry in unassigned {
    shows_unassigned_cell(result[cells.size + at], entry.key, entry.value)
  }

  claim every row in result {
    row[region_column] == region and parsed_int(row[year_column]) == year
  }

  claim result.sum(businesses_in) == known_sum(table.cells) + known_sum(table.unassigned)

  year_cell = "{year}"
  var rows = List<Row>()
  rows.reserve(table.cells.size + table.unassigned.size)
  for at, entry in by_code(table.cells) {
    invariant rows.sum(businesses_in) == cells[..at].sum(done => done.value.known else 0)

    cell = entry.value
    count = number_or_blank(cell.count())
    partial = number_or_blank(cell.partial())
    basis = cell.basis?.label else ""
    rows.push([region, year_cell, entry.key, count, quality(cell), partial, basis, ""])
  }

  for at, entry in by_code(table.unassigned) {
    invariant rows.sum(businesses_in)
      == known_sum(table.cells) + unassigned[..at].sum(done => done.value.known else 0)

    cell = entry.value
    count = number_or_blank(cell.count())
    partial = number_or_blank(cell.partial())
    rows.push([region, year_cell, "", count, quality(cell), partial, "unassigned", entry.key])
  }

  rows
}
