// The rules of SPEC.md, stated of the text in the rows that are written for an old table.
part of series_rows

spec fn is_row_of(row: Row, new_code: Text) -> Bool {
  row[basis_column] != "unassigned" and row[new_code_column] == new_code
}

// Whether the new code has a row, and any that it has bears one of these marks.
spec fn is_marked(rows: [Row], new_code: Text, marks: [Text]) -> Bool {
  (any row in rows { is_row_of(row, new_code) }) and every row in rows {
    not is_row_of(row, new_code) or marks.has(row[quality_column])
  }
}

// What `table_rows` claims by position, for proofs that look a row up by its code.
proof fn rows_by_code(region: Str, year: Int, table: NewTable) {
  claim if table_rows(region, year, table) returns rows {
    every row in rows {
      if row[basis_column] == "unassigned" {
        code = row[old_code_column]
        table.unassigned.get(code) is some(cell) and shows_unassigned_cell(row, code, cell)
      } else {
        code = row[new_code_column]
        table.cells.get(code) is some(cell) and shows_new_code_cell(row, code, cell)
      }
    }
  }

  claim if table_rows(region, year, table) returns rows {
    every code, _ in table.cells {
      any row in rows { is_row_of(row, code) }
    }
  }
}

// The written counts, partial counts and unassigned counts add up to the published old counts.
pub proof fn rows_keep_the_total(region: Str, year: Int, table: OldTable, crosswalk: Crosswalk) {
  claim if recast(table, crosswalk) returns new_table
      and table_rows(region, year, new_table) returns rows {
    rows.sum(businesses_in) == published_sum(table)
  }
}

// Each new code that gets a part of a split, or follows thin evidence, is written as an estimate.
pub proof fn splits_are_estimates(
  region: Str,
  year: Int,
  table: OldTable,
  crosswalk: Crosswalk,
  old_code: Text,
  new_code: Text,
) {
  require table.get(old_code) is some(:published(_))
  require crosswalk.get(old_code) is some(shares)
    and shares.reaches(new_code)
    and (shares.flows.size > 1 or shares.basis is :thin)
    and shares.basis is not :undecided
  claim if recast(table, crosswalk) returns new_table
      and table_rows(region, year, new_table) returns rows {
    is_marked(rows, new_code, ["estimated", "missing+estimated", "withheld+estimated"])
  }

  if recast(table, crosswalk) returns new_table { rows_by_code(region, year, new_table) }
}

// Each new code that an unknown figure could have gone to is written as missing or withheld, and
// always as withheld if that figure is. So is each link of an undecided code whose figure isn't 0.
pub proof fn unknowns_are_marked(
  region: Str,
  year: Int,
  table: OldTable,
  crosswalk: Crosswalk,
  old_code: Text,
  new_code: Text,
) {
  require crosswalk.get(old_code) is some(shares)
    and shares.reaches(new_code)
    and (table.get(old_code) is not some(:published(_))
      or (shares.basis is :undecided and table.get(old_code) != :published(0)))
  claim if recast(table, crosswalk) returns new_table
      and table_rows(region, year, new_table) returns rows {
    is_marked(rows, new_code, ["missing", "missing+estimated", "withheld", "withheld+estimated"])
      and (table.get(old_code) != :unknown(:withheld)
        or is_marked(rows, new_code, ["withheld", "withheld+estimated"]))
  }

  if recast(table, crosswalk) returns new_table {
    rows_by_code(region, year, new_table)
    prove has_mark(new_table.cells, new_code, :gap)
    prove if table.get(old_code) == :unknown(:withheld) {
      has_mark(new_table.cells, new_code, :withheld)
    }
  }
}

// A row that's marked as missing or withheld has a blank count, so it can't be read as a zero, and
// any other row has a number.
pub proof fn unknowns_are_blank(region: Str, year: Int, table: OldTable, crosswalk: Crosswalk) {
  claim if recast(table, crosswalk) returns new_table
      and table_rows(region, year, new_table) returns rows {
    every row in rows {
      if row[quality_column] == "exact" or row[quality_column] == "estimated" {
        parsed_int(row[count_column]) is not none and row[partial_column] == ""
      } else {
        row[count_column] == ""
      }
    }
  }

  if recast(table, crosswalk) returns new_table {
    rows_by_code(region, year, new_table)
    prove every code, cell in new_table.cells {
      cell.gap is not none or cell.known is not none
    } by {
      prove has_mark(new_table.cells, code, :reached)
      prove has_mark(new_table.cells, code, :gap) or has_mark(new_table.cells, code, :part)
    }
  }
}

// An old figure has an unassigned row just if its code has no shares or is undecided, and that row
// shows it unchanged.
pub proof fn unassigned_are_written(
  region: Str,
  year: Int,
  table: OldTable,
  crosswalk: Crosswalk,
  old_code: Text,
) {
  claim if recast(table, crosswalk) returns new_table
      and table_rows(region, year, new_table) returns rows {
    if table.get(old_code) is some(figure) and not is_assigned(crosswalk, old_code) {
      any row in rows { shows_unassigned_figure(row, old_code, figure) }
    } else {
      every row in rows {
        row[basis_column] != "unassigned" or row[old_code_column] != old_code
      }
    }
  }
}

// With links, a table has a row for each new code in them, and for no other.
pub proof fn rows_are_those_linked(
  region: Str,
  year: Int,
  table: OldTable,
  evidence: Evidence,
  min_records: MinRecords,
  new_code: Text,
) {
  require evidence.links is not none
  claim if evidence.crosswalk(region, min_records) returns crosswalk
      and recast(table, crosswalk) returns new_table
      and table_rows(region, year, new_table) returns rows {
    (any row in rows { is_row_of(row, new_code) })
      == any old_code: Text { allows(evidence.links, old_code, new_code) }
  }

  if evidence.crosswalk(region, min_records) returns crosswalk
      and recast(table, crosswalk) returns new_table {
    rows_by_code(region, year, new_table)
    prove new_table.cells.has(new_code) == has_mark(new_table.cells, new_code, :reached)
    prove every old_code: Text {
      allows(evidence.links, old_code, new_code)
        == (crosswalk.get(old_code) is some(shares) and shares.reaches(new_code))
    }
  }
}

// A new code's row never shows more businesses than the old codes that are linked to it have.
pub proof fn businesses_follow_the_links(
  region: Str,
  year: Int,
  table: OldTable,
  evidence: Evidence,
  min_records: MinRecords,
  new_code: Text,
) {
  spec linked = table.entry_list().sum(entry => if allows(evidence.links, entry.key, new_code) {
    published(entry.value)
  } else {
    0
  })

  claim if evidence.crosswalk(region, min_records) returns crosswalk
      and recast(table, crosswalk) returns new_table
      and table_rows(region, year, new_table) returns rows {
    every row in rows { not is_row_of(row, new_code) or businesses_in(row) <= linked }
  }

  if evidence.crosswalk(region, min_records) returns crosswalk
      and recast(table, crosswalk) returns new_table {
    rows_by_code(region, year, new_table)
    parts_are_within_wholes(table, crosswalk, new_code)
    prove every old_code, shares in crosswalk {
      not shares.reaches(new_code) or allows(evidence.links, old_code, new_code)
    }

    prove wholes_sum(table, crosswalk, new_code) <= linked
  }
}
