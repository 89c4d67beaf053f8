fn old_tables(rows: Str) -> OldTables {
  var tables = OldTables.new()
  _ = tables.add_file("region,year,old_code,count\n{rows}")
  tables
}

// Old code A goes to new code 1, and B splits 3:1 between 2 and 3. Only North has records.
fn country_table(rows: Str, year: Int = 1990) -> NewTable {
  tables = old_tables(rows)
  var evidence = Evidence.new()
  evidence.add("North", "A", "1", 4)
  evidence.add("North", "B", "2", 3)
  evidence.add("North", "B", "3", 1)
  country = Country.new("All", tables, evidence)
  var sums: Sums = Map()
  for region, years in tables.by_region {
    for its_year, table in years {
      add_to_sums(edit sums, its_year, recast(table.figures, evidence.crosswalk(region, 4)))
    }
  }

  country.table(year, sums[year], tables)
}

// The count, the partial count and the mark.
fn shown(cell: Cell) -> Text {
  count = cell.count().map(number => "{number}") else ""
  partial = cell.partial().map(number => "{number}") else ""
  "{count},{partial},{cell.gap?.name else ""}"
}

test "the regions' parts are added up, and take the weakest basis" {
  cells = country_table("North,1990,A,5\nNorth,1990,B,1\nSouth,1990,A,2\nSouth,1990,B,1\n").cells
  expect (shown(cells["1"]), cells["1"].basis) == ("7,,", :direct)
  expect (shown(cells["2"]), cells["2"].basis) == ("2,,", :national)
  expect (shown(cells["3"]), cells["3"].basis) == ("0,,", :national)
}

test "a figure that any region lacks leaves the country with no count" {
  (north, south, expected) = each(
    ("5", "0", "5,,"),
    ("5", "..", ",5,missing"),
    ("x", "0", ",0,withheld"),
    ("..", "..", ",,missing"),
    ("x", "..", ",,withheld"),
    ("..", "x", ",,withheld"),
  )

  expect shown(country_table("North,1990,A,{north}\nSouth,1990,A,{south}\n").cells["1"]) == expected
  expect shown(country_table("North,1990,Z,{north}\nSouth,1990,Z,{south}\n").unassigned["Z"])
    == expected
}

test "an unassigned code that a region has no row for is missing there" {
  table = country_table("North,1990,A,5\nNorth,1990,Y,x\nNorth,1990,Z,4\nSouth,1990,A,2\n")
  expect shown(table.cells["1"]) == "7,,"
  expect shown(table.unassigned["Y"]) == ",,withheld"
  expect shown(table.unassigned["Z"]) == ",4,missing"
}

test "a region that has no table for a year is missing from just that year" {
  rows = "North,1990,A,5\nNorth,1990,Z,4\nNorth,1991,A,6\nSouth,1991,A,2\n"
  expect shown(country_table(rows, 1990).cells["1"]) == ",5,missing"
  expect shown(country_table(rows, 1990).unassigned["Z"]) == ",4,missing"
  expect shown(country_table(rows, 1991).cells["1"]) == "8,,"
  expect country_table(rows, 1991).unassigned.is_empty()
}

test "the country can't have the name of a region, even one with no published count" {
  tables = old_tables("North,1990,A,5\nSouth,1991,A,x\n")
  expect Country.new(each("North", "South"), tables, Evidence.new()) fails :name_is_a_region
  expect Country.new("north", tables, Evidence.new()).name == "north"
}

test "each year's total has to fit, but not that of all the years" {
  most = Int.max_value()
  rows = "North,1991,A,{most - 1}\nSouth,1991,A,1\nNorth,1990,A,{most}\n"
  expect shown(country_table(rows, 1991).cells["1"]) == "{most},,"

  // Another code's count is part of the total, even if it's unassigned.
  expect country_table(rows + "West,1991,Z,1\n") fails :too_many_in(1991)
  expect country_table(rows + "West,1991,Z,1\nWest,1990,A,{most}\n") fails :too_many_in(1990)
}
