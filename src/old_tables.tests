const header = "region,year,old_code,count\n"

fn read_files(files: [Text]) -> OldTables {
  var tables = OldTables.new()
  for rows in files { _ = tables.add_file(header + rows) }
  tables
}

fn mistake_in(files: [Text]) -> Text {
  _ = read_files(files) catch e { return "{e.line}: {e.message}" }
  "none"
}

test "rows are gathered by region and year, in any order and across files" {
  tables = read_files(["North,1990,52,7\nSouth,1990,52,x\nNorth,1991,52,\n", "North,1990,15,0\n"])
  expect tables.by_region["North"][1990].figures
    == Map.of_pairs([("52", :published(7)), ("15", :published(0))])
  expect tables.by_region["North"][1991].figures == Map.of_pairs([("52", :unknown(:missing))])
  expect tables.by_region["South"][1990].figures == Map.of_pairs([("52", :unknown(:withheld))])
}

test "codes are text, so leading and trailing zeros matter" {
  tables = read_files(["North,1990,01.1,1\nNorth,1990,1.1,2\nNorth,1990,1.10,3\n"])
  expect tables.by_region["North"][1990].figures.size == 3
}

test "a figure that's given twice is refused, even in another file" {
  expect mistake_in(["North,1990,52,x\n", "North,1991,52,7\nNorth,1990,52,7\n"])
    == "3: North already has a figure for 52 in 1990"
}

test "a cell that can't be read is refused" {
  expect mistake_in(["North,1990,52,-\n"])
    == "2: the count \"-\" isn't a whole number, or a mark for missing or withheld"
  expect mistake_in(["North,1990/91,52,1\n"]) == "2: the year \"1990/91\" isn't a whole number"
  expect mistake_in([",1990,52,1\n"]) == "2: the region is blank"
  expect mistake_in(["North,1990,,1\n"]) == "2: the old_code is blank"
}

test "one table's total has to fit, but not that of all of them" {
  most = Int.max_value()
  expect mistake_in(["North,1990,52,{most}\nNorth,1991,52,1\n"]) == "none"
  expect mistake_in(["North,1990,52,{most}\nNorth,1990,15,1\n"])
    == "3: North's counts in 1990 add up to more than {most}"
}
