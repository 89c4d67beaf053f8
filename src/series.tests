// Takes generated CSV files through to the output, and compares it with a slow, plain model that
// shares no code with the program.
import csv
import ./dual_file { DualFile, read_dual_file }
import ./samples {
  Link, NewCode, OldCode, OtherColumn, Record, Region, Row, Threshold, dual_text, flows,
  is_unassigned, kept, loaded, table_text, targets, without_repeats,
}
import ./shares { MinRecords }

pub data Written { series: Text, report: List<Text> }

pub fn run_all(
  dual: Str,
  old_rows: Str,
  min_records: MinRecords,
  links: List<Link>?,
  has_country: Bool = false,
) -> Written {
  var tables = OldTables.new(), report = Report.new(), output = List<u8>()
  report.note_unread_columns(:old_tables, tables.add_file(old_rows))
  DualFile { evidence, unread_columns } = read_dual_file(dual, loaded(links))
  report.note_unread_columns(:dual_records, unread_columns)
  var country: Country? = none
  if has_country {
    country = Country.new("all", tables, evidence) catch _ { panic("the tables are small") }
  }

  write_series(
    Inputs { tables, evidence, min_records },
    country,
    edit report,
    bytes => output.extend(bytes),
  )
  series = output.into_text() else panic("the output is text")
  Written { series, report: report.lines(evidence) }
}

fn run(dual: Str, old_rows: Str, min_records: MinRecords, links: List<Link>? = none) -> Text {
  run_all(dual, old_rows, min_records, links).series
}

// Hands out businesses one at a time after rounding down, each to the part that's owed the most.
fn apportion(count: Int, weights: [Int]) -> List<Int> {
  var parts = weights.map(weight => count * weight / weights.sum())
  while parts.sum() < count {
    var neediest = 0
    for at in 1..parts.size {
      owed = count * weights[at] - parts[at] * weights.sum()
      if owed > count * weights[neediest] - parts[neediest] * weights.sum() { neediest = at }
    }

    parts[neediest] += 1
  }

  parts
}

// Returns a new code's cells from count to basis, or none if nothing flows to it.
fn model_cells(
  records: [Record],
  links: List<Link>?,
  region: Region,
  table: [Row],
  to: NewCode,
  threshold: Int,
) -> Text? {
  var total = 0, bases = List<Text>(), gaps = List<Text>()
  for code in OldCode.all {
    national = flows(kept(records, links), code)
    regional = flows(kept(records, links).filter(r => r.region == region), code)
    ways = targets(records, links, code)
    if not ways.has(to) { continue }
    match table.first_where(row => row.code == code)?.entry {
      none | some(:blank) => gaps.push("missing")
      some(:withheld) => gaps.push("withheld")
      some(:number(count)) if links is not none and ways.size == 1 => {
        total += count
        bases.push("linked")
      }
      some(:number(count)) if national.sum() == 0 => {
        if count == 0 { bases.push("linked") } else { gaps.push("missing") }
      }
      some(:number(count)) => {
        is_local = regional.sum() >= threshold
        total += apportion(count, if is_local { regional } else { national })[Int(to)]
        if national.sum() < threshold { bases.push("thin") }
        if ways.size > 1 {
          bases.push(if is_local { "regional" } else { "national" })
        }

        bases.push("direct")
      }
    }
  }

  weakest_first: List<Text> = ["thin", "national", "regional", "direct", "linked"]
  basis = weakest_first.first_where(name => bases.has(name)) else ""
  is_exact = basis == "direct" or basis == "linked"
  if gaps.is_empty() and bases.is_empty() { return none }
  if gaps.is_empty() {
    return "{total},{if is_exact { "exact" } else { "estimated" }},,{basis}"
  }

  gap = if gaps.has("withheld") { "withheld" } else { "missing" }
  if bases.is_empty() { return ",{gap},," }
  ",{gap}{if is_exact { "" } else { "+estimated" }},{total},{basis}"
}

fn model(records: [Record], rows: [Row], threshold: Int, links: List<Link>? = none) -> Text {
  var text = "region,year,new_code,count,quality,partial_count,basis,unassigned_old_code\n"
  for region in Region.all {
    for year in 1990..=1991 {
      table = rows.filter(row => row.region == region and row.year == year)
      if table.is_empty() { continue }
      for to in NewCode.all {
        cells = model_cells(records, links, region, table, to, threshold) else continue
        text.add("{region.name},{year},{to.name},{cells},\n")
      }

      for row in table.sorted_by(row => Int(row.code)) {
        if not is_unassigned(records, links, row.code) { continue }
        cells: Text = match row.entry {
          :number(count) => "{count},exact"
          :blank => ",missing"
          :withheld => ",withheld"
        }

        text.add("{region.name},{year},,{cells},,unassigned,{row.code.name}\n")
      }
    }
  }

  text
}

test "the output matches the model" (
  records: List<Record>,
  drawn: List<Row>,
  threshold: Threshold,
) {
  rows = without_repeats(drawn)
  expected = model(records, rows, threshold)
  expect run(dual_text(records), table_text(rows), threshold) == expected
  expect run(dual_text(records.reversed()), table_text(rows.reversed()), threshold) == expected
}

test "with links, the output matches the model" (
  records: List<Record>,
  links: List<Link>,
  drawn: List<Row>,
  threshold: Threshold,
) {
  rows = without_repeats(drawn)
  expected = model(records, rows, threshold, links)
  expect run(dual_text(records), table_text(rows), threshold, links) == expected
  expect run(
    dual_text(records.reversed()),
    table_text(rows.reversed()),
    threshold,
    links.reversed(),
  ) == expected
}

test "records that are set aside never change the series" (
  records: List<Record>,
  links: List<Link>,
  drawn: List<Row>,
  threshold: Threshold,
) {
  old_rows = table_text(without_repeats(drawn))
  expect run(dual_text(records), old_rows, threshold, links)
    == run(dual_text(kept(records, links)), old_rows, threshold, links)
}

fn businesses(rows: [List<Text>]) -> Int {
  rows.sum(cells => (cells[3].to_int() else 0) + (cells[5].to_int() else 0))
}

test "each table's written numbers add up to its old total" (
  records: List<Record>,
  drawn_links: List<Link>,
  drawn: List<Row>,
  threshold: Threshold,
) {
  links = each(none, some(drawn_links))
  rows = without_repeats(drawn)
  output = csv.rows(run(dual_text(records), table_text(rows), threshold, links), ',')
  for region in Region.all {
    for year in 1990..=1991 {
      written = output.filter(cells => cells[0] == region.name and cells[1] == "{year}")
      given = rows.filter(row => row.region == region and row.year == year)
      expect businesses(written)
        == given.sum(row => if row.entry is :number(count) { Int(count) } else { 0 })
    }
  }
}

// If a count had taken an unknown figure for zero, it would change when that figure came to light.
test "no count depends on a figure that isn't known" (
  records: List<Record>,
  drawn_links: List<Link>,
  drawn: List<Row>,
  threshold: Threshold,
  hidden: u16,
) {
  links = each(none, some(drawn_links))
  rows = without_repeats(drawn)
  var revealed = List<Row>()
  for row in rows {
    for code in OldCode.all { revealed.push(Row { ..row, code, entry: :number(hidden) }) }
  }

  revealed.append(rows.filter(row => row.entry is :number(_)))
  later = run(dual_text(records), table_text(without_repeats(revealed)), threshold, links).lines()
  for cells in csv.rows(run(dual_text(records), table_text(rows), threshold, links), ',') {
    if not cells[3].is_empty() { expect later.has(cells.join(",")) }
  }
}

// Adds up the rows that the regions have for one code and year, as a spreadsheet would. Returns the
// cells from count to basis.
fn model_sum(rows: [List<Text>], regions: Int) -> Text {
  numbers = rows.filter_map(cells => cells[3].to_int() else cells[5].to_int())
  total = if numbers.is_empty() { "" } else { "{numbers.sum()}" }
  weakest_first: List<Text> = ["unassigned", "thin", "national", "regional", "direct", "linked"]
  basis = weakest_first.first_where(name => rows.any(cells => cells[6] == name)) else ""
  is_estimate = rows.any(cells => cells[4].ends_with("estimated"))
  if rows.count(cells => not cells[3].is_empty()) == regions {
    return "{total},{if is_estimate { "estimated" } else { "exact" }},,{basis}"
  }

  gap = if rows.any(cells => cells[4].starts_with("withheld")) { "withheld" } else { "missing" }
  ",{gap}{if is_estimate { "+estimated" } else { "" }},{total},{basis}"
}

fn model_regions(records: [Record], links: List<Link>?, rows: [Row]) -> List<Region> {
  Region.all.filter(
    region => rows.any(row => row.region == region)
      or kept(records, links).any(record => record.region == region and record.count > 0)
  )
}

// The report's line about the tables that the country lacks, if it lacks any.
fn model_lacking(regions: [Region], rows: [Row]) -> List<Text> {
  var lacking = List<Text>()
  for region in regions {
    for year in [1990, 1991] {
      in_year = rows.filter(row => row.year == year)
      if not in_year.is_empty() and not in_year.any(row => row.region == region) {
        lacking.push("{region.name} in {year}")
      }
    }
  }

  first = lacking.first() else return []
  ["tables that the country lacks: {lacking.size}, such as {first}"]
}

fn model_country(series: Str, regions: Int) -> Text {
  var text = ""
  for year in 1990..=1991 {
    in_year = csv.rows(series, ',').filter(cells => cells[1] == "{year}")
    for code in NewCode.all {
      rows = in_year.filter(cells => cells[2] == code.name)
      if not rows.is_empty() {
        text.add("all,{year},{code.name},{model_sum(rows, regions)},\n")
      }
    }

    for code in OldCode.all {
      rows = in_year.filter(cells => cells[7] == code.name)
      if not rows.is_empty() {
        text.add("all,{year},,{model_sum(rows, regions)},{code.name}\n")
      }
    }
  }

  text
}

test "the country adds its tables to the series, and those that it lacks to the report" (
  records: List<Record>,
  drawn_links: List<Link>,
  drawn: List<Row>,
  threshold: Threshold,
) {
  links = each(none, some(drawn_links))
  rows = without_repeats(drawn)
  plain = run_all(dual_text(records), table_text(rows), threshold, links)
  regions = model_regions(records, links, rows)
  expect run_all(dual_text(records), table_text(rows), threshold, links, has_country: true)
    == Written {
      series: plain.series + model_country(plain.series, regions.size),
      report: plain.report + model_lacking(regions, rows),
    }
}

test "each year, the country holds as many businesses as the regions do" (
  records: List<Record>,
  drawn_links: List<Link>,
  drawn: List<Row>,
  threshold: Threshold,
) {
  links = each(none, some(drawn_links))
  old_rows = table_text(without_repeats(drawn))
  series = run_all(dual_text(records), old_rows, threshold, links, has_country: true).series
  for year in 1990..=1991 {
    rows = csv.rows(series, ',').filter(cells => cells[1] == "{year}")
    expect businesses(rows.filter(cells => cells[0] == "all"))
      == businesses(rows.filter(cells => cells[0] != "all"))
  }
}

test "no count of the country's depends on a figure or a table that isn't known" (
  records: List<Record>,
  drawn_links: List<Link>,
  drawn: List<Row>,
  threshold: Threshold,
  hidden: u16,
) {
  links = each(none, some(drawn_links))
  rows = without_repeats(drawn)
  var revealed = List<Row>()
  for region in model_regions(records, links, rows) {
    for code in OldCode.all {
      for year in [1990, 1991] {
        revealed.push(Row { region, year, code, entry: :number(hidden) })
      }
    }
  }

  revealed.append(rows.filter(row => row.entry is :number(_)))
  dual = dual_text(records)
  now = run_all(dual, table_text(rows), threshold, links, has_country: true)
  later = run_all(dual, table_text(without_repeats(revealed)), threshold, links, has_country: true)
  for cells in csv.rows(now.series, ',') {
    if not cells[3].is_empty() { expect later.series.lines().has(cells.join(",")) }
  }
}

// Rewrites a file as another program might: with an extra column, the columns moved along by
// `turns`, CR LF, and each cell in quotes and spaces.
fn relaid(text: Str, turns: Size) -> Text {
  var out = ""
  for at, line in text.lines() {
    cells = line.split(',').map(cell => "\" {cell} \"") + ["\"note, \"\"{at}\"\"\n\""]
    first = turns % cells.size
    out.add((cells[first..] + cells[..first]).join(",") + "\r\n")
  }

  out
}

test "the layout of the files doesn't change the output" (
  records: List<Record>,
  drawn: List<Row>,
  threshold: Threshold,
  turns: u8,
) {
  rows = without_repeats(drawn)
  expect run(relaid(dual_text(records), turns), relaid(table_text(rows), turns), threshold)
    == model(records, rows, threshold)
}

fn with_columns(text: Str, before: [OtherColumn], after: [OtherColumn]) -> Text {
  var out = ""
  for at, line in text.lines() {
    left = before.map(column => if at == 0 { "{column.heading}," } else { "7," })
    right = after.map(column => if at == 0 { ",{column.heading}" } else { ",7" })
    out.add("{left.join("")}{line}{right.join("")}\n")
  }

  out
}

test "other columns don't change the output, whatever they're called" (
  records: List<Record>,
  drawn: List<Row>,
  threshold: Threshold,
  before: List<OtherColumn>,
  after: List<OtherColumn>,
) {
  rows = without_repeats(drawn)
  dual = with_columns(dual_text(records), before, after)
  old_rows = with_columns(table_text(rows), before, after)
  expect run(dual, old_rows, threshold) == model(records, rows, threshold)
}

test "a damaged file is read or refused, and never ends in a panic" (
  position: u16,
  byte: u8?,
  is_dual: Bool,
) {
  dual = "region,old_code,new_code,count,year\n\"N\",a,p,3,2008\nN,a,q,1,2008\n"
  old_rows = "region,year,old_code,count\nN,1990,a,7\nN,1991,a,x\nN,1990,b,2\n"
  var bytes = copy (if is_dual { dual } else { old_rows }).bytes
  at = Int(position) % bytes.size
  if byte is some(new_byte) { bytes[at] = new_byte } else { bytes.truncate(at) }
  damaged = bytes.utf8_lossy()
  _ = (if is_dual { run(damaged, old_rows, 2) } else { run(dual, damaged, 2) }) catch mistake {
    expect mistake.line >= 1
    return
  }
}
