// Compares the report for generated files with a plain model.
import ./dual_file { read_evidence }
import ./old_tables { OldTables }
import ./samples {
  OldCode, Record, Region, Row, Threshold, dual_text, flows, table_text, without_repeats,
}
import ./series { write_series }

fn report_lines(records: [Record], rows: [Row], threshold: Threshold) -> List<Text> {
  var tables = OldTables.new(), report = Report.new()
  tables.add_file(table_text(rows))
  evidence = read_evidence(dual_text(records), edit report)
  write_series(tables, evidence, threshold, edit report, _ => {})
  report.lines()
}

fn in_tables(count: Int) -> Text {
  if count == 1 { "in 1 table" } else { "in {count} tables" }
}

fn model_amounts(rows: [Row]) -> Text {
  counts = rows.filter_map(row => if row.entry is :number(count) { some(Int(count)) } else { none })
  var amounts = List<Text>()
  if counts.size > 0 { amounts.push("{counts.sum()} {in_tables(counts.size)}") }
  if counts.size < rows.size {
    amounts.push("an unknown number {in_tables(rows.size - counts.size)}")
  }

  amounts.join(", and ")
}

// The figures that a table lacks, of the old codes that have records.
fn absent_figures(records: [Record], rows: [Row]) -> Set<Text> {
  var absent = Set<Text>()
  for row in rows {
    table = rows.filter(other => other.region == row.region and other.year == row.year)
    for code in OldCode.all {
      if flows(records, code).sum() > 0 and not table.any(other => other.code == code) {
        absent.add("{code.name} in {row.region.name} in {row.year}")
      }
    }
  }

  absent
}

test "the report matches the model" (
  records: List<Record>,
  drawn: List<Row>,
  threshold: Threshold,
) {
  rows = without_repeats(drawn)
  tables = Set.of(rows.map(row => (row.region, row.year)))
  var expected = List<Text>()
  for code in OldCode.all {
    given = rows.filter(row => row.code == code)
    if given.is_empty() or flows(records, code).sum() > 0 { continue }
    expected.push(
      "old code {code.name} has no dual-coded records. Unassigned: {model_amounts(given)}"
    )

    absent_from = tables.size - given.size
    if absent_from > 0 {
      expected.push(
        "old code {code.name} has no row {in_tables(absent_from)}, where it counts as missing"
      )
    }
  }

  for region in Region.all {
    if rows.any(row => row.region == region)
        and not records.any(record => record.region == region and record.count > 0) {
      expected.push(
        "region {region.name} has no dual-coded records, so it gets the national shares"
      )
    }
  }

  var lines = report_lines(records, rows, threshold)
  absent = absent_figures(records, rows)
  if not absent.is_empty() {
    // Any one of them will do as the example.
    last = lines.pop() else ""
    expect absent.any(
      example => last
        == "figures that have no row count as missing: {absent.size}, such as {example}"
    )
  }

  expect lines == expected
}

test "leaving out a figure never goes unreported, if another table has its code" (
  records: List<Record>,
  drawn: List<Row>,
  threshold: Threshold,
) {
  rows = without_repeats(drawn)
  for left_out in rows {
    others = rows.filter(row => row != left_out)
    has_table = others.any(row => row.region == left_out.region and row.year == left_out.year)
    if not has_table or not others.any(row => row.code == left_out.code) { continue }

    // The report differs from the one for a zero, and says that something is missing.
    lines = report_lines(records, others, threshold)
    with_zero = report_lines(records, others + [Row { ..left_out, entry: :number(0) }], threshold)
    expect lines.any(line => line.contains("missing") and not with_zero.has(line))
  }
}
