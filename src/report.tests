// Compares the report for generated files with a plain model.
import ./samples {
  Link, OldCode, Record, Region, Row, Threshold, dual_text, flows, is_unassigned, kept, table_text,
  targets, without_repeats,
}
import ./series { run_all }

fn in_tables(count: Int) -> Text {
  if count == 1 { "in 1 table" } else { "in {count} tables" }
}

fn model_amounts(rows: [Row]) -> Text {
  counts = rows.filter_map(row => if row.entry is :number(count) { some(Int(count)) } else { none })
  var amounts = List<Text>()
  if counts.size > 0 { amounts.push("{counts.sum()} {in_tables(counts.size)}") }
  if counts.size < rows.size {
    amounts.push("an unknown number {in_tables(rows.size - counts.size)}")
  }

  amounts.join(", and ")
}

// The figures that a table lacks, of the old codes that aren't unassigned.
fn absent_figures(records: [Record], links: List<Link>?, rows: [Row]) -> Set<Text> {
  var absent = Set<Text>()
  for row in rows {
    table = rows.filter(other => other.region == row.region and other.year == row.year)
    for code in OldCode.all {
      if not is_unassigned(records, links, code) and not table.any(other => other.code == code) {
        absent.add("{code.name} in {row.region.name} in {row.year}")
      }
    }
  }

  absent
}

test "the report matches the model" (
  records: List<Record>,
  drawn_links: List<Link>,
  drawn: List<Row>,
  threshold: Threshold,
) {
  links = each(none, some(drawn_links))
  rows = without_repeats(drawn)
  tables = Set.of(rows.map(row => (row.region, row.year)))
  var expected = List<Text>()
  for code in OldCode.all {
    all = flows(records, code).sum()
    set_aside = all - flows(kept(records, links), code).sum()
    if set_aside == 0 { continue }
    expected.push(
      "old code {code.name} has records that follow no link. Set aside: {set_aside} of {all}"
    )
  }

  for code in OldCode.all {
    given = rows.filter(row => row.code == code)
    has_links = not targets(records, links, code).is_empty()
    if not is_unassigned(records, links, code) or (given.is_empty() and not has_links) { continue }
    reason: Text = match (links, has_links) {
      (none, _) => "no dual-coded records"
      (some(_), false) => "no links"
      (some(_), true) => "several links and no records to choose by"
    }

    if not given.is_empty() {
      expected.push("old code {code.name} has {reason}. Unassigned: {model_amounts(given)}")
    }

    absent_from = tables.size - given.size
    if absent_from > 0 {
      expected.push(
        "old code {code.name} has no row {in_tables(absent_from)}, where it counts as missing"
      )
    }
  }

  for region in Region.all {
    if rows.any(row => row.region == region)
        and not records.any(record => record.region == region and record.count > 0) {
      expected.push(
        "region {region.name} has no dual-coded records, so it gets the national shares"
      )
    }
  }

  var lines = run_all(dual_text(records), table_text(rows), threshold, links).report
  absent = absent_figures(records, links, rows)
  if not absent.is_empty() {
    // Any one of them will do as the example.
    last = lines.pop() else ""
    expect absent.any(
      example => last
        == "figures that have no row count as missing: {absent.size}, such as {example}"
    )
  }

  expect lines == expected
}

test "leaving out a figure never goes unreported, if another table has its code or it has a link" (
  records: List<Record>,
  drawn_links: List<Link>,
  drawn: List<Row>,
  threshold: Threshold,
) {
  links = each(none, some(drawn_links))
  rows = without_repeats(drawn)
  for left_out in rows {
    others = rows.filter(row => row != left_out)
    has_table = others.any(row => row.region == left_out.region and row.year == left_out.year)
    has_link = links?.any(link => link.from == left_out.code) else false
    if not has_table or not (has_link or others.any(row => row.code == left_out.code)) { continue }

    // The report differs from the one for a zero, and says that something is missing.
    lines = run_all(dual_text(records), table_text(others), threshold, links).report
    zero = Row { ..left_out, entry: :number(0) }
    with_zero = run_all(dual_text(records), table_text(others + [zero]), threshold, links).report
    expect lines.any(line => line.contains("missing") and not with_zero.has(line))
  }
}
