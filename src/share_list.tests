// Compares the list of shares for generated records with a plain model.
import csv
import ./dual_file { read_evidence }
import ./report { Report }
import ./samples { NewCode, OldCode, Record, Region, Threshold, dual_text, flows }

fn listed_rows(records: [Record], threshold: Threshold) -> List<List<Text>> {
  var report = Report.new(), output = List<u8>()
  evidence = read_evidence(dual_text(records), edit report)
  write_shares(evidence, threshold, bytes => output.extend(bytes))
  csv.rows(output.utf8() else panic("the output is text"), ',')
}

// One region's rows, without their share column. `local` is that region's part of the records.
fn model_rows(name: Str, local: [Record], records: [Record], threshold: Int) -> List<Text> {
  var rows = List<Text>()
  for code in OldCode.all {
    national = flows(records, code)
    regional = flows(local, code)
    (weights, basis): (List<Int>, Text) = if national.sum() < threshold {
      (national, "thin")
    } else if national.count(weight => weight > 0) == 1 {
      (national, "direct")
    } else if regional.sum() >= threshold {
      (regional, "regional")
    } else {
      (national, "national")
    }

    for to in NewCode.all {
      if national[Int(to)] == 0 { continue }
      rows.push("{name},{code.name},{to.name},{weights[Int(to)]},{weights.sum()},{basis}")
    }
  }

  rows
}

test "the list matches the model" (records: List<Record>, threshold: Threshold) {
  var expected: List<Text> = ["region,old_code,new_code,records,all_records,basis"]
  expected.append(model_rows("", [], records, threshold))
  for region in Region.all {
    local = records.filter(record => record.region == region and record.count > 0)
    if not local.is_empty() {
      expected.append(model_rows(region.name, local, records, threshold))
    }
  }

  listed = listed_rows(records, threshold)
  expect listed.map(cells => (cells[..5] + cells[6..]).join(",")) == expected
  expect listed_rows(records.reversed(), threshold) == listed
}

test "a share is its row's fraction, to the nearest of four places" (
  records: List<Record>,
  threshold: Threshold,
) {
  for cells in listed_rows(records, threshold)[1..] {
    (part, all) =
      (cells[3].to_int() else panic("a number"), cells[4].to_int() else panic("a number"))
    expect cells[5].size == 6 and cells[5][1] == '.'
    ten_thousandths = cells[5].replace(".", "").to_int() else panic("a number")
    expect (ten_thousandths * all - part * 10_000).abs() * 2 <= all
  }
}
