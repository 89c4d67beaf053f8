// Compares the list of shares for generated records with a plain model.
import csv
import ./dual_file { read_dual_file }
import ./samples {
  Link, NewCode, OldCode, Record, Region, Threshold, dual_text, flows, is_unassigned, kept, loaded,
  targets,
}

fn listed_rows(records: [Record], links: List<Link>?, threshold: Threshold) -> List<List<Text>> {
  var output = List<u8>()
  evidence = read_dual_file(dual_text(records), loaded(links)).evidence
  write_shares(evidence, threshold, bytes => output.extend(bytes))
  csv.rows(output.utf8() else panic("the output is text"), ',')
}

// One region's rows, without their share column. `local` is that region's part of the records.
fn model_rows(
  name: Str,
  local: [Record],
  records: [Record],
  links: List<Link>?,
  threshold: Int,
) -> List<Text> {
  var rows = List<Text>()
  for code in OldCode.all {
    if is_unassigned(records, links, code) { continue }
    national = flows(kept(records, links), code)
    regional = flows(kept(local, links), code)
    ways = targets(records, links, code)
    (weights, basis): (List<Int>, Text) = if links is not none and ways.size == 1 {
      (national, "linked")
    } else if national.sum() < threshold {
      (national, "thin")
    } else if ways.size == 1 {
      (national, "direct")
    } else if regional.sum() >= threshold {
      (regional, "regional")
    } else {
      (national, "national")
    }

    for to in ways {
      rows.push("{name},{code.name},{to.name},{weights[Int(to)]},{weights.sum()},{basis}")
    }
  }

  rows
}

test "the list matches the model" (
  records: List<Record>,
  drawn_links: List<Link>,
  threshold: Threshold,
) {
  links = each(none, some(drawn_links))
  var expected: List<Text> = ["region,old_code,new_code,records,all_records,basis"]
  expected.append(model_rows("", [], records, links, threshold))
  for region in Region.all {
    local = records.filter(record => record.region == region and record.count > 0)
    if not local.is_empty() {
      expected.append(model_rows(region.name, local, records, links, threshold))
    }
  }

  for code in OldCode.all {
    for to in NewCode.all {
      set_aside = flows(records, code)[Int(to)] - flows(kept(records, links), code)[Int(to)]
      if set_aside > 0 {
        expected.push(",{code.name},{to.name},{set_aside},,set_aside")
      }
    }
  }

  listed = listed_rows(records, links, threshold)
  expect listed.map(cells => (cells[..5] + cells[6..]).join(",")) == expected
  expect listed_rows(records.reversed(), links?.reversed(), threshold) == listed
}

test "a share is its row's fraction, to the nearest of four places with halves going up" (
  records: List<Record>,
  drawn_links: List<Link>,
  threshold: Threshold,
) {
  for cells in listed_rows(records, each(none, some(drawn_links)), threshold)[1..] {
    if cells[6] == "linked" or cells[6] == "set_aside" {
      expect cells[5] == if cells[6] == "linked" { "1.0000" } else { "" }
      continue
    }

    (part, all) =
      (cells[3].to_int() else panic("a number"), cells[4].to_int() else panic("a number"))
    expect cells[5].size == 6 and cells[5][1] == '.'
    ten_thousandths = cells[5].replace(".", "").to_int() else panic("a number")
    expect -all < (ten_thousandths * all - part * 10_000) * 2 <= all
  }
}

fn listed_share(records: Int, all_records: Int) -> Text {
  dual = "region,old_code,new_code,count\nN,a,p,{records}\nN,a,q,{all_records - records}\n"
  crosswalk_rows("N", read_dual_file(dual).evidence.crosswalk("N", 1))[0][5]
}

test "a half goes up, and one record fewer goes down, however many records there are" {
  scale = each(2, 1_000_000_007, Int.max_value() / 20_000)
  for (half, below, above) in [
    (1, "0.0000", "0.0001"),
    (125, "0.0062", "0.0063"),
    (4_875, "0.2437", "0.2438"),
    (19_999, "0.9999", "1.0000"),
  ] {
    expect listed_share(half * scale, 20_000 * scale) == above
    expect listed_share(half * scale - 1, 20_000 * scale) == below
  }
}
