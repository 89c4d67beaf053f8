// Writes the shares as CSV, so that they can be reviewed.
import ./csv_text { csv_text }
import ./evidence { Crosswalk, Evidence, Tallies }
import ./shares { MinRecords }

const header = "region,old_code,new_code,records,all_records,share,basis\n"

// No record has a blank region, so this one gets the shares of the whole country.
const whole_country = ""

// This is only for reading. Counts are split by the whole numbers of records.
type Share = Decimal(4)

fn crosswalk_rows(region: Str, crosswalk: Crosswalk) -> List<[Text; 7]> {
  var rows = List<[Text; 7]>()
  for old_code in crosswalk.keys().sorted() {
    shares = crosswalk[old_code]
    if shares.basis is :undecided { continue }
    all_records = shares.flows.sum(flow => flow.records)
    for flow in shares.flows {
      share: Share = if shares.basis is :one_link {
        1
      } else {
        Share.from_ratio(flow.records, all_records, :half_up)
          else panic("shares rest on at least one record")
      }

      rows.push([
        region,
        old_code,
        flow.new_code,
        "{flow.records}",
        "{all_records}",
        share.text(),
        shares.basis.label,
      ])
    }
  }

  rows
}

fn set_aside_rows(set_aside: Tallies) -> List<[Text; 7]> {
  var rows = List<[Text; 7]>()
  for old_code in set_aside.keys().sorted() {
    tally = set_aside[old_code]
    for new_code in tally.keys().sorted() {
      rows.push([whole_country, old_code, new_code, "{tally[new_code]}", "", "", "set_aside"])
    }
  }

  rows
}

pub fn write_shares<E>(evidence: Evidence, min_records: MinRecords, add: fn([u8]) fails E) {
  add(header)
  add(csv_text(crosswalk_rows(whole_country, evidence.crosswalk(whole_country, min_records))))
  for region in evidence.regions().sorted() {
    add(csv_text(crosswalk_rows(region, evidence.crosswalk(region, min_records))))
  }

  add(csv_text(set_aside_rows(evidence.set_aside)))
}
