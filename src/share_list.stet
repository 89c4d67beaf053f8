// Writes the shares as CSV, so that they can be reviewed.
import ./csv_text { csv_text }
import ./evidence { Crosswalk, Evidence }
import ./shares { MinRecords }

const header = "region,old_code,new_code,records,all_records,share,basis\n"

// No record has a blank region, so this one gets the shares of the whole country.
const whole_country = ""

fn crosswalk_rows(region: Str, crosswalk: Crosswalk) -> List<[Text; 7]> {
  var rows = List<[Text; 7]>()
  for old_code in crosswalk.keys().sorted() {
    shares = crosswalk[old_code]
    all_records = shares.flows.sum(flow => flow.records)
    for flow in shares.flows {
      // This is only for reading. Counts are split by the whole numbers of records.
      share = (F64(flow.records) / F64(all_records)).to_fixed(4)
      rows.push([
        region,
        old_code,
        flow.new_code,
        "{flow.records}",
        "{all_records}",
        share,
        shares.basis.name,
      ])
    }
  }

  rows
}

pub fn write_shares<E>(evidence: Evidence, min_records: MinRecords, add: fn([u8]) fails E) {
  add(header)
  add(csv_text(crosswalk_rows(whole_country, evidence.crosswalk(whole_country, min_records))))
  for region in evidence.regions().sorted() {
    add(csv_text(crosswalk_rows(region, evidence.crosswalk(region, min_records))))
  }
}
