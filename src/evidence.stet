// The records that were coded both ways, counted for each region and for the whole country.
import ./figures { Count }
import ./shares { MinRecords, Shares, Tally }

// One region's shares for each old code that has any records in the country.
pub type Crosswalk = Map<Text, Shares>

// A tally for each old code.
type Tallies = Map<Text, Tally>

pub type Evidence {
  national: Tallies = Map(),
  by_region: Map<Text, Tallies> = Map(),
  total: Count = 0,  // No tally can overflow as long as this doesn't.
}

pub type TooManyRecords {}

pub fn Evidence.new() -> Evidence { Evidence {} }

fn add_to(edit tallies: Tallies, old_code: Str, new_code: Str, records: Count) {
  edit tally = tallies.get_or_insert(old_code, Map())
  tally.get_or_insert(new_code, 0) += records
}

pub fn Evidence.add(edit self, region: Str, old_code: Str, new_code: Str, records: Count) {
  // A cross-tabulation lists pairs of codes that no business has. They aren't flows.
  if records == 0 { return }

  @total = @total.checked_add(records) else fail TooManyRecords {}
  add_to(edit @national, old_code, new_code, records)
  add_to(edit @by_region.get_or_insert(region, Map()), old_code, new_code, records)
}

pub fn Evidence.regions(self) -> List<Text> { @by_region.keys() }

pub fn Evidence.has_region(self, region: Str) -> Bool { @by_region.has(region) }

pub fn Evidence.crosswalk(self, region: Str, min_records: MinRecords) -> Crosswalk {
  claim every old_code: Text { result.has(old_code) == @national.has(old_code) }

  var crosswalk = Map<Text, Shares>()
  for old_code, national in @national {
    regional = @by_region.get(region)?.get(old_code) else Map()
    crosswalk[old_code] = Shares.derive(national, regional, min_records)
  }

  crosswalk
}
