// How one old code divides among the new codes, and how a whole count is split that way.
import decimal
import ./figures { Count }

// The fewest records of one old code that aren't thin evidence.
pub type MinRecords = Int where it >= 1

// What an old code's shares rest on, from the firmest to the weakest.
pub table Basis | is_estimate: Bool {
  direct        | false  // There are enough records, and all over the country they go one way.
  regional      | true   // The code splits, and the region has enough records of its own.
  national      | true   // The code splits, and the region has too few.
  thin          | true   // The whole country has too few, so there may be a split that they miss.
}

// The number of records that went from one old code to each new code.
pub type Tally = Map<Text, Count>

pub data Flow { new_code: Text, records: Count }

// How one old code divides in one region. There's a flow to each new code that the old one reaches
// anywhere in the country, even if none of this region's records went there.
pub type Shares { pub readonly basis: Basis, pub readonly flows: List<Flow> }
  claim @flows.sum(flow => flow.records) > 0
  claim @flows.all_distinct(flow => flow.new_code)
  claim if @flows.size > 1 { @basis.is_estimate }

pub spec fn Shares.reaches(self, new_code: Text) -> Bool {
  any flow in @flows { flow.new_code == new_code }
}

fn choose_basis(national: Tally, regional: Tally, min_records: MinRecords) -> Basis {
  if national.values().sum() < min_records { return :thin }
  if national.size == 1 { return :direct }
  if regional.values().sum() >= min_records { :regional } else { :national }
}

// `regional` is the part of `national` that comes from one region.
pub fn Shares.derive(national: Tally, regional: Tally, min_records: MinRecords) -> Shares {
  claim result.flows.size == national.size
  claim every new_code, _ in national { result.flows.any(flow => flow.new_code == new_code) }
  claim every flow in result.flows { national.has(flow.new_code) }
  claim (result.basis is :thin) == (national.values().sum() < min_records)
  claim (result.basis is :direct) == (national.size == 1 and national.values().sum() >= min_records)
  claim if national.size > 1 and national.values().sum() >= min_records {
    result.basis == if regional.values().sum() >= min_records { :regional } else { :national }
  }

  claim every flow in result.flows {
    if result.basis is :regional {
      flow.records == (regional.get(flow.new_code) else 0)
    } else {
      national.get(flow.new_code) == flow.records
    }
  }

  basis = choose_basis(national, regional, min_records)
  tally = if basis is :regional { regional } else { national }

  // A tie in rounding goes to the earlier flow, so the order mustn't depend on the input's.
  flows =
    national.keys().sorted().map(code => Flow { new_code: code, records: tally.get(code) else 0 })
  if flows.sum(flow => flow.records) == 0 {
    panic("a tally has records, all of them in the national one")
  }

  Shares { basis, flows }
}

// Returns a whole part of `count` for each flow, by the largest remainder method.
pub fn Shares.split(self, count: Count) -> List<Int> {
  claim result.size == @flows.size and result.sum() == count
  claim every part in result { part >= 0 }

  // Each part is less than one away from count * records / all_records.
  spec all_records = @flows.sum(flow => flow.records)
  claim every at, flow in @flows {
    (result[at] - 1) * all_records < count * flow.records < (result[at] + 1) * all_records
  }

  decimal.split_by_weights(count, @flows.map(flow => flow.records))
    else panic("shares rest on at least one record")
}

// The part of `count` that goes to one new code.
pub spec fn Shares.part(self, count: Count, new_code: Text) -> Int {
  at = @flows.find_where(flow => flow.new_code == new_code) else return 0
  @split(count)[at]
}

// A new code's part is less than one away from its own flow's exact share, and it's 0 with no flow.
pub proof fn Shares.part_is_fair(self, count: Count, new_code: Text) {
  spec all_records = @flows.sum(flow => flow.records)
  spec part = @part(count, new_code)
  claim every flow in @flows {
    if flow.new_code == new_code {
      (part - 1) * all_records < count * flow.records < (part + 1) * all_records
    }
  }

  claim if not @reaches(new_code) { part == 0 }
}
