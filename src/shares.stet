// How one old code divides among the new codes, and how a whole count is split that way.
import decimal
import ./figures { Count }

// The fewest records of one old code that aren't thin evidence.
pub type MinRecords = Int where it >= 1

// What an old code's shares rest on, from the firmest to the weakest, and how the output says it.
pub table Basis | is_estimate: Bool | label: Str {
  // The code has just one link, which gets the whole count.
  one_link      | false             | "linked"
  // It has several links and no records to choose by, so only a 0 can be split.
  undecided     | false             | "linked"
  // There are enough records, and all over the country they go one way.
  direct        | false             | "direct"
  // The code splits, and the region has enough records of its own.
  regional      | true              | "regional"
  // The code splits, and the region has too few.
  national      | true              | "national"
  // The whole country has too few, so there may be a split that they miss.
  thin          | true              | "thin"
}

// The number of records that went from one old code to each new code.
pub type Tally = Map<Text, Count>

pub data Flow { new_code: Text, records: Count }

// How one old code divides in one region. There's a flow to each new code that the old one is
// linked to, or else reaches anywhere in the country, even if none of this region's records went
// there.
pub type Shares { pub readonly basis: Basis, pub readonly flows: List<Flow> }
  claim @flows.size > 0
  claim @flows.sum(flow => flow.records) > 0 or @basis is :one_link | :undecided
  claim if @basis is :one_link { @flows.size == 1 }
  claim (@basis is :undecided) == (@flows.size > 1 and @flows.sum(flow => flow.records) == 0)
  claim @flows.all_distinct(flow => flow.new_code)
  claim if @flows.size > 1 and @flows.sum(flow => flow.records) > 0 { @basis.is_estimate }

pub spec fn Shares.reaches(self, new_code: Text) -> Bool {
  any flow in @flows { flow.new_code == new_code }
}

fn choose_basis(
  national: Tally,
  regional: Tally,
  min_records: MinRecords,
  links: Set<Text>?,
) -> Basis {
  if links?.size == 1 { return :one_link }
  if links is not none and national.is_empty() { return :undecided }
  if national.values().sum() < min_records { return :thin }
  if links is none and national.size == 1 { return :direct }
  if regional.values().sum() >= min_records { :regional } else { :national }
}

// `regional` is the part of `national` that comes from one region. If there's a table of links,
// `links` has this old code's, and the tallies have just the records that follow them.
pub fn Shares.derive(
  national: Tally,
  regional: Tally,
  min_records: MinRecords,
  links: Set<Text>? = none,
) -> Shares {
  proved require links?.size != 0

  spec ways = links?.size else national.size
  spec is_linked = links is not none and (ways == 1 or national.is_empty())
  claim result.flows.size == ways
  claim every new_code: Text {
    result.reaches(new_code) == (links?.has(new_code) else national.has(new_code))
  }

  claim (result.basis is :one_link) == (is_linked and ways == 1)
  claim (result.basis is :undecided) == (is_linked and ways > 1)
  claim (result.basis is :thin) == (not is_linked and national.values().sum() < min_records)
  claim (result.basis is :direct)
    == (links is none and ways == 1 and national.values().sum() >= min_records)
  claim if ways > 1 and national.values().sum() >= min_records {
    result.basis == if regional.values().sum() >= min_records { :regional } else { :national }
  }

  claim every flow in result.flows {
    if result.basis is :regional {
      flow.records == (regional.get(flow.new_code) else 0)
    } else {
      flow.records == (national.get(flow.new_code) else 0)
    }
  }

  basis = choose_basis(national, regional, min_records, links)
  tally = if basis is :regional { regional } else { national }

  // A tie in rounding goes to the earlier flow, so the order mustn't depend on the input's.
  new_codes = (links?.keys() else national.keys()).sorted()
  prove new_codes.all_distinct(code => code)
  flows = new_codes.map(code => Flow { new_code: code, records: tally.get(code) else 0 })
  if basis is not (:one_link | :undecided) and flows.sum(flow => flow.records) == 0 {
    panic("a tally has records, all of them in the national one and along the links")
  }

  prove every code: Text {
    new_codes.has(code) == (links?.has(code) else national.has(code))
  }

  Shares { basis, flows }
}

// Returns a whole part of `count` for each flow, by the largest remainder method, or none if there
// are businesses to divide and nothing to go by.
pub fn Shares.split(self, count: Count) -> List<Int>? {
  claim (result is none) == (@basis is :undecided and count > 0)
  claim if result is some(parts) {
    parts.size == @flows.size and parts.sum() == count and every part in parts { part >= 0 }
  }

  // Each part is less than one away from count * records / all_records.
  spec all_records = @flows.sum(flow => flow.records)
  claim if result is some(parts) and all_records > 0 {
    every at, flow in @flows {
      (parts[at] - 1) * all_records < count * flow.records < (parts[at] + 1) * all_records
    }
  }

  match @basis {
    :one_link => [count]
    :undecided => if count == 0 { List.filled(@flows.size, 0) } else { none }
    :direct | :regional | :national | :thin => decimal.split_by_weights(
      count,
      @flows.map(flow => flow.records),
    ) else panic("shares rest on at least one record")
  }
}

// The part of `count` that goes to one new code.
pub spec fn Shares.part(self, count: Count, new_code: Text) -> Int {
  at = @flows.find_where(flow => flow.new_code == new_code) else return 0
  parts = @split(count) else return 0
  parts[at]
}

// A new code's part is less than one away from its own flow's exact share, and it's 0 with no flow.
// The only flow gets the whole count, even with no records.
pub proof fn Shares.part_is_fair(self, count: Count, new_code: Text) {
  spec all_records = @flows.sum(flow => flow.records)
  spec part = @part(count, new_code)
  claim every flow in @flows {
    if flow.new_code == new_code and all_records > 0 {
      (part - 1) * all_records < count * flow.records < (part + 1) * all_records
    }
  }

  claim if not @reaches(new_code) { part == 0 }
  claim if @reaches(new_code) and @flows.size == 1 { part == count }
}
