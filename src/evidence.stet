// The records that were coded both ways, counted for each region and for the whole country. If
// there's a table of links, those that don't follow it are set aside, and the rest are kept.
import ./figures { Count }
import ./links { Links, allows }
import ./names { are_real_names, is_real_code }
import ./shares { Basis, MinRecords, Shares, Tally }

// One region's shares for each old code that has links, or without a table of those, any records.
pub type Crosswalk = Map<Text, Shares>

// A tally for each old code.
pub type Tallies = Map<Text, Tally>

// A row of the dual-coded records, which stands for `count` businesses.
pub data Record { region: Text, old_code: Text, new_code: Text, count: Count }

pub type Evidence {
  pub readonly links: Links?,
  national: Tallies = Map(),
  by_region: Map<Text, Tallies> = Map(),
  pub readonly set_aside: Tallies = Map(),  // For the whole country. They're in no other tally.
  pub readonly named_regions: Set<Text> = Set(),  // Of every row, even if its count is 0.
  total: Count = 0,  // No tally can overflow as long as this doesn't.
  pub readonly records: ProofOnly<List<Record>> = proof_only([]),  // All that were kept.
  pub readonly set_aside_records: ProofOnly<List<Record>> = proof_only([]),
}
  claim every record in @records {
    are_real_names(record.region, record.old_code, record.new_code)
  }
  claim every record in @records { allows(@links, record.old_code, record.new_code) }
  claim every record in @records { @named_regions.has(record.region) }
  claim @total == businesses_in(@records) + businesses_in(@set_aside_records)
  // A code is only tallied if it has records.
  claim every _, tally in @national {
    tally.values().sum() > 0 and every _, count in tally { count > 0 }
  }
  claim are_tallies_of(@national, @records, none)
  claim every region: Text { are_tallies_of(@by_region.get(region), @records, region) }
  claim every region: Text {
    (@by_region.get(region)?.is_empty() == false)
      == any record in @records { record.region == region }
  }
  claim are_tallies_of(@set_aside, @set_aside_records, none)

spec fn businesses_in(records: [Record]) -> Int { records.sum(record => record.count) }

// The businesses with an old code, in one region or else in the whole country.
pub spec fn coded_as(records: [Record], region: Text?, old_code: Text) -> Int {
  records.sum(record => if is_in(record, region) and record.old_code == old_code {
    record.count
  } else {
    0
  })
}

// Those of them that went to a new code.
pub spec fn recoded_as(records: [Record], region: Text?, old_code: Text, new_code: Text) -> Int {
  records.sum(
    record => if is_in(record, region)
        and record.old_code == old_code
        and record.new_code == new_code {
      record.count
    } else {
      0
    }
  )
}

spec fn is_in(record: Record, region: Text?) -> Bool { region is none or region == record.region }

spec fn tallied(tallies: Tallies?, old_code: Text) -> Int {
  if tallies?.get(old_code) is some(tally) { tally.values().sum() } else { 0 }
}

spec fn tallied_to(tallies: Tallies?, old_code: Text, new_code: Text) -> Int {
  tallies?.get(old_code)?.get(new_code) else 0
}

spec fn are_tallies_of(tallies: Tallies?, records: [Record], region: Text?) -> Bool {
  every old_code: Text {
    tallied(tallies, old_code) == coded_as(records, region, old_code) and every new_code: Text {
      tallied_to(tallies, old_code, new_code) == recoded_as(records, region, old_code, new_code)
    }
  }
}

pub type TooManyRecords {}

pub fn Evidence.new(take links: Links? = none) -> Evidence {
  claim result.records.is_empty() and result.set_aside_records.is_empty()
  claim result.named_regions.is_empty()
  claim identical(result.links, links)

  Evidence { links }
}

fn add_to(edit tallies: Tallies, old_code: Str, new_code: Str, records: Count) {
  claim every code: Text {
    gain = if code == old_code { records } else { 0 }
    tallied(tallies, code) == tallied(old tallies, code) + gain and every to: Text {
      tallied_to(tallies, code, to)
        == tallied_to(old tallies, code, to) + if to == new_code { gain } else { 0 }
    }
  }

  edit tally = tallies.get_or_insert(old_code, Map())
  tally.get_or_insert(new_code, 0) += records
}

pub fn Evidence.add(edit self, region: Str, old_code: Str, new_code: Str, records: Count) {
  proved require are_real_names(region, old_code, new_code)

  // The records are counted under their own region and codes, and are only refused if there are too
  // many.
  spec is_kept = allows(old @links, old_code, new_code)
  claim if succeeds and records > 0 and is_kept {
    @records == old @records + [Record { region, old_code, new_code, count: records }]
  } else {
    @records == old @records
  }

  claim if succeeds and records > 0 and not is_kept {
    @set_aside_records
      == old @set_aside_records + [Record { region, old_code, new_code, count: records }]
  } else {
    @set_aside_records == old @set_aside_records
  }

  claim every name: Text {
    @named_regions.has(name) == (name == region or (old @named_regions).has(name))
  }

  claim identical(@links, old @links)
  claim fails
    == (businesses_in(old @records) + businesses_in(old @set_aside_records) + records
      > Int.max_value())

  @named_regions.add(region)

  // A cross-tabulation lists pairs of codes that no business has. They aren't flows.
  if records == 0 { return }

  @total = @total.checked_add(records) else fail TooManyRecords {}

  // The region has records even if they're all set aside.
  edit regional = @by_region.get_or_insert(region, Map())
  spec record = Record { region, old_code, new_code, count: records }
  if @links is some(links) and not links.has(old_code, new_code) {
    add_to(edit @set_aside, old_code, new_code, records)
    @set_aside_records = proof_only(@set_aside_records + [record])
  } else {
    add_to(edit regional, old_code, new_code, records)
    add_to(edit @national, old_code, new_code, records)
    @records = proof_only(@records + [record])
  }
}

pub fn Evidence.regions(self) -> List<Text> { @by_region.keys() }

pub fn Evidence.has_region(self, region: Str) -> Bool { @by_region.has(region) }

pub spec fn Evidence.has_kept_records(self, region: Text) -> Bool {
  any record in @records { record.region == region }
}

pub fn Evidence.regions_with_kept_records(self) -> List<Text> {
  claim every region: Text { result.has(region) == @has_kept_records(region) }

  @by_region.keys().filter(region => not @by_region[region].is_empty())
}

// How many of an old code's businesses were set aside, and how many it has in all.
pub fn Evidence.set_aside_of(self, old_code: Str) -> (Int, Int) {
  claim result.0 == coded_as(@set_aside_records, none, old_code)
  claim result.1 == result.0 + coded_as(@records, none, old_code)

  set_aside = @set_aside.get(old_code)?.values().sum() else 0
  kept = @national.get(old_code)?.values().sum() else 0
  (set_aside, set_aside + kept)
}

// Whether an old code's counts can be assigned: it has kept records, or just one link.
pub spec fn Evidence.assigns(self, old_code: Text) -> Bool {
  coded_as(@records, none, old_code) > 0 or @links?.by_old_code.get(old_code)?.size == 1
}

// Whether a count can flow between two codes: along a link, or else where any record went.
pub spec fn can_flow(links: Links?, records: [Record], old_code: Text, new_code: Text) -> Bool {
  links?.has(old_code, new_code) else (recoded_as(records, none, old_code, new_code) > 0)
}

// Whether these are the shares that the links and the kept records give an old code in a region.
pub spec fn are_shares_of(
  shares: Shares,
  links: Links?,
  records: [Record],
  region: Text,
  old_code: Text,
  min_records: Int,
) -> Bool {
  is_firm = coded_as(records, none, old_code) >= min_records
  basis: Basis = if links is not none and shares.flows.size == 1 {
    :one_link
  } else if links is not none and coded_as(records, none, old_code) == 0 {
    :undecided
  } else if shares.flows.size == 1 and is_firm {
    :direct
  } else if coded_as(records, region, old_code) >= min_records {
    :regional
  } else if is_firm {
    :national
  } else {
    :thin
  }

  source: Text? = if basis is :regional { region } else { none }
  shares.basis == basis
    and (every new_code: Text {
      shares.reaches(new_code) == can_flow(links, records, old_code, new_code)
    })
    and every flow in shares.flows {
      flow.records == recoded_as(records, source, old_code, flow.new_code)
    }
}

pub fn Evidence.crosswalk(self, region: Str, min_records: MinRecords) -> Crosswalk {
  // An old code has shares just if it has links, or without a table of those, records in any
  // region.
  claim every old_code: Text {
    result.has(old_code)
      == (@links?.has_old_code(old_code) else (coded_as(@records, none, old_code) > 0))
  }

  claim every old_code: Text {
    @assigns(old_code) == (result.get(old_code) is some(shares) and shares.basis is not :undecided)
  }

  // They come from this region's records if those are enough, and otherwise from the country's.
  claim every old_code, shares in result {
    are_shares_of(shares, @links, @records, region, old_code, min_records)
  }

  // No count flows from or to a total, or a code that isn't known.
  claim every old_code, shares in result {
    is_real_code(old_code) and every flow in shares.flows { is_real_code(flow.new_code) }
  }

  var crosswalk = Map<Text, Shares>()
  old_codes = @links?.by_old_code.keys() else @national.keys()
  for at, old_code in old_codes {
    invariant every code: Text { crosswalk.has(code) == old_codes[..at].has(code) }

    invariant every code, shares in crosswalk {
      are_shares_of(shares, @links, @records, region, code, min_records)
    }

    invariant every code, shares in crosswalk { (shares.basis is :undecided) != @assigns(code) }

    national = @national.get(old_code) else Map()
    regional = @by_region.get(region)?.get(old_code) else Map()
    proof @tallies_match(region, old_code, national, regional)
    crosswalk[old_code] =
      Shares.derive(national, regional, min_records, @links?.by_old_code.get(old_code))
  }

  prove every code: Text { tallied(@national, code) == coded_as(@records, none, code) }
  prove every code, shares in crosswalk {
    every flow in shares.flows { is_real_code(code) and is_real_code(flow.new_code) }
  } by {
    prove shares.reaches(flow.new_code)
    @flows_are_real(code, flow.new_code)
  }

  crosswalk
}

proof fn Evidence.flows_are_real(self, old_code: Text, new_code: Text) {
  claim if can_flow(@links, @records, old_code, new_code) {
    is_real_code(old_code) and is_real_code(new_code)
  }
}

proof fn Evidence.tallies_match(
  self,
  region: Text,
  old_code: Text,
  national: Tally,
  regional: Tally,
) {
  require if @national.get(old_code) is some(tally) {
    identical(national, tally)
  } else {
    national.is_empty()
  }

  require if @by_region.get(region)?.get(old_code) is some(tally) {
    identical(regional, tally)
  } else {
    regional.is_empty()
  }

  claim national.values().sum() == coded_as(@records, none, old_code)
  claim regional.values().sum()
    == coded_as(@records, region, old_code)
    <= coded_as(@records, none, old_code)
  claim every new_code: Text {
    (national.get(new_code) else 0) == recoded_as(@records, none, old_code, new_code)
      and national.has(new_code) == (recoded_as(@records, none, old_code, new_code) > 0)
  }

  claim every new_code: Text {
    (regional.get(new_code) else 0) == recoded_as(@records, region, old_code, new_code)
  }

  prove are_tallies_of(@by_region.get(region), @records, region)
  prove every new_code: Text {
    tallied_to(@national, old_code, new_code) == recoded_as(@records, none, old_code, new_code)
  }

  prove every new_code: Text {
    tallied_to(@by_region.get(region), old_code, new_code)
      == recoded_as(@records, region, old_code, new_code)
  }
}
