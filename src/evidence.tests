import ./shares { Flow }

fn sample() -> Evidence {
  var evidence = Evidence.new()
  evidence.add("North", "52", "47", 2)
  evidence.add("North", "52", "95", 1)
  evidence.add("North", "52", "47", 1)
  evidence.add("South", "52", "95", 2)
  evidence.add("South", "15", "10", 4)
  evidence
}

fn flows(to_47: Count, to_95: Count) -> List<Flow> {
  [Flow { new_code: "47", records: to_47 }, Flow { new_code: "95", records: to_95 }]
}

test "a region's records are added up" {
  expect sample().crosswalk("North", 4)["52"].flows == flows(3, 1)
}

test "a region with few records or none gets those of the whole country" {
  crosswalk = sample().crosswalk(each("South", "West"), 4)
  expect crosswalk["52"].flows == flows(3, 3)
  expect crosswalk["15"].basis == :direct
}

test "a pair of codes with no records isn't a flow" {
  var evidence = sample()
  evidence.add("North", "15", "11", 0)
  evidence.add("North", "99", "11", 0)
  expect evidence.crosswalk("North", 4) == sample().crosswalk("North", 4)
}

test "more records than can be counted are refused" {
  var evidence = sample()
  expect evidence.add("West", "01", "01", Int.max_value()) fails TooManyRecords {}
}
