import ./shares { Flow }

fn sample() -> Evidence {
  var evidence = Evidence.new()
  evidence.add("North", "52", "47", 2)
  evidence.add("North", "52", "95", 1)
  evidence.add("North", "52", "47", 1)
  evidence.add("South", "52", "95", 2)
  evidence.add("South", "15", "10", 4)
  evidence
}

fn flows(to_47: Count, to_95: Count) -> List<Flow> {
  [Flow { new_code: "47", records: to_47 }, Flow { new_code: "95", records: to_95 }]
}

test "a region's records are added up" {
  expect sample().crosswalk("North", 4)["52"].flows == flows(3, 1)
}

test "a region with few records or none gets those of the whole country" {
  crosswalk = sample().crosswalk(each("South", "West"), 4)
  expect crosswalk["52"].flows == flows(3, 3)
  expect crosswalk["15"].basis == :direct
}

test "a pair of codes with no records isn't a flow" {
  var evidence = sample()
  evidence.add("North", "15", "11", 0)
  evidence.add("North", "99", "11", 0)
  expect evidence.crosswalk("North", 4) == sample().crosswalk("North", 4)
}

test "more records than can be counted are refused" {
  var evidence = sample()
  expect evidence.add("West", "01", "01", Int.max_value()) fails TooManyRecords {}
}

// Old code 52 may go to 47 or 95, and 60 only to 49.
fn linked_sample() -> Evidence {
  var links = Links.new()
  links.add("52", "95")
  links.add("52", "47")
  links.add("60", "49")

  var evidence = Evidence.new(links)
  evidence.add("North", "52", "47", 3)
  evidence.add("South", "52", "47", 1)
  evidence
}

test "each link has a flow, even with no records" {
  crosswalk = linked_sample().crosswalk("North", 4)
  expect crosswalk["52"].flows == flows(4, 0) and crosswalk["52"].basis == :national
  expect crosswalk["60"].flows == [Flow { new_code: "49", records: 0 }]
}

test "records that follow no link are set aside, and change no shares" {
  var evidence = linked_sample()
  evidence.add("North", "52", "49", 5)
  evidence.add("West", "52", "49", 2)
  evidence.add("North", "15", "10", 9)
  expect evidence.set_aside["52"]["49"] == 7 and evidence.set_aside["15"]["10"] == 9
  expect evidence.crosswalk("North", 4) == linked_sample().crosswalk("North", 4)
}

test "a region whose records are all set aside has records, unless their count is 0" {
  var evidence = linked_sample()
  evidence.add("East", "52", "49", 0)
  expect evidence.set_aside.is_empty() and not evidence.has_region("East")
  evidence.add("East", "52", "49", 1)
  expect evidence.has_region("East")
}

test "records that are set aside count toward the most that can be counted" {
  var evidence = linked_sample()
  expect evidence.add("West", "01", "01", Int.max_value()) fails TooManyRecords {}
}
