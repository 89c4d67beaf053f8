fn tally_of(pairs: [(Text, Count)]) -> Tally { Map.of_pairs(copy pairs) }

fn records_of(shares: Shares) -> List<Int> { shares.flows.map(flow => flow.records) }

fn national_shares(pairs: [(Text, Count)]) -> Shares { Shares.derive(tally_of(pairs), Map(), 1) }

test "a region with just enough records has its own shares" {
  shares = Shares.derive(tally_of([("a", 50), ("b", 30)]), tally_of([("a", 1), ("b", 9)]), 10)
  expect shares.basis == :regional
  expect records_of(shares) == [1, 9]
}

test "a region that is one record short has the national shares" {
  shares = Shares.derive(tally_of([("a", 50), ("b", 30)]), tally_of([("a", 1), ("b", 8)]), 10)
  expect shares.basis == :national
  expect records_of(shares) == [50, 30]
}

test "a code that only splits in other regions is still a split" {
  shares = Shares.derive(tally_of([("a", 50), ("b", 1)]), tally_of([("a", 20)]), 10)
  expect shares.basis == :regional
  expect shares.split(7) == [7, 0]
}

test "a code that goes one way is direct only if it has enough records" {
  expect Shares.derive(tally_of([("a", 10)]), Map(), 10).basis == :direct
  expect Shares.derive(tally_of([("a", 9)]), Map(), 10).basis == :thin
}

test "what's left after rounding down goes to the largest remainders" {
  expect national_shares([("a", 1), ("b", 2), ("c", 4)]).split(10) == [1, 3, 6]
}

test "a tie goes to the first new code, whatever order the records came in" {
  expect national_shares([("b", 1), ("c", 1), ("a", 1)]).flows[0].new_code == "a"
  expect national_shares([("b", 1), ("c", 1), ("a", 1)]).split(4) == [2, 1, 1]
}

test "the largest numbers are split exactly" {
  most = Int.max_value()
  expect national_shares([("a", most - 5), ("b", 5)]).split(most) == [most - 5, 5]
}

fn along(links: [Text], national: [(Text, Count)], regional: [(Text, Count)] = []) -> Shares {
  Shares.derive(tally_of(national), tally_of(regional), 10, Set.of(links))
}

test "one link gets the whole count, however few records it has" (count: Count) {
  for shares in [along(["a"], []), along(["a"], [("a", 1)]), along(["a"], [("a", 10)])] {
    expect shares.basis == :one_link
    expect shares.split(count) == [count]
  }
}

test "several links are a split, even if the records all went one way" {
  expect along(["b", "a"], [("b", 9)]).basis == :thin
  expect along(["b", "a"], [("b", 10)], [("b", 9)]).basis == :national
  expect along(["b", "a"], [("b", 10)], [("b", 10)]).basis == :regional
  expect along(["b", "a"], [("b", 10)]).split(7) == [0, 7]
}

test "a link with no records never wins a tie" {
  expect along(["a", "b", "c"], [("b", 1), ("c", 1)]).split(3) == [0, 2, 1]
}

test "several links with no records are undecided, and only a 0 can be split" {
  shares = along(["a", "b"], [])
  expect shares.basis == :undecided
  expect shares.split(0) == [0, 0] and shares.split(1) is none
}
