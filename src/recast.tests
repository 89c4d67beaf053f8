import ./evidence { Evidence }
import ./links { Links }

// Old code A goes to new code 1, B splits 3:1 between 1 and 2, and C goes to 3.
fn recast_sample(figures: [(Text, Figure)]) -> NewTable {
  var evidence = Evidence.new()
  evidence.add("North", "A", "1", 4)
  evidence.add("North", "B", "1", 3)
  evidence.add("North", "B", "2", 1)
  evidence.add("North", "C", "3", 4)
  recast(Map.of_pairs(copy figures), evidence.crosswalk("North", 4))
}

test "parts from several old codes are added up, and a split makes the sum an estimate" {
  result = recast_sample([("B", :published(8)), ("A", :published(10)), ("C", :published(5))])
  expect result.cells["1"] == Cell { known: 16, basis: :regional }
  expect result.cells["2"] == Cell { known: 2, basis: :regional }
  expect result.cells["3"] == Cell { known: 5, basis: :direct }
  expect result.unassigned.is_empty()
}

test "a part that rounds to 0 is an estimate" {
  expect recast_sample([("B", :published(1))]).cells["2"] == Cell { known: 0, basis: :regional }
}

test "an unknown figure leaves no count wherever it could have gone" {
  gap = each(Gap.all)
  cells = recast_sample([("A", :published(10)), ("B", :unknown(gap)), ("C", :published(0))]).cells
  expect (cells["1"].count(), cells["1"].partial(), cells["1"].gap) == (none, 10, gap)
  expect (cells["2"].count(), cells["2"].partial(), cells["2"].gap) == (none, none, gap)
  expect (cells["3"].count(), cells["3"].partial(), cells["3"].gap) == (0, none, none)
}

test "an old code that isn't in the table is missing" {
  expect recast_sample([("A", :published(10))]).cells["1"]
    == Cell { known: 10, basis: :direct, gap: :missing }
}

test "withheld outranks missing, in either order" {
  (first, second) = each(("A", "B"), ("B", "A"))
  result = recast_sample([(first, :unknown(:withheld)), (second, :unknown(:missing))])
  expect result.cells["1"].gap == :withheld
}

test "an old code with no records is unassigned" (figure: Figure) {
  expect recast_sample([("D", figure)]).unassigned == Map.of_pairs([("D", Cell.of(figure))])
}

expect Cell.of(:published(4)) == Cell { known: 4 }
expect Cell.of(:unknown(:missing)) == Cell { gap: :missing }
expect Cell.of(:unknown(:withheld)) == Cell { gap: :withheld }

// Old code A has 5 businesses and one link, to 1. B is linked to 1 and 2, and has no records.
fn recast_undecided(figure: Figure) -> NewTable {
  var links = Links.new()
  links.add("A", "1")
  links.add("B", "1")
  links.add("B", "2")
  table: OldTable = Map.of_pairs([("A", Figure.published(5)), ("B", figure)])
  recast(table, Evidence.new(links).crosswalk("North", 4))
}

test "an undecided code is unassigned, and leaves no count at any of its links" {
  figure = each(Figure.published(1), Figure.unknown(:missing), Figure.unknown(:withheld))
  gap: Gap = if figure == :unknown(:withheld) { :withheld } else { :missing }
  result = recast_undecided(figure)
  expect result.cells["1"] == Cell { known: 5, basis: :one_link, gap }
  expect result.cells["2"] == Cell { gap }
  expect result.unassigned == Map.of_pairs([("B", Cell.of(figure))])
}

test "an undecided code's 0 gives each link an exact 0, and is still unassigned" {
  result = recast_undecided(:published(0))
  expect result.cells["1"] == Cell { known: 5, basis: :undecided }
  expect result.cells["2"] == Cell { known: 0, basis: :undecided }
  expect result.unassigned == Map.of_pairs([("B", Cell { known: 0 })])
}
