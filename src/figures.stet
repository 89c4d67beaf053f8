// A figure in a statistical table, and how tables write one.

// A number of businesses.
pub type Count = Int where it >= 0

// Why a table has no number for a figure.
pub type Gap = missing | withheld

pub type Figure = published(Count) | unknown(Gap)

// These are compared without regard to case. A dash is left out on purpose, since it means zero in
// some offices' tables and "not available" in others.
const missing_marks: List<Text> = ["", "..", "...", ":", "na", "missing"]
const withheld_marks: List<Text> = ["x", "c", "*", "withheld"]

// Returns none unless the cell holds only digits, and the number fits.
pub fn parse_count(cell: Str) -> Count? { Count.of(try cell.parse_digits(10)) }

// Returns none if the cell holds neither a count nor one of the marks.
pub fn parse_figure(cell: Str) -> Figure? {
  // A count is the number that the cell spells, so no blank or mark is read as a zero.
  claim if result is some(:published(count)) { parsed_int(cell) == count }

  if parse_count(cell) is some(count) { return :published(count) }

  mark = cell.lower_ascii()
  if missing_marks.has(mark) { return :unknown(:missing) }
  if withheld_marks.has(mark) { return :unknown(:withheld) }
  none
}
