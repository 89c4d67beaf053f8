// Tries each of the three kinds of input file, with headers as other programs might write them.
import random
import ./dual_file { read_dual_file }
import ./links_file { read_links }
import ./old_tables { OldTables }

type Kind = dual | links | old_table
type Spelling = plain | capitals | padded | quoted

fn columns_of(kind: Kind) -> List<Text> {
  match kind {
    :dual => ["region", "old_code", "new_code"]
    :links => ["old_code", "new_code"]
    :old_table => ["region", "year", "old_code", "count"]
  }
}

fn header_of(columns: [Text], spelling: Spelling) -> Text {
  names = columns.map(name => match spelling {
    :plain => name
    :capitals => name.upper_ascii()
    :padded => " {name}\u{a0}"
    :quoted => "\"{name}\""
  })

  names.join(",") + "\n"
}

// A file with one row, which has `cell` in every column.
fn file_of(columns: [Text], spelling: Spelling, cell: Str) -> Text {
  header_of(columns, spelling) + columns.map(_ => "{cell}").join(",") + "\n"
}

fn shuffled(take columns: List<Text>, seed: u64) -> List<Text> {
  var rng = random.new(seed)
  rng.shuffle(edit columns)
  columns
}

fn mistake_in(kind: Kind, text: Str) -> Mistake? {
  var tables = OldTables.new()
  {
    match kind {
      :dual => { _ = read_dual_file(text) }
      :links => { _ = read_links(text) }
      :old_table => { _ = tables.add_file(text) }
    }
  } catch mistake {
    return mistake
  }

  none
}

test "files that are joined are refused at the second header" (
  kind: Kind,
  has_id: Bool,
  seeds: (u64, u64),
  spellings: (Spelling, Spelling),
  has_byte_order_mark: Bool,
) {
  columns = if has_id { columns_of(kind) + ["id"] } else { columns_of(kind) }
  start = if has_byte_order_mark { "\u{feff}" } else { "" }
  first = start + file_of(shuffled(columns, seeds.0), spellings.0, "1")
  second = start + file_of(shuffled(columns, seeds.1), spellings.1, "2")
  expect mistake_in(kind, first) is none and mistake_in(kind, second) is none
  expect mistake_in(kind, first + second)?.line == 3
}

test "a row that only resembles a header is read" {
  row = each("7,Region,52,47", "region,ID,old_code,47", "new_code,North,old_code,47")
  expect mistake_in(:dual, "id,region,old_code,new_code\n{row}\n") is none
}

test "a column that's read can't be there twice" (kind: Kind, spelling: Spelling, seed: u64) {
  // The dual-coded records can have a year and a count too.
  columns: List<Text> = ["region", "year", "old_code", "new_code", "count"]
  for repeated in columns {
    text = file_of(shuffled(columns + [repeated], seed), spelling, "1")
    is_read = kind == :dual or columns_of(kind).has(repeated)
    expect mistake_in(kind, text)?.line == if is_read { some(1) } else { none }
  }
}

test "a row has to have a cell for each column, even for one that isn't read" {
  kind = each(Kind.all)
  columns = columns_of(kind) + ["note"]
  row = List.filled(columns.size + each(-2, -1, 1), "1").join(",")
  expect mistake_in(kind, header_of(columns, :plain) + row)
    == Mistake { line: 2, message: "a row has a different number of cells than the header" }
}
