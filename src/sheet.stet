// Reads a CSV file whose first row names its columns, and says where any mistake is.
import csv
import unicode

pub data Mistake { line: Int, message: Text }

pub type Sheet { reader: csv.Reader, headings: List<Text> }

pub type Column { name: Text, position: Size }

fn syntax_mistake(error: csv.ParseError) -> Mistake {
  Mistake { line: error.line, message: "{error.kind.message()}" }
}

fn is_heading(cell: Str, name: Str) -> Bool { unicode.trim(cell).equals_no_case_ascii(name) }

pub fn has_columns(headings: [Text], names: [Text]) -> Bool {
  names.all(name => headings.any(heading => is_heading(heading, name)))
}

// Finds a file's header as a Sheet does, but takes only as many lines as that needs. Returns none
// if there's no first row, or it isn't CSV.
pub fn first_row<E>(next_line: fn() -> Text? fails E) -> List<Text>? {
  var reader = csv.line_reader(',')
  reader.max_row_bytes = Size.largest()
  loop {
    match reader.add_line(try next_line()) {
      :row => return reader.row
      :need_input => {}
      :invalid(_) => return none
    }
  }
}

// This doesn't use csv.named_reader, which refuses a repeated name even if nobody reads its column.
pub fn Sheet.open(text: Str) -> Sheet {
  var reader = csv.reader(text, ',')
  has_header = reader.next() catch e { fail syntax_mistake(e) }
  headings: List<Text> = if has_header { copy reader.row } else { [] }
  Sheet { reader, headings }
}

pub fn Sheet.optional_column(self, name: Str) -> Column? {
  if @headings.count(heading => is_heading(heading, name)) > 1 {
    fail @mistake("there's more than one column called \"{name}\"")
  }

  Column { name, position: try @headings.find_where(heading => is_heading(heading, name)) }
}

pub fn Sheet.column(self, name: Str) -> Column {
  @optional_column(name) else fail @mistake("there's no column called \"{name}\"")
}

// The columns with these names, in the same order.
pub fn Sheet.columns<n>(self, names: [Text; n]) -> [Column; n] {
  var columns = [Column { name: "", position: 0 }; n]
  for at, name in names { columns[at] = @column(name) }
  columns
}

// The headings of all but these columns, in the file's order.
pub fn Sheet.other_headings(self, columns: [Column?]) -> List<Text> {
  var others = List<Text>()
  for position, heading in @headings {
    if columns.any(column => column?.position == position) { continue }
    others.push(unicode.trim(heading))
  }

  others
}

// Moves to the next row, and returns false if there's none.
pub fn Sheet.next(edit self) -> Bool {
  has_row = @reader.next() catch e { fail syntax_mistake(e) }
  if has_row and @reader.row.size != @headings.size {
    fail @mistake("a row has a different number of cells than the header")
  }

  has_row
}

// Whether the current row has the names of all these columns, in any order. Where files have been
// joined, a header may still have its byte-order mark.
fn Sheet.is_header_row(self, columns: [Column]) -> Bool {
  columns.all(
    column => @reader.row.any(cell => is_heading(cell.trim_prefix("\u{feff}"), column.name))
  )
}

// It can't just be skipped, since the rows below it may have their columns in another order.
pub fn Sheet.refuse_second_header(self, columns: [Column]) {
  if @is_header_row(columns) { fail @mistake("this row is a second header") }
}

pub fn Sheet.mistake(self, message: Str) -> Mistake { Mistake { line: @reader.line, message } }

// Names the current row's cell, and says what's wrong with it.
pub fn Sheet.bad_cell(self, column: Column, problem: Str) -> Mistake {
  @mistake("the {column.name} \"{@cell(column)}\" {problem}")
}

pub fn Sheet.cell(self, column: Column) -> Str {
  from self

  unicode.trim(@reader.row[column.position])
}

// Reads a region or a code.
pub fn Sheet.name(self, column: Column) -> Str {
  from self

  name = @cell(column)
  if name.is_empty() { fail @mistake("the {column.name} is blank") }
  name
}

pub fn Sheet.whole_number(self, column: Column) -> Int {
  @cell(column).parse_digits(10) else fail @bad_cell(column, "isn't a whole number")
}
