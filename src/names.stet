// The words that can't be a region or a code in the dual-coded records and the links.
import ./sheet { Column, Sheet }

// Old tables also have x and c as marks, but here those are codes, since sections are lettered.
const unknown_code_words: List<Text> = ["na", "missing", "withheld", "..", "...", ":", "*"]

fn is_unknown_code(name: Str) -> Bool {
  unknown_code_words.any(word => name.equals_no_case_ascii(word))
}

pub fn is_total(name: Str) -> Bool { name.equals_no_case_ascii("total") }

// Whether a record's names can be those of a business.
pub spec fn are_real_names(region: Text, old_code: Text, new_code: Text) -> Bool {
  not is_total(region) and is_real_code(old_code) and is_real_code(new_code)
}

pub spec fn is_real_code(name: Text) -> Bool { not is_unknown_code(name) and not is_total(name) }

// Reads a region or a code. A row of totals would count its businesses a second time.
pub fn read_name(rows: Sheet, column: Column) -> Str {
  from rows

  name = rows.name(column)
  if is_total(name) { fail rows.bad_cell(column, "marks a row of totals") }
  name
}

pub fn read_code(rows: Sheet, column: Column) -> Str {
  from rows

  code = read_name(rows, column)
  if is_unknown_code(code) {
    fail rows.bad_cell(column, "stands for a code that isn't known")
  }

  code
}
