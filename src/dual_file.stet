// Reads the year of records that were coded both ways.
import ./evidence { Evidence, TooManyRecords }
import ./links { Links }
import ./names { read_code, read_name }
import ./sheet { Sheet }

// `unread_columns` has the headings that the report has to name.
pub data DualFile { evidence: Evidence, unread_columns: List<Text> }

// A row is one business, unless there's a count column. A count that's missing or withheld is a
// mistake here, since the shares would treat it as zero.
pub fn read_dual_file(text: Str, take links: Links? = none) -> DualFile {
  var rows = Sheet.open(text)
  [region, old_code, new_code] = rows.columns(["region", "old_code", "new_code"])
  count = rows.optional_column("count")
  year = rows.optional_column("year")

  // With no count, any other column may hold the counts, but the file can't show whether it does.
  unread_columns: List<Text> = if count is none {
    rows.other_headings([region, old_code, new_code, year])
  } else {
    []
  }

  var evidence = Evidence.new(links), first_year: Int? = none
  while rows.next() {
    rows.refuse_second_header([region, old_code, new_code])

    // A second year would count the same businesses twice, and make thin evidence look firm.
    if year is some(column) {
      this_year = rows.whole_number(column)
      if first_year is some(first) and first != this_year {
        fail rows.mistake(
          "the records have to be of one year, and not both {first} and {this_year}"
        )
      }

      first_year = this_year
    }

    records = if count is some(column) { rows.whole_number(column) } else { 1 }
    evidence.add(
      read_name(rows, region),
      read_code(rows, old_code),
      read_code(rows, new_code),
      records,
    ) catch TooManyRecords(_) {
      fail rows.mistake("the counts add up to more than {Int.max_value()}")
    }
  }

  DualFile { evidence, unread_columns }
}
