// Writes rows as CSV.
import csv

pub fn csv_text<width>(rows: [[Text; width]]) -> Text {
  require width > 0

  spec table = rows.map(row => row.map(cell => cell))

  // A reader of CSV finds just these rows and cells, whatever commas, quotes or line breaks they
  // hold.
  claim csv.is_table(result, ',', Size.largest())
  claim csv.has_same_cells(table, csv.table_of(result, ','))

  var out = csv.Writer.for_programs(',', line_ending: :lf)
  for at, row in rows {
    // The text so far reads back as the rows so far.
    invariant csv.is_written_table(out.pending_text(), table[..at], ',', false)

    spec before = out
    out.write_row(row)
    proof csv.written_table_grows(out.pending_text(), before.pending_text(), table, at, out)
  }

  proof csv.written_table_reads_back(out.pending_text(), table, ',', false)
  out.take_text()
}
