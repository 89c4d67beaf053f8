// What the tests in end_to_end/ share. They run the real main on a simulated machine, and have a
// file for each subject.
import server/scenarios { CommandResult, read_file_bytes, run_command, write_file }

// Old code 15 goes one way and 52 splits. Only North has enough records of 52 for its own shares.
pub const dual = """
  region,old_code,new_code,count
  North,15,10,12
  North,52,47,9
  North,52,95,3
  South,52,47,1
  South,52,95,3
  South,55,47,10

  """

pub const old_rows = """
  region,year,old_code,count
  South,1990,52,10
  South,1990,55,x
  North,1990,99,4
  North,1990,52,10
  North,1990,55,5
  North,1990,15,20

  """

pub const header = "region,year,new_code,count,quality,partial_count,basis,unassigned_old_code\n"

pub const expected_series = header + """
  North,1990,10,20,exact,,direct,
  North,1990,47,13,estimated,,regional,
  North,1990,95,2,estimated,,regional,
  North,1990,,4,exact,,unassigned,99
  South,1990,10,,missing,,,
  South,1990,47,,withheld+estimated,6,national,
  South,1990,95,4,estimated,,national,

  """

pub const expected_report = """
  recast: old code 99 has no dual-coded records. Unassigned: 4 in 1 table
  recast: old code 99 has no row in 1 table, where it counts as missing
  recast: figures that have no row count as missing: 1, such as 15 in South in 1990

  """

pub const south_has_no_records =
  "recast: region South has no dual-coded records, so it gets the national shares\n"

pub fn with_tool(scene: fn()) {
  files: [(Str, [u8]); 3] = [("dual", dual), ("old", old_rows), ("new", "earlier")]
  scenarios.run(main, autostart: false, files: files, scene)
}

pub const both_commands: List<Text> = ["series -d dual old", "shares -d dual"]
pub const series_with_links = "series --dual dual --links links old"
pub const shares_with_links = "shares --dual dual --links links"
pub const series_with_country = "series --dual dual --country UK old"

pub const old_table_columns: List<Text> = ["region", "year", "old_code", "count"]

pub const table_of_1990 = " Count ,region,year,old_code\n10,N,1990,52\n"

// Rows for write_records and write_figures.
pub const thirty_each = "N,52,47,30\nS,52,47,30\n"
pub const hundred_in_north = "North,1990,52,100\n"

pub fn write_records(rows: Str, headings: Str = "region,old_code,new_code,count") {
  write_file("dual", "{headings}\n{rows}")
}

pub fn write_links(rows: Str, headings: Str = "old_code,new_code") {
  write_file("links", "{headings}\n{rows}")
}

pub fn write_figures(rows: Str, headings: Str = "region,year,old_code,count", file: Str = "old") {
  write_file(file, "{headings}\n{rows}")
}

// Expects the run to stop with this message, to print no output, and to leave the file `out` as it
// was. Unless the command has its own --out, it's tried both without one and with.
pub fn expect_stop(command: Str, exit_code: u8, message: Str, out: Str? = none) {
  stopped = CommandResult { exit_code, stderr: "recast: {message}\n" }
  before = read_file_bytes(out else "new")
  expect run_command(command) == stopped
  if out is none { expect run_command("{command} -o new") == stopped }
  expect read_file_bytes(out else "new") == before
}
