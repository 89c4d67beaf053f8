// These tests run the real main on a simulated machine.
import server/scenarios { CommandResult, read_file, read_file_bytes, run_command, write_file }

// Old code 15 goes one way and 52 splits. Only North has enough records of 52 for its own shares.
pub const dual = """
  region,old_code,new_code,count
  North,15,10,12
  North,52,47,9
  North,52,95,3
  South,52,47,1
  South,52,95,3
  South,55,47,10

  """

pub const old_rows = """
  region,year,old_code,count
  South,1990,52,10
  South,1990,55,x
  North,1990,99,4
  North,1990,52,10
  North,1990,55,5
  North,1990,15,20

  """

pub const header = "region,year,new_code,count,quality,partial_count,basis,unassigned_old_code\n"

pub const expected_series = header + """
  North,1990,10,20,exact,,direct,
  North,1990,47,13,estimated,,regional,
  North,1990,95,2,estimated,,regional,
  North,1990,,4,exact,,unassigned,99
  South,1990,10,,missing,,,
  South,1990,47,,withheld+estimated,6,national,
  South,1990,95,4,estimated,,national,

  """

pub const expected_report = """
  recast: old code 99 has no dual-coded records. Unassigned: 4 in 1 table
  recast: old code 99 has no row in 1 table, where it counts as missing
  recast: figures that have no row count as missing: 1, such as 15 in South in 1990

  """

pub const south_has_no_records =
  "recast: region South has no dual-coded records, so it gets the national shares\n"

pub fn with_tool(scene: fn()) {
  files: [(Str, [u8]); 3] = [("dual", dual), ("old", old_rows), ("new", "earlier")]
  scenarios.run(main, autostart: false, files: files, scene)
}

pub const both_commands: List<Text> = ["series -d dual old", "shares -d dual"]
pub const series_with_links = "series --dual dual --links links old"
pub const shares_with_links = "shares --dual dual --links links"
pub const series_with_country = "series --dual dual --country UK old"

pub const old_table_columns: List<Text> = ["region", "year", "old_code", "count"]

pub const table_of_1990 = " Count ,region,year,old_code\n10,N,1990,52\n"

// Rows for write_records and write_figures.
pub const thirty_each = "N,52,47,30\nS,52,47,30\n"
pub const hundred_in_north = "North,1990,52,100\n"

pub fn write_records(rows: Str, headings: Str = "region,old_code,new_code,count") {
  write_file("dual", "{headings}\n{rows}")
}

pub fn write_links(rows: Str, headings: Str = "old_code,new_code") {
  write_file("links", "{headings}\n{rows}")
}

pub fn write_figures(rows: Str, headings: Str = "region,year,old_code,count", file: Str = "old") {
  write_file(file, "{headings}\n{rows}")
}

// Expects the run to stop with this message, to print no output, and to leave the file `out` as it
// was. Unless the command has its own --out, it's tried both without one and with.
pub fn expect_stop(command: Str, exit_code: u8, message: Str, out: Str? = none) {
  stopped = CommandResult { exit_code, stderr: "recast: {message}\n" }
  before = read_file_bytes(out else "new")
  expect run_command(command) == stopped
  if out is none { expect run_command("{command} -o new") == stopped }
  expect read_file_bytes(out else "new") == before
}

test "the series is printed, or saved" with scenarios {
  with_tool(() => {
    expect run_command("series --dual dual old")
      == CommandResult { stdout: expected_series, stderr: expected_report }
    expect run_command("series -d dual old -o new") == CommandResult { stderr: expected_report }
    expect read_file("new") == expected_series
  })
}

test "--min-records decides whose shares are used" with scenarios {
  with_tool(() => {
    output = run_command("series -d dual old --min-records 4").stdout
    expect output.contains("South,1990,95,7,estimated,,regional,\n")
    expect run_command("series -d dual old --min-records 0").exit_code == 2
    shares = run_command("shares -d dual --min-records 4").stdout
    expect shares.contains("South,52,95,3,4,0.7500,regional\n")
  })
}

test "the report adds up what's unassigned, and never calls an unknown amount 0" with scenarios {
  most = Int.max_value()
  with_tool(() => {
    write_records("", "region,old_code,new_code")
    write_figures("West,1990,B,x\nWest,1990,A,{most}\nWest,1991,A,{most}\nWest,1992,A,..")
    expect run_command("series -d dual old") == CommandResult {
      stdout: header + """
        West,1990,,{most},exact,,unassigned,A
        West,1990,,,withheld,,unassigned,B
        West,1991,,{most},exact,,unassigned,A
        West,1992,,,missing,,unassigned,A

        """,
      stderr: """
        recast: old code A has no dual-coded records. Unassigned: 18446744073709551614 in 2 tables, and an unknown number in 1 table
        recast: old code B has no dual-coded records. Unassigned: an unknown number in 1 table
        recast: old code B has no row in 2 tables, where it counts as missing
        recast: region West has no dual-coded records, so it gets the national shares

        """,
    }
  })
}

test "an unassigned code that has no row in a table isn't taken for zero there" with scenarios {
  with_tool(() => {
    write_records("N,15,10\n", "region,old_code,new_code")
    write_figures("N,1990,15,2\nN,1990,99,4\nN,1991,15,2\n")
    expect run_command("series -d dual old").stderr == """
      recast: old code 99 has no dual-coded records. Unassigned: 4 in 1 table
      recast: old code 99 has no row in 1 table, where it counts as missing

      """
  })
}

test "a name with a comma is quoted" with scenarios {
  with_tool(() => {
    write_figures("\"Isles, The\",1990,15,1\n")
    expect run_command("series -d dual old").stdout.contains("\n\"Isles, The\",1990,10,1,exact,")
  })
}

test "a run that fails says why, and leaves the output as it was" with scenarios {
  with_tool(() => {
    write_file("latin1", [0xe9])
    expect_stop("series -d dual old old", 1, "old:2: South already has a figure for 52 in 1990")
    expect_stop("series -d old old", 1, "old:1: there's no column called \"new_code\"")
    expect_stop("series -d dual latin1", 1, "\"latin1\": it isn't UTF-8 text")
    expect_stop("series -d dual lost", 2, "\"lost\": no such file or folder")
    expect_stop(
      "series -d dual",
      2,
      "too few arguments for TABLES...: expected at least 1 (see --help)",
    )
    expect_stop("series -d dual -d old old", 2, "--dual was given twice (see --help)")
    expect run_command("series -d dual old -o lost/new").exit_code == 3
    expect read_file("new") == "earlier"
  })
}

test "a code that isn't known doesn't become an industry" with scenarios {
  with_tool(() => {
    write_records("North,52,47,30\nNorth,52,NA,10\n")
    for command in both_commands {
      expect_stop(command, 1, "dual:3: the new_code \"NA\" stands for a code that isn't known")
    }
  })
}

test "a code that isn't known is refused even with a count of 0" with scenarios {
  with_tool(() => {
    write_records("North,52,47,30\nNorth,52,95,10\nNorth, .. ,47,0\n")
    for command in both_commands {
      expect_stop(command, 1, "dual:4: the old_code \"..\" stands for a code that isn't known")
    }
  })
}

test "lettered codes, a region NA and a code Totals are ordinary names" with scenarios {
  with_tool(() => {
    write_records("NA,D,C,30\nNA,D,J,10\nNA,x,Totals,12\n")
    write_figures("NA,1990,D,100\nNA,1990,x,7\n")
    expect run_command("series -d dual old") == CommandResult {
      stdout: header + """
        NA,1990,C,75,estimated,,regional,
        NA,1990,J,25,estimated,,regional,
        NA,1990,Totals,7,exact,,direct,

        """,
    }
  })
}

test "a region of totals doesn't make thin evidence look firm" with scenarios {
  with_tool(() => {
    write_records("North,52,47,5\nTotal,52,47,5\n")
    for command in both_commands {
      expect_stop(command, 1, "dual:3: the region \"Total\" marks a row of totals")
    }
  })
}

test "a total of the new codes doesn't take a share" with scenarios {
  with_tool(() => {
    write_records("North,52,47,30\nNorth,52,95,10\nNorth,52,TOTAL,40\n")
    for command in both_commands {
      expect_stop(command, 1, "dual:4: the new_code \"TOTAL\" marks a row of totals")
    }
  })
}

test "an old table can have NA and Total, which no record has" with scenarios {
  with_tool(() => {
    write_records("North,52,47,30\nNorth,52,95,10\n")
    write_figures(hundred_in_north + "North,1990,NA,3\nTotal,1990,52,200\nTotal,1990,Total,200\n")
    expect run_command("series -d dual old") == CommandResult {
      stdout: header + """
        North,1990,47,75,estimated,,regional,
        North,1990,95,25,estimated,,regional,
        North,1990,,3,exact,,unassigned,NA
        Total,1990,47,150,estimated,,national,
        Total,1990,95,50,estimated,,national,
        Total,1990,,200,exact,,unassigned,Total

        """,
      stderr: """
        recast: old code NA has no dual-coded records. Unassigned: 3 in 1 table
        recast: old code NA has no row in 1 table, where it counts as missing
        recast: old code Total has no dual-coded records. Unassigned: 200 in 1 table
        recast: old code Total has no row in 1 table, where it counts as missing
        recast: region Total has no dual-coded records, so it gets the national shares

        """,
    }
  })
}

test "links that can't be read stop the run, and leave the output as it was" with scenarios {
  command = each(series_with_links, shares_with_links)
  with_tool(() => {
    expect_stop(command, 2, "\"links\": no such file or folder")
    write_file("links", [0xe9])
    expect_stop(command, 1, "\"links\": it isn't UTF-8 text")
    write_links("52,47\n52,NA\n")
    expect_stop(command, 1, "links:3: the new_code \"NA\" stands for a code that isn't known")
  })
}

test "a record that follows no link is still checked for mistakes" with scenarios {
  (row, problem) = each(
    ("North,15,NA,1", "the new_code \"NA\" stands for a code that isn't known"),
    ("Total,15,10,1", "the region \"Total\" marks a row of totals"),
    ("North,15,10,x", "the count \"x\" isn't a whole number"),
    ("North,15,10,9223372036854775807", "the counts add up to more than 9223372036854775807"),
  )

  with_tool(() => {
    write_records("North,52,47,1\n{row}\n")
    write_links("52,47\n")
    expect_stop(series_with_links, 1, "dual:3: {problem}")
  })
}
