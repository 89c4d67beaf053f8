// These tests run the real main on a simulated machine.
import server/scenarios { CommandResult, read_file, read_file_bytes, run_command, write_file }

// Old code 15 goes one way and 52 splits. Only North has enough records of 52 for its own shares.
pub const dual = """
  region,old_code,new_code,count
  North,15,10,12
  North,52,47,9
  North,52,95,3
  South,52,47,1
  South,52,95,3
  South,55,47,10

  """

pub const old_rows = """
  region,year,old_code,count
  South,1990,52,10
  South,1990,55,x
  North,1990,99,4
  North,1990,52,10
  North,1990,55,5
  North,1990,15,20

  """

pub const header = "region,year,new_code,count,quality,partial_count,basis,unassigned_old_code\n"

pub const expected_series = header + """
  North,1990,10,20,exact,,direct,
  North,1990,47,13,estimated,,regional,
  North,1990,95,2,estimated,,regional,
  North,1990,,4,exact,,unassigned,99
  South,1990,10,,missing,,,
  South,1990,47,,withheld+estimated,6,national,
  South,1990,95,4,estimated,,national,

  """

pub const expected_report = """
  recast: old code 99 has no dual-coded records. Unassigned: 4 in 1 table
  recast: old code 99 has no row in 1 table, where it counts as missing
  recast: figures that have no row count as missing: 1, such as 15 in South in 1990

  """

pub const south_has_no_records =
  "recast: region South has no dual-coded records, so it gets the national shares\n"

pub fn with_tool(scene: fn()) {
  files: [(Str, [u8]); 3] = [("dual", dual), ("old", old_rows), ("new", "earlier")]
  scenarios.run(main, autostart: false, files: files, scene)
}

pub const both_commands: List<Text> = ["series -d dual old", "shares -d dual"]
pub const series_with_links = "series --dual dual --links links old"
pub const shares_with_links = "shares --dual dual --links links"
pub const series_with_country = "series --dual dual --country UK old"

pub const old_table_columns: List<Text> = ["region", "year", "old_code", "count"]

pub const table_of_1990 = " Count ,region,year,old_code\n10,N,1990,52\n"

// Rows for write_records and write_figures.
pub const thirty_each = "N,52,47,30\nS,52,47,30\n"
pub const hundred_in_north = "North,1990,52,100\n"

pub fn write_records(rows: Str, headings: Str = "region,old_code,new_code,count") {
  write_file("dual", "{headings}\n{rows}")
}

pub fn write_links(rows: Str, headings: Str = "old_code,new_code") {
  write_file("links", "{headings}\n{rows}")
}

pub fn write_figures(rows: Str, headings: Str = "region,year,old_code,count", file: Str = "old") {
  write_file(file, "{headings}\n{rows}")
}

// Expects the run to stop with this message, to print no output, and to leave the file `out` as it
// was. Unless the command has its own --out, it's tried both without one and with.
pub fn expect_stop(command: Str, exit_code: u8, message: Str, out: Str? = none) {
  stopped = CommandResult { exit_code, stderr: "recast: {message}\n" }
  before = read_file_bytes(out else "new")
  expect run_command(command) == stopped
  if out is none { expect run_command("{command} -o new") == stopped }
  expect read_file_bytes(out else "new") == before
}

test "the series is printed, or saved" with scenarios {
  with_tool(() => {
    expect run_command("series --dual dual old")
      == CommandResult { stdout: expected_series, stderr: expected_report }
    expect run_command("series -d dual old -o new") == CommandResult { stderr: expected_report }
    expect read_file("new") == expected_series
  })
}

test "--min-records decides whose shares are used" with scenarios {
  with_tool(() => {
    output = run_command("series -d dual old --min-records 4").stdout
    expect output.contains("South,1990,95,7,estimated,,regional,\n")
    expect run_command("series -d dual old --min-records 0").exit_code == 2
    shares = run_command("shares -d dual --min-records 4").stdout
    expect shares.contains("South,52,95,3,4,0.7500,regional\n")
  })
}

test "the report adds up what's unassigned, and never calls an unknown amount 0" with scenarios {
  most = Int.max_value()
  with_tool(() => {
    write_records("", "region,old_code,new_code")
    write_figures("West,1990,B,x\nWest,1990,A,{most}\nWest,1991,A,{most}\nWest,1992,A,..")
    expect run_command("series -d dual old") == CommandResult {
      stdout: header + """
        West,1990,,{most},exact,,unassigned,A
        West,1990,,,withheld,,unassigned,B
        West,1991,,{most},exact,,unassigned,A
        West,1992,,,missing,,unassigned,A

        """,
      stderr: """
        recast: old code A has no dual-coded records. Unassigned: 18446744073709551614 in 2 tables, and an unknown number in 1 table
        recast: old code B has no dual-coded records. Unassigned: an unknown number in 1 table
        recast: old code B has no row in 2 tables, where it counts as missing
        recast: region West has no dual-coded records, so it gets the national shares

        """,
    }
  })
}

test "an unassigned code that has no row in a table isn't taken for zero there" with scenarios {
  with_tool(() => {
    write_records("N,15,10\n", "region,old_code,new_code")
    write_figures("N,1990,15,2\nN,1990,99,4\nN,1991,15,2\n")
    expect run_command("series -d dual old").stderr == """
      recast: old code 99 has no dual-coded records. Unassigned: 4 in 1 table
      recast: old code 99 has no row in 1 table, where it counts as missing

      """
  })
}

test "the shares are listed for the whole country, and then for each region" with scenarios {
  expected = """
    region,old_code,new_code,records,all_records,share,basis
    ,15,10,12,12,1.0000,direct
    ,52,47,10,16,0.6250,national
    ,52,95,6,16,0.3750,national
    ,55,47,10,10,1.0000,direct
    North,15,10,12,12,1.0000,direct
    North,52,47,9,12,0.7500,regional
    North,52,95,3,12,0.2500,regional
    North,55,47,10,10,1.0000,direct
    South,15,10,12,12,1.0000,direct
    South,52,47,10,16,0.6250,national
    South,52,95,6,16,0.3750,national
    South,55,47,10,10,1.0000,direct

    """

  with_tool(() => {
    expect run_command("shares -d dual") == CommandResult { stdout: expected }
    expect run_command("shares -d dual -o new") == CommandResult {}
    expect read_file("new") == expected
  })
}

test "a name with a comma is quoted" with scenarios {
  with_tool(() => {
    write_figures("\"Isles, The\",1990,15,1\n")
    expect run_command("series -d dual old").stdout.contains("\n\"Isles, The\",1990,10,1,exact,")
  })
}

test "a run that fails says why, and leaves the output as it was" with scenarios {
  with_tool(() => {
    write_file("latin1", [0xe9])
    expect_stop("series -d dual old old", 1, "old:2: South already has a figure for 52 in 1990")
    expect_stop("series -d old old", 1, "old:1: there's no column called \"new_code\"")
    expect_stop("series -d dual latin1", 1, "\"latin1\": it isn't UTF-8 text")
    expect_stop("series -d dual lost", 2, "\"lost\": no such file or folder")
    expect_stop(
      "series -d dual",
      2,
      "too few arguments for TABLES...: expected at least 1 (see --help)",
    )
    expect_stop("series -d dual -d old old", 2, "--dual was given twice (see --help)")
    expect run_command("series -d dual old -o lost/new").exit_code == 3
    expect read_file("new") == "earlier"
  })
}

test "a code that isn't known doesn't become an industry" with scenarios {
  with_tool(() => {
    write_records("North,52,47,30\nNorth,52,NA,10\n")
    for command in both_commands {
      expect_stop(command, 1, "dual:3: the new_code \"NA\" stands for a code that isn't known")
    }
  })
}

test "a code that isn't known is refused even with a count of 0" with scenarios {
  with_tool(() => {
    write_records("North,52,47,30\nNorth,52,95,10\nNorth, .. ,47,0\n")
    for command in both_commands {
      expect_stop(command, 1, "dual:4: the old_code \"..\" stands for a code that isn't known")
    }
  })
}

test "lettered codes, a region NA and a code Totals are ordinary names" with scenarios {
  with_tool(() => {
    write_records("NA,D,C,30\nNA,D,J,10\nNA,x,Totals,12\n")
    write_figures("NA,1990,D,100\nNA,1990,x,7\n")
    expect run_command("series -d dual old") == CommandResult {
      stdout: header + """
        NA,1990,C,75,estimated,,regional,
        NA,1990,J,25,estimated,,regional,
        NA,1990,Totals,7,exact,,direct,

        """,
    }
  })
}

test "a region of totals doesn't make thin evidence look firm" with scenarios {
  with_tool(() => {
    write_records("North,52,47,5\nTotal,52,47,5\n")
    for command in both_commands {
      expect_stop(command, 1, "dual:3: the region \"Total\" marks a row of totals")
    }
  })
}

test "a total of the new codes doesn't take a share" with scenarios {
  with_tool(() => {
    write_records("North,52,47,30\nNorth,52,95,10\nNorth,52,TOTAL,40\n")
    for command in both_commands {
      expect_stop(command, 1, "dual:4: the new_code \"TOTAL\" marks a row of totals")
    }
  })
}

test "an old table can have NA and Total, which no record has" with scenarios {
  with_tool(() => {
    write_records("North,52,47,30\nNorth,52,95,10\n")
    write_figures(hundred_in_north + "North,1990,NA,3\nTotal,1990,52,200\nTotal,1990,Total,200\n")
    expect run_command("series -d dual old") == CommandResult {
      stdout: header + """
        North,1990,47,75,estimated,,regional,
        North,1990,95,25,estimated,,regional,
        North,1990,,3,exact,,unassigned,NA
        Total,1990,47,150,estimated,,national,
        Total,1990,95,50,estimated,,national,
        Total,1990,,200,exact,,unassigned,Total

        """,
      stderr: """
        recast: old code NA has no dual-coded records. Unassigned: 3 in 1 table
        recast: old code NA has no row in 1 table, where it counts as missing
        recast: old code Total has no dual-coded records. Unassigned: 200 in 1 table
        recast: old code Total has no row in 1 table, where it counts as missing
        recast: region Total has no dual-coded records, so it gets the national shares

        """,
    }
  })
}

test "a miscoded record is set aside, and doesn't make its code a split" with scenarios {
  with_tool(() => {
    write_records("North,15,10,20\nNorth,15,47,1\nNorth,52,47,30\nNorth,52,95,10\nNorth,52,10,3\n")
    write_links("15,10\n52,47\n52,95\n99,98\n")
    write_figures("North,1990,15,20\nNorth,1990,52,15\nNorth,1990,99,4\n")
    expect run_command(series_with_links) == CommandResult {
      stdout: header + """
        North,1990,10,20,exact,,linked,
        North,1990,47,11,estimated,,regional,
        North,1990,95,4,estimated,,regional,
        North,1990,98,4,exact,,linked,

        """,
      stderr: """
        recast: old code 15 has records that follow no link. Set aside: 1 of 21
        recast: old code 52 has records that follow no link. Set aside: 3 of 43

        """,
    }
  })
}

test "records that are set aside don't count toward --min-records" with scenarios {
  with_tool(() => {
    write_records("North,52,47,9\nNorth,52,10,5\nSouth,52,47,3\nSouth,52,95,8\n")
    write_links("52,47\n52,95\n52,96\n")
    write_figures("North,1990,52,100\nSouth,1990,52,22\nSouth,1991,52,x\n")
    expect run_command(series_with_links) == CommandResult {
      stdout: header + """
        North,1990,47,60,estimated,,national,
        North,1990,95,40,estimated,,national,
        North,1990,96,0,estimated,,national,
        South,1990,47,6,estimated,,regional,
        South,1990,95,16,estimated,,regional,
        South,1990,96,0,estimated,,regional,
        South,1991,47,,withheld,,,
        South,1991,95,,withheld,,,
        South,1991,96,,withheld,,,

        """,
      stderr: """
        recast: old code 52 has records that follow no link. Set aside: 5 of 25

        """,
    }
  })
}

test "several links are a split, and a linked code that has no row is missing" with scenarios {
  with_tool(() => {
    write_records("North,52,47,30\nNorth,70,68,4\nNorth,70,10,20\n")
    write_links("52,47\n52,95\n60,47\n70,68\n70,41\n")
    write_figures("""
      North,1990,52,10
      North,1990,60,5
      North,1990,70,7
      North,1991,52,10
      North,1991,70,7

      """)

    expect run_command(series_with_links) == CommandResult {
      stdout: header + """
        North,1990,41,0,estimated,,thin,
        North,1990,47,15,estimated,,regional,
        North,1990,68,7,estimated,,thin,
        North,1990,95,0,estimated,,regional,
        North,1991,41,0,estimated,,thin,
        North,1991,47,,missing+estimated,10,regional,
        North,1991,68,7,estimated,,thin,
        North,1991,95,0,estimated,,regional,

        """,
      stderr: """
        recast: old code 70 has records that follow no link. Set aside: 20 of 24
        recast: figures that have no row count as missing: 1, such as 60 in North in 1991

        """,
    }
  })
}

test "several links and no kept records leave a code unassigned, and mark its links"
    with scenarios {
  with_tool(() => {
    write_records("North,10,99,12\n")
    write_links("10,05\n10,19\n23,19\n")
    write_figures("""
      North,1990,10,8
      North,1990,23,5
      North,1991,10,0
      North,1991,23,5
      North,1992,10,x
      North,1992,23,5
      North,1993,23,5

      """)

    expect run_command(series_with_links) == CommandResult {
      stdout: header + """
        North,1990,05,,missing,,,
        North,1990,19,,missing,5,linked,
        North,1990,,8,exact,,unassigned,10
        North,1991,05,0,exact,,linked,
        North,1991,19,5,exact,,linked,
        North,1991,,0,exact,,unassigned,10
        North,1992,05,,withheld,,,
        North,1992,19,,withheld,5,linked,
        North,1992,,,withheld,,unassigned,10
        North,1993,05,,missing,,,
        North,1993,19,,missing,5,linked,

        """,
      stderr: """
        recast: old code 10 has records that follow no link. Set aside: 12 of 12
        recast: old code 10 has several links and no records to choose by. Unassigned: 8 in 2 tables, and an unknown number in 1 table
        recast: old code 10 has no row in 1 table, where it counts as missing

        """,
    }
  })
}

test "a code with no links is unassigned, whatever its records say" with scenarios {
  with_tool(() => {
    write_records("North,52,47,2\nNorth,74,47,50\n")
    write_links("n/a,47,52\n0, 47 ,52\n", "count,New_Code,old_code")
    write_figures("North,1990,52,9\nNorth,1990,74,6\n")
    expect run_command(series_with_links) == CommandResult {
      stdout: header + """
        North,1990,47,9,exact,,linked,
        North,1990,,6,exact,,unassigned,74

        """,
      stderr: """
        recast: old code 74 has records that follow no link. Set aside: 50 of 50
        recast: old code 74 has no links. Unassigned: 6 in 1 table

        """,
    }
  })
}

test "the shares list every link, and then the pairs that were set aside" with scenarios {
  with_tool(() => {
    write_records("""
      North,52,47,30
      North,52,95,10
      North,52,10,2
      South,52,10,1
      South,15,47,4
      North,15,10,6

      """)

    write_links("15,10\n52,47\n52,95\n52,96\n60,49\n70,41\n70,68\n")
    expect run_command(shares_with_links) == CommandResult {
      stdout: """
        region,old_code,new_code,records,all_records,share,basis
        ,15,10,6,6,1.0000,linked
        ,52,47,30,40,0.7500,national
        ,52,95,10,40,0.2500,national
        ,52,96,0,40,0.0000,national
        ,60,49,0,0,1.0000,linked
        North,15,10,6,6,1.0000,linked
        North,52,47,30,40,0.7500,regional
        North,52,95,10,40,0.2500,regional
        North,52,96,0,40,0.0000,regional
        North,60,49,0,0,1.0000,linked
        South,15,10,6,6,1.0000,linked
        South,52,47,30,40,0.7500,national
        South,52,95,10,40,0.2500,national
        South,52,96,0,40,0.0000,national
        South,60,49,0,0,1.0000,linked
        ,15,47,4,,,set_aside
        ,52,10,3,,,set_aside

        """,
      stderr: """
        recast: old code 15 has records that follow no link. Set aside: 4 of 10
        recast: old code 52 has records that follow no link. Set aside: 3 of 43

        """,
    }
  })
}

test "links that can't be read stop the run, and leave the output as it was" with scenarios {
  command = each(series_with_links, shares_with_links)
  with_tool(() => {
    expect_stop(command, 2, "\"links\": no such file or folder")
    write_file("links", [0xe9])
    expect_stop(command, 1, "\"links\": it isn't UTF-8 text")
    write_links("52,47\n52,NA\n")
    expect_stop(command, 1, "links:3: the new_code \"NA\" stands for a code that isn't known")
  })
}

test "a record that follows no link is still checked for mistakes" with scenarios {
  (row, problem) = each(
    ("North,15,NA,1", "the new_code \"NA\" stands for a code that isn't known"),
    ("Total,15,10,1", "the region \"Total\" marks a row of totals"),
    ("North,15,10,x", "the count \"x\" isn't a whole number"),
    ("North,15,10,9223372036854775807", "the counts add up to more than 9223372036854775807"),
  )

  with_tool(() => {
    write_records("North,52,47,1\n{row}\n")
    write_links("52,47\n")
    expect_stop(series_with_links, 1, "dual:3: {problem}")
  })
}

test "an undecided code that no table has is missing, and the report counts that" with scenarios {
  with_tool(() => {
    write_records("North,52,47,1\n")
    write_links("52,47\n10,47\n10,05\n")
    write_figures(hundred_in_north)
    expect run_command(series_with_links) == CommandResult {
      stdout: header + "North,1990,05,,missing,,,\nNorth,1990,47,,missing,100,linked,\n",
      stderr: "recast: old code 10 has no row in 1 table, where it counts as missing\n",
    }
  })
}

test "a share that's just halfway is rounded up" with scenarios {
  with_tool(() => {
    write_records("N,52,47,39\nN,52,95,120\nN,52,96,1\n")
    expect run_command("shares --dual dual") == CommandResult {
      stdout: """
        region,old_code,new_code,records,all_records,share,basis
        ,52,47,39,160,0.2438,national
        ,52,95,120,160,0.7500,national
        ,52,96,1,160,0.0063,national
        N,52,47,39,160,0.2438,regional
        N,52,95,120,160,0.7500,regional
        N,52,96,1,160,0.0063,regional

        """,
    }
  })
}
