// The country's tables, and the report's line about those that it lacks.
import server/scenarios { CommandResult, read_file, run_command }
import ../main {
  expected_report, expected_series, header, series_with_country, series_with_links,
  south_has_no_records, thirty_each, with_tool, write_figures, write_links, write_records,
}

fn lacking_line(count: Int, example: Str) -> Text {
  "recast: tables that the country lacks: {count}, such as {example}\n"
}

test "the country follows the regions, printed or saved" with scenarios {
  expected = header + """
    North,1990,10,20,exact,,direct,
    North,1990,47,9,estimated,,regional,
    North,1990,95,3,estimated,,regional,
    South,1990,10,7,exact,,direct,
    South,1990,47,10,estimated,,national,
    South,1990,95,6,estimated,,national,
    UK,1990,10,27,exact,,direct,
    UK,1990,47,19,estimated,,national,
    UK,1990,95,9,estimated,,national,

    """

  with_tool(() => {
    write_records("North,15,10,12\nNorth,52,47,9\nNorth,52,95,3\nSouth,52,47,1\nSouth,52,95,3\n")
    write_figures("North,1990,15,20\nNorth,1990,52,12\nSouth,1990,15,7\nSouth,1990,52,16\n")
    expect run_command(series_with_country) == CommandResult { stdout: expected }
    expect run_command("{series_with_country} --out new") == CommandResult {}
    expect read_file("new") == expected
  })
}

test "the country's counts aren't split or rounded again" with scenarios {
  with_tool(() => {
    write_records("A,52,47,11\nA,52,95,9\n")
    write_figures("A,2000,52,1\nB,2000,52,1\nC,2000,52,1\n")
    expect run_command("series --dual dual --country Total old") == CommandResult {
      stdout: header + """
        A,2000,47,1,estimated,,regional,
        A,2000,95,0,estimated,,regional,
        B,2000,47,1,estimated,,national,
        B,2000,95,0,estimated,,national,
        C,2000,47,1,estimated,,national,
        C,2000,95,0,estimated,,national,
        Total,2000,47,3,estimated,,national,
        Total,2000,95,0,estimated,,national,

        """,
      stderr: """
        recast: region B has no dual-coded records, so it gets the national shares
        recast: region C has no dual-coded records, so it gets the national shares

        """,
    }
  })
}

test "the country's years are in order, and its name is trimmed and quoted" with scenarios {
  with_tool(() => {
    write_records("North,15,10,3\n")
    write_figures("South,1991,15,4\nNorth,1991,15,0\n")
    write_figures("North,1990,15,5\nSouth,1990,15,6\n", file: "older")
    expect run_command("series --dual dual --min-records 3 --country ' Isles, The ' old older")
      == CommandResult {
        stdout: header + """
          North,1990,10,5,exact,,direct,
          North,1991,10,0,exact,,direct,
          South,1990,10,6,exact,,direct,
          South,1991,10,4,exact,,direct,
          "Isles, The",1990,10,11,exact,,direct,
          "Isles, The",1991,10,4,exact,,direct,

          """,
        stderr: south_has_no_records,
      }
  })
}

test "with links, the country has a row for each new code and each unassigned one" with scenarios {
  with_tool(() => {
    write_records("North,52,47,3\nNorth,52,95,1\nNorth,52,10,2\n")
    write_links("15,10\n52,47\n52,95\n")
    write_figures("""
      North,1990,15,20
      North,1990,52,8
      North,1990,99,4
      North,1990,100,1
      South,1990,15,7
      South,1990,52,4
      South,1990,99,2
      South,1990,100,0

      """)

    expect run_command("{series_with_links} --country north") == CommandResult {
      stdout: header + """
        North,1990,10,20,exact,,linked,
        North,1990,47,6,estimated,,thin,
        North,1990,95,2,estimated,,thin,
        North,1990,,1,exact,,unassigned,100
        North,1990,,4,exact,,unassigned,99
        South,1990,10,7,exact,,linked,
        South,1990,47,3,estimated,,thin,
        South,1990,95,1,estimated,,thin,
        South,1990,,0,exact,,unassigned,100
        South,1990,,2,exact,,unassigned,99
        north,1990,10,27,exact,,linked,
        north,1990,47,9,estimated,,thin,
        north,1990,95,3,estimated,,thin,
        north,1990,,1,exact,,unassigned,100
        north,1990,,6,exact,,unassigned,99

        """,
      stderr: run_command(series_with_links).stderr,
    }
  })
}

test "the country adds up an undecided code's 0 in one region and its count in another"
    with scenarios {
  with_tool(() => {
    write_records("N,52,47,9\nN,52,95,3\nS,52,47,1\nS,52,95,3\n")
    write_links("15,10\n52,47\n52,95\n70,41\n70,68\n")
    write_figures("""
      N,1990,15,20
      N,1990,52,12
      N,1990,70,0
      N,1990,99,4
      S,1990,15,x
      S,1990,52,16
      S,1990,70,6

      """)

    expect run_command("{series_with_links} --country UK") == CommandResult {
      stdout: header + """
        N,1990,10,20,exact,,linked,
        N,1990,41,0,exact,,linked,
        N,1990,47,9,estimated,,regional,
        N,1990,68,0,exact,,linked,
        N,1990,95,3,estimated,,regional,
        N,1990,,0,exact,,unassigned,70
        N,1990,,4,exact,,unassigned,99
        S,1990,10,,withheld,,,
        S,1990,41,,missing,,,
        S,1990,47,10,estimated,,national,
        S,1990,68,,missing,,,
        S,1990,95,6,estimated,,national,
        S,1990,,6,exact,,unassigned,70
        UK,1990,10,,withheld,20,linked,
        UK,1990,41,,missing,0,linked,
        UK,1990,47,19,estimated,,national,
        UK,1990,68,,missing,0,linked,
        UK,1990,95,9,estimated,,national,
        UK,1990,,6,exact,,unassigned,70
        UK,1990,,,missing,4,unassigned,99

        """,
      stderr: """
        recast: old code 70 has several links and no records to choose by. Unassigned: 6 in 2 tables
        recast: old code 99 has no links. Unassigned: 4 in 1 table
        recast: old code 99 has no row in 1 table, where it counts as missing

        """,
    }
  })
}

test "the country never takes a figure that a region lacks for zero" with scenarios {
  with_tool(() => {
    expect run_command(series_with_country) == CommandResult {
      stdout: expected_series + """
        UK,1990,10,,missing,20,direct,
        UK,1990,47,,withheld+estimated,19,national,
        UK,1990,95,6,estimated,,national,
        UK,1990,,,missing,4,unassigned,99

        """,
      stderr: expected_report,
    }
  })
}

test "a region is missing from the country in just the years that it has no table for"
    with scenarios {
  with_tool(() => {
    write_records("North,15,10,12\nSouth,15,10,1\n")
    write_figures("North,1991,15,5\nSouth,1990,15,6\nSouth,1991,15,4\n")
    expect run_command(series_with_country) == CommandResult {
      stdout: header + """
        North,1991,10,5,exact,,direct,
        South,1990,10,6,exact,,direct,
        South,1991,10,4,exact,,direct,
        UK,1990,10,,missing,6,direct,
        UK,1991,10,9,exact,,direct,

        """,
      stderr: lacking_line(1, "North in 1990"),
    }

    write_figures("")
    expect run_command(series_with_country) == CommandResult { stdout: header }
  })
}

test "a region that's left out of every table isn't taken for zero" with scenarios {
  with_tool(() => {
    write_records(thirty_each)
    write_figures("N,1991,52,20\nN,1991,99,4\n")
    expect run_command(series_with_country) == CommandResult {
      stdout: header + """
        N,1991,47,20,exact,,direct,
        N,1991,,4,exact,,unassigned,99
        UK,1991,47,,missing,20,direct,
        UK,1991,,,missing,4,unassigned,99

        """,
      stderr: "recast: old code 99 has no dual-coded records. Unassigned: 4 in 1 table\n"
        + lacking_line(1, "S in 1991"),
    }
  })
}

test "a year's count is missing with another year's tables or without" with scenarios {
  earlier = each("", "N,1990,52,10\nS,1990,52,20\n")
  with_tool(() => {
    write_records(thirty_each)
    write_figures("{earlier}N,1991,52,20\n")
    result = run_command(series_with_country)
    expect result.stdout.ends_with("\nUK,1991,47,,missing,20,direct,\n")
    expect result.stderr == lacking_line(1, "S in 1991")
  })
}

test "records that are set aside, or have a count of 0, add no region to the country"
    with scenarios {
  with_tool(() => {
    write_records("N,52,47,30\nS,52,47,0\nW,52,95,3\n")
    write_links("52,47\n")
    write_figures("N,1990,52,7\n")
    expect run_command("{series_with_links} --country UK") == CommandResult {
      stdout: header + "N,1990,47,7,exact,,linked,\nUK,1990,47,7,exact,,linked,\n",
      stderr: "recast: old code 52 has records that follow no link. Set aside: 3 of 33\n",
    }
  })
}

test "the first table that's lacking is by region, and then by year" with scenarios {
  with_tool(() => {
    write_records("W,52,47,30\nS,52,47,1\nN,52,47,1\nE,52,47,1\n")
    write_figures("S,999,52,1\nN,1991,52,1\nE,1991,52,1\nE,1000,52,1\nE,999,52,1\n")
    expect run_command(series_with_country).stderr == lacking_line(7, "N in 999")
  })
}
