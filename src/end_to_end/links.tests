// The series with a table of links.
import server/scenarios { CommandResult, run_command }
import ../main {
  header, hundred_in_north, series_with_links, with_tool, write_figures, write_links, write_records,
}

test "a miscoded record is set aside, and doesn't make its code a split" with scenarios {
  with_tool(() => {
    write_records("North,15,10,20\nNorth,15,47,1\nNorth,52,47,30\nNorth,52,95,10\nNorth,52,10,3\n")
    write_links("15,10\n52,47\n52,95\n99,98\n")
    write_figures("North,1990,15,20\nNorth,1990,52,15\nNorth,1990,99,4\n")
    expect run_command(series_with_links) == CommandResult {
      stdout: header + """
        North,1990,10,20,exact,,linked,
        North,1990,47,11,estimated,,regional,
        North,1990,95,4,estimated,,regional,
        North,1990,98,4,exact,,linked,

        """,
      stderr: """
        recast: old code 15 has records that follow no link. Set aside: 1 of 21
        recast: old code 52 has records that follow no link. Set aside: 3 of 43

        """,
    }
  })
}

test "records that are set aside don't count toward --min-records" with scenarios {
  with_tool(() => {
    write_records("North,52,47,9\nNorth,52,10,5\nSouth,52,47,3\nSouth,52,95,8\n")
    write_links("52,47\n52,95\n52,96\n")
    write_figures("North,1990,52,100\nSouth,1990,52,22\nSouth,1991,52,x\n")
    expect run_command(series_with_links) == CommandResult {
      stdout: header + """
        North,1990,47,60,estimated,,national,
        North,1990,95,40,estimated,,national,
        North,1990,96,0,estimated,,national,
        South,1990,47,6,estimated,,regional,
        South,1990,95,16,estimated,,regional,
        South,1990,96,0,estimated,,regional,
        South,1991,47,,withheld,,,
        South,1991,95,,withheld,,,
        South,1991,96,,withheld,,,

        """,
      stderr: """
        recast: old code 52 has records that follow no link. Set aside: 5 of 25

        """,
    }
  })
}

test "several links are a split, and a linked code that has no row is missing" with scenarios {
  with_tool(() => {
    write_records("North,52,47,30\nNorth,70,68,4\nNorth,70,10,20\n")
    write_links("52,47\n52,95\n60,47\n70,68\n70,41\n")
    write_figures("""
      North,1990,52,10
      North,1990,60,5
      North,1990,70,7
      North,1991,52,10
      North,1991,70,7

      """)

    expect run_command(series_with_links) == CommandResult {
      stdout: header + """
        North,1990,41,0,estimated,,thin,
        North,1990,47,15,estimated,,regional,
        North,1990,68,7,estimated,,thin,
        North,1990,95,0,estimated,,regional,
        North,1991,41,0,estimated,,thin,
        North,1991,47,,missing+estimated,10,regional,
        North,1991,68,7,estimated,,thin,
        North,1991,95,0,estimated,,regional,

        """,
      stderr: """
        recast: old code 70 has records that follow no link. Set aside: 20 of 24
        recast: figures that have no row count as missing: 1, such as 60 in North in 1991

        """,
    }
  })
}

test "several links and no kept records leave a code unassigned, and mark its links"
    with scenarios {
  with_tool(() => {
    write_records("North,10,99,12\n")
    write_links("10,05\n10,19\n23,19\n")
    write_figures("""
      North,1990,10,8
      North,1990,23,5
      North,1991,10,0
      North,1991,23,5
      North,1992,10,x
      North,1992,23,5
      North,1993,23,5

      """)

    expect run_command(series_with_links) == CommandResult {
      stdout: header + """
        North,1990,05,,missing,,,
        North,1990,19,,missing,5,linked,
        North,1990,,8,exact,,unassigned,10
        North,1991,05,0,exact,,linked,
        North,1991,19,5,exact,,linked,
        North,1991,,0,exact,,unassigned,10
        North,1992,05,,withheld,,,
        North,1992,19,,withheld,5,linked,
        North,1992,,,withheld,,unassigned,10
        North,1993,05,,missing,,,
        North,1993,19,,missing,5,linked,

        """,
      stderr: """
        recast: old code 10 has records that follow no link. Set aside: 12 of 12
        recast: old code 10 has several links and no records to choose by. Unassigned: 8 in 2 tables, and an unknown number in 1 table
        recast: old code 10 has no row in 1 table, where it counts as missing

        """,
    }
  })
}

test "an undecided code that no table has is missing, and the report counts that" with scenarios {
  with_tool(() => {
    write_records("North,52,47,1\n")
    write_links("52,47\n10,47\n10,05\n")
    write_figures(hundred_in_north)
    expect run_command(series_with_links) == CommandResult {
      stdout: header + "North,1990,05,,missing,,,\nNorth,1990,47,,missing,100,linked,\n",
      stderr: "recast: old code 10 has no row in 1 table, where it counts as missing\n",
    }
  })
}

test "a code with no links is unassigned, whatever its records say" with scenarios {
  with_tool(() => {
    write_records("North,52,47,2\nNorth,74,47,50\n")
    write_links("n/a,47,52\n0, 47 ,52\n", "count,New_Code,old_code")
    write_figures("North,1990,52,9\nNorth,1990,74,6\n")
    expect run_command(series_with_links) == CommandResult {
      stdout: header + """
        North,1990,47,9,exact,,linked,
        North,1990,,6,exact,,unassigned,74

        """,
      stderr: """
        recast: old code 74 has records that follow no link. Set aside: 50 of 50
        recast: old code 74 has no links. Unassigned: 6 in 1 table

        """,
    }
  })
}

test "links that have only a header leave every code unassigned" with scenarios {
  with_tool(() => {
    write_records("N,52,47,30\n")
    write_links("")
    write_figures("N,1990,52,7\nN,1991,52,x\n")
    expect run_command(series_with_links) == CommandResult {
      stdout: header + "N,1990,,7,exact,,unassigned,52\nN,1991,,,withheld,,unassigned,52\n",
      stderr: """
        recast: old code 52 has records that follow no link. Set aside: 30 of 30
        recast: old code 52 has no links. Unassigned: 7 in 1 table, and an unknown number in 1 table

        """,
    }
  })
}
