// Which inputs stop the run, and which don't.
import server/scenarios { CommandResult, read_file, run_command, write_file }
import ../main {
  both_commands, expect_stop, header, hundred_in_north, series_with_links, shares_with_links,
  with_tool, write_figures, write_links, write_records,
}

test "a run that fails says why, and leaves the output as it was" with scenarios {
  with_tool(() => {
    write_file("latin1", [0xe9])
    expect_stop("series -d dual old old", 1, "old:2: South already has a figure for 52 in 1990")
    expect_stop("series -d old old", 1, "old:1: there's no column called \"new_code\"")
    expect_stop("series -d dual latin1", 1, "\"latin1\": it isn't UTF-8 text")
    expect_stop("series -d dual lost", 2, "\"lost\": no such file or folder")
    expect_stop(
      "series -d dual",
      2,
      "too few arguments for TABLES...: expected at least 1 (see --help)",
    )
    expect_stop("series -d dual -d old old", 2, "--dual was given twice (see --help)")
    expect run_command("series -d dual old -o lost/new").exit_code == 3
    expect read_file("new") == "earlier"
  })
}

test "a figure that's given again in another file stops the run" with scenarios {
  with_tool(() => {
    write_records("N,52,47,30\n")
    write_figures("N,1990,52,x\n", file: "a")
    write_figures("N,1991,52,7\nN,1990,52,7\n", file: "b")
    expect_stop("series --dual dual a b", 1, "b:3: N already has a figure for 52 in 1990")
  })
}

test "dual-coded records of two years stop the run" with scenarios {
  with_tool(() => {
    write_records("N,52,47,2008\nN,52,47,2009\n", "region,old_code,new_code,year")
    expect_stop(
      "shares --dual dual",
      1,
      "dual:3: the records have to be of one year, and not both 2008 and 2009",
    )
  })
}

test "links that can't be read stop the run, and leave the output as it was" with scenarios {
  command = each(series_with_links, shares_with_links)
  with_tool(() => {
    expect_stop(command, 2, "\"links\": no such file or folder")
    write_file("links", [0xe9])
    expect_stop(command, 1, "\"links\": it isn't UTF-8 text")
    write_links("52,47\n52,NA\n")
    expect_stop(command, 1, "links:3: the new_code \"NA\" stands for a code that isn't known")
  })
}

test "a record that follows no link is still checked for mistakes" with scenarios {
  (row, problem) = each(
    ("North,15,NA,1", "the new_code \"NA\" stands for a code that isn't known"),
    ("Total,15,10,1", "the region \"Total\" marks a row of totals"),
    ("North,15,10,x", "the count \"x\" isn't a whole number"),
    ("North,15,10,9223372036854775807", "the counts add up to more than 9223372036854775807"),
  )

  with_tool(() => {
    write_records("North,52,47,1\n{row}\n")
    write_links("52,47\n")
    expect_stop(series_with_links, 1, "dual:3: {problem}")
  })
}

test "a code that isn't known doesn't become an industry" with scenarios {
  with_tool(() => {
    write_records("North,52,47,30\nNorth,52,NA,10\n")
    for command in both_commands {
      expect_stop(command, 1, "dual:3: the new_code \"NA\" stands for a code that isn't known")
    }
  })
}

test "a code that isn't known is refused even with a count of 0" with scenarios {
  with_tool(() => {
    write_records("North,52,47,30\nNorth,52,95,10\nNorth, .. ,47,0\n")
    for command in both_commands {
      expect_stop(command, 1, "dual:4: the old_code \"..\" stands for a code that isn't known")
    }
  })
}

test "a region of totals doesn't make thin evidence look firm" with scenarios {
  with_tool(() => {
    write_records("North,52,47,5\nTotal,52,47,5\n")
    for command in both_commands {
      expect_stop(command, 1, "dual:3: the region \"Total\" marks a row of totals")
    }
  })
}

test "a total of the new codes doesn't take a share" with scenarios {
  with_tool(() => {
    write_records("North,52,47,30\nNorth,52,95,10\nNorth,52,TOTAL,40\n")
    for command in both_commands {
      expect_stop(command, 1, "dual:4: the new_code \"TOTAL\" marks a row of totals")
    }
  })
}

test "lettered codes, a region NA and a code Totals are ordinary names" with scenarios {
  with_tool(() => {
    write_records("NA,D,C,30\nNA,D,J,10\nNA,x,Totals,12\n")
    write_figures("NA,1990,D,100\nNA,1990,x,7\n")
    expect run_command("series -d dual old") == CommandResult {
      stdout: header + """
        NA,1990,C,75,estimated,,regional,
        NA,1990,J,25,estimated,,regional,
        NA,1990,Totals,7,exact,,direct,

        """,
    }
  })
}

test "an old table can have NA and Total, which no record has" with scenarios {
  with_tool(() => {
    write_records("North,52,47,30\nNorth,52,95,10\n")
    write_figures(hundred_in_north + "North,1990,NA,3\nTotal,1990,52,200\nTotal,1990,Total,200\n")
    expect run_command("series -d dual old") == CommandResult {
      stdout: header + """
        North,1990,47,75,estimated,,regional,
        North,1990,95,25,estimated,,regional,
        North,1990,,3,exact,,unassigned,NA
        Total,1990,47,150,estimated,,national,
        Total,1990,95,50,estimated,,national,
        Total,1990,,200,exact,,unassigned,Total

        """,
      stderr: """
        recast: old code NA has no dual-coded records. Unassigned: 3 in 1 table
        recast: old code NA has no row in 1 table, where it counts as missing
        recast: old code Total has no dual-coded records. Unassigned: 200 in 1 table
        recast: old code Total has no row in 1 table, where it counts as missing
        recast: region Total has no dual-coded records, so it gets the national shares

        """,
    }
  })
}

test "a spreadsheet's export is read, and its codes are compared as text" with scenarios {
  with_tool(() => {
    write_records("\"Isles, The\",01.1,A,10\n\"Isles, The\",1.1,B,10\n")
    write_file(
      "old",
      "\u{feff}Count, OLD_CODE ,Year,Region\r\n"
        + "3, 01.1 ,1990,\"Isles, The\"\r\n4,\"1.1\",1990,\"Isles, The\"\r\n5,1.10,1990,\"Isles, The\"",
    )
    expect run_command("series --dual dual old") == CommandResult {
      stdout: header + """
        "Isles, The",1990,A,3,exact,,direct,
        "Isles, The",1990,B,4,exact,,direct,
        "Isles, The",1990,,5,exact,,unassigned,1.10

        """,
      stderr: "recast: old code 1.10 has no dual-coded records. Unassigned: 5 in 1 table\n",
    }
  })
}
