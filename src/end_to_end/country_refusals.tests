// When --country stops the run.
import server/scenarios { CommandResult, read_file, run_command, write_file }
import ../main {
  expect_stop, header, series_with_country, south_has_no_records, table_of_1990, thirty_each,
  with_tool, write_figures, write_links, write_records,
}

test "a blank country is a wrong command line, as is one for the shares" with scenarios {
  blank = each(" ", "", "\u{a0}")
  with_tool(() => {
    expect_stop(
      "series --dual dual --country '{blank}' old",
      2,
      "--country: can't be blank (see --help)",
    )
    expect_stop("shares --dual dual --country UK", 2, "unknown option --country (see --help)")
  })
}

test "the country's name is refused just if it ends in .csv, in any case" with scenarios {
  stem = each("", "UK", "tables/old 1990")
  with_tool(() => {
    for ending in [".csv", ".CSV", ".Csv", ".cSv \u{a0}"] {
      name = stem + ending
      expect_stop(
        "series -d dual old --country ' {name}'",
        2,
        "--country needs a name, but {stem}{ending[..4]} looks like a file",
      )
    }

    for ending in ["csv", ".csv.", ".csvs", ".cs"] {
      name = stem + ending
      expect run_command("series -d dual old --country '{name}'").stdout.contains("\n{name},1990,")
    }
  })
}

// The shell has expanded old*.csv, just after an option whose value was forgotten.
test "an old table isn't taken for the country's name" with scenarios {
  with_tool(() => {
    write_records(thirty_each)
    write_file("old1990.csv", table_of_1990)
    write_figures("N,1991,52,20\n", file: "old1991.csv")
    expect_stop(
      "series --dual dual --country old1990.csv old1991.csv",
      2,
      "--country needs a name, but old1990.csv looks like a file",
    )
    expect read_file("old1990.csv") == table_of_1990
  })
}

test "a country with a region's name stops the run" with scenarios {
  command = "series --dual dual --country {each("South", "' South\u{a0}'")} old"
  with_tool(() => {
    expect_stop(command, 1, "the old tables have a region called South, so it can't be the country")
  })
}

fn region_of_records(name: Str) -> Text {
  "the dual-coded records have a region called {name}, so it can't be the country"
}

test "the country's own records don't make thin evidence look firm" with scenarios {
  with_tool(() => {
    write_records("N,52,47,5\nUK,52,47,5\n")
    write_figures("N,1990,52,10\n")
    expect_stop(series_with_country, 1, region_of_records("UK"))
  })
}

test "a dual-coded row is refused just if its region is the country's name" with scenarios {
  links = each("", " --links links")
  rest_of_row = each("52,47,5", "52,95,5", "52,47,0", "52,95,0")
  with_tool(() => {
    write_links("52,47\n")
    write_figures("N,1990,52,10\n")
    for name in ["UK", " UK\u{a0}", "\"UK\""] {
      write_records("N,52,47,5\n{name},{rest_of_row}\nN,52,47,1\n")
      expect_stop("series --dual dual --country ' UK ' old{links}", 1, region_of_records("UK"))
      expect run_command("series --dual dual old{links}").exit_code == 0
    }

    write_records("uk,{rest_of_row}\nUK 1,{rest_of_row}\nN,UK,UK,1\n")
    expect run_command(series_with_country + links).exit_code == 0
  })
}

fn region_of_totals(name: Str) -> Text {
  "the old tables have a region called {name}, which the country would count twice"
}

test "a region of totals doesn't double the country" with scenarios {
  with_tool(() => {
    write_records(thirty_each)
    write_figures("N,1990,52,10\nS,1990,52,20\nTotal,1990,52,30\n")
    expect_stop(series_with_country, 1, region_of_totals("Total"))
  })
}

test "with a country, an old table's region is refused just if it's Total" with scenarios {
  count = each("30", "0", "x")
  with_tool(() => {
    write_records(thirty_each)
    for name in ["Total", "total", "TOTAL", "tOtAl"] {
      write_figures("N,1990,52,10\n {name}\u{a0},1991,99,{count}\nS,1990,52,20\n")
      expect_stop(series_with_country, 1, region_of_totals(name))
      expect run_command("series --dual dual old").exit_code == 0
    }

    write_figures("Totals,1990,52,{count}\nSubtotal,1990,Total,{count}\n")
    expect run_command(series_with_country).exit_code == 0
  })
}

test "a year's counts have to fit over all regions, but only with a country" with scenarios {
  with_tool(() => {
    write_records("North,15,10,12\n")
    write_figures("North,1990,15,9223372036854775806\nSouth,1990,15,1\n")
    expect run_command(series_with_country) == CommandResult {
      stdout: header + """
        North,1990,10,9223372036854775806,exact,,direct,
        South,1990,10,1,exact,,direct,
        UK,1990,10,9223372036854775807,exact,,direct,

        """,
      stderr: south_has_no_records,
    }

    write_figures("North,1990,15,9223372036854775806\nSouth,1990,15,2\n")
    expect_stop(
      series_with_country,
      1,
      "the regions' counts in 1990 add up to more than 9223372036854775807",
    )
    expect run_command("series --dual dual old").exit_code == 0
  })
}
