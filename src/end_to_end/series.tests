// The series and its report, without links or a country.
import server/scenarios { CommandResult, read_file, run_command, write_file }
import ../main { expected_report, expected_series, header, with_tool, write_figures, write_records }

test "the series is printed, or saved" with scenarios {
  with_tool(() => {
    expect run_command("series --dual dual old")
      == CommandResult { stdout: expected_series, stderr: expected_report }
    expect run_command("series -d dual old -o new") == CommandResult { stderr: expected_report }
    expect read_file("new") == expected_series
  })
}

const readme: [u8] = embed "../../README.md"
const example_dual: [u8] = embed "../../example/dual.csv"
const example_old: [u8] = embed "../../example/old.csv"

test "README.md shows the example's files, and just what its command prints" with scenarios {
  with_tool(() => {
    write_file("dual", example_dual)
    write_file("old", example_old)
    result = run_command("series --dual dual old")
    for shown in [example_dual, example_old, result.stdout.bytes, result.stderr.bytes] {
      expect readme.contains(concat(["```\n", shown, "```\n"]))
    }
  })
}

test "--min-records decides whose shares are used" with scenarios {
  with_tool(() => {
    output = run_command("series -d dual old --min-records 4").stdout
    expect output.contains("South,1990,95,7,estimated,,regional,\n")
    expect run_command("series -d dual old --min-records 0").exit_code == 2
    shares = run_command("shares -d dual --min-records 4").stdout
    expect shares.contains("South,52,95,3,4,0.7500,regional\n")
  })
}

test "years are sorted as numbers and codes as text, and a tie goes to the first code"
    with scenarios {
  with_tool(() => {
    write_records("N,52,9,5\nN,52,8,5\nN,52,10,5\n")
    write_figures("N,1990,52,4\nN,999,52,2\n")
    expect run_command("series --dual dual old") == CommandResult {
      stdout: header + """
        N,999,10,1,estimated,,regional,
        N,999,8,1,estimated,,regional,
        N,999,9,0,estimated,,regional,
        N,1990,10,2,estimated,,regional,
        N,1990,8,1,estimated,,regional,
        N,1990,9,1,estimated,,regional,

        """,
    }
  })
}

test "every mark leaves a blank count, and a part of an old 0 is still an estimate" with scenarios {
  with_tool(() => {
    write_records("N,15,10,12\nN,16,10,12\nN,52,10,9\nN,52,47,3\n")
    write_figures("""
      N,1990,15,na
      N,1990,16,C
      N,1990,52,8
      N,1991,15,:
      N,1991,16,5
      N,1991,52,...
      N,1992,15,Withheld
      N,1992,16,
      N,1992,52,*
      N,1993,15,0
      N,1993,16,0
      N,1993,52,0

      """)

    expect run_command("series --dual dual old") == CommandResult {
      stdout: header + """
        N,1990,10,,withheld+estimated,6,regional,
        N,1990,47,2,estimated,,regional,
        N,1991,10,,missing,5,direct,
        N,1991,47,,missing,,,
        N,1992,10,,withheld,,,
        N,1992,47,,withheld,,,
        N,1993,10,0,estimated,,regional,
        N,1993,47,0,estimated,,regional,

        """,
    }
  })
}

test "a name with a comma is quoted" with scenarios {
  with_tool(() => {
    write_figures("\"Isles, The\",1990,15,1\n")
    expect run_command("series -d dual old").stdout.contains("\n\"Isles, The\",1990,10,1,exact,")
  })
}

test "the report adds up what's unassigned, and never calls an unknown amount 0" with scenarios {
  most = Int.max_value()
  with_tool(() => {
    write_records("", "region,old_code,new_code")
    write_figures("West,1990,B,x\nWest,1990,A,{most}\nWest,1991,A,{most}\nWest,1992,A,..")
    expect run_command("series -d dual old") == CommandResult {
      stdout: header + """
        West,1990,,{most},exact,,unassigned,A
        West,1990,,,withheld,,unassigned,B
        West,1991,,{most},exact,,unassigned,A
        West,1992,,,missing,,unassigned,A

        """,
      stderr: """
        recast: old code A has no dual-coded records. Unassigned: 18446744073709551614 in 2 tables, and an unknown number in 1 table
        recast: old code B has no dual-coded records. Unassigned: an unknown number in 1 table
        recast: old code B has no row in 2 tables, where it counts as missing
        recast: region West has no dual-coded records, so it gets the national shares

        """,
    }
  })
}

test "an unassigned code that has no row in a table isn't taken for zero there" with scenarios {
  with_tool(() => {
    write_records("N,15,10\n", "region,old_code,new_code")
    write_figures("N,1990,15,2\nN,1990,99,4\nN,1991,15,2\n")
    expect run_command("series -d dual old").stderr == """
      recast: old code 99 has no dual-coded records. Unassigned: 4 in 1 table
      recast: old code 99 has no row in 1 table, where it counts as missing

      """
  })
}
