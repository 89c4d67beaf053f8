// What --out may replace, and what it must spare.
import file_details
import random
import server/scenarios {
  CommandResult, check_all_or_nothing, check_concurrent, main_host, read_file, run_command,
  write_file,
}
import ../main {
  both_commands, dual, expect_stop, expected_report, expected_series, old_rows, old_table_columns,
  series_with_links, shares_with_links, table_of_1990, thirty_each, with_tool, write_figures,
  write_links, write_records,
}
import ../samples { OtherColumn }

test "an input is never overwritten" with scenarios {
  input = each("dual", "old")
  with_tool(() => {
    expect_stop(
      "series -d dual old -o ./{input}",
      2,
      "--out would overwrite the input {input}",
      out: input,
    )
    expect read_file("dual") == dual and read_file("old") == old_rows
  })
}

test "the shares never overwrite the dual-coded records" with scenarios {
  with_tool(() => {
    expect_stop("shares -d dual -o dual", 2, "--out would overwrite the input dual", out: "dual")
  })
}

test "a table that isn't the first is never overwritten" with scenarios {
  with_tool(() => {
    write_figures("North,1991,15,1\n", file: "later")
    expect_stop(
      "series -d dual old later -o later",
      2,
      "--out would overwrite the input later",
      out: "later",
    )
  })
}

test "the links are never overwritten" with scenarios {
  command = each(series_with_links, shares_with_links)
  with_tool(() => {
    write_links("52,47\n")
    expect_stop("{command} --out ./links", 2, "--out would overwrite the input links", out: "links")
  })
}

test "whatever fails, the output is the old one or the new one" with scenarios {
  command = each("series -d dual old -o new", "shares -d dual -o new")
  with_tool(() => check_all_or_nothing(command))
}

test "two runs that save to one file act as if one ran after the other" with scenarios {
  with_tool(() => {
    check_concurrent("series -d dual old -o new", "series -d dual old -o new --min-records 4")
  })
}

// The shell has expanded old*.csv, just after an option whose value was forgotten.
test "an old table isn't taken for the output" with scenarios {
  command =
    each("series --dual dual --out old1990.csv old1991.csv", "shares --dual dual -o old1990.csv")
  with_tool(() => {
    write_records(thirty_each)
    write_file("old1990.csv", table_of_1990)
    write_figures("N,1991,52,20\n", file: "old1991.csv")
    expect_stop(
      command,
      2,
      "--out would overwrite old1990.csv, which has an old table's header",
      out: "old1990.csv",
    )
  })
}

// What a file may have before its header, and after it.
table FileStart   | text: Str {
  bare            | ""
  byte_order_mark | "\u{feff}"
  blank_lines     | "\n\r\n"
  both            | "\u{feff}\r\n"
}

type FileEnd = bare | lf(rows: List<u8>) | cr_lf(rows: List<u8>)

// A heading that a file may have beside an old table's four.
type ExtraHeading = other(OtherColumn) | second_count | quality | two_lines | latin1

fn heading_bytes(extra: ExtraHeading) -> List<u8> {
  match extra {
    :other(column) => concat([column.heading])
    :second_count => concat(["count"])
    :quality => concat(["quality"])
    :two_lines => concat(["\"notes,\n\n\"\"if any\"\"\""])
    :latin1 => concat(["libell", [0xe9]])
  }
}

// Shuffles the headings, and writes each of `names` in one of the ways that are recognized.
fn file_with_header(
  names: [Text],
  extras: [ExtraHeading],
  around: (FileStart, FileEnd),
  seed: u64,
) -> List<u8> {
  var rng = random.new(seed), headings = extras.map(heading_bytes)
  for name in names {
    spellings: List<Text> = [name, name.upper_ascii(), " {name}\u{a0}", "\"{name}\n\""]
    headings.push(concat([spellings[rng.below(4)]]))
  }

  rng.shuffle(edit headings)
  ending = match around.1 {
    :bare => concat([""])
    :lf(rows) => concat(["\n", rows])
    :cr_lf(rows) => concat(["\r\n", rows])
  }

  concat([around.0.text, headings.join(","), ending])
}

test "--out never overwrites an old table's header, whatever else the file holds" (
  extras: List<ExtraHeading>,
  around: (FileStart, FileEnd),
  seed: u64,
) with scenarios {
  contents = file_with_header(old_table_columns, extras, around, seed)
  with_tool(() => {
    write_file("new", contents)
    for command in both_commands {
      expect_stop(
        "{command} -o new",
        2,
        "--out would overwrite new, which has an old table's header",
        out: "new",
      )
    }
  })
}

test "--out overwrites a file whose header lacks any of an old table's columns" (
  extras: List<ExtraHeading>,
  around: (FileStart, FileEnd),
  seed: u64,
) with scenarios {
  with_tool(() => {
    for left_out in old_table_columns {
      names = old_table_columns.map(name => if name == left_out { "its_{name}" } else { name })
      others = extras.filter(extra => left_out != "count" or extra != :second_count)
      write_file("new", file_with_header(names, others, around, seed))
      expect run_command("series -d dual old -o new") == CommandResult { stderr: expected_report }
      expect read_file("new") == expected_series
    }
  })
}

test "--out overwrites an earlier output, and a file that has no header to read" with scenarios {
  earlier: Text = each(expected_series, "", "\n", "\"region,year,old_code,count\n", "a\n{old_rows}")
  with_tool(() => {
    write_file("new", earlier)
    expect run_command("series -d dual old -o new") == CommandResult { stderr: expected_report }
    expect read_file("new") == expected_series
  })
}

test "--out overwrites a file that can't be read" with scenarios {
  with_tool(() => {
    write_file("new", table_of_1990)
    main_host().run_function(() => file_details.chmod("new", 0o200) catch e { panic("{e}") })
    expect run_command("series -d dual old -o new") == CommandResult { stderr: expected_report }
    expect read_file("new") == expected_series
  })
}
