// Columns that aren't read: the report's lines about them, and an old table's quality column.
import random
import server/scenarios { CommandResult, run_command }
import ../main {
  both_commands, expect_stop, header, hundred_in_north, old_table_columns, series_with_links,
  shares_with_links, thirty_each, with_tool, write_figures, write_links, write_records,
}
import ../samples { OtherColumn }

fn unread_counts_line(names: Str) -> Text {
  "recast: the dual-coded records have no count column, so each row is one business. "
    + "Not read: {names}\n"
}

fn unread_marks_line(names: Str) -> Text {
  "recast: marks in the old tables are read only from count. Not read: {names}\n"
}

// A column of an input, and how the report lists it if it isn't read.
data FileColumn { heading: Text, listed_as: Text? = none }

fn heading_line(columns: [FileColumn]) -> Text { columns.map(column => column.heading).join(",") }

// A row that has `cell` in each of this many columns.
fn row_of(cell: Int, columns: Size) -> Text { List.filled(columns, "{cell}").join(",") + "\n" }

test "counts under another heading aren't passed over in silence" with scenarios {
  with_tool(() => {
    write_records("North,52,47,900\nNorth,52,95,3\n", "region,old_code,new_code,businesses")
    write_figures(hundred_in_north)
    expect run_command("series -d dual old") == CommandResult {
      stdout: header + "North,1990,47,50,estimated,,thin,\nNorth,1990,95,50,estimated,,thin,\n",
      stderr: unread_counts_line("businesses"),
    }
  })
}

test "the list of shares names a column that isn't read too, but never the year" with scenarios {
  with_tool(() => {
    write_records("2008,North,52,47,900\n", "year,region,old_code,new_code, Units ")
    expect run_command("shares -d dual") == CommandResult {
      stdout: """
        region,old_code,new_code,records,all_records,share,basis
        ,52,47,1,1,1.0000,thin
        North,52,47,1,1,1.0000,thin

        """,
      stderr: unread_counts_line("Units"),
    }
  })
}

test "without a count column, the report begins with just the columns that aren't read" (
  others: List<OtherColumn>,
  has_count: Bool,
  has_year: Bool,
  seed: u64,
) with scenarios {
  var headings: List<Text> = ["region", " Old_Code", "new_code"]
  if has_count { headings.push("COUNT ") }
  if has_year { headings.push("Year") }
  read_columns = headings.map(heading => FileColumn { heading })

  var rng = random.new(seed)
  var columns = read_columns
    + others.map(other => FileColumn { heading: other.heading, listed_as: other.listed_as })
  rng.shuffle(edit columns)
  listed = columns.filter_map(column => column.listed_as)
  first_line = if has_count or listed.is_empty() {
    ""
  } else {
    unread_counts_line(listed.join(", "))
  }

  with_tool(() => {
    for command in both_commands {
      write_records(row_of(52, read_columns.size), heading_line(read_columns))
      plain = run_command(command)
      expect plain.exit_code == 0 and not plain.stderr.contains("Not read")

      write_records(row_of(52, columns.size), heading_line(columns))
      expect run_command(command) == CommandResult { ..plain, stderr: first_line + plain.stderr }
    }
  })
}

test "the line about unread columns comes first, and is never about the links" with scenarios {
  command = each(series_with_links, shares_with_links)
  with_tool(() => {
    write_records("1,North,52,47\n2,North,52,10\n", "id,region,old_code,new_code")
    write_links("52,47,Shops\n", "old_code,new_code,label")
    write_figures(hundred_in_north)
    expect run_command(command).stderr
      == unread_counts_line("id")
        + "recast: old code 52 has records that follow no link. Set aside: 1 of 2\n"
  })
}

test "a mark in a column of its own isn't passed over in silence" with scenarios {
  with_tool(() => {
    write_records(thirty_each)
    write_figures("N,1990,52,0,withheld\n", "region,year,old_code,count,flag")
    expect run_command("series -d dual old") == CommandResult {
      stdout: header + "N,1990,47,0,exact,,direct,\n",
      stderr: unread_marks_line("flag"),
    }
  })
}

test "the line about the old tables' columns comes before the records that were set aside"
    with scenarios {
  with_tool(() => {
    write_records("N,52,47,30\nS,52,47,0\nW,52,95,3\n")
    write_links("52,47\n")
    write_figures("N,1990,52,7,p\n", "region,year,old_code,count,flag")
    expect run_command("{series_with_links} --country UK") == CommandResult {
      stdout: header + "N,1990,47,7,exact,,linked,\nUK,1990,47,7,exact,,linked,\n",
      stderr: unread_marks_line("flag")
        + "recast: old code 52 has records that follow no link. Set aside: 3 of 33\n",
    }
  })
}

// A table with no rows, or with one for this year.
fn write_old_table(name: Str, headings: [Text], year: Int?) {
  write_figures(year.map(number => row_of(number, headings.size)) else "", headings.join(","), name)
}

// The columns that aren't read, and where each goes among an old table's four.
data TableLayout { others: List<(OtherColumn, u8)>, has_row: Bool }

test "the report names each unread column of any old table once, in the order first met" (
  layouts: [TableLayout; 3],
  has_dual_id: Bool,
) with scenarios {
  command = "series -d dual --country UK 0 1 2"
  with_tool(() => {
    write_records(
      "N,52,47,1\n",
      "region,old_code,new_code,{if has_dual_id { "id" } else { "count" }}",
    )
    for at, layout in layouts {
      write_old_table("{at}", old_table_columns, if layout.has_row { at } else { none })
    }

    plain = run_command(command)
    first_line = if has_dual_id { unread_counts_line("id") } else { "" }
    later_lines = plain.stderr.strip_prefix(first_line) else panic("that line comes first")
    expect plain.exit_code == 0 and not later_lines.contains("Not read")

    var listed = List<Text>()
    for at, layout in layouts {
      var columns = old_table_columns.map(name => FileColumn { heading: " {name.upper_ascii()}" })
      for (other, place) in layout.others {
        column = FileColumn { heading: other.heading, listed_as: other.listed_as }
        columns.insert(Int(place) % (columns.size + 1), column)
      }

      for name in columns.filter_map(column => column.listed_as) { listed.push_unique(name) }
      headings = columns.map(column => column.heading)
      write_old_table("{at}", headings, if layout.has_row { at } else { none })
    }

    line = if listed.is_empty() { "" } else { unread_marks_line(listed.join(", ")) }
    expect run_command(command)
      == CommandResult { ..plain, stderr: first_line + line + later_lines }
  })
}

const quality_refusal =
  "there's a column called \"quality\", but marks in the old tables are read only from count"

test "a series that's recast again doesn't lose its marks" with scenarios {
  with_tool(() => {
    write_records("N,47,A,30\n")
    write_figures(
      "N,1990,47,75,estimated,,regional,\n",
      header.trim().replace("new_code", "old_code"),
    )
    expect_stop("series --dual dual old", 1, "old:1: {quality_refusal}")
  })
}

test "a quality column is refused in any old table, however it's written" with scenarios {
  heading = each("quality", "QUALITY", " Quality\u{a0}", "\"quality\"")
  with_tool(() => {
    for place in 0..=4 {
      var headings = copy old_table_columns
      headings.insert(place, heading)
      write_old_table("later", headings, if place % 2 == 0 { 1991 } else { none })
      expect_stop("series -d dual old later", 1, "later:1: {quality_refusal}")
    }
  })
}

test "the dual-coded records and the links can have a quality column" with scenarios {
  with_tool(() => {
    write_records("North,52,47,1,good\n", "region,old_code,new_code,count,quality")
    write_links("52,47,good\n", "old_code,new_code,quality")
    write_figures(hundred_in_north)
    expect run_command(series_with_links)
      == CommandResult { stdout: header + "North,1990,47,100,exact,,linked,\n" }
  })
}
