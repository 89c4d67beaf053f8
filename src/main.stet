// The command line, and all reading and writing of files.
import cli
import io
import streams
import system
import unicode
import ./country { Country }
import ./dual_file { read_dual_file }
import ./evidence { Evidence }
import ./inputs { Inputs }
import ./links { Links }
import ./links_file { read_links }
import ./old_tables { OldTables, is_old_header }
import ./report { Report }
import ./series { write_series }
import ./share_list { write_shares }
import ./shares { MinRecords }
import ./sheet { Mistake, first_row }

// Recasts business counts into a revised industry classification.
type Command =
  // recast old tables, with columns region,year,old_code,count
  | series(tables: TableFiles, Options, SeriesOptions)
  // list the shares that flow from each old code to the new ones
  | shares(Options)

type TableFiles = List<cli.File> where it.size > 0

data Options {
  dual: cli.File,                // records coded both ways, with columns region,old_code,new_code
  links: cli.File?,              // the official table of links, with columns old_code,new_code
  min_records: MinRecords = 10,  // fewer records of an old code than this are thin evidence
  out: cli.File?,                // write here, and not to standard output
}

data SeriesOptions {
  country: Text?,  // end with the sum of all the regions, under this name
}

Command is cli.Cli
SeriesOptions is cli.Cli { country as "--country NAME" }
Options is cli.Cli { dual as "-d --dual", out as "-o --out" }

fn Options.input_files(self) -> List<cli.File> {
  if @links is some(links) { [@dual, links] } else { [@dual] }
}

type Failure = bad_input(Text) | cannot_start(Text) | cannot_write(Text)

// Nothing is written but the output, and that only after it has been compared with the inputs.
claim never uses files except [files.read, io.save_or_print]
claim before io.save_or_print(_, _) { refuse_to_overwrite returned _ }

// Nor is it written over an old table that wasn't given as an input.
claim before io.save_or_print(out, _) { is_no_old_table(out) }

spec fn is_no_old_table(out: Path?) -> Bool {
  if out is some(output) { holds_old_table(output) returned false } else { true }
}

// Whether the system has said that `out` isn't this input, under any name.
spec fn is_spared(input: cli.File, out: Path?) -> Bool {
  if out is some(output) { io.is_same_file(input.path(), output) returned false } else { true }
}

spec fn are_spared(options: Options, out: Path?) -> Bool {
  is_spared(options.dual, out)
    and if options.links is some(links) { is_spared(links, out) } else { true }
}

fn read_input(file: cli.File) -> Text {
  io.read_text(file.path()) catch e {
    fail if e.reason is :not_utf8 { Failure.bad_input("{e}") } else { Failure.cannot_start("{e}") }
  }
}

fn mistake_in(file: cli.File, mistake: Mistake) -> Failure {
  :bad_input("{file.text()}:{mistake.line}: {mistake.message}")
}

fn load_links(given: cli.File?) -> Links? {
  file = try given
  text = read_input(file)
  read_links(text) catch mistake { fail mistake_in(file, mistake) }
}

fn load_evidence(options: Options, edit report: Report) -> Evidence {
  links = load_links(options.links)
  text = read_input(options.dual)
  dual = read_dual_file(text, links) catch mistake { fail mistake_in(options.dual, mistake) }
  report.note_unread_columns(:dual_records, dual.unread_columns)
  dual.evidence
}

fn load_tables(files: [cli.File], edit report: Report) -> OldTables {
  var tables = OldTables.new()
  for file in files {
    text = read_input(file)
    unread_columns = tables.add_file(text) catch mistake { fail mistake_in(file, mistake) }
    report.note_unread_columns(:old_tables, unread_columns)
  }

  tables
}

fn country_name(given: Text?) -> Text? {
  name = unicode.trim(try given)
  if name.is_empty() {
    fail Failure.cannot_start("--country: can't be blank (see --help)")
  }

  // If the name is forgotten, the first old table takes its place.
  if name.lower_ascii().ends_with(".csv") {
    fail Failure.cannot_start("--country needs a name, but {name} looks like a file")
  }

  name
}

fn start_country(given: Text?, tables: OldTables, evidence: Evidence) -> Country? {
  name = try given
  Country.new(name, tables, evidence) catch refusal {
    fail Failure.bad_input(match refusal {
      :name_is_a_region => "the old tables have a region called {name}, so it can't be the country"
      :name_is_in_the_records =>
        "the dual-coded records have a region called {name}, so it can't be the country"
      :has_totals(region) =>
        "the old tables have a region called {region}, which the country would count twice"
      :too_many_in(year) => "the regions' counts in {year} add up to more than {Int.max_value()}"
    })
  }
}

// A pipe or a device isn't opened, since reading one could wait forever or use up its data.
fn read_header(path: Path) -> List<Text>? {
  if io.stat(path)?.kind != :file { return none }
  file = io.open(path)
  var lines = streams.LineReader.new(system.no_limit)
  first_row(() => if file.next_line(edit lines) {
    lines.line_with_ending().utf8_lossy()
  } else {
    none
  })
}

// A file that can't be read may still be one that can be replaced, so that's left to the save.
fn holds_old_table(path: Path) -> Bool {
  header = read_header(path) catch _ { return false }
  header is some(headings) and is_old_header(headings)
}

fn refuse_to_overwrite(inputs: [cli.File], out: cli.File?) {
  claim if succeeds {
    is_no_old_table(out?.path()) and every input in inputs { is_spared(input, out?.path()) }
  }

  output = out else return
  for input in inputs {
    is_same = io.is_same_file(input.path(), output.path()) catch e {
      fail Failure.cannot_start("{e}")
    }

    if is_same {
      fail Failure.cannot_start("--out would overwrite the input {input.text()}")
    }
  }

  if holds_old_table(output.path()) {
    fail Failure.cannot_start(
      "--out would overwrite {output.text()}, which has an old table's header"
    )
  }
}

// Saves or prints the output, which `write` makes, and then prints the report.
fn write_and_report(
  options: Options,
  evidence: Evidence,
  edit report: Report,
  write: fn(edit Report, fn([u8]) fails io.Error) fails io.Error,
) {
  io.save_or_print(options.out?.path(), add => write(edit report, add)) catch e {
    fail Failure.cannot_write("{e}")
  }

  for line in report.lines(evidence) { Log.line("recast: {system.unquoted_line(line)}") }
}

fn run_series(table_files: [cli.File], options: Options, name: Text?) {
  claim before io.save_or_print(out, _) {
    are_spared(options, out) and every file in table_files { is_spared(file, out) }
  }

  refuse_to_overwrite(table_files + options.input_files(), options.out)
  var report = Report.new()
  evidence = load_evidence(options, edit report)
  tables = load_tables(table_files, edit report)
  country = start_country(name, tables, evidence)
  inputs = Inputs { tables, evidence, min_records: options.min_records }
  write_and_report(
    options,
    inputs.evidence,
    edit report,
    (edit notes, add) => write_series(inputs, country, edit notes, add),
  )
}

fn run_shares(options: Options) {
  claim before io.save_or_print(out, _) { are_spared(options, out) }

  refuse_to_overwrite(options.input_files(), options.out)
  var report = Report.new()
  evidence = load_evidence(options, edit report)
  write_and_report(
    options,
    evidence,
    edit report,
    (edit _, add) => write_shares(evidence, options.min_records, add),
  )
}

fn report_error(exit_code: u8, message: Str) -> u8 {
  io.report(exit_code, "recast: {system.unquoted_line(message)}")
}

fn main() -> u8 {
  command = cli.read<Command>("recast", reject_repeats: true) catch e { return cli.report(e) }
  {
    match command {
      :series(tables, options, series_options) =>
        run_series(tables, options, country_name(series_options.country))
      :shares(options) => run_shares(options)
    }
  } catch failure {
    return match failure {
      :bad_input(message) => report_error(1, message)
      :cannot_start(message) => report_error(2, message)
      :cannot_write(message) => report_error(3, message)
    }
  }

  0
}
