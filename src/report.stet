// What the person who ran the command should know: what couldn't be assigned, the records that were
// set aside, the columns that may hold counts or marks but weren't read, the tables that the
// country lacks, and the signs of a region or a code that's spelled differently from one kind of
// file to another.
import ./country { LackingTables }
import ./evidence { Crosswalk, Evidence }
import ./figures { Figure }
import ./recast { Cell, OldTable }

// The files whose unread columns are reported, in the order of their lines. The old tables can be
// many files with the same header, so their names are listed just once.
pub table FileKind | lists_repeats: Bool | warning: Str {
  dual_records     | true                | "the dual-coded records have no count column, so each row is one business"
  old_tables       | false               | "marks in the old tables are read only from count"
}

// One old code's unassigned figures, over all regions and years.
type Unassigned {
  businesses: i128 = 0,  // Each table's total fits in an Int, but their sum may not.
  published: Int = 0,
  unknown: Int = 0,
}

pub type Report {
  unread_columns: Map<FileKind, List<Text>> = Map(),
  tables: Int = 0,
  unassigned: Map<Text, Unassigned> = Map(),
  absent_undecided_codes: Set<Text> = Set(),  // Those that some table has no row for.
  regions_without_records: List<Text> = [],
  absent_rows: Int = 0,  // Of the old codes that are assigned.
  first_absent_row: Text? = none,
  lacking_tables: LackingTables? = none,
}

// What the report adds up for each unassigned old code.
pub spec type Measure = businesses | published_figures | unknown_figures

pub spec fn measure_of_figure(figure: Figure?, measure: Measure) -> Int {
  match (figure, measure) {
    (some(:published(count)), :businesses) => count
    (some(:published(_)), :published_figures) | (some(:unknown(_)), :unknown_figures) => 1
    else => 0
  }
}

spec fn measure_of_cell(cell: Cell?, measure: Measure) -> Int {
  match measure {
    :businesses => cell?.known else 0
    :published_figures => if cell?.known is none { 0 } else { 1 }
    :unknown_figures => if cell?.gap is none { 0 } else { 1 }
  }
}

pub spec fn Report.noted(self, old_code: Text, measure: Measure) -> Int {
  total = @unassigned.get(old_code) else return 0
  match measure {
    :businesses => total.businesses
    :published_figures => total.published
    :unknown_figures => total.unknown
  }
}

pub fn Report.new() -> Report {
  claim every old_code: Text {
    every measure: Measure { result.noted(old_code, measure) == 0 }
  }

  Report {}
}

pub fn Report.note_unread_columns(edit self, kind: FileKind, take headings: List<Text>) {
  @unread_columns.get_or_insert(kind, []).append(headings)
}

pub fn Report.note_region_without_records(edit self, region: Str) {
  @regions_without_records.push(region)
}

// Call this once for each table of each region. `unassigned` is what recasting it left over.
pub fn Report.note_table(
  edit self,
  region: Str,
  year: Int,
  table: OldTable,
  crosswalk: Crosswalk,
  unassigned: Map<Text, Cell>,
) {
  claim every code: Text {
    every measure: Measure {
      @noted(code, measure)
        == (old self).noted(code, measure) + measure_of_cell(unassigned.get(code), measure)
    }
  }

  @tables += 1
  @note_unassigned(unassigned)
  @note_absent_rows(region, year, table, crosswalk)
}

fn Report.note_unassigned(edit self, cells: Map<Text, Cell>) {
  for old_code, cell in cells {
    invariant every code: Text {
      every measure: Measure {
        @noted(code, measure)
          == (old self).noted(code, measure)
            + if _rest.has(code) { 0 } else { measure_of_cell(cells.get(code), measure) }
      }
    }

    edit total = @unassigned.get_or_insert(old_code, Unassigned {})
    if cell.known is some(count) {
      total.businesses += i128(count)
      total.published += 1
    }

    if cell.gap is not none { total.unknown += 1 }
  }
}

fn Report.note_absent_rows(
  edit self,
  region: Str,
  year: Int,
  table: OldTable,
  crosswalk: Crosswalk,
) {
  for old_code, shares in crosswalk {
    if table.has(old_code) { continue }
    if shares.basis is :undecided {
      @absent_undecided_codes.add(old_code)
    } else {
      @absent_rows += 1
      if @first_absent_row is none { @first_absent_row = "{old_code} in {region} in {year}" }
    }
  }
}

pub fn Report.note_lacking_tables(edit self, take lacking_tables: LackingTables?) {
  @lacking_tables = lacking_tables
}

fn Report.unread_line(self, kind: FileKind) -> Text? {
  headings = try @unread_columns.get(kind)
  if headings.is_empty() { return none }
  listed = if kind.lists_repeats { headings } else { Set.of(headings).keys() }
  names = listed.map(heading => if heading.is_empty() { "(no name)" } else { heading })
  "{kind.warning}. Not read: {names.join(", ")}"
}

fn set_aside_line(old_code: Str, evidence: Evidence) -> Text {
  (set_aside, all) = evidence.set_aside_of(old_code)
  "old code {old_code} has records that follow no link. Set aside: {set_aside} of {all}"
}

fn Unassigned.tables(self) -> Int { @published + @unknown }

fn Unassigned.amounts(self) -> Text {
  // It begins with the number of businesses if any are known, and never calls an unknown amount 0.
  claim result.starts_with(
    if @published == 0 and @unknown != 0 { "an unknown number in " } else { "{@businesses} in " }
  )
  claim if @unknown != 0 {
    result.ends_with("an unknown number in {@unknown.with_noun("table", "tables")}")
  }

  published = "{@businesses} in {@published.with_noun("table", "tables")}"
  unknown = "an unknown number in {@unknown.with_noun("table", "tables")}"
  if @unknown == 0 { return published }
  if @published == 0 { unknown } else { "{published}, and {unknown}" }
}

fn why_unassigned(old_code: Str, evidence: Evidence) -> Text {
  links = evidence.links else return "has no dual-coded records"
  if links.has_old_code(old_code) {
    "has several links and no records to choose by"
  } else {
    "has no links"
  }
}

fn unassigned_line(old_code: Str, total: Unassigned, evidence: Evidence) -> Text {
  claim result.starts_with("old code {old_code} ") and result.ends_with(": {total.amounts()}")

  "old code {old_code} {why_unassigned(old_code, evidence)}. Unassigned: {total.amounts()}"
}

// Unless the code has links, no new code is marked for these gaps, so only this can show them.
fn Report.absent_code_line(self, old_code: Str) -> Text? {
  absent_from = @tables - (@unassigned.get(old_code)?.tables() else 0)
  if absent_from <= 0 { return none }
  tables = absent_from.with_noun("table", "tables")
  "old code {old_code} has no row in {tables}, where it counts as missing"
}

// Each code's amounts, and then its gaps. An undecided code has gaps even if no table has it.
fn Report.unassigned_lines(self, evidence: Evidence) -> List<Text> {
  claim every old_code, total in @unassigned {
    result.has(unassigned_line(old_code, total, evidence))
  }

  var lines = List<Text>()
  only_absent = @absent_undecided_codes.keys().filter(code => not @unassigned.has(code))
  codes = (@unassigned.keys() + only_absent).sorted()
  for at, old_code in codes {
    invariant every code in codes[..at] {
      not @unassigned.has(code) or lines.has(unassigned_line(code, @unassigned[code], evidence))
    }

    if @unassigned.get(old_code) is some(total) {
      lines.push(unassigned_line(old_code, total, evidence))
    }

    if @absent_code_line(old_code) is some(line) { lines.push(line) }
  }

  lines
}

fn region_line(region: Str) -> Text {
  "region {region} has no dual-coded records, so it gets the national shares"
}

fn Report.absent_rows_line(self) -> Text? {
  "figures that have no row count as missing: {@absent_rows}, such as {try @first_absent_row}"
}

fn Report.lacking_line(self) -> Text? {
  LackingTables { tables, region, year } = try @lacking_tables
  "tables that the country lacks: {tables}, such as {region} in {year}"
}

pub fn Report.lines(self, evidence: Evidence) -> List<Text> {
  claim every old_code, total in @unassigned {
    result.has(unassigned_line(old_code, total, evidence))
  }

  var lines = FileKind.all.filter_map(kind => @unread_line(kind))
  lines.append(evidence.set_aside.keys().sorted().map(code => set_aside_line(code, evidence)))
  lines.append(@unassigned_lines(evidence))
  lines.append(@regions_without_records.map(region => region_line(region)))
  if @absent_rows_line() is some(line) { lines.push(line) }
  if @lacking_line() is some(line) { lines.push(line) }
  lines
}
