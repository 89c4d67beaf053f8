// What the person who ran the command should know: what couldn't be assigned, and the signs of a
// region or a code that's spelled differently in the two kinds of file.
import ./evidence { Crosswalk }
import ./figures { Figure }
import ./recast { OldTable }

// One old code's unassigned figures, over all regions and years.
type Unassigned {
  businesses: i128 = 0,  // Each table's total fits in an Int, but their sum may not.
  published: Int = 0,
  unknown: Int = 0,
}

pub type Report {
  unassigned: Map<Text, Unassigned> = Map(),
  regions_without_records: List<Text> = [],
  absent_rows: Int = 0,
  first_absent_row: Text? = none,
}

pub fn Report.new() -> Report { Report {} }

pub fn Report.note_unassigned(edit self, figures: Map<Text, Figure>) {
  for old_code, figure in figures {
    edit total = @unassigned.get_or_insert(old_code, Unassigned {})
    match figure {
      :published(count) => {
        total.businesses += i128(count)
        total.published += 1
      }
      :unknown(_) => total.unknown += 1
    }
  }
}

pub fn Report.note_region_without_records(edit self, region: Str) {
  @regions_without_records.push(region)
}

pub fn Report.note_absent_rows(
  edit self,
  region: Str,
  year: Int,
  table: OldTable,
  crosswalk: Crosswalk,
) {
  for old_code, _ in crosswalk {
    if table.has(old_code) { continue }
    @absent_rows += 1
    if @first_absent_row is none { @first_absent_row = "{old_code} in {region} in {year}" }
  }
}

fn Unassigned.amounts(self) -> Text {
  published = "{@businesses} in {@published.with_noun("table", "tables")}"
  unknown = "an unknown number in {@unknown.with_noun("table", "tables")}"
  if @unknown == 0 { return published }
  if @published == 0 { unknown } else { "{published}, and {unknown}" }
}

pub fn Report.lines(self) -> List<Text> {
  var lines = List<Text>()
  for old_code in @unassigned.keys().sorted() {
    lines.push(
      "old code {old_code} has no dual-coded records. Unassigned: {@unassigned[old_code].amounts()}"
    )
  }

  for region in @regions_without_records {
    lines.push("region {region} has no dual-coded records, so it gets the national shares")
  }

  if @first_absent_row is some(example) {
    lines.push("figures that have no row count as missing: {@absent_rows}, such as {example}")
  }

  lines
}
