// Small generated inputs, for the tests that compare the program with plain models.
import ./links { Links }
import ./links_file { read_links }

// There are few of each, so that rows often overlap. They're in the order of the output.
pub type Region = east | west
pub type OldCode = a | b | c
pub type NewCode = p | q | r
pub type Year = Int where 1990 <= it <= 1991
pub type Few = Int where 0 <= it <= 6
pub type Threshold = Int where 1 <= it <= 8
pub type Entry = number(u16) | blank | withheld

pub data Record { region: Region, from: OldCode, to: NewCode, count: Few }
pub data Row { region: Region, year: Year, code: OldCode, entry: Entry }
pub data Link { from: OldCode, to: NewCode }

// A column that no input needs, and how the report lists it. There are few, so that they often
// repeat.
pub table OtherColumn | heading: Str          | listed_as: Str {
  businesses          | "businesses"          | "businesses"
  padded              | " No. of Units\u{a0}" | "No. of Units"
  quoted              | "\"size, in staff\""  | "size, in staff"
  near_count          | "counts"              | "counts"
  near_year           | "years"               | "years"
  near_quality        | "qualities"           | "qualities"
  capital             | "Businesses"          | "Businesses"
  repeat              | " businesses "        | "businesses"
  line_break          | "\"in\nstaff\""       | "in\\x0astaff"
  blank               | ""                    | "(no name)"
  space               | " "                   | "(no name)"
}

pub fn dual_text(records: [Record]) -> Text {
  lines = records.map(r => "{r.region.name},{r.from.name},{r.to.name},{r.count}\n")
  "region,old_code,new_code,count\n" + lines.join("")
}

// Takes the links through a file, if there's a table of them.
pub fn loaded(links: List<Link>?) -> Links? {
  lines = (try links).map(link => "{link.from.name},{link.to.name}\n")
  read_links("old_code,new_code\n" + lines.join(""))
}

pub fn table_text(rows: [Row]) -> Text {
  var text = "region,year,old_code,count\n"
  for row in rows {
    cell: Text = match row.entry {
      :number(count) => "{count}"
      :blank => ""
      :withheld => "x"
    }

    text.add("{row.region.name},{row.year},{row.code.name},{cell}\n")
  }

  text
}

// A repeated figure is refused, which old_tables.tests covers.
pub fn without_repeats(rows: [Row]) -> List<Row> {
  Map.of(rows, row => ((row.region, row.year, row.code), row)).values()
}

// The records that went from `code` to each new code.
pub fn flows(records: [Record], code: OldCode) -> List<Int> {
  NewCode.all.map(to => records.filter(r => r.from == code and r.to == to).sum(r => r.count))
}

pub fn kept(records: [Record], links: List<Link>?) -> List<Record> {
  records.filter(r => links?.has(Link { from: r.from, to: r.to }) else true)
}

// The new codes that `code` is linked to, or with no table of links, that its records went to.
pub fn targets(records: [Record], links: List<Link>?, code: OldCode) -> List<NewCode> {
  NewCode.all.filter(
    to => links?.has(Link { from: code, to }) else (flows(records, code)[Int(to)] > 0)
  )
}

pub fn is_unassigned(records: [Record], links: List<Link>?, code: OldCode) -> Bool {
  targets(records, links, code).size != 1 and flows(kept(records, links), code).sum() == 0
}
