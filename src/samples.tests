// Small generated inputs, for the tests that compare the program with plain models.

// There are few of each, so that rows often overlap. They're in the order of the output.
pub type Region = east | west
pub type OldCode = a | b | c
pub type NewCode = p | q | r
pub type Year = Int where 1990 <= it <= 1991
pub type Few = Int where 0 <= it <= 6
pub type Threshold = Int where 1 <= it <= 8
pub type Entry = number(u16) | blank | withheld

pub data Record { region: Region, from: OldCode, to: NewCode, count: Few }
pub data Row { region: Region, year: Year, code: OldCode, entry: Entry }

pub fn dual_text(records: [Record]) -> Text {
  lines = records.map(r => "{r.region.name},{r.from.name},{r.to.name},{r.count}\n")
  "region,old_code,new_code,count\n" + lines.join("")
}

pub fn table_text(rows: [Row]) -> Text {
  var text = "region,year,old_code,count\n"
  for row in rows {
    cell: Text = match row.entry {
      :number(count) => "{count}"
      :blank => ""
      :withheld => "x"
    }

    text.add("{row.region.name},{row.year},{row.code.name},{cell}\n")
  }

  text
}

// A repeated figure is refused, which old_tables.tests covers.
pub fn without_repeats(rows: [Row]) -> List<Row> {
  Map.of(rows, row => ((row.region, row.year, row.code), row)).values()
}

// The records that went from `code` to each new code.
pub fn flows(records: [Record], code: OldCode) -> List<Int> {
  NewCode.all.map(to => records.filter(r => r.from == code and r.to == to).sum(r => r.count))
}
