import ./samples { Few, Record, dual_text }
import ./sheet { Mistake }

fn records_of_52(text: Str) -> List<Int> {
  read_dual_file(text).evidence.crosswalk("North", 1)["52"].flows.map(flow => flow.records)
}

fn mistake_in(text: Str) -> Text {
  _ = read_dual_file(text) catch e { return "{e.line}: {e.message}" }
  "none"
}

test "each row is one business" {
  text = "id,region,old_code,new_code\n1,North,52,47\n2,North,52,95\n3,North,52,47\n"
  expect records_of_52(text) == [2, 1]
}

test "a count column stands for several businesses" {
  text = "region,year,old_code,new_code,count\nNorth,2008,52,47,30\nNorth,2008,52,95,4\n"
  expect records_of_52(text) == [30, 4]
}

test "a spreadsheet's export is read" {
  text =
    "\u{feff}New_Code, Old_Code ,REGION\r\n\"47\", 52,North\u{a0}\r\n\r\n95,52,\"South, West\"\r\n"
  expect records_of_52(text) == [1, 0]
}

test "a count that isn't known is refused" {
  count = each("", "x", "..", "-1")
  expect mistake_in("region,old_code,new_code,count\nNorth,52,47,{count}\n")
    == "2: the count \"{count}\" isn't a whole number"
}

test "other mistakes are refused, with their lines" {
  expect mistake_in("") == "1: there's no column called \"region\""
  expect mistake_in("region,old_code\n") == "1: there's no column called \"new_code\""
  expect mistake_in("region,old_code,new_code\nN,52,47\nN,52, \n") == "3: the new_code is blank"
  expect mistake_in("region,old_code,new_code,year\nN,52,47,2008\nN,52,47,2009\n")
    == "3: the records have to be of one year, and not both 2008 and 2009"
  expect mistake_in("region,old_code,new_code,count\nN,1,1,9223372036854775807\nS,2,2,1\n")
    == "3: the counts add up to more than 9223372036854775807"
  expect read_dual_file("region,old_code,new_code\nN,52\n") fails Mistake { line: 2, .. }
  expect read_dual_file("region,old_code,new_code,Region\n") fails Mistake { line: 1, .. }
}

test "the header of a second file isn't taken for a business" {
  north = "region,old_code,new_code\nNorth,52,47\n"
  south = each("region,old_code,new_code\nSouth,52,95\n", "region,new_code,old_code\nSouth,95,52\n")
  expect mistake_in(north + south) == "3: this row is a second header"
}

test "columns that aren't read can share a name" {
  text = "region,old_code,label,new_code,label\nNorth,52,Retail,47,Shops\n"
  expect mistake_in(text) == "none"
  expect records_of_52(text) == [1]
}

type NameColumn = region | old_code | new_code
type Padding = bare | spaces | other_spaces | quoted

table Word  | text: Str  | is_code: Bool | is_region: Bool {
  na        | "NA"       | false         | true
  missing   | "missing"  | false         | true
  withheld  | "withheld" | false         | true
  two_dots  | ".."       | false         | true
  dots      | "..."      | false         | true
  colon     | ":"        | false         | true
  star      | "*"        | false         | true
  total     | "Total"    | false         | false
  x         | "x"        | true          | true
  c         | "c"        | true          | true
  every_one | "All"      | true          | true
  totals    | "Totals"   | true          | true
  subtotal  | "Subtotal" | true          | true
  unknown   | "Unknown"  | true          | true
  slashed   | "N/A"      | true          | true
  longer    | "NA1"      | true          | true
  one_dot   | "."        | true          | true
  four_dots | "...."     | true          | true
  dash      | "-"        | true          | true
}

// Each bit of `capitals` gives the case of one letter.
fn recased(word: Str, capitals: u8) -> Text {
  var text = ""
  for at in 0..word.size {
    letter = word[at..at + 1]
    text.add(if ((capitals >> at) & 1) == 1 { letter.upper_ascii() } else { letter.lower_ascii() })
  }

  text
}

fn padded(name: Str, padding: Padding) -> Text {
  match padding {
    :bare => name
    :spaces => " {name}  "
    :other_spaces => "\t{name}\u{a0}"
    :quoted => "\" {name} \""
  }
}

test "a word is refused just where it can't be a name, however it's written" (
  above: List<Record>,
  capitals: u8,
  padding: Padding,
  count: Few,
) {
  for word in Word.all {
    for column in NameColumn.all {
      name = recased(word.text, capitals)
      var cells: List<Text> = ["North", "52", "47", "{count}"]
      cells[Int(column)] = padded(name, padding)
      mistake = mistake_in(dual_text(above) + cells.join(",") + "\nNorth,52,95,1\n")
      is_name = if column == :region { word.is_region } else { word.is_code }
      if is_name {
        expect mistake == "none"
      } else {
        expect mistake.starts_with("{above.size + 2}: the {column.name} \"{name}\" ")
      }
    }
  }
}
