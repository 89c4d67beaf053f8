const header = "old_code,new_code\n"

fn mistake_in(text: Str) -> Text {
  _ = read_links(text) catch e { return "{e.line}: {e.message}" }
  "none"
}

test "each row is a link, from its old code to its new one" {
  links = read_links(header + "52,47\n52,95\nx,C\n")
  expect links.has("52", "47") and links.has("52", "95") and links.has("x", "C")
  expect not links.has("47", "52") and not links.has("52", "C")
}

test "a repeated link counts once" {
  expect read_links(header + "52,47\n 52 ,47\n") == read_links(header + "52,47\n")
}

test "other columns are ignored, even count, year and region" {
  text = "\u{feff}count,New_Code,year, OLD_CODE ,region,count\r\n"
    + "n/a,47,2007,52,Total,\r\n0,95,2008,52,,\r\n"
  expect read_links(text) == read_links(header + "52,47\n52,95\n")
}

test "a code that isn't known is refused" {
  word = each("NA", "na", "Missing", "withheld", "..", "...", ":", "*")
  expect mistake_in("{header}52,47\n {word} ,47\n")
    == "3: the old_code \"{word}\" stands for a code that isn't known"
  expect mistake_in("{header}52,{word}\n")
    == "2: the new_code \"{word}\" stands for a code that isn't known"
}

test "other mistakes are refused, with their lines" {
  expect mistake_in("") == "1: there's no column called \"old_code\""
  expect mistake_in("old_code,to\n") == "1: there's no column called \"new_code\""
  expect mistake_in("old_code,new_code,New_Code\n")
    == "1: there's more than one column called \"new_code\""
  expect mistake_in(header + "52, \n") == "2: the new_code is blank"
  expect mistake_in(header + "TOTAL,47\n") == "2: the old_code \"TOTAL\" marks a row of totals"
  expect mistake_in(header + "52\n") == "2: a row has a different number of cells than the header"
}

test "the header of a second file isn't taken for a link" {
  second = each("old_code,new_code\n52,95\n", "\u{feff}New_Code,Old_Code\n95,52\n")
  expect mistake_in(header + "52,47\n" + second) == "3: this row is a second header"
}
