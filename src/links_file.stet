// Reads the official table of links, which has a row for each new code that an old one may go to.
import ./links { Links }
import ./names { read_code }
import ./sheet { Sheet }

pub fn read_links(text: Str) -> Links {
  var rows = Sheet.open(text)
  [old_code, new_code] = rows.columns(["old_code", "new_code"])

  var links = Links.new()
  while rows.next() {
    rows.refuse_second_header([old_code, new_code])
    links.add(read_code(rows, old_code), read_code(rows, new_code))
  }

  links
}
