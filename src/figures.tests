test "a whole number is a published count" (count: Count) {
  expect parse_figure("{count}") == :published(count)
}

test "a blank or a mark is never a zero" {
  expect parse_figure(each("", "..", "...", ":", "NA", "missing")) == :unknown(:missing)
  expect parse_figure(each("x", "X", "c", "*", "Withheld")) == :unknown(:withheld)
}

test "anything else is refused" {
  expect parse_figure(each("-", "-1", "+1", "1.5", "1,000", "<5", "9223372036854775808")) is none
}
