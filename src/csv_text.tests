test "a cell is quoted only if it has to be, and a line ends with LF" {
  expect csv_text([["a", "", "=1"], ["b,c", "d\"", "e\nf"]])
    == "a,,=1\n\"b,c\",\"d\"\"\",\"e\nf\"\n"
}
