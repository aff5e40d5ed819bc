test "a position prints as a spreadsheet names it" {
  expect "{Position { row: 3, column: 2 }}" == "C4"
  names = [0, 25, 26, 701, 702].map(column => "{Position { row: 0, column }}")
  expect names == ["A1", "Z1", "AA1", "ZZ1", "AAA1"]
}

test "short rows are padded with blanks" {
  grid: List<List<Text>> = [["a"], ["b", "c"], []]
  expect width(grid) == 2 and width([]) == 0
  expect text_at(grid, 1, 1) == "c" and text_at(grid, 0, 1) == "" and text_at(grid, 2, 0) == ""
}

expect is_blank(each("", " \t\r\n", "\u{a0}", "\u{feff}", "\u{200b} \u{3000}"))
expect not is_blank(each("0", "-", " . "))
expect tidy("\u{feff}  North\r\n East\u{a0}") == "North East"
expect tidy("Orle\u{301}ans") == "Orléans"
expect indent(each("  a b ", "\t\u{a0}a", "\u{feff} \u{200b}\u{3000}\u{ad}a", "\r\na")) == 2
expect indent(each("a", "\u{feff}a  b", "")) == 0

test "only a blank cell is tidied to nothing" (text: Text) {
  expect tidy(text).is_empty() == is_blank(text)
}
