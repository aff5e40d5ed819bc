test "an index finds just the lines in a span that have a key" {
  var index = Index<Text>.new()
  for key in ["a", "b", "a", "a", "c", "a"] { index.push(key) }
  expect index.having("a", Span { first: 1, end: 5 }) == [2, 3]
  expect index.having(each("c", "d"), Span { first: 0, end: 4 }).is_empty()
}
