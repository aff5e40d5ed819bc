// Each tier is written as one character for each line, with a dot for a blank.
fn starts_of(tiers: [Str]) -> List<List<Size>> {
  texts = tiers.map(tier => tier.chars.map(c => if c == '.' { Text("") } else { "{c}" }))
  nest(texts[0].size, texts)[1..].map(runs => runs.starts)
}

test "a heading continues over blanks" { expect starts_of(["a..b."]) == [[0, 0, 0, 3, 3]] }

test "a heading stops at the edge of its parent" {
  expect starts_of(["a..b.", "xy..z"]) == [[0, 0, 0, 3, 3], [0, 1, 1, 3, 4]]
}

test "a heading stops at the edge of its grandparent, where it has no parent" {
  expect starts_of(["a.b.", "....", "x..."])[2] == [0, 0, 2, 2]
}

test "a repeated text is one heading, but only under one parent" {
  expect starts_of(["aabba", "xxxxx"]) == [[0, 0, 2, 2, 4], [0, 0, 2, 2, 4]]
}

test "a run's last line is found from any of its lines" {
  runs = Runs.whole(5).divide(["", "a", "", "", "b"])
  expect List.filled_by(5, line => runs.last_of(line)) == [0, 3, 3, 3, 4]
  expect runs.span_of(each(1, 2, 3)) == Span { first: 1, end: 4 }
}

expect starts_of([""]) == [[]]
