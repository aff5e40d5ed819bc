import unstack { Position, Problems }
import ./helpers { drawn, problems, stacked }

fn problems_in(picture: Str) -> List<Text> {
  problems(unstack.inspect(drawn(picture), stacked(["quarter"], ["region", "town"])))
}

test "a heading that continues over more data makes it ambiguous" {
  expect problems_in("""
          |       | Q1 |   |   | Q2
    North | Leeds | 1  | 2 | 3 | 4
    """)
    == ["C2, D2, E2 have identical headings"]
}

test "the same headings are found far apart, however they're spaced or their accents are typed" {
  expect problems_in("""
          |                     | Q1
    South | New Orléans         | 1
    North | New Orléans         | 2
    South | New   Orle\u{301}ans | 1
    """)
    == ["C2, C4 have identical headings"]
}

test "lines with the same headings are fine if their data doesn't overlap" {
  expect problems_in("""
          |       | Q1 | Q2
    North | Leeds | 1
          |       |    | 2
    """)
    .is_empty()
}

test "the same text in another tier is a different heading" {
  expect problems_in("""
         |      | Q1
         | York | 1
    York |      | 2
         | York | 3
    """)
    == ["row 2 has no region"]
}

test "read refuses an ambiguous table, and inspect keeps all of its records" {
  cells = drawn("a | 1\na | 2")
  layout = stacked([], ["name"])
  both: List<Position> = [Position { row: 0, column: 1 }, Position { row: 1, column: 1 }]
  expect unstack.read(cells, layout) fails Problems { all: [:ambiguous(both)] }
  expect unstack.inspect(cells, layout).records.size == 2
  expect unstack.read(cells[..1], layout).records.size == 1
}
