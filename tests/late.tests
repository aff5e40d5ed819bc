import unstack { Problems }
import ./helpers { drawn, problems, shown, stacked }

test "a centered heading is reported, and the records stay as they are" {
  cells = drawn("""
          |     | 2023 |     |     | 2024 |
          | Jan | Feb  | Mar | Jan | Feb  | Mar
    Leeds | 1   | 2    | 3   | 4   | 5    | 6
    """)
  layout = stacked(["year", "month"], ["town"])
  found = unstack.inspect(cells, layout)
  expect shown(found.records) == [
    "B3 Leeds/Jan = 1",
    "C3 Leeds/2023/Feb = 2",
    "D3 Leeds/2023/Mar = 3",
    "E3 Leeds/2023/Jan = 4",
    "F3 Leeds/2024/Feb = 5",
    "G3 Leeds/2024/Mar = 6",
  ]

  expect problems(found) == ["column B has no year"]
  expect unstack.read(cells, layout) fails Problems { all } and all == found.problems
}

test "a row only lacks a heading if a later one under the same parents has it" {
  cells = drawn("""
            |       |         | 2023
    Wales   |       | Cardiff | 3
    England |       | Leeds   | 1
            | North | York    | 2
            |       | Hull    | 4
    """)
  found = unstack.inspect(cells, stacked(["year"], ["country", "region", "town"]))
  expect found.records.size == 4 and problems(found) == ["row 3 has no region"]
}
