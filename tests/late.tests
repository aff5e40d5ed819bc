import unstack { Layout, Problems, Tier }
import ./helpers { drawn, problems, shown, stacked }

test "a centered heading is reported, and the records stay as they are" {
  cells = drawn("""
          |     | 2023 |     |     | 2024 |
          | Jan | Feb  | Mar | Jan | Feb  | Mar
    Leeds | 1   | 2    | 3   | 4   | 5    | 6
    """)
  layout = stacked(["year", "month"], ["town"])
  found = unstack.inspect(cells, layout)
  expect shown(found.records) == [
    "B3 Leeds/Jan = 1",
    "C3 Leeds/2023/Feb = 2",
    "D3 Leeds/2023/Mar = 3",
    "E3 Leeds/2023/Jan = 4",
    "F3 Leeds/2024/Feb = 5",
    "G3 Leeds/2024/Mar = 6",
  ]

  expect problems(found) == ["column B has no year"]
  expect unstack.read(cells, layout) fails Problems { all } and all == found.problems
}

test "a row only lacks a heading if a later one under the same parents has it" {
  cells = drawn("""
            |       |         | 2023
    Wales   |       | Cardiff | 3
    England |       | Leeds   | 1
            | North | York    | 2
            |       | Hull    | 4
    """)
  found = unstack.inspect(cells, stacked(["year"], ["country", "region", "town"]))
  expect found.records.size == 4 and problems(found) == ["row 3 has no region"]
}

const with_area = """
        |      | 2023
        | Area | Q1   | Q2
  Leeds | 3    | 1    | 2
  """

test "a tier that may start late isn't reported" {
  plain = stacked(["year", "quarter"], ["town"])
  expect unstack.inspect(drawn(with_area), plain).problems
    == [:missing_heading("year", :column, [1])]

  heading_rows: List<Tier> = [
    Tier { name: "year", at: 0, may_start_late: true },
    Tier { name: "quarter", at: 1 },
  ]

  found = unstack.read(drawn(with_area), Layout { ..plain, heading_rows })
  expect shown(found.records)
    == ["B3 Leeds/Area = 3", "C3 Leeds/2023/Q1 = 1", "D3 Leeds/2023/Q2 = 2"]
  expect found.records[0].heading("year") is none
}

test "a subtotal needn't have a heading, and doesn't show that others lack one" {
  layout = Layout { ..stacked(["year", "quarter"], ["town"]), subtotal_columns: [:group("Total")] }
  before = unstack.read(drawn(with_area.replace("Area", "Total")), layout)
  expect before.records.size == 2
  expect before.subtotals.map(total => "{total.cell.at} {total.verdict}") == ["B3 agrees"]

  after = unstack.read(drawn("| | | Total\n| Q1 | Q2\nLeeds | 1 | 2 | 3"), layout)
  expect after.records.size == 2
}

test "each tier has one problem, with all of its lines that have records" {
  cells = drawn("""
            |       |       |     |     |     | 2023
            |       |       | Jan | Feb | Mar | Apr
    England |       | Leeds | 1   |     | 2   | 3
            | North | York  | 4
    Wales   |       |       | 5
            |       | Neath | 6
            |       | Barry
            | South | Usk   | 7
    """)
  found = unstack.inspect(cells, stacked(["year", "month"], ["country", "region", "town"]))
  expect problems(found) == ["rows 3, 6 have no region", "columns D, F have no year"]
}
