import unstack { Layout, Position, Tier }
import ./helpers { drawn, places, shown, stacked }

const sales = """
  Region | Town  | 2023 |    | | 2024
         |       | Q1   | Q2 | | Q1
  North  | Leeds | 1    | 2  | | 3

         | York  | 4    |    | | 5

  South  |       | 6
         | Bath  |      |    | | 7
  """

fn sales_table() -> unstack.Table {
  unstack.inspect(drawn(sales), stacked(["year", "quarter"], ["region", "town"]))
}

test "each nonblank data cell gives a record with the headings that reach it" {
  expect shown(sales_table().records) == [
    "C3 North/Leeds/2023/Q1 = 1",
    "D3 North/Leeds/2023/Q2 = 2",
    "F3 North/Leeds/2024/Q1 = 3",
    "C5 North/York/2023/Q1 = 4",
    "F5 North/York/2024/Q1 = 5",
    "C7 South/2023/Q1 = 6",
    "F8 South/Bath/2024/Q1 = 7",
  ]
}

test "a heading is found by its tier, and York doesn't reach into South" {
  record = sales_table().records[5]
  expect record.at == Position { row: 6, column: 2 }
  expect record.heading("region") == "South" and record.heading("quarter") == "Q1"
  expect record.heading("town") is none
}

test "a heading's reach crosses a spacer, but doesn't end on one" {
  found = sales_table()
  reaches = (found.row_headings + found.column_headings).map(
    heading => "{heading.text} {heading.at} {heading.first}-{heading.last}"
  )
  expect reaches == [
    "North A3 2-4", "South A7 6-7", "Leeds B3 2-2", "York B5 4-4", "Bath B8 7-7",
    "2023 C1 2-3", "2024 F1 5-5", "Q1 C2 2-2", "Q2 D2 3-3", "Q1 F2 5-5",
  ]
}

test "the corner counts as headings" {
  expect places(sales_table().heading_cells) == "A1 B1 C1 F1 C2 D2 F2 A3 B3 B5 A7 B8"
}

test "a parent may be written below its children, and other lines before the data are notes" {
  cells = drawn("""
    Sales
    code |       | Q1   | Q2
         |       | £    | £
         |       | 2023
    E08  | Leeds | 1    | 2
    """)
  found = unstack.inspect(cells, Layout {
    heading_rows: [Tier { name: "year", at: 3 }, Tier { name: "quarter", at: 1 }],
    heading_columns: [Tier { name: "town", at: 1 }],
  })

  expect shown(found.records) == ["C5 Leeds/2023/Q1 = 1", "D5 Leeds/2023/Q2 = 2"]
  expect places(found.notes) == "A1 A2 C3 D3 A5"
}

test "headings are tidied, and values trimmed" {
  cells: List<List<Text>> = [["\u{feff}", "First\n quarter"], ["  Leeds", " 1  000 "]]
  found = unstack.inspect(cells, stacked(["quarter"], ["town"]))
  expect shown(found.records) == ["B2 Leeds/First quarter = 1  000"]
  expect found.heading_cells.map(cell => cell.text) == ["First\n quarter", "  Leeds"]
}

expect unstack.inspect([], Layout {}).records.is_empty()
expect unstack.inspect(drawn("a | b"), stacked(["x", "y"], [])) fails :outside_grid(:row, 1)
