import unstack { Layout, Tier }
import ./helpers { drawn, places, shown, stacked }

test "note lines are set aside, and headings continue across them" {
  cells = drawn("""
                |       | 2023 | Remarks |
                |       | Q1   |         | Q2
    North       | Leeds | 1    | revised | 2
    (continued) |       | £    |         | £
                | York  | 3    |         | 4
    """)
  plain = stacked(["year", "quarter"], ["region", "town"])
  found = unstack.inspect(cells, Layout { ..plain, note_rows: [3], note_columns: [3] })
  expect shown(found.records) == [
    "C3 North/Leeds/2023/Q1 = 1",
    "E3 North/Leeds/2023/Q2 = 2",
    "C5 North/York/2023/Q1 = 3",
    "E5 North/York/2023/Q2 = 4",
  ]

  expect places(found.notes) == "D1 D3 A4 C4 E4"
}

test "a prefix finds footnotes in any column, but one with no colon never takes a row of data" {
  cells = drawn("""
                |         | Q1
    North       | Leeds   | 1
    * Estimated
                | * York  | 2
                |         | * Rounded
    Source:     | A survey
    """)
  plain = stacked(["quarter"], ["region", "town"])
  found = unstack.inspect(cells, Layout { ..plain, note_prefixes: ["*", "Source:"] })
  expect shown(found.records) == ["C2 North/Leeds/Q1 = 1", "C4 North/* York/Q1 = 2"]
  expect places(found.notes) == "A3 C5 A6 B6"
}

test "a prefix has to start the cell, in the same case, but may be indented" {
  cells: List<List<Text>> = [["\u{a0} Note: a"], ["note: b"], ["A Note: c"]]
  found = unstack.inspect(cells, Layout { note_prefixes: ["Note:"] })
  expect places(found.notes) == "A1" and found.records.size == 2
}

test "a footnote may start in a column that's set aside" {
  cells = drawn("""
    E01   | North          | Leeds | 1
    Note: | revised in May
    E02   |                | York  | 2
    Note: |                | Hull  | 3
    """)
  found = unstack.read(cells, Layout {
    heading_columns: [Tier { name: "region", at: 1 }, Tier { name: "town", at: 2 }],
    note_prefixes: ["Note:"],
  })

  expect shown(found.records) == ["D1 North/Leeds = 1", "D3 North/York = 2", "D4 North/Hull = 3"]
  expect places(found.notes) == "A1 A2 B2 A3 A4"
}

test "a source line is a note, even if it runs into a data column" {
  cells = drawn("""
            |       | 2023
    North   | Leeds | 1
    * South | Bath  | 4
    Source: | ONS   | 2021
    """)
  plain = stacked(["year"], ["region", "town"])
  found = unstack.read(cells, Layout { ..plain, note_prefixes: ["Source:", "*"] })
  expect shown(found.records) == ["C2 North/Leeds/2023 = 1", "C3 * South/Bath/2023 = 4"]
  expect places(found.notes) == "A4 B4 C4"
}

test "a prefix in a column of notes doesn't take a row of data" {
  found = unstack.read(drawn("| Town | 2023\nNote: revised | Leeds | 1"), Layout {
    heading_rows: [Tier { name: "year", at: 0 }],
    heading_columns: [Tier { name: "town", at: 1 }],
    note_prefixes: ["Note:"],
  })

  expect shown(found.records) == ["C2 Leeds/2023 = 1"] and places(found.notes) == "A2"
}

test "a prefix that ends in a colon takes its whole row, wherever it starts and whatever follows" {
  prefix = each("Source:", "Source: ", "Source :\u{a0}", "Source:\u{200e}")
  (start, rest) = (each(1..4), each("", "2021", "Total"))
  var cells = drawn("""
        | {prefix} us |       | 2023
    E01 | North       | Leeds | 1
    see
    E02 |             | York  | 2
    """)
  cells[2] += List.filled(start - 1, Text("")) + ["{prefix} ONS", rest, rest]
  found = unstack.read(cells, Layout {
    heading_rows: [Tier { name: "year", at: 0 }],
    heading_columns: [Tier { name: "region", at: 1 }, Tier { name: "town", at: 2 }],
    note_prefixes: ["S", prefix],
  })

  expect shown(found.records) == ["D2 North/Leeds/2023 = 1", "D4 North/York/2023 = 2"]
  expect found.notes.count(cell => cell.at.row == 2) == cells[2].count(text => text != "")
  expect places(found.heading_cells) == "B1 D1 B2 C2 C4"
}

test "a row with data is kept if its prefix doesn't end in a colon, or isn't on its first cell" {
  cells = drawn("Note: a | Leeds | 1\nNorth | Source: b | 2\nSource:c | York | 3")
  plain = stacked([], ["region", "town"])
  found = unstack.read(cells, Layout { ..plain, note_prefixes: ["Note", "Note: a", "Source: "] })
  expect found.records.size == 3 and found.notes.is_empty()
}
