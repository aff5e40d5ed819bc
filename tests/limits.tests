// The limits that README.md gives. If one of these stops holding, take it off that list.
import unstack { Layout, Table, Tier }
import ./helpers { covers, drawn, problems, shown, stacked }

fn by_town(picture: Str) -> Table {
  plain = stacked([], ["region", "town"])
  unstack.read(drawn(picture), Layout { ..plain, note_prefixes: ["*"], note_rows: [2] })
}

test "a centered heading isn't found if every record has one" {
  cells = drawn("""
    2023 |     |     | 2024
    Nov  | Dec | Jan | Feb
    1    | 2   | 3   | 4
    """)
  expect shown(unstack.read(cells, stacked(["year", "month"], [])).records)
    == ["A3 2023/Nov = 1", "B3 2023/Dec = 2", "C3 2023/Jan = 3", "D3 2024/Feb = 4"]
}

test "a heading that's taken for a note leaves its towns to the one before" {
  found = by_town("North | Leeds | 1\n{each("* South\n", "\nSouth")}\n | Bath | 2")
  expect shown(found.records) == ["C1 North/Leeds = 1", "C4 North/Bath = 2"]
}

test "a note with no colon gives a record if it runs into a data column" {
  expect shown(by_town("North | Leeds | 1\n* From | ONS | 2021\nend").records)
    == ["C1 North/Leeds = 1", "C2 * From/ONS = 2021"]
}

test "a name that ends a label keeps its footnote" {
  layout = Layout { ..stacked([], ["region"]), subtotal_rows: [:named("Total *")] }
  expect problems(unstack.inspect(drawn("South | 1\nTotal South* | 1"), layout))
    == ["the subtotal in B2 differs from its cells' sum of 0"]
}

test "headings whose indents were only formatting all go in the outermost tier" {
  found = unstack.read(drawn("North | 3\nLeeds | 1"), Layout {
    heading_columns: [
      Tier { name: "region", at: 0, indent: :exactly(0) },
      Tier { name: "town", at: 0, indent: :exactly(2) },
    ],
  })

  expect found.records.map(record => Text(record.heading("region") else "")) == ["North", "Leeds"]
}

test "an item that has no figures is taken for a panel" {
  found = unstack.read(drawn("Men\nYoung | 1\nMiddle\nOld | 2"), Layout {
    heading_columns: [Tier { name: "sex", at: 0, holds_panels: true }, Tier { name: "age", at: 0 }],
  })

  expect shown(found.records) == ["B2 Men/Young = 1", "B4 Middle/Old = 2"]
}

test "two sections under a Total both cover a line if its headings can't tell them apart" {
  (first, second) = each(("Peas", "Peas"), ("Pears", "Beans"))
  cells = drawn("""
    North | Other    | Peas     | 1
    Total | Other    | {first}  | 1
          | Subtotal |          | 1
          | Other    | {second} | 1
          | Subtotal |          | 1
    """)
  found = covers(unstack.inspect(cells, Layout {
    ..stacked([], ["region", "product", "kind"]),
    subtotal_rows: [:group("Total"), :section("Subtotal")],
  }))

  expect found.has("D3 [0] x [3]") and found.has("D5 [0] x [3]")
}
