// The limits that README.md gives. If one of these stops holding, take it off that list.
import unstack { Figures, Layout, Table, Tier }
import ./helpers {
  covers, drawn, hours, problems, record_places, sex, shown, stacked, status, with_indents,
}

fn by_town(picture: Str) -> Table {
  plain = stacked([], ["region", "town"])
  unstack.read(drawn(picture), Layout { ..plain, note_prefixes: ["*"], note_rows: [2] })
}

test "a centered heading isn't found if every record has one" {
  cells = drawn("""
    2023 |     |     | 2024
    Nov  | Dec | Jan | Feb
    1    | 2   | 3   | 4
    """)
  expect shown(unstack.read(cells, stacked(["year", "month"], [])).records)
    == ["A3 2023/Nov = 1", "B3 2023/Dec = 2", "C3 2023/Jan = 3", "D3 2024/Feb = 4"]
}

test "a heading that's taken for a note leaves its towns to the one before" {
  found = by_town("North | Leeds | 1\n{each("* South\n", "\nSouth")}\n | Bath | 2")
  expect shown(found.records) == ["C1 North/Leeds = 1", "C4 North/Bath = 2"]
}

test "a note with no colon gives a record if it runs into a data column" {
  expect shown(by_town("North | Leeds | 1\n* From | ONS | 2021\nend").records)
    == ["C1 North/Leeds = 1", "C2 * From/ONS = 2021"]
}

test "a name that ends a label keeps its footnote" {
  layout = Layout { ..stacked([], ["region"]), subtotal_rows: [:named("Total *")] }
  expect problems(unstack.inspect(drawn("South | 1\nTotal South* | 1"), layout))
    == ["the subtotal in B2 differs from its cells' sum of 0"]
}

test "headings whose indents were only formatting all go in the outermost tier" {
  found = unstack.read(drawn("North | 3\nLeeds | 1"), Layout {
    heading_columns: [
      Tier { name: "region", at: 0, indent: :exactly(0) },
      Tier { name: "town", at: 0, indent: :exactly(2) },
    ],
  })

  expect found.records.map(record => Text(record.heading("region") else "")) == ["North", "Leeds"]
}

test "an item that has no figures is taken for a panel" {
  found = unstack.read(drawn("Men\nYoung | 1\nMiddle\nOld | 2"), Layout {
    heading_columns: [sex, Tier { name: "age", at: 0 }],
  })

  expect shown(found.records) == ["B2 Men/Young = 1", "B4 Middle/Old = 2"]
}

test "two sections under a Total both cover a line if its headings can't tell them apart" {
  (first, second) = each(("Peas", "Peas"), ("Pears", "Beans"))
  cells = drawn("""
    North | Other    | Peas     | 1
    Total | Other    | {first}  | 1
          | Subtotal |          | 1
          | Other    | {second} | 1
          | Subtotal |          | 1
    """)
  found = covers(unstack.inspect(cells, Layout {
    ..stacked([], ["region", "product", "kind"]),
    subtotal_rows: [:group("Total"), :section("Subtotal")],
  }))

  expect found.has("D3 [0] x [3]") and found.has("D5 [0] x [3]")
}

const towns = stacked(["year"], ["region", "town"])
const totaled = Layout { ..towns, subtotal_rows: [:group("Total")] }

// Two tiers in column A, with indents of 0 and 2.
fn indented(outer: Str, inner: Str) -> Layout {
  Layout {
    ..towns,
    heading_columns: [
      Tier { name: outer, at: 0, indent: :exactly(0) },
      Tier { name: inner, at: 0, indent: :exactly(2) },
    ],
  }
}

test "column headings that come again are data, and head nothing if they're notes" {
  year = each("2023", "2025")
  cells = drawn("""
    Region | Town  | 2023
    North  | Leeds | 1
    Region | Town  | {year}
    South  | Bath  | 2
    """)
  (first, last) = (Text("C2 North/Leeds/2023 = 1"), Text("C4 South/Bath/2023 = 2"))
  expect shown(unstack.read(cells, towns).records) == [first, "C3 Region/Town/2023 = {year}", last]
  expect shown(unstack.read(cells, Layout { ..towns, note_rows: [2] }).records) == [first, last]
}

test "a first panel that's written in the corner is lost" {
  found = unstack.read(drawn("North | 2023\nLeeds | 1\nSouth | 2023\nBath | 2"), Layout {
    ..towns,
    heading_columns: [
      Tier { name: "region", at: 0, holds_panels: true },
      Tier { name: "town", at: 0 },
    ],
  })

  expect shown(found.records) == ["B2 Leeds/2023 = 1", "B3 South/2023 = 2023", "B4 Bath/2023 = 2"]
}

test "figures to the left of a tier are notes" {
  tiers = [Tier { name: "English", at: 0 }, Tier { name: "French", at: 2 }].list()
  found = unstack.read(drawn("North | 1 | Nord"), Layout { heading_columns: tiers })
  expect found.records.is_empty() and found.notes.size == 1
}

test "a heading reaches over a last line that was meant to have none" {
  cells = drawn("2023 |    |\nQ1 | Q2 | Area\n1 | 2 | 3")
  expect shown(unstack.read(cells, stacked(["year", "part"], [])).records)[2] == "C3 2023/Area = 3"
  found = unstack.read(drawn("Leeds | 3\nHull |\n | 3"), stacked([], ["town"]))
  expect shown(found.records)[1] == "B3 Hull = 3"
}

test "a total is data if anything stands between or after its footnote marks" {
  found = unstack.read(
    drawn("""
            |         | 2023
      North | Leeds   | 1
            | Total¹² | 1
      South | Bath    | 2
            | {each("Total¹,²", "Total¹ ²", "Total¹⁾", "Total (a)")} | 2
      """),
    totaled,
  )
  expect record_places(found) == "C2 C4 C5"
  expect covers(found) == ["C3 [1] x [2]"] and found.subtotals[0].verdict is :agrees
}

test "a label misses a heading with a space inside a word, or with Turkish capitals" {
  (label, heading) = each(("Sub-total", "Sub- total"), ("Bölge toplamı", "BÖLGE TOPLAMI"))
  cells = drawn("| | 2023\nNorth | Leeds | 1\n | {label} | 1\nSouth | Bath | 2\n | {heading} | 2")
  found = unstack.read(cells, Layout { ..towns, subtotal_rows: [:group(label)] })
  expect record_places(found) == "C2 C4 C5"
}

test "a heading is only carried on with its footnote mark" {
  (again, region) = each(("North", "North (continued)"), ("North¹", "North¹"))
  cells = drawn("""
                        |       | 2023
    North¹              | Leeds | 1
    {again} (continued) | York  | 2
    """)
  expect shown(unstack.read(cells, Layout { ..towns, continuations: ["(continued)"] }).records)
    == ["C2 North¹/Leeds/2023 = 1", "C3 {region}/York/2023 = 2"]
}

test "an indented ditto takes its tier's last heading, from any parent" {
  cells = with_indents("""
           | 2023
    Copper |
    ··Ore  | 1
    Zinc   |
    ··Do.  | 2
    """)
  found = unstack.read(cells, Layout { ..indented("metal", "form"), continuations: ["do."] })
  expect shown(found.records) == ["B3 Copper/Ore/2023 = 1", "B5 Zinc/Ore/2023 = 2"]
}

test "a ditto after a total is a subtotal, even under a new parent" {
  cells = drawn("| | 2023\nCopper | Chile | 1\n | Total | 1\nZinc | do. | 0")
  expect record_places(unstack.read(cells, Layout { ..totaled, continuations: ["do."] })) == "C2"
}

test "a blank prefix takes every row with no data, and a star takes a lone figure" {
  cells = drawn("| | 2023\nNorth | Leeds | 1\nSouth\n | Bath | 2")
  expect shown(unstack.read(cells, Layout { ..towns, note_prefixes: [""] }).records)[1]
    == "C4 North/Bath/2023 = 2"
  starred = drawn("| | 2023\nNorth | Leeds |\n | | *5")
  expect unstack.read(starred, Layout { ..towns, note_prefixes: ["*"] }).records.is_empty()
}

test "a panel counts as an unlabeled total, so lost indents leave no mark unused" {
  found = unstack.read(drawn("Men\nEmployed | 10\nFull-time | 7\nPart-time | 3"), Layout {
    heading_columns: [sex, status, hours],
    subtotal_rows: [:unlabeled],
  })

  expect record_places(found) == "B2 B3 B4"
}

test "a total narrowed to mW also covers MW" {
  cells = drawn("| | 2023\nNorth | mW | 1\n | MW | 2\nTotal | mW | 3")
  expect covers(unstack.read(cells, totaled)) == ["C4 [1, 2] x [2]"]
}

test "an indented total can't name its parent, but covers it as a group" {
  cells = with_indents("""
                     | 2023
    Assets           |
    ··Cash           | 1
    ··Stock          | 2
    ····Total assets | 3
    """)
  accounts = indented("class", "item")
  named = unstack.inspect(cells, Layout { ..accounts, subtotal_rows: [:named("Total *")] })
  expect record_places(named) == "B3 B4" and covers(named) == ["B5 [] x [1]"]
  expect problems(named) == ["the subtotal in B5 differs from its cells' sum of 0"]

  grouped = unstack.read(cells, Layout { ..accounts, subtotal_rows: [:group("Total *")] })
  expect covers(grouped) == ["B5 [1, 2, 3] x [1]"] and grouped.subtotals[0].verdict is :agrees
}

test "a total can't name a heading without its footnote" {
  layout = Layout { ..stacked([], ["region"]), subtotal_rows: [:named("* total")] }
  expect covers(unstack.inspect(drawn("North¹ | 1\nNorth total | 1"), layout)) == ["B2 [] x [1]"]
}

test "a section covers nothing under a Total that lists no lines" {
  cells = drawn("| | 2023\nNorth | Apples | 1\nTotal | Subtotal | 1")
  layout = Layout { ..towns, subtotal_rows: [:group("Total"), :section("Subtotal")] }
  expect covers(unstack.inspect(cells, layout)) == ["C3 [] x [2]"]
}

test "a zero that's listed with its padding matches no cell" {
  cells: List<List<Text>> = [["", "", "2023"], ["North", "Leeds", " - "], ["", "Total", "0"]]
  expect problems(unstack.inspect(cells, Layout { ..totaled, figures: Figures { zeros: [" - "] } }))
    == ["can't check the subtotal in C3: C2 isn't a number"]
}
