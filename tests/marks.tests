import unstack { Fixed, Layout, Mark, Table }
import ./helpers { both_ways, covers, drawn, problems, record_places, shown, stacked }

fn marked(side: [Str], marks: [Mark], picture: Str) -> Table {
  unstack.inspect(drawn(picture), Layout { ..stacked([], side), subtotal_rows: marks })
}

test "a group's total covers the data under its parent, wherever it stands" {
  found = marked(["region", "town"], [:group("Total")], """
    North | Leeds | 1

          | York  | 2
          | TOTAL | 3
    South | Total | 4
          | Bath  | 4
    Total |       | 7
    """)
  expect shown(found.records) == ["C1 North/Leeds = 1", "C3 North/York = 2", "C6 South/Bath = 4"]
  expect covers(found) == ["C4 [0, 2] x [2]", "C5 [5] x [2]", "C7 [0, 2, 5] x [2]"]
  expect found.subtotals[1].cell.heading("region") == "South" and found.problems.is_empty()
}

test "a total with headings under it covers the lines that have the same ones" {
  found = marked(["region", "sex"], [:group("All *"), :group("Both")], """
    North       | Men   | 1
                | Women | 2
    South       | Women | 4
                | Men   | 8
    All regions | men   | 9
                | Women | 6
                | Both  | 15
    """)
  expect covers(found) == ["C5 [0, 3] x [2]", "C6 [1, 2] x [2]", "C7 [0, 1, 2, 3] x [2]"]
}

test "where two totals cross, the cell covers the block of data" {
  cells = drawn("""
          | Q1 | Q2 | Total
    Leeds | 1  | 2  | 3
    York  | 4  |    | 4
    Total | 5  |    | 7
    """)
  total: List<Mark> = [:group("Total")]
  layout = Layout {
    ..stacked(["quarter"], ["town"]),
    subtotal_rows: total,
    subtotal_columns: total,
  }

  expect covers(unstack.read(cells, layout))
    == ["D2 [1] x [1, 2]", "D3 [2] x [1, 2]", "B4 [1, 2] x [1]", "D4 [1, 2] x [1, 2]"]
}

test "a label has to match the whole heading, and one that matches none is reported" {
  found = marked(["town"], [:group("Total")], "Totnes | 1\nTotals | 1")
  expect found.records.size == 2
  expect problems(found) == [`the mark group("Total") finds no row`]
}

test "a section's subtotal goes back to the last one, and not past its parent's edge" {
  found = marked(["shop", "item"], [:section("Subtotal"), :group("Total")], """
    East  | Apples   | 1
          | Pears    | 2
          | Subtotal | 3
          | Beef     | 4
          | Subtotal | 4
          | Milk     | 8
    West  | Beef     | 16
          | Subtotal | 16
    Total | Apples   | 1
          | Subtotal | 1
          | Beef     | 20
          | Milk     | 8
          | Subtotal | 28
    """)
  expect covers(found) == [
    "C3 [0, 1] x [2]",
    "C5 [3] x [2]",
    "C8 [6] x [2]",
    "C9 [0] x [2]",
    "C10 [0] x [2]",
    "C11 [3, 6] x [2]",
    "C12 [5] x [2]",
    "C13 [3, 5, 6] x [2]",
  ]

  expect found.problems.is_empty()
}

test "a pivot table's totals name the headings beside them" {
  found = marked(["region", "town"], [:grand("Grand Total"), :named("* Total")], """
    North       | Leeds | 1
                | York  | 2
    North Total |       | 3
    South       | Bath  | 4
    South Total |       | 4
    Grand Total |       | 7
    """)
  expect covers(found) == ["C3 [0, 1] x [2]", "C5 [3] x [2]", "C6 [0, 1, 3] x [2]"]
  expect found.problems.is_empty()
}

test "a grand total isn't held in by the heading that it stands under" {
  found = marked(["region", "town"], [:named("Total *"), :grand("All")], """
    North       | Leeds | 1
    South       | Bath  | 2
    Total South |       | 2
                | All   | 3
    """)
  expect covers(found) == ["C3 [1] x [2]", "C4 [0, 1] x [2]"]
}

test "a total that names no heading covers nothing, and is reported" {
  found = marked(["region"], [:named("* total")], "North | 1\nNroth total | 1")
  expect covers(found) == ["B2 [] x [1]"]
  expect problems(found) == ["the subtotal in B2 differs from its cells' sum of 0"]
}

test "a region's own row totals its towns, if it has any" {
  found = marked(["region", "town"], [:unlabeled], """
    North   |       | 3
            | Leeds | 1
            | York  | 2
    Islands |       | 4
    """)
  expect covers(found) == ["C1 [1, 2] x [2]"]
  expect shown(found.records) == ["C2 North/Leeds = 1", "C3 North/York = 2", "C4 Islands = 4"]
}

test "a fixed subtotal needs no heading, and leaves out the subtotals in its range" {
  found = marked(["item"], [:section("Sum"), :fixed(Fixed { at: 4, first: 1, last: 4 })], """
    a   | 1
    b   | 2
    Sum | 3
    c   | 4
        | 6
    """)
  expect covers(found) == ["B3 [0, 1] x [1]", "B5 [1, 3] x [1]"] and found.problems.is_empty()
}

test "a fixed mark on a spacer is reported" {
  mark: Mark = :fixed(Fixed { at: 1, first: 0, last: 0 })
  expect marked(["item"], [mark], "a | 1\n\nb | 1").problems == [:unused_mark(:row, mark)]
}

test "a total with no heading in the tier above belongs to the next one up, or the whole table" {
  found = marked(["region", "district", "town"], [:group("Total")], """
          |      | Total  | 1
          |      | Abroad | 1
    North |      | Total  | 6
          | West | Leeds  | 2
          | East | Hull   | 4
    """)
  expect covers(found) == ["D1 [1, 3, 4] x [3]", "D3 [3, 4] x [3]"]
  expect problems(found)
    == ["row 2 has no region", "the subtotal in D1 differs from its cells' sum of 7"]
}

fn with_north_total(label: Str, value: Str) -> Table {
  cells = drawn("""
          |         | 2023
    North | Leeds   | 1
          | York    | 2
          | {label} | {value}
    South | Bath    | 4
          | Total   | 4
    """)
  layout = Layout { ..stacked(["year"], ["region", "town"]), subtotal_rows: [:group("Total")] }
  unstack.inspect(cells, layout)
}

test "a total with a footnote mark is a subtotal, and keeps its text" {
  label = each("Total*", "Total ¹²", "Total†")
  found = with_north_total(label, "3")
  expect found.records.map(record => "{record.at}") == ["C2", "C3", "C5"]
  expect found.subtotals.map(total => "{total.cell.at} {total.verdict}")
    == ["C4 agrees", "C6 agrees"]
  expect found.subtotals[0].cell.heading("town") == label and found.problems.is_empty()
  expect problems(with_north_total(label, "4"))
    == ["the subtotal in C4 differs from its cells' sum of 3"]
}

test "a total with anything else after it is data" {
  found = with_north_total(each("Totals", "Total (a)", "Total2", "Total* a"), "3")
  expect found.records.map(record => "{record.at}") == ["C2", "C3", "C4", "C5"]
}

test "a mark that only finds a heading with a footnote is used" {
  expect marked(["town"], [:group("Total")], "Leeds | 1\nTotal* | 1").problems.is_empty()
}

test "a merged label that's written in both tiers covers what it would in one" {
  cells = drawn("""
                 |              | 2023
    North        | Leeds        | 1
    North        | York         | 2
    North total  | North total  | 3
    South        | Bath         | 4
    South total* | South total* | 4
    Grand total  | Grand total  | 7
    """)
  found = unstack.read(cells, Layout {
    ..stacked(["year"], ["region", "town"]),
    subtotal_rows: [:grand("Grand total"), :named("* total")],
  })

  expect found.records.map(record => "{record.at}") == ["C2", "C3", "C5"]
  expect covers(found) == ["C4 [1, 2] x [2]", "C6 [4] x [2]", "C7 [1, 2, 4] x [2]"]
  expect found.subtotals.all(total => total.verdict is :agrees)
}

test "a merged label may head a column, and differ in case" {
  cells = drawn("""
          | 2023 | 2023 | Subtotal | 2024 | Subtotal
          | Q1   | Q2   | Subtotal | Q1   | SUBTOTAL
    Leeds | 1    | 2    | 3        | 4    | 4
    """)
  found = unstack.read(cells, Layout {
    ..stacked(["year", "quarter"], ["town"]),
    subtotal_columns: [:section("Subtotal")],
  })

  expect found.records.size == 3 and covers(found) == ["D3 [2] x [1, 2]", "F3 [2] x [4]"]
  expect found.subtotals.all(total => total.verdict is :agrees)
}

test "a label covers the same lines, however many tiers it's merged across" {
  label = each("All", "Subtotal", "Grand total", "North total", "North total†")
  (merged, last) = (each(1..4), each("", "Men"))
  marks: List<Mark> = [
    :group("All"),
    :section("Subtotal"),
    :grand("Grand total"),
    :named("* total"),
  ]
  repeats = List.filled_by(3, at => if at < merged { label.upper_ascii() } else { Text("") })
  rows = drawn("""
    North | a | b | c | Men   | 1
          |   |   |   | Women | 2
    {label} | {repeats.join("|")} | {last} | 0
    """)
  names: List<Str> = ["p", "q", "r", "s", "sex"]
  down = unstack.inspect(rows, Layout { ..stacked([], names), subtotal_rows: marks })
  across = unstack.inspect(List.filled_by(6, at => rows.map(row => row[at])), Layout {
    ..stacked(names, []),
    subtotal_columns: marks,
  })

  lines = if last == "" { "[0, 1]" } else { "[0]" }
  expect covers(down) == ["F3 {lines} x [5]"] and covers(across) == ["C6 [5] x {lines}"]
}

test "a section's label that starts after the same one above it covers its own section" {
  cells = drawn("""
             |          | 2023
    North    | Jan      | 1
             | Subtotal | 1
             | Feb      | 2
             | Subtotal | 2
    Subtotal | Jan      | 1
             | Subtotal | 1
             | Feb      | 2
             | Subtotal | 2
    """)
  found = unstack.read(cells, Layout {
    ..stacked(["year"], ["region", "month"]),
    subtotal_rows: [:section("Subtotal")],
  })

  expect found.records.map(record => "{record.at}") == ["C2", "C4"]
  expect covers(found) == [
    "C3 [1] x [2]",
    "C5 [3] x [2]",
    "C6 [1] x [2]",
    "C7 [1] x [2]",
    "C8 [3] x [2]",
    "C9 [3] x [2]",
  ]

  expect found.subtotals.all(total => total.verdict is :agrees)
}

test "any other label is still a repeat if it starts after the same one above it" {
  found = marked(["region", "month"], [:named("* total")], """
    North       | Jan         | 1
                | Feb         | 2
    North total | Jan         | 1
                | North total | 3
    """)
  expect covers(found) == ["C3 [0] x [2]", "C4 [0, 1] x [2]"] and found.problems.is_empty()
}

test "a label with a star at each end finds a total that has no star" {
  found = both_ways(["region", "town"], [:group("*total*")], drawn("""
          |        | 2023
    North | Leeds  | 1
          | York   | 2
          | Total  | 99
    South | Bath   | 4
          | Total* | 4
    """))
  expect record_places(found) == "C2 C3 C5" and covers(found) == ["C4 [1, 2] x [2]", "C6 [4] x [2]"]
  expect problems(found) == ["the subtotal in C4 differs from its cells' sum of 3"]
}

test "a label's first star gives the name, and its second takes what follows" {
  found = both_ways(["region", "town"], [:named("* total*")], drawn("""
                    |       | 2023
    North           | Leeds | 1
    North total     |       | 1
    South           | Bath  | 4
    South total (a) |       | 4
    """))
  expect record_places(found) == "C2 C4" and covers(found) == ["C3 [1] x [2]", "C5 [3] x [2]"]
  expect found.problems.is_empty()
}
