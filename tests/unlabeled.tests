import unstack { Fixed, Figures, Layout, Mark, Table }
import ./helpers {
  both_ways, covers, drawn, hours, record_places, shown, stacked, status, with_indents,
}

fn with_islands(mark: Mark, last_rows: Str) -> Table {
  both_ways(["region", "town"], [mark, :unlabeled], drawn("""
            |       | 2023
    North   |       | 3
            | Leeds | 1
            | York  | 2
    Islands |       | 4
    {last_rows}
    """))
}

test "a region with no towns keeps its record when a grand total stands under it" {
  found = with_islands(:grand("Grand total"), "| Grand total | 7")
  expect record_places(found) == "C3 C4 C5" and shown(found.records)[2] == "C5 Islands/2023 = 4"
  expect covers(found) == ["C2 [2, 3] x [2]", "C6 [2, 3, 4] x [2]"] and found.problems.is_empty()
}

test "a region with no towns is covered by its own total" {
  found = with_islands(:group("Total"), "| Total | 4")
  expect record_places(found) == "C3 C4 C5"
  expect covers(found) == ["C2 [2, 3] x [2]", "C6 [4] x [2]"] and found.problems.is_empty()
}

test "a fixed subtotal isn't a town, and nor is a spacer after it" {
  found = with_islands(:fixed(Fixed { at: 5, first: 1, last: 4 }), "| Sum | 7\n | |")
  expect record_places(found) == "C3 C4 C5"
  expect covers(found) == ["C2 [2, 3] x [2]", "C6 [2, 3, 4] x [2]"] and found.problems.is_empty()
}

test "a town needs no figures to make its region a total, and may come after a subtotal" {
  found = with_islands(:group("Total"), "| Total |\n | Lewis |")
  expect record_places(found) == "C3 C4"
  expect covers(found) == ["C2 [2, 3] x [2]", "C5 [6] x [2]"]
}

test "a withheld figure keeps its record above an indented total" {
  cells = with_indents("""
                | 2023
    Employed    | 10
    ··Full-time | 7
    ··Part-time | 3
    Unemployed  | x
    ····Total   | x
    """)
  found = unstack.read(cells, Layout {
    ..stacked(["year"], []),
    heading_columns: [status, hours],
    subtotal_rows: [:grand("Total"), :unlabeled],
    figures: Figures { withheld: ["x"] },
  })

  expect record_places(found) == "B3 B4 B5" and shown(found.records)[2] == "B5 Unemployed/2023 = x"
  expect covers(found) == ["B2 [2, 3] x [1]", "B6 [2, 3, 4] x [1]"]
  expect found.subtotals[1].verdict is :withheld(_)
}
