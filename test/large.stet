// Reads large grids of the shapes that would be slow if any step took quadratic time.
import unstack { Layout, Table, Tier }

const layout = Layout {
  heading_rows: [Tier { name: "year", at: 0 }, Tier { name: "month", at: 1 }],
  heading_columns: [Tier { name: "region", at: 0 }, Tier { name: "product", at: 1 }],
  subtotal_rows: [:group("Total")],
  subtotal_columns: [:group("Total")],
}

// A line's two labels, and how many lines of data it stands for.
data Line { outer: Text, inner: Text, weight: Int }

// Each group has a total, and a last group totals the others.
fn lines(groups: Int, members: Int) -> List<Line> {
  var out = List<Line>()
  for group in 0..=groups {
    (name, weight) = if group < groups { ("group {group}", 1) } else { (Text("Total"), groups) }
    for member in 0..members {
      out.push(Line {
        outer: if member == 0 { name } else { "" },
        inner: "member {member}",
        weight,
      })
    }

    out.push(Line { outer: "", inner: "Total", weight: weight * members })
  }

  out
}

fn grid_of(rows: [Line], columns: [Line]) -> List<List<Text>> {
  corner: List<Text> = ["", ""]
  var grid: List<List<Text>> = [
    corner + columns.map(column => column.outer),
    corner + columns.map(column => column.inner),
  ]

  for row in rows {
    values = columns.map(column => Text((1001 * row.weight * column.weight).with_commas()))
    grid.push([row.outer, row.inner].list() + values)
  }

  grid
}

fn timed(name: Str, grid: [List<Text>], plan: Layout) -> Table {
  start = Clock.monotonic()
  found = unstack.inspect(grid, plan)
  Console.print("{name}: {found.records.size} records in {Clock.monotonic() - start}")
  found
}

fn main() -> u8 {
  block = timed("block", grid_of(lines(100, 100), lines(10, 10)), layout)
  if block.records.size != 1_000_000 or not block.problems.is_empty() { return 1 }

  tall = timed("tall", grid_of(lines(2, 100_000), lines(1, 1)), layout)
  if tall.records.size != 200_000 or not tall.problems.is_empty() { return 1 }

  // One row is very long and the rest are short. With no headings, all the cells are ambiguous.
  var ragged = List.filled(100_000, [Text("1")].list())
  ragged.push(List.filled(100_000, Text("1")))
  [:ambiguous(cells)] = timed("ragged", ragged, Layout {}).problems else return 1
  if cells.size == 200_000 { 0 } else { 1 }
}
