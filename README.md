# unstack
Turns a grid with several tiers of row and column headings into plain records. You pass the grid and say where its headings are. The package works out how far each heading reaches, gives you one record for each data cell, sets aside subtotals, notes and blank spacers, and checks the subtotals.

Add it to your project with `stet add PATH_TO_THIS_FOLDER tables/unstack`.

```stet
import csv
import tables/unstack { Layout, Tier }

const sales = """
  Sales by town
  ,,2023,,2024
  Region,Town,Q1,Q2,Q1
  North,Leeds,10,20,30
  ,York,1,,3
  ,Total,11,20,33
  Source: our shops
  """

fn main() {
  var reader = csv.reader_with_blank_lines(sales, ',')
  found = unstack.read(reader.read_all(), Layout {
    heading_rows: [Tier { name: "year", at: 1 }, Tier { name: "quarter", at: 2 }],
    heading_columns: [Tier { name: "region", at: 0 }, Tier { name: "town", at: 1 }],
    subtotal_rows: [:group("Total")],
    note_prefixes: ["Source:"],
  })

  for record in found.records {
    headings = record.headings.map(heading => heading.text).join(", ")
    Console.print("{record.at}: {headings} = {record.value}")
  }
}
```
```text
C4: North, Leeds, 2023, Q1 = 10
D4: North, Leeds, 2023, Q2 = 20
E4: North, Leeds, 2024, Q1 = 30
C5: North, York, 2023, Q1 = 1
E5: North, York, 2024, Q1 = 3
```
demo/main.stet is a larger example to start from.

## The two calls
Both take a grid, which is a list of rows of text that may differ in length, and a `Layout`. Both fail with a `LayoutError` if the layout contradicts itself or doesn't fit the grid.
- `read` also fails, with `Problems`, if data cells have identical headings, a subtotal is wrong or covers a cell that isn't a number, or a subtotal mark finds nothing.
- `inspect` returns the table anyway, with those in its `problems`.

| A `Table` has | Which are |
|-|-|
| `records` | The nonblank data cells. Each has `at`, `value` and `headings`, and `heading("town")` finds one by its tier, or returns none. |
| `subtotals` | Each has its `cell` as a record, the `rows` and `columns` that it covers, and a `verdict`. |
| `heading_cells`, `notes` | The rest of the nonblank cells. |
| `row_headings`, `column_headings` | Each heading, with where it's written and the `first` and `last` lines that it reaches. |

Rows and columns count from 0. A position has `row` and `column`, and prints as a spreadsheet names it.

## Headings and notes
List the tiers with parents first. A heading reaches right or down, over blanks, spacers and notes, until another heading in its tier or the edge of its parent. So a heading has to be written where its reach starts, and not centered over it. Each tier needs a row or a column of its own: indents don't make one.

The data starts below and to the right of the last tiers. Other lines before that, such as a title, are notes. Mark later ones with `note_rows`, `note_columns` or `note_prefixes`.

## Subtotals
Mark them in `subtotal_rows` and `subtotal_columns`. A label ignores case, and a `*` in it stands for any text. The first label that matches is used, so put `:grand("Grand total")` before `:named("* total")`.

| Mark | What the marked line covers |
|-|-|
| `:group("Total")` | Everything under its parent heading, or the whole table if it has none. |
| `:section("Subtotal")` | What's before it under its parent, back to the last marked heading in its tier. |
| `:grand("Grand total")` | The whole table, whichever tier it's written in. |
| `:named("* total")` | The heading in its own tier that it names, as "North total" names "North". |
| `:unlabeled` | For a region's own row above its towns, those towns. |
| `:fixed(Fixed { at: 9, first: 3, last: 8 })` | The lines that you give. |

Headings under a marked one narrow it, so "Total" over "Q1" covers just the first quarters.

Sums are exact, and a blank cell adds nothing. Numbers such as `1,234.5`, `1 234`, `(12)` and `1.2E+05` are read as they are. For anything else, give the layout its `figures`:

```stet
Figures { decimal_mark: :comma, symbols: ["€", "*"], zeros: ["-"], withheld: ["x"], rounded_to: "0.1" }
```
A verdict is `:agrees`, `:within_rounding(sum)`, `:withheld(cell)`, `:differs(sum)` or `:not_a_number(cell)`. Only the last two are problems. Every subtotal is checked as a sum, so one in a column of averages will differ. Use `inspect` for such a table.

## What's proved, and what's tested
These are proved for every call that returns:
- **Every nonblank cell is listed just once,** as a record, a subtotal, a heading or a note, and nothing else is listed. That it's in the right list, and what counts as blank, are only tested.
- **A heading's reach never passes the edge of any heading above it,** or another heading in its tier, and it ends at nothing else. That's the step that divides a tier among its headings. Giving it each tier's labels, and turning its answer into `first`, `last` and each record's headings, are only tested.
- **Any two cells with the same key are grouped as ambiguous, and no others are,** and two lines get the same number in that key exactly when their headings are the same. Putting those together, and into the report, is only tested.
- **A subtotal agrees exactly when it equals the sum of its numbers,** and is within rounding exactly when it has two or more and is off by at most half a step for itself and for each. It never covers another line of subtotals. Choosing which lines of data it covers, and gathering and parsing their numbers, are only tested.
- **`read` never returns a table that lists a problem.** That it returns the others is only tested.

The tests also compare records, ambiguities and subtotals with a plain model on random grids, and read a grid of a million cells, which takes about a second. Indexes are checked at run time, and it isn't proved that no call panics.
