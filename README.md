# unstack
Turns a grid with several tiers of row and column headings into plain records. You pass the grid and say where its headings are. The package works out how far each heading reaches, gives you one record for each data cell, sets aside subtotals, notes and blank spacers, and checks the subtotals.

Add it to your project with `stet add PATH_TO_THIS_FOLDER tables/unstack`.

```stet
import csv
import tables/unstack { Layout, Tier }

const sales = """
  Sales by town
  ,,2023,,2024
  Region,Town,Q1,Q2,Q1
  North,Leeds,10,20,30
  ,York,1,,3
  ,Total,11,20,33
  Source: our shops
  """

fn main() {
  var reader = csv.reader_with_blank_lines(sales, ',')
  found = unstack.read(reader.read_all(), Layout {
    heading_rows: [Tier { name: "year", at: 1 }, Tier { name: "quarter", at: 2 }],
    heading_columns: [Tier { name: "region", at: 0 }, Tier { name: "town", at: 1 }],
    subtotal_rows: [:group("Total")],
    note_prefixes: ["Source:"],
  })

  for record in found.records {
    headings = record.headings.map(heading => heading.text).join(", ")
    Console.print("{record.at}: {headings} = {record.value}")
  }
}
```
```text
C4: North, Leeds, 2023, Q1 = 10
D4: North, Leeds, 2023, Q2 = 20
E4: North, Leeds, 2024, Q1 = 30
C5: North, York, 2023, Q1 = 1
E5: North, York, 2024, Q1 = 3
```
demo/main.stet is a larger example to start from.

## The two calls
Both take a grid, which is a list of rows of text that may differ in length, and a `Layout`. Both fail with a `LayoutError` if the layout contradicts itself or doesn't fit the grid.
- `read` also fails, with `Problems`, if data cells have identical headings, a heading is missing, an indent fits no tier, a panel is empty, a subtotal is wrong or covers a cell that isn't a number, or a subtotal mark finds nothing.
- `inspect` returns the table anyway, with those in its `problems`.

| A `Table` has | Which are |
|-|-|
| `records` | The nonblank data cells. Each has `at`, `value` and `headings`, and `heading("town")` finds one by its tier, or returns none. |
| `subtotals` | Each has its `cell` as a record, the `rows` and `columns` that it covers, and a `verdict`. |
| `heading_cells`, `notes` | The rest of the nonblank cells. |
| `row_headings`, `column_headings` | Each heading, with where it's written and the `first` and `last` lines that it reaches. |

Rows and columns count from 0. A position has `row` and `column`, and prints as a spreadsheet names it.

## Headings and notes
List the tiers with parents first. A heading reaches right or down, over blanks, spacers and notes, until another heading in its tier or the edge of its parent. So a heading has to be written where its reach starts. Each tier of column headings needs a row of its own, but tiers of row headings may share a column.

A heading that's centered starts too late, and the grid can't say by how much. So the problem `:missing_heading(tier, direction, lines)`, as in "column B has no year", lists the rows or columns where all of these hold. Subtotals don't count, on either side.
- A record has no heading in the tier, though it has one in a tier below.
- A later record under the same parents does have a heading in the tier.

If that's how the table is meant to be, as with an "Area" column before the years, write `Tier { name: "year", at: 0, may_start_late: true }`.

The data starts below and to the right of the last tiers. Other lines before that, such as a title, are notes. Mark later ones with `note_rows`, `note_columns` or `note_prefixes`. A row that starts with a prefix is a note if it has no data. If the prefix ends in a colon, as "Source:" and "Source: " do, and starts the row's first cell outside the columns of notes, the row is a note whatever else it holds. A row of column headings is never a note.

## Several tiers in one column
Give tiers of row headings the same `at`, and say what tells them apart.

```stet
import csv
import tables/unstack { Layout, Tier }

const workers = """
  ,2023
  Men
  Employed,10
    Full-time,7
    Part-time,3
  Unemployed,2
  Women
  Unemployed,1
  """

fn main() {
  var reader = csv.reader_with_blank_lines(workers, ',')
  found = unstack.read(reader.read_all(), Layout {
    heading_rows: [Tier { name: "year", at: 0 }],
    heading_columns: [
      Tier { name: "sex", at: 0, holds_panels: true },
      Tier { name: "status", at: 0, indent: :exactly(0) },
      Tier { name: "hours", at: 0, indent: :between(2, 3) },
    ],
    subtotal_rows: [:unlabeled],
  })

  for record in found.records {
    headings = record.headings.map(heading => heading.text).join(", ")
    Console.print("{record.at}: {headings} = {record.value}")
  }
}
```
```text
B4: Men, Employed, Full-time, 2023 = 7
B5: Men, Employed, Part-time, 2023 = 3
B6: Men, Unemployed, 2023 = 2
B8: Women, Unemployed, 2023 = 1
```
- **A heading belongs to the tier whose `indent` it has.** That's the count of whitespace characters before its first visible one. A tab or a no-break space counts as one, and a byte-order mark or a zero-width space as none. A range includes both ends, and each tier's indents have to be greater than those above it in its column.
- **A tier that `holds_panels` takes each heading whose row has no data or subtotal cell,** whatever its indent, unless that carries on a heading under the panels (see the next section). It gives no indent, and has to be the outermost of two or more in its column. If there's just one other, that needn't give an indent, and then takes the rest.

The table is then read as if each tier had its own column, though positions are those of your grid. So a parent's row with figures, such as "Employed", is a subtotal if you mark `:unlabeled`, and is otherwise a record. Notes and the corner belong to no tier.

Each of these problems is listed once for a column, with its rows in order:
- `:stray_indent(column, rows)` is for headings whose indent fits no tier. Each goes in the innermost indented tier whose indent it exceeds, or else in the outermost. One that fits a subtotal's label goes there too, but isn't reported. A tier that's alone in its column may give an indent, to have strays reported.
- `:empty_panel(column, rows)` is for panels that reach no data or subtotal cell. That's likely to be a footer, which you can mark as a note, or the upper of two panel headings.

## Headings that are carried on
List the words that mean "the same heading again" as `continuations`.

```stet
import csv
import tables/unstack { Layout, Tier }

const output = """
  Metal,Country,2023
  Copper,Chile,5
  Do.,Peru,2
  Copper (continued),Zambia,1
  Zinc,do.,3
  """

fn main() {
  var reader = csv.reader_with_blank_lines(output, ',')
  found = unstack.read(reader.read_all(), Layout {
    heading_rows: [Tier { name: "year", at: 0 }],
    heading_columns: [Tier { name: "metal", at: 0 }, Tier { name: "country", at: 1 }],
    continuations: ["(continued)", "do."],
  })

  for record in found.records {
    headings = record.headings.map(heading => heading.text).join(", ")
    Console.print("{record.at}: {headings} = {record.value}")
  }
}
```
```text
C2: Copper, Chile, 2023 = 5
C3: Copper, Peru, 2023 = 2
C4: Copper, Zambia, 2023 = 1
C5: Zinc, Zambia, 2023 = 3
```
A row or column heading's cell carries on the last heading before it in its tier if it's just a continuation, or that heading's text and then a continuation, with or without space between them. The two are then one heading, which keeps the first one's text and position, and reaches over the lines of both. That may happen any number of times, and each cell is among the `heading_cells` with its own text.
- **A continuation is compared as a heading is, but its case is ignored.** The case of the text before it counts. A `*` in it is only a star, and a blank one matches nothing.
- **A heading still stops at the edge of its parent.** So under a new parent, as beside "Zinc", the cell starts a second heading with the same text.
- **Any other cell is a heading with its whole text,** even a continuation with no heading before it in its tier. Data, notes and the corner are never continuations.

A subtotal's label is matched against the heading that's carried on.

In a shared column, a cell's tier is settled first, by its indent or as a panel. But after a page break, parents are often repeated on rows with no figures. So in a column with panels, take the tier that such a cell would have if its row had figures. If the cell is the text of that tier's last heading and then a continuation, as "Employed (continued)" is, it goes in that tier just as if it had figures. It stays in the tier of panels if it also carries on the last panel. So does any other cell with no figures, including a continuation alone.

## Subtotals
Mark them in `subtotal_rows` and `subtotal_columns`. A label ignores case, and every `*` in it stands for any text, or for none. The first label that matches is used, so put `:grand("Grand total")` before `:named("* total")`. A heading that fits no label is tried again without the footnote marks at its end, which are any run of `*`, `†`, `‡` and superscript digits, and any space before it. It keeps its text.

| Mark | What the marked line covers |
|-|-|
| `:group("Total")` | Everything under the nearest heading above it, or the whole table if it has none. |
| `:section("Subtotal")` | What's before it under its parent, back to the last marked heading in its tier. |
| `:grand("Grand total")` | The whole table, whichever tier it's written in. |
| `:named("* total")` | The heading in its own tier that it names, as "North total" names "North". The label's first `*` gives the name, and takes the longest text that fits. |
| `:unlabeled` | For a region's own row above its towns, those towns. |
| `:fixed(Fixed { at: 9, first: 3, last: 8 })` | The lines that you give. |

A line is an `:unlabeled` total only if some line under it has a further heading, and isn't a subtotal by a label or a `:fixed` mark. That line needn't have figures. So a region with no towns is a record, even if a grand total stands under it.

Headings under a marked one narrow it, so "Total" over "Q1" covers just the first quarters. One that repeats the marked heading just above it, ignoring case, doesn't, so a merged cell may be exported as "North total | North total". A `:section` label that starts on a later line than that heading isn't a repeat, and covers its own section.

A section under a marked heading, such as a "Subtotal" under "Total", stands for the headings in it. It covers the lines that have one of those in the section's tier. So it never covers a region with no products, whether or not the Total has a row of its own. Sections may share a heading, such as "Other", so headings are also compared from the section's tier down, ignoring case. If the Total lists a line's headings outside the section, and doesn't list them inside it, the section leaves that line out.

Sums are exact, and a blank cell adds nothing. Numbers such as `1,234.5`, `1 234`, `(12)` and `1.2E+05` are read as they are. For anything else, give the layout its `figures`:

```stet
Figures { decimal_mark: :comma, symbols: ["€", "*"], zeros: ["-"], withheld: ["x"], rounded_to: "0.1" }
```
A verdict is `:agrees`, `:within_rounding(sum)`, `:withheld(cell)`, `:differs(sum)` or `:not_a_number(cell)`. Only the last two are problems. Every subtotal is checked as a sum, so one in a column of averages will differ. Use `inspect` for such a table.

## Limits
These give wrong records with no problem listed, unless a subtotal or an ambiguity shows it:
- **A centered heading that the rule for missing headings doesn't find.** That's when the lines before its tier's first heading have no records or no heading below, or the tier may start late. It's also when the first heading is written at its start and a later one isn't: if 2023 is over its first month and 2024 over its second, January 2024 goes to 2023.
- **A heading that's taken for a note.** "* South" on a row with no data is a note if "*" is a prefix, and so is a heading on a line of notes. The heading before it reaches on in its place.
- **A subtotal whose label has anything but footnote marks after it.** "Total (a)" is data if the label is "Total", and the mark isn't reported as unused if it finds another line. The label "Total*" finds both.
- **A note that runs into a data column,** if its prefix doesn't end in a colon, or is in a column of notes. List it in `note_rows`.
- **"North (continued)" after another heading in North's tier,** such as a page's total. It's a heading of its own, unless you mark the line between as a note.
- **A heading that happens to be the one before it and then a continuation.** If "s" is listed, "Rates" just after "Rate" carries it on.
- **An indent that's only a cell's formatting.** It isn't in the text, so it can't be seen, and the heading has an indent of 0.
- **A parent that's repeated with no figures and no continuation, in a column with panels.** It's a new panel, and so is "Employed (continued)" at another tier's indent.
- **An item that has no figures, in a column with panels.** It's taken for a panel, and heads the items after it. That's only reported if it leaves a panel empty.

A right total is refused if `:named("Total *")` finds "Total South*", since that fits as it stands, and so names "South*" and not "South".

Where the headings can't tell two sections under a Total apart, both cover the line. That's when the Total lists the line's headings in both, as with an "Other" in each and no tier below it. It's also when both have the line's heading in their own tier, and the Total doesn't list the ones below it at all. A right subtotal is then refused, and one that takes in the other section's line agrees.

## What's proved, and what's tested
These are proved of what `inspect` returns, for every grid and layout:
- **Only a bad layout is refused.** That's one with a line outside the grid or with two jobs, two tiers of one name, a backward `:fixed` range, a `:named` label with no `*`, a `rounded_to` that isn't a number of 0 or more, or indents, panels or a shared line that the rules above don't allow. Which `LayoutError` you get is only tested.
- **Every nonblank cell is listed just once, in the right list,** with its own text, and nothing else is listed. The notes are just the cells on title lines, note lines, footnotes and source lines, and the headings are the other cells on the tiers.
- **A heading never reaches past the edge of one above it,** or into another in its tier. It starts at the cell where it's written, and reaches every line of data until a new heading above it or a heading with another text in its own tier. Every nonblank cell in a tier starts a heading or is part of one, unless it's a note or in the corner.
- **A cell that carries a heading on gives that heading's text, and never the continuation.** Any other heading has its own cell's text.
- **Each heading in a shared column is in just one tier,** which is the one that the rules above give it. No panel's row has a record or a subtotal. Every other heading in that column has one on its row, unless its cell is its text and then a continuation. The other rules here hold of each tier's own headings.
- **Every stray indent and empty panel is reported,** under its own column, and nothing else is reported as one.
- **Each record and subtotal has just the headings that reach it.**
- **A line is reported as missing a heading exactly when the rule above says so,** unless its tier may start late. So `read` never returns a record on such a line.
- **Any two records with identical headings are reported together as ambiguous, and no others are.**
- **The subtotals are just the cells on marked lines,** and each covers just the lines of data that its marks say, once each. It never covers another subtotal, a heading or a note. That's proved of the marks as src/marks.stet defines them. So a section under a Total never covers a line with no heading in its tier, or one that the Total lists only outside it.
- **An unlabeled total always covers at least one line of data.** A line is never taken for one if there are only labeled or fixed subtotals under it.
- **A subtotal agrees exactly when it equals the sum of the numbers that it covers,** and none of its cells is withheld or unreadable. A verdict that names a cell names one that's really withheld, or really isn't a number.
- **A subtotal that's off is within rounding exactly when it covers two or more numbers, and the gap is small enough.** The allowance is half of `rounded_to` for each of those numbers, and another half for the subtotal.
- **A subtotal is among the problems exactly when it differs or has a cell that isn't a number.**

`read` is proved to return the same table exactly when that lists no problem, and otherwise to fail with all of them. Both calls are proved to end and not to panic, unless memory runs out.

**How one cell's text is read is only tested,** and the rules above depend on it:
- what counts as blank, how an indent is counted, and how a value is trimmed and a heading tidied
- how case is ignored, and so whether a text is the same as a continuation
- whether a heading fits a mark's label, which heading a `:named` label names, and what counts as a footnote mark
- whether a cell starts with a note prefix, and whether that prefix ends in a colon
- which number a cell or `rounded_to` holds, and whether a cell stands for zero or is withheld

These are only tested too:
- which marks are reported as unused
- the order of the records, cells and problems
- that a tier's missing headings make one problem with its lines in order, as do a column's strays and its empty panels
- that a table with a shared column gives the same answer as with each tier in its own
- the sum that a verdict prints, the messages, and `Record.heading`
- speed. The shapes that are tested take a second or two for a million cells, but a large table with a "Total" over many tiers can take minutes (REVIEWS.md, bug 2). So can thousands of Totals over the same lines, if their sections share a heading and each leaves out different lines, since every such subtotal lists its own.

The tests compare whole tables with a plain model on random grids. Those have titles, footnotes, tiers in any order, indents, panels, continuations, differences of case and spacing, decimals, withheld cells and rounding. Other random tables have sections that are known beforehand, or are read with and without page breaks. Every short label is compared with a plain matcher. One script reads a million cells, and matches long headings against a thousand stars. Another runs the three programs above in a new project. slow/growth.stet, which is run by hand, limits the time and memory for 72 ways to stack marks.

Your own claims can rely on the package's, as slow/rely.sh shows. To prove that a call of yours doesn't panic, write `claim never panics except ["deep recursion"]`, since `must not panic` in your file doesn't accept the package's proofs.
