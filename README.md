# unstack
Published tables often put years above quarters and regions beside towns, and leave blanks where a heading continues. This Stet package turns such a table into plain records, one for each data cell, with all of the headings that apply to it. It sets aside notes and subtotals, and checks that the subtotals add up.

## Reading a table
Add the package to your project with `stet add PATH_TO_THIS_FOLDER tables/unstack`.

You pass it a *grid*, which is a list of rows of text that may differ in length, and a `Layout`, which says where the headings are. A *tier* is one level of headings, such as the years or the towns. List the tiers with parents first, and give each a name and the row or column that it's written in, counting from 0.

```stet
import csv
import tables/unstack { Layout, Tier }

const sales = """
  Sales by town
  ,,2023,,2024
  Region,Town,Q1,Q2,Q1
  North,Leeds,10,20,30
  ,York,1,,3
  ,Total,11,20,33
  Source: our shops
  """

fn main() {
  var reader = csv.reader_with_blank_lines(sales, ',')
  found = unstack.read(reader.read_all(), Layout {
    heading_rows: [Tier { name: "year", at: 1 }, Tier { name: "quarter", at: 2 }],
    heading_columns: [Tier { name: "region", at: 0 }, Tier { name: "town", at: 1 }],
    subtotal_rows: [:group("Total")],
    note_prefixes: ["Source:"],
  })

  for record in found.records {
    headings = record.headings.map(heading => heading.text).join(", ")
    Console.print("{record.at}: {headings} = {record.value}")
  }
}
```
```text
C4: North, Leeds, 2023, Q1 = 10
D4: North, Leeds, 2023, Q2 = 20
E4: North, Leeds, 2024, Q1 = 30
C5: North, York, 2023, Q1 = 1
E5: North, York, 2024, Q1 = 3
```

A *line* is a row or a column. Each heading *reaches* right or down, over blanks, empty lines and notes, until another heading in its tier or the edge of its parent. So York is in the North, and Q2 is in 2023. The title and the source are notes, and the row of totals was checked and set aside. demo/main.stet is a larger example to start from.

## What you get back
| A `Table` has | Which are |
|-|-|
| `records` | The nonblank data cells. Each has `at`, `value` and `headings`. `heading("town")` finds one by its tier, or returns none if no town reaches the cell. |
| `subtotals` | Each has its `cell` as a record, the `rows` and `columns` that it covers, and a `verdict`. |
| `heading_cells`, `notes` | The rest of the nonblank cells. |
| `row_headings`, `column_headings` | Each heading, with where it's written and the `first` and `last` lines that it reaches. |
| `problems` | Reasons not to trust the records, such as a wrong subtotal, or data cells that are *ambiguous* because they have identical headings. |

A position such as `at` has a `row` and a `column`, and prints as a spreadsheet names it.

`read` fails with `Problems` if the table has any. `inspect` takes the same arguments, and returns the table anyway. Both fail with a `LayoutError` if the layout contradicts itself or doesn't fit the grid.

## Notes
The data starts below and to the right of the last tiers, and any other line before that is a note. List later ones in `note_rows` or `note_columns`, or give the text that they start with in `note_prefixes`.

A row that starts with a prefix is a note if it has no data. If the prefix ends in a colon, as "Source:" and "Source: " do, and starts the row's first cell outside the columns of notes, the row is a note whatever else it holds. A row of column headings is never a note.

## Subtotals
A *mark* in `subtotal_rows` or `subtotal_columns` says which lines are subtotals, and what they cover. Most marks have a *label*, which is a pattern for the subtotal's heading. A label ignores case, and every `*` in it stands for any text, or for none. The first label that fits is used, so put `:grand("Grand total")` before `:named("* total")`. A mark that finds no line is a problem.

| Mark | What the marked line covers |
|-|-|
| `:group("Total")` | Everything under the nearest heading above it, or the whole table if it has none. |
| `:section("Subtotal")` | Its *section*, which is what's before it under its parent, back to the last marked heading in its tier. |
| `:grand("Grand total")` | The whole table, whichever tier it's written in. |
| `:named("* total")` | The heading in its own tier that it names, as "North total" names "North". The first `*` gives the name, and takes the longest text that fits. |
| `:unlabeled` | For a region's own row above its towns, those towns. |
| `:fixed(Fixed { at: 9, first: 3, last: 8 })` | The lines that you give. |

Sums are exact, and a blank cell adds nothing. Numbers such as `1,234.5`, `1 234`, `(12)` and `1.2E+05` are read as they are. For anything else, give the layout its `figures`, such as `Figures { decimal_mark: :comma, symbols: ["€", "*"], zeros: ["-"], withheld: ["x"], rounded_to: "0.1" }`.

A subtotal's verdict is `:agrees`, `:within_rounding(sum)`, `:withheld(cell)`, `:differs(sum)` or `:not_a_number(cell)`, and only the last two are problems. Every subtotal is checked as a sum, so use `inspect` for a table of averages.

## Several tiers in one column
Each tier of column headings needs a row of its own, but tiers of row headings may share a column. Give them the same `at`, and tell them apart by their indents. The outermost may instead hold *panels*, which are headings on rows with no figures, like "Men" here.

```stet
import csv
import tables/unstack { Layout, Tier }

const workers = """
  ,2023
  Men
  Employed,10
    Full-time,7
    Part-time,3
  Unemployed,2
  Women
  Unemployed,1
  """

fn main() {
  var reader = csv.reader_with_blank_lines(workers, ',')
  found = unstack.read(reader.read_all(), Layout {
    heading_rows: [Tier { name: "year", at: 0 }],
    heading_columns: [
      Tier { name: "sex", at: 0, holds_panels: true },
      Tier { name: "status", at: 0, indent: :exactly(0) },
      Tier { name: "hours", at: 0, indent: :between(2, 3) },
    ],
    subtotal_rows: [:unlabeled],
  })

  for record in found.records {
    headings = record.headings.map(heading => heading.text).join(", ")
    Console.print("{record.at}: {headings} = {record.value}")
  }
}
```
```text
B4: Men, Employed, Full-time, 2023 = 7
B5: Men, Employed, Part-time, 2023 = 3
B6: Men, Unemployed, 2023 = 2
B8: Women, Unemployed, 2023 = 1
```

The table is read as if each tier had its own column, though positions are those of your grid. So a parent's row with figures, such as "Employed", is a subtotal if you mark `:unlabeled`, and is otherwise a record.

## Headings that are carried on
A *continuation* is a text that means "the same heading again". List yours in `continuations`.

```stet
import csv
import tables/unstack { Layout, Tier }

const output = """
  Metal,Country,2023
  Copper,Chile,5
  Do.,Peru,2
  Copper (continued),Zambia,1
  Zinc,do.,3
  """

fn main() {
  var reader = csv.reader_with_blank_lines(output, ',')
  found = unstack.read(reader.read_all(), Layout {
    heading_rows: [Tier { name: "year", at: 0 }],
    heading_columns: [Tier { name: "metal", at: 0 }, Tier { name: "country", at: 1 }],
    continuations: ["(continued)", "do."],
  })

  for record in found.records {
    headings = record.headings.map(heading => heading.text).join(", ")
    Console.print("{record.at}: {headings} = {record.value}")
  }
}
```
```text
C2: Copper, Chile, 2023 = 5
C3: Copper, Peru, 2023 = 2
C4: Copper, Zambia, 2023 = 1
C5: Zinc, Zambia, 2023 = 3
```

A row or column heading's cell *carries on* the last heading in its tier if it's just a continuation, or that heading's text and then a continuation. The two are then one heading, with the first one's text and position. It still stops at the edge of its parent, so beside "Zinc" the cell starts a second heading with the same text.

## Fine points
### Centered headings
A heading has to be written where its reach starts, so one that's centered starts too late. The problem `:missing_heading(tier, direction, lines)`, as in "column B has no year", lists each line where a record has no heading in a tier but has one below, while a later record under the same parents has one in that tier. Subtotals don't count, on either side. If the table is meant to be like that, as with an "Area" column before the years, give the tier `may_start_late: true`.

### What a subtotal covers
- A heading that fits no label is tried again without the *footnote marks* at its end, which are any run of `*`, `†`, `‡` and superscript digits, and any space before it. It keeps its text.
- A line is an `:unlabeled` total only if some line under it has a further heading, and isn't a subtotal by a label or a `:fixed` mark. That line needn't have figures.
- Headings under a marked one narrow it, ignoring case, so "Total" over "Q1" covers just the first quarters. One that repeats the marked heading just above it doesn't, since a merged cell may be exported as "North total | North total". A `:section` heading that starts on a later line isn't a repeat, and covers its own section.
- A section under a marked heading, such as a "Subtotal" under a "Total", covers the lines that have one of its headings in its tier, so never a region with no products. Sections may share a heading, such as "Other", so headings are also compared from that tier down, ignoring case. The section leaves a line out if the Total lists its headings only outside the section.

### Indents and panels
- An indent is the count of whitespace characters before the first visible one. A tab, a line break or a no-break space counts as one, and a byte-order mark or a zero-width space as none. A range includes both ends, and each tier's indents have to be greater than those above it in its column.
- A tier of panels gives no indent, takes its headings whatever theirs, and needs another tier in its column. If there's just one other, that needn't give an indent either. Notes belong to no tier, and nor does the corner where the row and column headings cross.
- A heading whose indent fits no tier is a *stray*. It goes in the innermost indented tier whose indent it exceeds, or else in the outermost, and is reported as `:stray_indent(column, rows)` unless it fits a mark's label. A tier that's alone in its column may give an indent, to have strays reported.
- A panel that reaches no data or subtotal cell is reported as `:empty_panel(column, rows)`. It's likely to be a footer, or the upper of two panel headings. Each of these two problems is listed once for a column, with its rows in order.

### Continuations
- A continuation is compared as a heading is, but its case is ignored, and it needs no space before it. The case of the heading's text before it counts. A `*` in it is only a star, and a blank one matches nothing.
- A heading may be carried on any number of times. Each cell is among the `heading_cells` with its own text, but labels are matched against the heading.
- A continuation with no heading before it in its tier is an ordinary heading. Data, notes and the corner are never continuations.
- In a shared column, a cell's tier is settled first, with one exception for page breaks. A cell with no figures, such as "Employed (continued)", isn't a panel if it repeats the last heading of the tier that it would have with figures, and then has a continuation. It stays a panel if it also carries on the last panel, or is just a continuation.

## Limits
The first five groups here give wrong records with no problem listed, unless a subtotal or an ambiguity shows it.

**A heading reaches the wrong lines.**
- A centered heading is missed if the lines before it have no records or no heading below, if its tier may start late, or if it isn't the first. If 2023 is over its first month and 2024 over its second, January 2024 goes to 2023.
- A last line that's meant to have no heading gets the one before, as with an "Area" column after the years, or a total with no heading after a town with no figures.
- Column headings that come again on a second page give records. Listing their row in `note_rows` stops that, but the page's figures still get the first page's headings.

**A note and data are confused.**
- A heading on a line of notes is a note, and so is "* South", or a lone figure "*5", if "*" is a prefix. A blank prefix takes every row with no data. The heading before reaches on instead.
- A note that runs into a data column gives a record, if its prefix doesn't end in a colon or is in a column of notes.
- If a tier of row headings is to the right of the figures, they're all notes.

**A label misses a subtotal, which becomes a record.** The mark isn't reported if it finds another line.
- The label "Total" misses "Total (a)", "Total¹,²", "Total¹ ²" and "Total¹⁾". The label "Total*" finds them all.
- A label or a continuation misses a text with a space or a line break inside a word, or with the Turkish "I" for "ı".

**The wrong heading is carried on, or none is.**
- "North (continued)" is a heading of its own after "North¹", or after another heading in its tier, such as a page's total that you haven't listed as a note.
- "do." takes its tier's last heading from any parent, so it may give zinc the "Ore" under copper. After "Total" it's a subtotal, and gives no record.
- If "s" is a continuation, "Rates" just after "Rate" carries it on.

**A heading in a shared column gets the wrong tier.**
- An indent that's only a cell's formatting counts as 0. If there are panels, they count as lines that `:unlabeled` found, so that mark isn't reported either.
- An item with no figures is taken for a panel, and heads the items after it. So is a parent that's repeated with no continuation, or at another tier's indent.
- A first panel that's written in the corner, beside the column headings, is lost.

**A subtotal is checked wrongly.** A right one is then refused, and a wrong one may agree.
- A `:named` total covers nothing if the name and the heading differ by a footnote mark, as with "North total" for "North¹", or "Total South*" for "South". It also covers nothing if it's indented under the heading that it names, so use `:group` for such accounts.
- A section under a Total covers nothing if the Total has no lines before it. Two sections both cover a line if the Total lists its headings in both, or if both have its heading in their own tier and the Total doesn't list the ones below.
- A total for "mW" also covers "MW".
- An entry in `zeros` or `withheld` matches no cell if it has space around it.

**Some shapes are slow,** though the ones that are tested take a second or two for a million cells.
- A "Total" that's broken down by many tiers is slow. With five tiers under it, 150,000 rows took about 4 seconds, against 0.3 with no mark, and a million rows took about 80.
- Many note prefixes are slow too. Thirty of them took about 5 seconds on 500,000 rows, against 0.5 with none.
- Thousands of Totals over the same lines can take minutes, if their sections share a heading and each leaves out different lines.

## What's proved, and what's only tested
These are proved of what `inspect` returns, for every grid and layout:
- **Only a bad layout is refused.** That's one with a line outside the grid or with two jobs, two tiers of one name, a backward `:fixed` range, a `:named` label with no `*`, a `rounded_to` that isn't a number of 0 or more, or indents, panels or a shared line that the rules above don't allow.
- **Every nonblank cell is listed just once,** in the right list and with its own text, and nothing else is listed.
- **Each heading reaches just as far as it should,** and never past the edge of one above it. Every nonblank cell in a tier starts a heading or is part of one, unless it's a note or in the corner.
- **Each record and subtotal has just the headings that reach it.** A heading has its own cell's text, or the text that it carries on.
- **Each heading in a shared column is in just one tier,** which is the one that the rules above give it. No panel's row has a record or a subtotal.
- **Ambiguous records, missing headings, strays, empty panels and bad subtotals are reported** exactly when the rules above say so.
- **The subtotals are just the cells on marked lines.** Each covers just the lines of data that its marks say, once each, as src/marks.stet defines them. It never covers another subtotal, a heading or a note, and an unlabeled total covers at least one line.
- **A subtotal agrees exactly when it equals the sum of the numbers that it covers,** and none of its cells is withheld or unreadable. A verdict that names a cell names one that's really withheld, or really isn't a number.
- **A subtotal that's off is within rounding exactly when it covers two or more numbers, and the gap is small enough.** The allowance is half of `rounded_to` for each of those numbers, and another half for the subtotal.

`read` is proved to return the same table exactly when that lists no problem, and otherwise to fail with all of them. Both calls are proved to end and not to panic, unless memory runs out.

**How one cell's text is read is only tested,** and the proofs depend on it. That covers:
- what counts as blank, how an indent is counted, how a value is trimmed and a heading tidied, and how case is ignored
- whether a text fits a label, a continuation or a note prefix, which heading a `:named` label names, and what counts as a footnote mark or a colon
- which number a cell or `rounded_to` holds, and whether a cell stands for zero or is withheld

These are only tested too:
- which `LayoutError` you get, and which marks are reported as unused
- the order of the records, cells and problems, and how lines are grouped into problems
- that a table with a shared column gives the same answer as with each tier in its own
- the sum that a verdict prints, the messages, `Record.heading`, and speed

The tests compare whole tables with a plain model on random grids, read a million cells, and run the three programs above in a new project.

Your own claims can rely on the package's, as slow/rely.sh shows. To prove that a call of yours doesn't panic, write `claim never panics except ["deep recursion"]`, since `must not panic` in your file doesn't accept the package's proofs.
