# Reviews
Each review describes the commit that it names. Bugs 1, 3, 4 and 5 have since been fixed, and so has
"Employed (continued)" in a column with panels. Bug 2 is open.

## 2027-01-07, at 33da819
Everything was tried through a caller in another project, which isn't committed:
- 6,000 tables built from known answers, with one to three tiers on each side, every mark but
  `:fixed`, continuations, notes, spacers and several ways to print numbers. 131 came out wrong, and
  those were just the ones with the shape of bug 1.
- By hand: shared columns and panels, a second page, text that looks like a note, a label or a
  continuation, odd numbers, case outside English, and the gaps that README.md and NOTES.md name.
- Cross-tabulations of up to a million rows, with and without a mark.

In the grids below, a bar separates cells and each · is one space of indent. Year is in row 1.

### Bug 1: with `:unlabeled`, a record is lost if a grand total stands under it
Region is in column A and town in column B. The marks are `:grand("Grand total")` and `:unlabeled`.
```text
       |           |2023
North  |           |3
       |Leeds      |1
       |York       |2
Islands|           |4
       |Grand total|7
```
**Right:** C3, C4 and C5 are records, and C2 and C6 agree. README.md gives `:unlabeled` to "a
region's own row above its towns", and Islands has no towns. It also says that a `:grand` total
covers the whole table "whichever tier it's written in". With "Grand total" in column A, the program
does give this answer.

**Seen:** Islands has no record. C5 is a subtotal that covers nothing, and the problems are that C5
differs from a sum of 0 and C6 from a sum of 3. So a right table is refused. With 0 in C5 and 3 in
C6, the record is lost and no problem is listed.

Column headings do the same. So does a shared column whose total is indented, as accounts print it.
Here the tiers have indents 0 and 2, and the marks are `:grand("Total")` and `:unlabeled`:
```text
           |2023
Employed   |10
··Full-time|7
··Part-time|3
Unemployed |2
····Total  |12
```
B5 should be a record, but it's a subtotal, and B5 and B6 are said to differ. If both are withheld,
the record is lost and no problem is listed.

### Bug 2: a Total over several tiers takes minutes
A census table has six tiers of row headings, in columns A to F, and one column of figures. Column A
has nine regions and then "Total". Under each of those ten is every combination of five tiers that
have ten headings each ("a 0" to "a 9", "b 0" to "b 9", and so on), with every heading written out.
That's a million rows. Each figure is 1, or 9 under "Total". The mark is `:group("Total")`.

**Right:** a few seconds, since each of the 100,000 subtotals covers just nine cells. The same grid
takes 2.6 s with no mark. As many rows and subtotals take 5.4 s with two tiers under the region,
of 1,000 and 100 headings.

**Seen:** `inspect` took 177 s, and listed no problem. Smaller tables show it too:

| Regions | Headings in each tier below | Rows | With the mark | Without |
|-|-|-|-|-|
| 2 | 10, 10, 10, 10, 5 | 150,000 | 6.9 s | 0.3 s |
| 2 | seven tiers of 5 | 234,375 | 62 s | 1.3 s |

The first of those has a million cells, headings included, which the last ticket says should take
"a second or two".

### Bug 3: a label's second `*` doesn't stand for any text
Region is in column A and town in column B. The mark is `:group("*total*")`.
```text
     |      |2023
North|Leeds |1
     |York  |2
     |Total |99
South|Bath  |4
     |Total*|4
```
**Right:** C4 is a subtotal that differs from a sum of 3. README.md says of a label that "a `*` in
it stands for any text", and NOTES.md makes no exception.

**Seen:** C4 is a record of 99, and no problem is listed. If no heading ends in a star, as with
"Total for North" and "South total", the totals are all records and the mark is reported as unused.
A comment on `Mark` and a test speak of just the first `*`, so it may be README.md that's wrong.

### For the owner to decide
These follow the rules as written. Each was seen, and **none lists a problem**.

README.md's list of limits doesn't spell these out:
- **A second page with other column headings.** If the row "Region | Town | 2025 | 2026" comes again
  in the body, it gives the records Region, Town, 2023 = 2025 and so on. If it's listed in
  `note_rows`, as in the ticket's case 4, the page's figures go to the first page's years.
- **"North (continued)" after "North¹"** is a region of its own, since the footnote mark counts.
- **"Zinc | do." just after "Copper | Total"** is a subtotal of nothing. If its figure is 0 or
  withheld, the row just gives no record.
- **"Employed (continued)" with no figures, in a column with panels,** is a new panel, even right
  after "Men (continued)". The next record is Employed (continued), Part-time, and has lost "Men".
- **A panel's own row counts as a line that `:unlabeled` found.** So if an export drops the indents,
  the mark is reported as unused in a table without panels, but not in one with them. There
  "Employed", "Full-time" and "Part-time" are all records.
- **Turkish capitals.** The label "Bölge toplamı" misses "BÖLGE TOPLAMI", which becomes a record. The
  continuation "(devamı)" misses "(DEVAMI)".
- **A blank note prefix fits every row with no data,** so "South" alone on its row is a note, and
  its towns go to North. A blank continuation, by contrast, matches nothing.
- **A figure such as "\*5" that's the only cell on its row** is a note if "\*" is a prefix.

README.md or NOTES.md names these, and they can still hurt:
- A centered 2024 gives January 2024 to 2023.
- "* South" is taken for a note, and Bath goes to North. "* From | ONS | 2021" gives a record.
- "Total (a)" is a record, so its region is counted twice.
- "North (continued)" after "Page total" is a new region, so Leeds on both pages isn't ambiguous.
- 100 and a withheld cell may total 5. With `rounded_to: "1"`, 100 and twenty "-" may total 110.
- A total for "mW" also covers "MW".

One more is reported, but refuses a common form of accounts. With tiers at indents 0 and 2,
`:named("Total *")` on "····Total assets" looks for "Assets" in the inner tier, and covers nothing.

## 2027-01-07, a second look, at 27b502d
The code is as it was, so bugs 1 to 3 stand, and the numbers go on from them. Everything was tried
through callers in other projects, which aren't committed:
- 8,000 tables built from known answers, with marks inside marks: a total that's broken down as the
  data is, with its own sections and named totals. They had one to four tiers, headings with no
  children, headings on rows of their own, `:fixed` lines, shared columns and page breaks. Every
  record was right. 173 had a subtotal that covered too much, all with the shape of bug 4.
- 20,000 numbers, printed with signs, symbols, exponents and marks between thousands. All were right.
- Every Unicode character as a heading, and 1,525 letters against their capitals in a label. The only
  miss was the Turkish one above.
- About a million cells with 500 labels, 50,000 `:fixed` marks or rows of notes, 500,000 columns,
  `:named` totals with breakdowns, or the wrong mark. Each took two seconds or less. But 30 note
  prefixes took 3.8 s on 500,000 rows, against 0.4 s with none, and 10 s with long Russian headings.
- The package in an importer's `stet test`, `stet run` and `stet release`, the demo and
  slow/rely.sh. All worked.

In both bugs, region is in column A and product in column B, and the marks are `:group("Total")` and
`:section("Subtotal")`.

### Bug 4: a section under a Total that has its own row takes in regions with no products
```text
           |        |2023
North      |Apples  |1
           |Pears   |2
           |Subtotal|3
           |Beans   |4
Unallocated|        |5
Total      |        |12
           |Apples  |1
           |Pears   |2
           |Subtotal|3
           |Beans   |4
```
**Right:** C10 covers rows 2 and 3, and agrees. Its section is apples and pears, and README.md says
that the headings under a marked one narrow it. Unallocated is in no section. The program does give
this answer if row 7 is left out and "Total" is written beside "Apples".

**Seen:** C10 covers rows 2, 3 and 6, and is said to differ from a sum of 8, so a right table is
refused. A wrong one passes too. With 8 in C10, it agrees and no problem is listed. If C6 and C7 are
withheld, C10 isn't checked, and may be 999.

It's the same if C7 is blank, and with column headings. It's also the same in a shared column, where
"Total" can only have a row of its own.

### Bug 5: a section under a Total takes in another section's heading of the same name
Column C is a third tier, so no two records have identical headings.
```text
     |        |     |2023
North|Apples  |Red  |1
     |Other   |Pears|2
     |Subtotal|     |3
     |Beans   |Broad|4
     |Other   |Peas |5
     |Subtotal|     |9
Total|Apples  |Red  |1
     |Other   |Pears|2
     |Subtotal|     |3
     |Beans   |Broad|4
     |Other   |Peas |5
     |Subtotal|     |9
```
**Right:** D10 covers rows 2 and 3, and D13 rows 5 and 6, as D4 and D7 do. README.md says that a
section covers "what's before it under its parent, back to the last marked heading in its tier".
Peas come after D10, and pears are in the section before D13's.

**Seen:** each covers both pears and peas. D10 is said to differ from a sum of 8, and D13 from a sum
of 11, so a right table is refused.

README.md calls it proved that each subtotal "covers just the lines of data that its marks say", as
src/marks.stet defines them. It names bug 1 as a gap in that, but not yet these two.

### For the owner to decide
Each of these was seen, and **none lists a problem**:
- **Spacing inside a heading counts,** though NOTES.md says that headings are compared "without
  regard to spacing". If "Sub-total" is wrapped after its hyphen, it's a record, and its region is
  counted twice. So is "合　計" with the label "合計". "South—Con." wrapped after its dash is a new
  region. A missed label is only reported if it finds no other line.
- **Two footnotes on a total.** "Total¹ ²", "Total¹,²" and "Total¹⁾" are records. README.md's limit
  speaks of "anything but footnote marks", and a reader would take these for nothing else.
- **An indented "Do." in a shared column** takes the inner tier's last heading, from any parent.
  After "Copper", "··Ore" and "Zinc", a "··Do." gives Zinc, Ore. With no inner heading before it,
  the record is Copper, Do.
- **Row headings to the right of the figures,** as in a table with English on the left and French on
  the right. If that column is a tier, every figure is a note, and there are no records.
- **A total with no label, after a row with no figures.** After "Hull" with a blank cell, a last row
  that has only the total gives the record Hull = 3.
- **A column with no year, after the years.** "Area" after 2023's quarters gives the record 2023,
  Area. Only one that comes before the years is reported.
- **A first panel that's written in the corner,** as in "North | 2023", is lost. Its towns have no
  region, and "South | 2023" further down gives the record South, 2023 = 2023.

These are reported, but refuse a right table:
- `:named("* total")` on "North total" covers nothing if the region is written "North¹". README.md
  names only the opposite case, with the footnote on the total.
- "Total | Subtotal" covers nothing if the Total lists no products of its own.
- `zeros: [" -   "]`, copied from a cell with its padding, matches no cell, not even that one.
