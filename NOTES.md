# Notes

## Open questions
This is the reading taken, for the owner to confirm.
- **How much of a Total is "outside the section", if a tier stands between the two?** Taken as all
  of it, and of the outer one if marks are nested. So if "Other | Peas" is listed under
  "Total | Women" alone, the sections under "Total | Men" leave men's peas out. It only matters
  where the Total doesn't list a line under that line's own parents.

## Rules that must always hold
1. A heading never reaches past the edge of its parent heading.
2. Each data cell gives one record, with its own coordinates and the headings that reach it.
3. Every nonblank cell is accounted for, just once, as heading, data, subtotal or note.
4. Two data cells with identical headings are reported as ambiguous, and no others are.
5. A marked subtotal never becomes a record, and nothing is counted twice in checking one.
6. A subtotal is never said to agree unless the cells that it covers add up to it.
7. `read` never returns a record that has no heading in a tier but has one below, if a later record
   under the same parents has one in that tier, unless the tier may start late.
8. A table with a shared column reads just as it would with each tier in its own, apart from
   positions, stray indents and empty panels. Each of that column's headings is in just one tier.
9. A record has the text of the heading that's carried on, and never the continuation in its place.
10. A line is never taken for an unlabeled total when there are only labeled or fixed subtotals
    under it.
11. A tier's last heading, repeated at its indent with a continuation after it, is carried on even
    if its row has no figures.
12. A section under a Total never covers a line that the Total lists only outside that section.

## Other rules
- A spacer doesn't end a heading, so a town after a gap is in the region before.
- A heading that's written again at once is the same one. "2023, 2023" is one over two columns.
- A cell is compared with the heading's text, and not with the last cell that carried it on. So
  "North (continued) (continued)" doesn't carry on "North", and nor does "North (continued)" carry
  on "North*".
- Under a new parent, the heading that "do." starts has that cell's position.
- A subtotal's label is a heading, so "do." just after "Total" in its tier is a subtotal too.
- A heading that's carried on doesn't end the ones under it, so the last town before
  "North (continued)" reaches on until the next.
- A blank cell gives no record, and an indent means nothing unless a tier in its column gives one.
- Each whitespace character in an indent counts as one, even a line break.
- Tiers that share a column needn't be next to each other in the layout, and several columns may be
  shared.
- A row of notes isn't a panel's data, and nor is a cell in a column of notes or in another tier. A
  cell that's withheld or isn't a number is.
- A heading with no figures is a panel even if it fits a subtotal's label, and a panel is never a
  stray. A cell with no figures that carries on a heading under the panels may be one.
- Only a label in `subtotal_rows` excuses a stray indent, so one on a `:fixed` or `:unlabeled` line
  is reported. A cell that carries on a total is excused too.
- An empty panel that's written again at once, or carried on, lists just its first row. A stray
  indent is listed on every row that has it, whether or not that's repeated or carried on.
- A subtotal is checked against data cells only, so one wrong cell shows in every total over it.
- A withheld part may be any number, so 100 and "x" may total 5.
- A `:group` total under a blank goes up to the nearest heading, or the whole table.
- "* South" on a row with no data is a note if "*" is a prefix. So is a heading on a line of notes.
- Byte-order marks, zero-width spaces, word joiners, soft hyphens and marks of direction are dropped
  from a heading, and from the ends of a value. A cell with only those and whitespace is blank.
- Headings are compared without regard to spacing or to how an accent was typed. Case counts.
- A cell that no heading reaches in some tier still gives a record, without that tier.
- A tier's missing headings make one problem, whatever their parents. A line with no record isn't
  listed, and its headings don't show that another line lacks one.
- Two lines have the same parents only if the very same headings reach them. If "England" comes back
  after "Wales", its regions don't show that the first England lacks any.
- The corner where the bands cross, and the label of a subtotal, count as heading cells.
- A note prefix counts on a row's first cell, or on one with only columns of notes before it. The
  row is kept as data if it has a later cell in a data column, unless README.md's rule for a prefix
  that ends in a colon takes it.
- A note prefix is compared as a heading is, so case counts. So does a space at its end, so
  "Source: " doesn't find a cell that's just "Source:". Only ":" is a colon, and not "：".
- A `:fixed` mark overrides the labels on its line, and a label overrides `:unlabeled`.
- A mark that's overridden on every line that it matches is reported as unused.
- The headings under a marked one narrow it without regard to case, so "men" covers "Men", and
  "mW" covers "MW". Their footnote marks count, so "Men*" doesn't cover "Men".
- A merged label repeats only in the very next tier, with the same footnote marks. So
  "North total* | North total" narrows, covers nothing, and is said to differ.
- A section's label isn't a repeat if it starts on a later line than the marked heading above it, so
  it covers its own section. Any other label is a repeat wherever that heading reaches it.
- A Total lists a line's headings only if they match in every tier from the section's down, blanks
  included. So its row for "Other" alone doesn't list "Other | Peas". That row needn't have figures.
- A `:grand` total keeps the headings that reach it, though they don't limit what it covers.
- A subtotal that covers no numbers is compared with 0, and a blank subtotal isn't checked.
- A text that's listed in both `withheld` and `zeros` is withheld. Each has to be the whole cell, so
  "$ -" has to be listed as well as "-". A zero counts as a number in the allowance for rounding.
- Where two symbols fit, the longer is taken, whatever their order. A dot after a symbol that ends
  in a letter or "/" isn't taken as a decimal point, so "Rs.10" is only read if "Rs." is listed.
- Marks between thousands have to be in the usual places, so "1,5" isn't read as 15. Any one kind
  of space can be such a mark, even a line break.
- A cell with over 5,000 digits or places, or an exponent past that, isn't taken as a number.
