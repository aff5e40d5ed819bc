# Notes

## Rules that must always hold
1. A heading never reaches past the edge of its parent heading.
2. Every nonblank cell is accounted for, just once, as heading, data, subtotal or note. Each data
   cell gives one record, with its own coordinates and the headings that reach it.
3. Two data cells with identical headings are reported as ambiguous, and no others are.
4. A marked subtotal never becomes a record, and nothing is counted twice in checking one.
5. A subtotal is never said to agree unless the cells that it covers add up to it.
6. `read` never returns a record that has no heading in a tier but has one below, if a later record
   under the same parents has one in that tier, unless the tier may start late.
7. A table with a shared column reads just as it would with each tier in its own, apart from
   positions, stray indents and empty panels. Each of that column's headings is in just one tier.
8. A record has the text of the heading that's carried on, and never the continuation in its place.
   A tier's last heading, repeated at its indent with a continuation after it, is carried on even if
   its row has no figures.
9. A line is never taken for an unlabeled total when there are only labeled or fixed subtotals under
   it.
10. A section under a Total never covers a line that the Total lists only outside that section.

## Other rules
These are the ones that neither SPEC.md nor README.md gives.

### Text
- When headings are compared, whitespace at their ends is dropped, and each run of it inside counts
  as one space. So "Sub- total" isn't "Sub-total". How an accent was typed doesn't count, but case
  does.
- Byte-order marks, zero-width spaces, word joiners, soft hyphens and marks of direction are dropped
  from a heading, and from the ends of a value. A cell with only those and whitespace is blank.
- A note prefix is compared as a heading is, but a space at its end has to be there, so "Source: "
  doesn't find a cell that's just "Source:". Only ":" is a colon, and not "：". It counts on a
  row's first cell, or on one with only columns of notes before it.

### Headings
- A heading that's written again at once is the same one. "2023, 2023" is one over two columns.
- The corner where the row and column headings cross, and a subtotal's heading, are heading cells.
- A tier's missing headings make one problem, whatever their parents. Two lines have the same
  parents only if the very same headings reach them, so if "England" comes back after "Wales", its
  regions don't show that the first England lacks any.
- A cell is compared with the heading's text, and not with the last cell that carried it on. So
  "North (continued) (continued)" doesn't carry on "North".
- A heading that's carried on doesn't end the ones under it, so the last town before
  "North (continued)" reaches on until the next. Under a new parent, the heading that "do." starts
  has that cell's position.

### Shared columns
- Tiers that share a column needn't be next to each other in the layout, and several columns may be
  shared.
- A cell that's withheld or isn't a number is a figure, so its row's heading isn't a panel. A note
  or a cell in another tier isn't a figure.
- A heading with no figures is a panel even if it fits a mark's label, and a panel is never a stray.
  A cell with no figures that carries on a heading under the panels may be one.
- Only a label in `subtotal_rows` excuses a stray indent, so one on a `:fixed` or `:unlabeled` line
  is reported. A cell that carries on a total is excused too.
- An empty panel that's written again at once, or carried on, lists just its first row. A stray
  indent is listed on every row that has it.

### Subtotals
- A `:fixed` mark overrides the labels on its line, and a label overrides `:unlabeled`. A mark
  that's overridden on every line that it matches is reported as unused.
- A `:grand` total keeps the headings that reach it, though they don't limit what it covers.
- The headings under a marked one narrow it with their footnote marks, so "Men*" doesn't cover
  "Men". A merged heading repeats only in the very next tier, with the same footnote marks, so
  "North total* | North total" narrows, covers nothing, and is said to differ.
- All of a Total counts as outside a section under it, even under another parent. So if
  "Other | Peas" is listed under "Total | Women" alone, the sections under "Total | Men" leave men's
  peas out. If marks are nested, the Total is the outer one.
- A Total lists a line's headings only if they match in every tier from the section's down, blanks
  included. So its row for "Other" alone doesn't list "Other | Peas". That row needn't have figures.
- A subtotal is checked against data cells only, so one wrong cell shows in every total over it. One
  that covers no numbers is compared with 0, and a blank one isn't checked.

### Numbers
- A text that's listed in both `withheld` and `zeros` is withheld. Each has to be the whole cell, so
  "$ -" has to be listed as well as "-".
- A withheld part may be any number, so 100 and "x" may total 5. A zero counts as a number in the
  allowance for rounding.
- Where two symbols fit, the longer is taken, whatever their order. A dot after a symbol that ends
  in a letter or "/" isn't taken as a decimal point, so "Rs.10" is only read if "Rs." is listed.
- Marks between thousands have to be in the usual places, so "1,5" isn't read as 15. Any one kind
  of space can be such a mark, even a line break.
- A cell with over 5,000 digits or places, or an exponent past that, isn't taken as a number.
