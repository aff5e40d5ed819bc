# Notes

## Open questions
The spec is a short brief. These are the readings taken, for the owner to confirm.
- **Does a blank spacer end a heading?** Taken as no, since tables also space out long groups. So a
  town after a gap, with no region beside it, is put in the region before.
- **Is a heading that's written again at once a new heading?** Taken as no, since that's how merged
  cells are often exported. "2023, 2023" is one heading over two columns.
- **Is a subtotal checked against other subtotals?** Taken as no. It's checked against the data
  cells that it covers, so one wrong cell shows in every total that it's part of.
- **Does a blank data cell give a record?** Taken as no.
- **Can two tiers share a column, told apart by indents?** Taken as no. They're read as one tier,
  so the towns' records don't have their region.
- **What does a `:group` total cover if the tier above is blank there?** Taken as everything under
  the next heading up, or the whole table. It could instead cover just the unheaded lines beside it.
- **Should a subtotal tell "mW" from "MW"?** Taken as no, so one under "Total" covers both.
- **Is a total that's less than its known parts wrong, if one is withheld?** Taken as no, since that
  part may be negative. So 100 and "x" may total 5.

These give wrong records with no problem listed, unless a subtotal or an ambiguity shows it. Should
`read` refuse them? It would then refuse some correct tables too.
- **A heading that's written on a line of notes** is lost, and the one before it reaches on.
- **A heading that starts with a note prefix,** on a row with no data. "* South" is taken for a
  footnote, and its towns go to the region before.
- **A subtotal whose label has something extra.** "Total (a)" is data if the mark is "Total", and
  the mark isn't reported as unused if it finds another line.

## Rules that must always hold
1. A heading never reaches past the edge of its parent heading.
2. Each data cell gives one record, with its own coordinates and the headings that reach it.
3. Every nonblank cell is accounted for, just once, as heading, data, subtotal or note.
4. Two data cells with identical headings are reported as ambiguous, and no others are.
5. A marked subtotal never becomes a record, and nothing is counted twice in checking one.
6. A subtotal is never said to agree unless the cells that it covers add up to it.
7. `read` never returns a record that has no heading in a tier but has one below, if a later record
   under the same parents has one in that tier, unless the tier may start late.

## Other rules
- Byte-order marks, zero-width spaces, word joiners, soft hyphens and marks of direction are dropped
  from a heading, and from the ends of a value. A cell with only those and whitespace is blank.
- Headings are compared without regard to spacing or to how an accent was typed. Case counts.
- A cell that no heading reaches in some tier still gives a record, without that tier.
- A tier's missing headings make one problem, whatever their parents. It lists only lines with records.
- The corner where the bands cross, and the label of a subtotal, count as heading cells.
- A note prefix counts on a row's first cell, or on one with only columns of notes before it. The
  row is kept as data if it has a later cell in a data column, unless README.md's rule for a prefix
  that ends in a colon takes it.
- A note prefix is compared as a heading is, so case counts. So does a space at its end.
- A `:fixed` mark overrides the labels on its line, and a label overrides `:unlabeled`.
- A mark that's overridden on every line that it matches is reported as unused.
- The headings under a marked one narrow it without regard to case, so "men" covers "Men".
- A `:grand` total keeps the headings that reach it, though they don't limit what it covers.
- A subtotal that covers no numbers is compared with 0, and a blank subtotal isn't checked.
- A text that's listed in both `withheld` and `zeros` is withheld. Each has to be the whole cell, so
  "$ -" has to be listed as well as "-". A zero counts as a number in the allowance for rounding.
- Where two symbols fit, the longer is taken, whatever their order. A dot after a symbol that ends
  in a letter or "/" isn't taken as a decimal point, so "Rs.10" is only read if "Rs." is listed.
- Marks between thousands have to be in the usual places, so "1,5" isn't read as 15. Any one kind
  of space can be such a mark, even a line break.
- A cell with over 5,000 digits or places, or an exponent past that, isn't taken as a number.
