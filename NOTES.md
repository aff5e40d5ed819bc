# Notes

## Open questions
These are the readings taken, for the owner to confirm.
- **Are two lines under the same parents if a parent is written again further on?** Taken as no. If
  "England" comes back after "Wales", its regions don't show that the first England lacks any.
- **How exactly must a merged label repeat?** Taken as in the very next tier, with the same footnote
  marks. So "North total* | North total" still narrows, covers nothing, and is said to differ.
- **Is a label a repeat if the marked heading above only reaches it?** Taken as yes. So in a block
  headed "Subtotal", each inner "Subtotal" covers all that the block does, and not its own section.
- **Does the prefix "Source: " find a cell that's just "Source:"?** Taken as no, since a space at
  the end of a prefix counts. "Source:" finds both. Only ":" is taken as a colon, and not "：".

## Rules that must always hold
1. A heading never reaches past the edge of its parent heading.
2. Each data cell gives one record, with its own coordinates and the headings that reach it.
3. Every nonblank cell is accounted for, just once, as heading, data, subtotal or note.
4. Two data cells with identical headings are reported as ambiguous, and no others are.
5. A marked subtotal never becomes a record, and nothing is counted twice in checking one.
6. A subtotal is never said to agree unless the cells that it covers add up to it.
7. `read` never returns a record that has no heading in a tier but has one below, if a later record
   under the same parents has one in that tier, unless the tier may start late.

## Other rules
- A spacer doesn't end a heading, so a town after a gap is in the region before.
- A heading that's written again at once is the same one. "2023, 2023" is one over two columns.
- A blank cell gives no record, and indents alone don't make a tier.
- A subtotal is checked against data cells only, so one wrong cell shows in every total over it.
- A withheld part may be any number, so 100 and "x" may total 5.
- A `:group` total under a blank goes up to the nearest heading, or the whole table.
- "* South" on a row with no data is a note if "*" is a prefix. So is a heading on a line of notes.
- Byte-order marks, zero-width spaces, word joiners, soft hyphens and marks of direction are dropped
  from a heading, and from the ends of a value. A cell with only those and whitespace is blank.
- Headings are compared without regard to spacing or to how an accent was typed. Case counts.
- A cell that no heading reaches in some tier still gives a record, without that tier.
- A tier's missing headings make one problem, whatever their parents. A line with no record isn't
  listed, and its headings don't show that another line lacks one.
- The corner where the bands cross, and the label of a subtotal, count as heading cells.
- A note prefix counts on a row's first cell, or on one with only columns of notes before it. The
  row is kept as data if it has a later cell in a data column, unless README.md's rule for a prefix
  that ends in a colon takes it.
- A note prefix is compared as a heading is, so case counts. So does a space at its end.
- A `:fixed` mark overrides the labels on its line, and a label overrides `:unlabeled`.
- A mark that's overridden on every line that it matches is reported as unused.
- The headings under a marked one narrow it without regard to case, so "men" covers "Men", and
  "mW" covers "MW". Their footnote marks count, so "Men*" doesn't cover "Men".
- A `:grand` total keeps the headings that reach it, though they don't limit what it covers.
- A subtotal that covers no numbers is compared with 0, and a blank subtotal isn't checked.
- A text that's listed in both `withheld` and `zeros` is withheld. Each has to be the whole cell, so
  "$ -" has to be listed as well as "-". A zero counts as a number in the allowance for rounding.
- Where two symbols fit, the longer is taken, whatever their order. A dot after a symbol that ends
  in a letter or "/" isn't taken as a decimal point, so "Rs.10" is only read if "Rs." is listed.
- Marks between thousands have to be in the usual places, so "1,5" isn't read as 15. Any one kind
  of space can be such a mark, even a line break.
- A cell with over 5,000 digits or places, or an exponent past that, isn't taken as a number.
