# Notes

## Open questions
The spec is a short brief. These are the readings taken, for the owner to confirm.
- **Does a blank spacer end a heading?** Taken as no, since tables also space out long groups.
- **Is a heading that's written again at once a new heading?** Taken as no, since that's how merged
  cells are often exported. "2023, 2023" is one heading over two columns.
- **Is a subtotal checked against other subtotals?** Taken as no. It's checked against the data
  cells that it covers, so one wrong cell shows in every total that it's part of.

## Rules that must always hold
1. A heading never reaches past the edge of its parent heading.
2. Each data cell gives one record, with its own coordinates and the headings that reach it.
3. Every nonblank cell is accounted for, just once, as heading, data, subtotal or note.
4. Two data cells with identical headings are reported as ambiguous, and no others are.
5. A marked subtotal never becomes a record, and nothing is counted twice in checking one.
6. A subtotal is never said to agree unless the cells that it covers add up to it.
