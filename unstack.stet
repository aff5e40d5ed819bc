// Turns a grid with several tiers of row and column headings into plain records.

pub module

import ./src/band { Band }
import ./src/grid
import ./src/kinds
import ./src/layout

pub type Layout = layout.Layout
pub type Tier = layout.Tier
pub type Direction = layout.Direction
pub type LayoutError = layout.LayoutError
pub type Position = grid.Position
pub type Cell = grid.Cell
pub type Heading = band.Heading

pub data Record {
  at: Position,
  // The cell's text, without the space around it.
  value: Text,
  // The row's headings and then the column's, each from the outermost in. A tier is left out if
  // none of its headings reaches the cell.
  headings: List<Frozen<Heading>>,
}

// Returns the record's heading in the named tier, or none if it has none there.
pub fn Record.heading(self, tier: Str) -> Str? {
  for heading in @headings {
    if heading.tier == tier { return heading.text }
  }

  none
}

// Every nonblank cell is in just one of the first lists, and they're all in reading order.
pub data Table {
  records: List<Record>,
  // These include repeated headings, and the corner where the two bands cross.
  heading_cells: List<Cell>,
  notes: List<Cell>,
  // Each heading with its reach, a tier at a time.
  row_headings: List<Frozen<Heading>>,
  column_headings: List<Frozen<Heading>>,
}

// Reads a grid, which is a list of rows that may differ in length.
pub fn inspect(cells: [List<Text>], plan: Layout) -> Table fails LayoutError {
  plan.check(cells.size, grid.width(cells))
  lines = kinds.of_lines(cells, plan)
  rows = Band.read(cells, :row, plan.heading_columns, lines.rows)
  columns = Band.read(cells, :column, plan.heading_rows, lines.columns)
  account = kinds.account_for(cells, lines)
  Table {
    records: account.data.map(cell => record_of(cell, rows, columns)),
    heading_cells: account.headings,
    notes: account.notes,
    row_headings: rows.headings,
    column_headings: columns.headings,
  }
}

fn record_of(cell: Cell, rows: Band, columns: Band) -> Record {
  headings = rows.over[cell.at.row] + columns.over[cell.at.column]
  Record { at: cell.at, value: grid.trim(cell.text), headings }
}
