// What it takes to read the headings of a grid's rows, or those of its columns.
import ./continuation { Continuations }
import ./grid { Position }
import ./kinds { Kind, Kinds }
import ./layout { Direction, Layout, Tier }

pub data Side {
  cells: [List<Text>],
  // Whether its lines are rows or columns.
  direction: Direction,
  // The tiers that head those lines.
  tiers: [Tier],
  // These are from before any line is marked as a subtotal.
  lines: read Kinds,
  continuations: Continuations,
}

pub fn Side.of_rows(cells: [List<Text>], plan: Layout, lines: Kinds) -> Side {
  claim result.direction is :row and result.tiers == plan.heading_columns
  claim result.is_from(cells, plan, lines)

  continuations = Continuations.new(plan.continuations)
  Side { cells, direction: :row, tiers: plan.heading_columns, lines, continuations }
}

pub fn Side.of_columns(cells: [List<Text>], plan: Layout, lines: Kinds) -> Side {
  claim result.direction is :column and result.tiers == plan.heading_rows
  claim result.is_from(cells, plan, lines)

  continuations = Continuations.new(plan.continuations)
  Side { cells, direction: :column, tiers: plan.heading_rows, lines, continuations }
}

pub spec fn Side.is_from(self, cells: [List<Text>], plan: Layout, lines: Kinds) -> Bool {
  @cells == cells and @lines == lines and @continuations.listed == plan.continuations
}

// What each of its own lines is for.
pub fn Side.kinds(self) -> [Kind] { @lines.of(@direction) }

// Returns where a tier has its cell for a line.
pub fn Side.position(self, tier: Tier, line: Size) -> Position {
  match @direction {
    :row => Position { row: line, column: tier.at }
    :column => Position { row: tier.at, column: line }
  }
}

// Whether the grid has a row for each of those cells.
pub spec fn Side.is_in_grid(self) -> Bool {
  if @direction is :row {
    @lines.rows.size == @cells.size
  } else {
    every tier in @tiers { tier.at < @cells.size }
  }
}
