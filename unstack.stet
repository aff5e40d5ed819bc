// Turns a grid with several tiers of row and column headings into plain records.

pub module

// No grid or layout can make a call panic or run forever, here or in the libraries that it uses.
must not panic
must terminate

part src/records, src/problems
part src/proofs/unstack, src/proofs/problems, src/proofs/sharing, src/proofs/continuation

import ./src/audit { Auditor, Tally }
import ./src/band { Band }
import ./src/cover { Covers }
import ./src/figure
import ./src/grid
import ./src/heading
import ./src/kinds { Kinds }
import ./src/layout
import ./src/rules
import ./src/side { Side }

pub type Layout = layout.Layout
pub type Tier = layout.Tier
pub type Indent = layout.Indent
pub type Mark = layout.Mark
pub type Fixed = layout.Fixed
pub type Figures = layout.Figures
pub type DecimalMark = figure.DecimalMark
pub type Direction = layout.Direction
pub type LayoutError = layout.LayoutError
pub type Position = grid.Position
pub type Cell = grid.Cell
pub type Heading = heading.Heading
pub type Verdict = audit.Verdict

pub data Record {
  at: Position,
  // The cell's text, without the space around it.
  value: Text,
  // The row's headings and then the column's, each from the outermost in. A tier is left out if
  // none of its headings reaches the cell.
  headings: List<Frozen<Heading>>,
}

// Returns the record's heading in the named tier, or none if it has none there.
pub fn Record.heading(self, tier: Str) -> Str? {
  for heading in @headings {
    if heading.tier == tier { return heading.text }
  }

  none
}

pub data Subtotal {
  cell: Record,
  // It covers the cells where these cross. They're lines of data, and never other subtotals.
  rows: Frozen<List<Size>>,
  columns: Frozen<List<Size>>,
  verdict: Verdict,
}

// A reason not to trust the records as they are.
pub type Problem =
  // These data cells have identical headings.
  | ambiguous(List<Position>)
  // This subtotal isn't what its cells add up to, which is the text.
  | wrong_subtotal(Position, Text)
  // This subtotal can't be checked, since the second cell isn't a number.
  | unchecked_subtotal(Position, Position)
  // The mark found no line, so subtotals that are spelled another way may be among the records.
  | unused_mark(Direction, Mark)
  // These rows or columns come before the named tier's first heading under their parents. If the
  // tier's headings are centered, other records have the wrong ones.
  | missing_heading(Text, Direction, List<Size>)
  // In this column, the headings on these rows have an indent that fits no tier.
  | stray_indent(Size, List<Size>)
  // In this column, the panels on these rows reach no data or subtotal cell. Each is likely to be a
  // footer, or the upper of two panel headings.
  | empty_panel(Size, List<Size>)

pub Problem is Shown {
  fn text(self) -> Text {
    match self {
      :ambiguous(cells) => "{cells.map(at => "{at}").join(", ")} have identical headings"
      :wrong_subtotal(at, sum) => "the subtotal in {at} differs from its cells' sum of {sum}"
      :unchecked_subtotal(at, cell) => "can't check the subtotal in {at}: {cell} isn't a number"
      :unused_mark(direction, mark) => "the mark {mark} finds no {direction.name}"
      :missing_heading(tier, direction, lines) => {
        names = lines.map(line => match direction {
          :row => grid.row_name(line)
          :column => grid.column_name(line)
        })

        (plural, verb) = if lines.size == 1 { ("", "has") } else { ("s", "have") }
        "{direction.name}{plural} {names.join(", ")} {verb} no {tier}"
      }
      :stray_indent(column, rows) =>
        in_column(column, rows, "has a stray indent", "have stray indents")
      :empty_panel(column, rows) => in_column(column, rows, "is an empty panel", "are empty panels")
    }
  }
}

fn in_column(column: Size, rows: [Size], of_one: Str, of_many: Str) -> Text {
  names = rows.map(grid.row_name).join(", ")
  said = if rows.size == 1 { "row {names} {of_one}" } else { "rows {names} {of_many}" }
  "{said} in column {grid.column_name(column)}"
}

// How `read` fails on a table that has any.
pub data Problems { all: List<Problem> }

pub Problems is Shown {
  fn text(self) -> Text { @all.map(problem => "{problem}").join("; ") }
}

// Every nonblank cell is in just one of the first lists, and they're all in reading order.
pub data Table {
  records: List<Record>,
  subtotals: List<Subtotal>,
  // These include headings that are repeated or carried on, and the corner where the two bands
  // cross.
  heading_cells: List<Cell>,
  notes: List<Cell>,
  // Each heading with its reach, a tier at a time.
  row_headings: List<Frozen<Heading>>,
  column_headings: List<Frozen<Heading>>,
  problems: List<Problem>,
}

// How many times a cell is listed, as a record, a subtotal, a heading or a note.
pub spec fn Table.times_listed(self, at: Position) -> Int {
  @records.count(record => record.at == at)
    + @subtotals.count(total => total.cell.at == at)
    + @heading_cells.count(cell => cell.at == at)
    + @notes.count(cell => cell.at == at)
}

// Reads a grid, which is a list of rows that may differ in length. Fails if it has any problem.
pub fn read(cells: [List<Text>], plan: Layout) -> Table fails LayoutError | Problems {
  // It returns the table that `inspect` does, just when that lists no problem.
  claim succeeds == (inspect(cells, plan) returns whole and whole.problems.is_empty())
  claim if succeeds {
    result == inspect(cells, plan) and result.problems.is_empty()
  }

  claim if inspect(cells, plan) returns whole and not whole.problems.is_empty() {
    fails Problems { all } and all == whole.problems
  }

  claim if succeeds {
    every at: Position { result.times_listed(at) == Int(grid.is_filled(cells, at)) }
  }

  // No two records have identical headings.
  claim if succeeds {
    every a in 0..result.records.size {
      every b in 0..a { not rules.are_twins(result.records[a], result.records[b]) }
    }
  }

  // No record comes before the first heading of a tier, unless that tier may start late.
  claim if succeeds {
    rules.miss_no_heading(result.records, result.row_headings, :row, plan.heading_columns)
      and rules.miss_no_heading(result.records, result.column_headings, :column, plan.heading_rows)
  }

  // No subtotal is wrong, or has a cell that can't be read.
  claim if succeeds {
    every total in result.subtotals {
      total.verdict is :agrees | :within_rounding(_) | :withheld(_)
    }
  }

  found = inspect(cells, plan)
  if not found.problems.is_empty() { fail Problems { all: found.problems } }
  found
}

// Like `read`, but returns the table whatever its problems, for the caller to go through.
pub fn inspect(cells: [List<Text>], plan: Layout) -> Table fails LayoutError {
  // Only a bad layout is refused.
  claim succeeds
    == (plan.fits(cells.size, grid.width(cells)) and layout.rounding_step(plan.figures) returns _)

  // Every nonblank cell is accounted for just once, and nothing else is.
  claim if succeeds {
    every at: Position { result.times_listed(at) == Int(grid.is_filled(cells, at)) }
  }

  // Each is in the right list, with its own text.
  claim if succeeds { rules.sorts_cells(result, cells, plan) }

  // Each heading reaches as far as it should, and never past the edge of one above it.
  claim if succeeds {
    heading.are_right(result.row_headings, Side.of_rows(cells, plan, kinds.of_lines(cells, plan)))
  }

  claim if succeeds {
    heading.are_right(
      result.column_headings,
      Side.of_columns(cells, plan, kinds.of_lines(cells, plan)),
    )
  }

  // So where tiers share a column, no heading is lost or doubled, and no panel has figures beside
  // it.
  claim if succeeds { rules.puts_each_in_one_tier(result, plan) }
  claim if succeeds { rules.finds_panels(result, cells, plan) }

  // And no heading has a continuation in place of the text that it carries on.
  claim if succeeds {
    heading.are_carried_on(result.row_headings, cells, plan.continuations)
      and heading.are_carried_on(result.column_headings, cells, plan.continuations)
  }

  // A record or a subtotal has just the headings that reach it.
  claim if succeeds { rules.attaches_headings(result) }

  // Records with identical headings are reported as ambiguous, and no others are.
  claim if succeeds { rules.reports_all_twins(result.problems, result.records) }
  claim if succeeds { rules.reports_only_twins(result.problems, result.records) }

  // The lines that come before the first heading of a tier are reported, and no others are.
  claim if succeeds {
    rules.reports_missing_headings(
      result.problems, result.records, result.row_headings, :row, plan.heading_columns,
    )
  }

  claim if succeeds {
    rules.reports_missing_headings(
      result.problems, result.records, result.column_headings, :column, plan.heading_rows,
    )
  }

  // The panels that reach no record or subtotal are reported, and no others are.
  claim if succeeds {
    rules.reports_empty_panels(
      result.problems, plan.heading_columns, result.row_headings, result.records, result.subtotals,
    )
  }

  // A marked cell is a subtotal, and covers just the lines of data that its marks say. No record is
  // lost to an unlabeled total that has nothing to add up. The headings whose indents fit no tier
  // are reported, and no others are.
  claim if succeeds {
    lines = kinds.of_lines(cells, plan)
    rows = Band.read(Side.of_rows(cells, plan, lines))
    columns = Band.read(Side.of_columns(cells, plan, lines))
    rules.follows_marks(result, plan, rows, columns)
      and rules.unlabeled_totals_cover_data(result, plan, rows, columns)
      and rules.reports_strays(result.problems, rows, plan.subtotal_rows)
  }

  // A subtotal never passes for data, and nothing is counted twice in checking one.
  claim if succeeds { rules.has_no_marked_record(result, plan) }
  claim if succeeds { rules.counts_nothing_twice(result) }

  // A verdict follows from the cells that the subtotal covers, and a bad one is a problem.
  claim if succeeds and not result.subtotals.is_empty() {
    parsed = Auditor.new(cells, plan.figures, layout.rounding_step(plan.figures))
    rules.have_right_verdicts(result.subtotals, parsed.values, parsed.step)
  }

  claim if succeeds {
    rules.reports_bad_subtotals(result.problems, result.subtotals)
  }

  lines = kinds.of_lines(cells, plan)
  step = layout.rounding_step(plan.figures)
  rows = Band.read(Side.of_rows(cells, plan, lines))
  columns = Band.read(Side.of_columns(cells, plan, lines))
  row_covers = Covers.find(rows, plan.subtotal_rows)
  column_covers = Covers.find(columns, plan.subtotal_columns)
  account = kinds.account_for(cells, Kinds { rows: row_covers.kinds, columns: column_covers.kinds })
  subtotals = if account.subtotals.is_empty() {
    List<Subtotal>()  // This saves parsing the numbers.
  } else {
    auditor = Auditor.new(cells, plan.figures, step)
    audit_all(records_of(account.subtotals, rows, columns), row_covers, column_covers, auditor)
  }

  records = records_of(account.data, rows, columns)
  problems = problems_in(records, subtotals, plan, rows, columns, row_covers, column_covers)
  spec steps = Steps { rows, columns, row_covers, column_covers }
  found = Table {
    records,
    subtotals,
    heading_cells: account.headings,
    notes: account.notes,
    row_headings: rows.headings,
    column_headings: columns.headings,
    problems,
  }

  proof keeps_the_rules(found, plan, steps)
  found
}
