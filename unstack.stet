// Turns a grid with several tiers of row and column headings into plain records.

pub module

// No grid or layout can make a call panic or run forever, here or in the libraries that it uses.
must not panic
must terminate

part src/proofs/unstack, src/proofs/sharing, src/proofs/continuation

import ./src/ambiguity
import ./src/audit { Auditor, Tally }
import ./src/band { Band }
import ./src/cover { Covers }
import ./src/figure
import ./src/grid
import ./src/heading
import ./src/kinds
import ./src/layout
import ./src/rules
import ./src/sharing
import ./src/side { Side }
import ./src/strays { is_stray, stray_rows }

pub type Layout = layout.Layout
pub type Tier = layout.Tier
pub type Indent = layout.Indent
pub type Mark = layout.Mark
pub type Fixed = layout.Fixed
pub type Figures = layout.Figures
pub type DecimalMark = figure.DecimalMark
pub type Direction = layout.Direction
pub type LayoutError = layout.LayoutError
pub type Position = grid.Position
pub type Cell = grid.Cell
pub type Heading = heading.Heading
pub type Verdict = audit.Verdict

pub data Record {
  at: Position,
  // The cell's text, without the space around it.
  value: Text,
  // The row's headings and then the column's, each from the outermost in. A tier is left out if
  // none of its headings reaches the cell.
  headings: List<Frozen<Heading>>,
}

// Returns the record's heading in the named tier, or none if it has none there.
pub fn Record.heading(self, tier: Str) -> Str? {
  for heading in @headings {
    if heading.tier == tier { return heading.text }
  }

  none
}

pub data Subtotal {
  cell: Record,
  // It covers the cells where these cross. They're lines of data, and never other subtotals.
  rows: Frozen<List<Size>>,
  columns: Frozen<List<Size>>,
  verdict: Verdict,
}

// A reason not to trust the records as they are.
pub type Problem =
  // These data cells have identical headings.
  | ambiguous(List<Position>)
  // This subtotal isn't what its cells add up to, which is the text.
  | wrong_subtotal(Position, Text)
  // This subtotal can't be checked, since the second cell isn't a number.
  | unchecked_subtotal(Position, Position)
  // The mark found no line, so subtotals that are spelled another way may be among the records.
  | unused_mark(Direction, Mark)
  // These rows or columns come before the named tier's first heading under their parents. If the
  // tier's headings are centered, other records have the wrong ones.
  | missing_heading(Text, Direction, List<Size>)
  // In this column, the headings on these rows have an indent that fits no tier.
  | stray_indent(Size, List<Size>)
  // In this column, the panels on these rows reach no data or subtotal cell. Each is likely to be a
  // footer, or the upper of two panel headings.
  | empty_panel(Size, List<Size>)

pub Problem is Shown {
  fn text(self) -> Text {
    match self {
      :ambiguous(cells) => "{cells.map(at => "{at}").join(", ")} have identical headings"
      :wrong_subtotal(at, sum) => "the subtotal in {at} differs from its cells' sum of {sum}"
      :unchecked_subtotal(at, cell) => "can't check the subtotal in {at}: {cell} isn't a number"
      :unused_mark(direction, mark) => "the mark {mark} finds no {direction.name}"
      :missing_heading(tier, direction, lines) => {
        names = lines.map(line => match direction {
          :row => grid.row_name(line)
          :column => grid.column_name(line)
        })

        (plural, verb) = if lines.size == 1 { ("", "has") } else { ("s", "have") }
        "{direction.name}{plural} {names.join(", ")} {verb} no {tier}"
      }
      :stray_indent(column, rows) =>
        in_column(column, rows, "has a stray indent", "have stray indents")
      :empty_panel(column, rows) => in_column(column, rows, "is an empty panel", "are empty panels")
    }
  }
}

fn in_column(column: Size, rows: [Size], of_one: Str, of_many: Str) -> Text {
  names = rows.map(grid.row_name).join(", ")
  said = if rows.size == 1 { "row {names} {of_one}" } else { "rows {names} {of_many}" }
  "{said} in column {grid.column_name(column)}"
}

// How `read` fails on a table that has any.
pub data Problems { all: List<Problem> }

pub Problems is Shown {
  fn text(self) -> Text { @all.map(problem => "{problem}").join("; ") }
}

// Every nonblank cell is in just one of the first lists, and they're all in reading order.
pub data Table {
  records: List<Record>,
  subtotals: List<Subtotal>,
  // These include headings that are repeated or carried on, and the corner where the two bands
  // cross.
  heading_cells: List<Cell>,
  notes: List<Cell>,
  // Each heading with its reach, a tier at a time.
  row_headings: List<Frozen<Heading>>,
  column_headings: List<Frozen<Heading>>,
  problems: List<Problem>,
}

// How many times a cell is listed, as a record, a subtotal, a heading or a note.
pub spec fn Table.times_listed(self, at: Position) -> Int {
  @records.count(record => record.at == at)
    + @subtotals.count(total => total.cell.at == at)
    + @heading_cells.count(cell => cell.at == at)
    + @notes.count(cell => cell.at == at)
}

// Reads a grid, which is a list of rows that may differ in length. Fails if it has any problem.
pub fn read(cells: [List<Text>], plan: Layout) -> Table fails LayoutError | Problems {
  // It returns the table that `inspect` does, just when that lists no problem.
  claim succeeds == (inspect(cells, plan) returns whole and whole.problems.is_empty())
  claim if succeeds {
    result == inspect(cells, plan) and result.problems.is_empty()
  }

  claim if inspect(cells, plan) returns whole and not whole.problems.is_empty() {
    fails Problems { all } and all == whole.problems
  }

  claim if succeeds {
    every at: Position { result.times_listed(at) == Int(grid.is_filled(cells, at)) }
  }

  // No two records have identical headings.
  claim if succeeds {
    every a in 0..result.records.size {
      every b in 0..a { not rules.are_twins(result.records[a], result.records[b]) }
    }
  }

  // No record comes before the first heading of a tier, unless that tier may start late.
  claim if succeeds {
    rules.miss_no_heading(result.records, result.row_headings, :row, plan.heading_columns)
      and rules.miss_no_heading(result.records, result.column_headings, :column, plan.heading_rows)
  }

  // No subtotal is wrong, or has a cell that can't be read.
  claim if succeeds {
    every total in result.subtotals {
      total.verdict is :agrees | :within_rounding(_) | :withheld(_)
    }
  }

  found = inspect(cells, plan)
  if not found.problems.is_empty() { fail Problems { all: found.problems } }
  found
}

// Like `read`, but returns the table whatever its problems, for the caller to go through.
pub fn inspect(cells: [List<Text>], plan: Layout) -> Table fails LayoutError {
  // Only a bad layout is refused.
  claim succeeds
    == (plan.fits(cells.size, grid.width(cells)) and layout.rounding_step(plan.figures) returns _)

  // Every nonblank cell is accounted for just once, and nothing else is.
  claim if succeeds {
    every at: Position { result.times_listed(at) == Int(grid.is_filled(cells, at)) }
  }

  // Each is in the right list, with its own text.
  claim if succeeds { rules.sorts_cells(result, cells, plan) }

  // Each heading reaches as far as it should, and never past the edge of one above it.
  claim if succeeds {
    heading.are_right(result.row_headings, Side.of_rows(cells, plan, kinds.of_lines(cells, plan)))
  }

  claim if succeeds {
    heading.are_right(
      result.column_headings,
      Side.of_columns(cells, plan, kinds.of_lines(cells, plan)),
    )
  }

  // So where tiers share a column, no heading is lost or doubled, and no panel has figures beside
  // it.
  claim if succeeds { rules.puts_each_in_one_tier(result, plan) }
  claim if succeeds { rules.finds_panels(result, cells, plan) }

  // And no heading has a continuation in place of the text that it carries on.
  claim if succeeds {
    heading.are_carried_on(result.row_headings, cells, plan.continuations)
      and heading.are_carried_on(result.column_headings, cells, plan.continuations)
  }

  // A record or a subtotal has just the headings that reach it.
  claim if succeeds { rules.attaches_headings(result) }

  // Records with identical headings are reported as ambiguous, and no others are.
  claim if succeeds { rules.reports_all_twins(result.problems, result.records) }
  claim if succeeds { rules.reports_only_twins(result.problems, result.records) }

  // The lines that come before the first heading of a tier are reported, and no others are.
  claim if succeeds {
    rules.reports_missing_headings(
      result.problems, result.records, result.row_headings, :row, plan.heading_columns,
    )
  }

  claim if succeeds {
    rules.reports_missing_headings(
      result.problems, result.records, result.column_headings, :column, plan.heading_rows,
    )
  }

  // The headings whose indents fit no tier are reported, and no others are.
  claim if succeeds {
    unmarked = kinds.of_lines(cells, plan)
    down = Band.read(Side.of_rows(cells, plan, unmarked))
    rules.reports_strays(result.problems, down, plan.subtotal_rows)
  }

  // So are the panels that reach no record or subtotal.
  claim if succeeds {
    rules.reports_empty_panels(
      result.problems, plan.heading_columns, result.row_headings, result.records, result.subtotals,
    )
  }

  // A marked cell is a subtotal, and covers just the lines of data that its marks say.
  claim if succeeds {
    unmarked = kinds.of_lines(cells, plan)
    down = Band.read(Side.of_rows(cells, plan, unmarked))
    across = Band.read(Side.of_columns(cells, plan, unmarked))
    rules.follows_marks(result, plan, down, across)
  }

  // No record is lost to an unlabeled total that has nothing to add up.
  claim if succeeds {
    unmarked = kinds.of_lines(cells, plan)
    down = Band.read(Side.of_rows(cells, plan, unmarked))
    across = Band.read(Side.of_columns(cells, plan, unmarked))
    rules.unlabeled_totals_cover_data(result, plan, down, across)
  }

  // A subtotal never passes for data, and nothing is counted twice in checking one.
  claim if succeeds { rules.has_no_marked_record(result, plan) }
  claim if succeeds { rules.counts_nothing_twice(result) }

  // A verdict follows from the cells that the subtotal covers, and a bad one is a problem.
  claim if succeeds and not result.subtotals.is_empty() {
    parsed = Auditor.new(cells, plan.figures, layout.rounding_step(plan.figures))
    rules.have_right_verdicts(result.subtotals, parsed.values, parsed.step)
  }

  claim if succeeds {
    rules.reports_bad_subtotals(result.problems, result.subtotals)
  }

  lines = kinds.of_lines(cells, plan)
  step = layout.rounding_step(plan.figures)
  rows = Band.read(Side.of_rows(cells, plan, lines))
  columns = Band.read(Side.of_columns(cells, plan, lines))
  indents = stray_indents(rows, plan.subtotal_rows)
  spec (left, top) = (rows, columns)
  row_covers = Covers.find(rows, plan.subtotal_rows)
  column_covers = Covers.find(columns, plan.subtotal_columns)
  marked = kinds.Kinds { rows: row_covers.kinds, columns: column_covers.kinds }
  account = kinds.account_for(cells, marked)
  subtotals = if account.subtotals.is_empty() {
    List<Subtotal>()  // This saves parsing the numbers.
  } else {
    auditor = Auditor.new(cells, plan.figures, step)
    audit_all(records_of(account.subtotals, rows, columns), row_covers, column_covers, auditor)
  }

  records = records_of(account.data, rows, columns)
  proof bands_share_no_tier(rows, columns, plan.heading_columns, plan.heading_rows)
  panels = empty_panels(plan.heading_columns, rows, records, subtotals)
  early_rows = missing_headings(records, rows, :row, plan.heading_columns)
  early_columns = missing_headings(records, columns, :column, plan.heading_rows)
  spec (in_rows, in_columns, of_strays, of_panels) = (early_rows, early_columns, indents, panels)
  problems = row_covers.unused.map(mark => Problem.unused_mark(:row, mark))
    + column_covers.unused.map(mark => Problem.unused_mark(:column, mark))
    + indents
    + panels
    + early_rows
    + early_columns
    + ambiguities(records, rows, columns)
    + bad_subtotals(subtotals)
  proof stay_reported(in_rows, problems, records, left.headings, :row, plan.heading_columns)
  proof stay_reported(in_columns, problems, records, top.headings, :column, plan.heading_rows)
  proof strays_stay_reported(of_strays, problems, left, plan.subtotal_rows)
  found = Table {
    records,
    subtotals,
    heading_cells: account.headings,
    notes: account.notes,
    row_headings: rows.headings,
    column_headings: columns.headings,
    problems,
  }

  proof panels_stay_reported(of_panels, found, plan.heading_columns)
  proof headings_are_in_one_tier(found, plan, left.side)
  proof headings_are_carried_on(left.headings, left.side)
  proof headings_are_carried_on(top.headings, top.side)
  proof panels_have_no_figures(found, plan, left.side)
  proof marks_are_followed(found, plan, left, top, row_covers, column_covers, marked)
  proof unlabeled_totals_have_parts(found, plan, left, top)
  proof no_record_is_marked(found, plan, left, top)
  proof covered_cells_are_data(found, plan, left, top, row_covers, column_covers, marked)
  found
}

fn records_of(cells: [Cell], rows: Band, columns: Band) -> List<Record> {
  proved require every cell in cells {
    cell.at.row < rows.over.size and cell.at.column < columns.over.size
  }

  claim result.size == cells.size
  claim every index, record in result {
    record.at == cells[index].at
      and record.value == grid.trim(cells[index].text)
      and record.headings == rows.over[record.at.row] + columns.over[record.at.column]
  }

  claim every at: Position {
    result.count(record => record.at == at) == cells.count(cell => cell.at == at)
  }

  var records = List<Record>()
  for cell in cells {
    headings = rows.over[cell.at.row] + columns.over[cell.at.column]
    records.push(Record { at: cell.at, value: grid.trim(cell.text), headings })
  }

  records
}

fn audit_all(cells: [Record], down: Covers, across: Covers, auditor: Auditor) -> List<Subtotal> {
  proved require every cell in cells {
    cell.at.row < auditor.values.size and cell.at.column < auditor.values[cell.at.row].size
  }

  proved require every _, covered in down.found.lines {
    every row in covered.value { row < auditor.values.size }
  }

  claim rules.have_right_verdicts(result, auditor.values, auditor.step)
  claim result.size == cells.size
  claim every index, total in result {
    total.cell == cells[index]
      and down.gives(total.cell.at.row, total.rows.value)
      and across.gives(total.cell.at.column, total.columns.value)
  }

  claim every at: Position {
    result.count(total => total.cell.at == at) == cells.count(record => record.at == at)
  }

  // Subtotals that cover the same cells share a sum, which is only kept once it has been repeated.
  var subtotals = List<Subtotal>(), tallies = Map<Position, Tally>()
  for cell in cells {
    invariant every at, tally in tallies {
      tally.is_right(auditor.values)
        and down.gives(at.row, tally.rows.value)
        and across.gives(at.column, tally.columns.value)
    }

    (rows, columns) = (down.of(cell.at.row), across.of(cell.at.column))
    first = Position { row: down.original(cell.at.row), column: across.original(cell.at.column) }
    tally = if first == cell.at {
      auditor.add_up(rows, columns)
    } else {
      tallies.get_or_insert_by(first, () => auditor.add_up(rows, columns))
    }

    subtotals.push(Subtotal { cell, rows, columns, verdict: auditor.check(cell.at, tally) })
  }

  subtotals
}

fn stray_indents(rows: Band, marks: [Mark]) -> List<Problem> {
  proved require rows.over.size == rows.side.cells.size
  proved require rows.side.lines.columns.size == grid.width(rows.side.cells)

  claim rules.reports_strays(result, rows, marks)
  claim every problem in result { problem is :stray_indent(_, _) }

  var problems = List<Problem>()
  for column in 0..rows.side.lines.columns.size {
    invariant every at: Position {
      if at.column < column and is_stray(rows, marks, at) { rules.lists_stray(problems, at) }
    }

    listed = stray_rows(rows, marks, column)
    if not listed.is_empty() { problems.push(:stray_indent(column, listed)) }
  }

  problems
}

fn empty_panels(
  tiers: [Tier],
  band: Band,
  records: [Record],
  subtotals: [Subtotal],
) -> List<Problem> {
  proved require every heading in band.headings { heading.first <= heading.last < band.over.size }
  proved require every record in records { record.at.row < band.over.size }
  proved require every total in subtotals { total.cell.at.row < band.over.size }

  claim rules.reports_empty_panels(result, tiers, band.headings, records, subtotals)
  claim every problem in result { problem is :empty_panel(_, _) }

  var problems = List<Problem>()
  for tier in tiers {
    if not tier.holds_panels { continue }
    rows = empty_panel_rows(tier, band, records, subtotals)
    if not rows.is_empty() { problems.push(:empty_panel(tier.at, rows)) }
  }

  problems
}

// Returns the first row of each heading in a tier that reaches no record or subtotal.
fn empty_panel_rows(
  tier: Tier,
  band: Band,
  records: [Record],
  subtotals: [Subtotal],
) -> List<Size> {
  proved require every heading in band.headings { heading.first <= heading.last < band.over.size }
  proved require every record in records { record.at.row < band.over.size }
  proved require every total in subtotals { total.cell.at.row < band.over.size }

  claim every row: Size {
    result.has(row) == rules.heads_nothing(tier, row, band.headings, records, subtotals)
  }

  is_used = rows_with_figures(band.over.size, records, subtotals)
  var rows = List<Size>()
  for heading in band.headings {
    if heading.tier != tier.name { continue }
    is_empty = not is_used[heading.first..=heading.last].has(true)

    // An importer's proofs need to be shown each cell's row.
    prove every record in records { is_used[record.at.row] }
    prove every total in subtotals { is_used[total.cell.at.row] }
    if is_empty { rows.push(heading.first) }
  }

  rows
}

fn rows_with_figures(row_count: Size, records: [Record], subtotals: [Subtotal]) -> List<Bool> {
  proved require every record in records { record.at.row < row_count }
  proved require every total in subtotals { total.cell.at.row < row_count }

  claim result.size == row_count
  claim every row, is_used in result {
    is_used
      == ((any record in records { record.at.row == row })
        or any total in subtotals { total.cell.at.row == row })
  }

  var is_used = List.filled(row_count, false)
  for record in records { is_used[record.at.row] = true }
  for total in subtotals { is_used[total.cell.at.row] = true }
  is_used
}

fn missing_headings(
  records: [Record],
  band: Band,
  direction: Direction,
  tiers: [Tier],
) -> List<Problem> {
  proved require band.side.tiers == tiers
  proved require every record in records { direction.line_of(record.at) < band.over.size }
  proved require every a in records {
    every b in records {
      band.runs_match_headings(direction.line_of(a.at), direction.line_of(b.at))
    }
  }

  claim rules.reports_missing_headings(result, records, band.headings, direction, tiers)
  claim every problem in result { problem is :missing_heading(_, own, _) and own == direction }

  var has_record = List.filled(band.over.size, false)
  for index, record in records {
    invariant every line, is_used in has_record {
      is_used == any done in records[..index] { direction.line_of(done.at) == line }
    }

    has_record[direction.line_of(record.at)] = true
  }

  var problems = List<Problem>()
  for depth, tier in tiers {
    // The tiers that are done have all of their lines listed.
    invariant every done in 0..depth {
      every line: Size {
        if rules.misses_heading(line, done, records, band.headings, direction, tiers) {
          rules.lists_line(problems, tiers[done].name, direction, line)
        }
      }
    }

    if tier.may_start_late { continue }
    lines = band.early_lines(depth, has_record)
    prove every line: Size {
      lines.has(line) == rules.misses_heading(line, depth, records, band.headings, direction, tiers)
    }

    if not lines.is_empty() { problems.push(:missing_heading(tier.name, direction, lines)) }
  }

  problems
}

fn ambiguities(records: [Record], rows: Band, columns: Band) -> List<Problem> {
  proved require share_no_tier(rows, columns)
  proved require every record in records { is_headed_by(record, rows, columns) }

  claim rules.reports_all_twins(result, records) and rules.reports_only_twins(result, records)
  claim every problem in result { problem is :ambiguous(_) }

  row_numbers = ambiguity.number_paths(rows.over.map(path => heading.names(path)))
  column_numbers = ambiguity.number_paths(columns.over.map(path => heading.names(path)))
  keys = records.map(record => (row_numbers[record.at.row], column_numbers[record.at.column]))
  prove every a in 0..records.size {
    every b in 0..a {
      (keys[a] == keys[b]) == rules.are_twins(records[a], records[b])
    }
  } by {
    twins_match_on_both_sides(records[a], records[b], rows, columns)
  }

  ambiguity.equal_groups(keys).map(group => Problem.ambiguous(group.map(at => records[at].at)))
}

fn bad_subtotals(subtotals: [Subtotal]) -> List<Problem> {
  claim rules.reports_bad_subtotals(result, subtotals)
  claim every problem in result { problem is :wrong_subtotal(_, _) | :unchecked_subtotal(_, _) }

  subtotals.filter_map(problem_with)
}

fn problem_with(subtotal: Subtotal) -> Problem? {
  match subtotal.verdict {
    :agrees | :within_rounding(_) | :withheld(_) => none
    :differs(sum) => :wrong_subtotal(subtotal.cell.at, sum)
    :not_a_number(cell) => :unchecked_subtotal(subtotal.cell.at, cell)
  }
}
