// Finds a table's problems.

part of unstack

import ./ambiguity
import ./strays { is_stray, stray_rows }

fn problems_in(
  records: [Record],
  subtotals: [Subtotal],
  plan: Layout,
  rows: Band,
  columns: Band,
  row_covers: Covers,
  column_covers: Covers,
) -> List<Problem> {
  proved require rows.side.direction is :row and columns.side.direction is :column
  proved require rows.over.size == rows.side.cells.size
  proved require rows.side.lines.columns.size == grid.width(rows.side.cells)
  proved require every heading in rows.headings { heading.first <= heading.last < rows.over.size }
  proved require every record in records { is_headed_by(record, rows, columns) }
  proved require every total in subtotals { total.cell.at.row < rows.over.size }
  proved require agrees_on(rows, records) and agrees_on(columns, records)
  proved require layout.have_own_names(columns.side.tiers + rows.side.tiers)
  proved require uses_own_tiers(rows) and uses_own_tiers(columns)

  claim rules.reports_strays(result, rows, plan.subtotal_rows)
  claim rules.reports_empty_panels(result, rows.side.tiers, rows.headings, records, subtotals)
  claim reports_early_lines(result, records, rows) and reports_early_lines(result, records, columns)
  claim rules.reports_all_twins(result, records) and rules.reports_only_twins(result, records)
  claim rules.reports_bad_subtotals(result, subtotals)

  // This is why records with the same headings match on their rows and on their columns.
  proof bands_share_no_tier(rows, columns)
  by_kind = ByKind {
    unused_marks: row_covers.unused.map(mark => Problem.unused_mark(:row, mark))
      + column_covers.unused.map(mark => Problem.unused_mark(:column, mark)),
    strays: stray_indents(rows, plan.subtotal_rows),
    panels: empty_panels(rows, records, subtotals),
    early_rows: missing_headings(records, rows),
    early_columns: missing_headings(records, columns),
    twins: ambiguities(records, rows, columns),
    subtotals: bad_subtotals(subtotals),
  }

  // Only an importer's proofs need this step, as slow/rely.sh shows.
  proof stay_reported(by_kind, records, subtotals, plan.subtotal_rows, rows, columns)
  by_kind.into_list()
}

data ByKind {
  unused_marks: List<Problem>,
  strays: List<Problem>,
  panels: List<Problem>,
  early_rows: List<Problem>,
  early_columns: List<Problem>,
  twins: List<Problem>,
  subtotals: List<Problem>,
}

fn ByKind.into_list(take self) -> List<Problem> {
  claim result == (old self).all()

  @unused_marks + @strays + @panels + @early_rows + @early_columns + @twins + @subtotals
}

fn stray_indents(rows: Band, marks: [Mark]) -> List<Problem> {
  proved require rows.over.size == rows.side.cells.size
  proved require rows.side.lines.columns.size == grid.width(rows.side.cells)

  claim rules.reports_strays(result, rows, marks)
  claim every problem in result { problem is :stray_indent(_, _) }

  var problems = List<Problem>()
  for column in 0..rows.side.lines.columns.size {
    invariant every at: Position {
      if at.column < column and is_stray(rows, marks, at) { rules.lists_stray(problems, at) }
    }

    listed = stray_rows(rows, marks, column)
    if not listed.is_empty() { problems.push(:stray_indent(column, listed)) }
  }

  problems
}

fn empty_panels(band: Band, records: [Record], subtotals: [Subtotal]) -> List<Problem> {
  proved require every heading in band.headings { heading.first <= heading.last < band.over.size }
  proved require every record in records { record.at.row < band.over.size }
  proved require every total in subtotals { total.cell.at.row < band.over.size }

  claim rules.reports_empty_panels(result, band.side.tiers, band.headings, records, subtotals)
  claim every problem in result { problem is :empty_panel(_, _) }

  var problems = List<Problem>()
  for tier in band.side.tiers {
    if not tier.holds_panels { continue }
    rows = empty_panel_rows(tier, band, records, subtotals)
    if not rows.is_empty() { problems.push(:empty_panel(tier.at, rows)) }
  }

  problems
}

// Returns the first row of each heading in a tier that reaches no record or subtotal.
fn empty_panel_rows(
  tier: Tier,
  band: Band,
  records: [Record],
  subtotals: [Subtotal],
) -> List<Size> {
  proved require every heading in band.headings { heading.first <= heading.last < band.over.size }
  proved require every record in records { record.at.row < band.over.size }
  proved require every total in subtotals { total.cell.at.row < band.over.size }

  claim every row: Size {
    result.has(row) == rules.heads_nothing(tier, row, band.headings, records, subtotals)
  }

  is_used = rows_with_figures(band.over.size, records, subtotals)
  var rows = List<Size>()
  for heading in band.headings {
    if heading.tier != tier.name { continue }
    is_empty = not is_used[heading.first..=heading.last].has(true)

    // An importer's proofs need to be shown each cell's row.
    prove every record in records { is_used[record.at.row] }
    prove every total in subtotals { is_used[total.cell.at.row] }
    if is_empty { rows.push(heading.first) }
  }

  rows
}

fn rows_with_figures(row_count: Size, records: [Record], subtotals: [Subtotal]) -> List<Bool> {
  proved require every record in records { record.at.row < row_count }
  proved require every total in subtotals { total.cell.at.row < row_count }

  claim result.size == row_count
  claim every row, is_used in result {
    is_used
      == ((any record in records { record.at.row == row })
        or any total in subtotals { total.cell.at.row == row })
  }

  var is_used = List.filled(row_count, false)
  for record in records { is_used[record.at.row] = true }
  for total in subtotals { is_used[total.cell.at.row] = true }
  is_used
}

fn missing_headings(records: [Record], band: Band) -> List<Problem> {
  proved require agrees_on(band, records)

  claim reports_early_lines(result, records, band)
  claim every problem in result {
    problem is :missing_heading(_, own, _) and own == band.side.direction
  }

  direction = band.side.direction
  tiers = band.side.tiers
  var has_record = List.filled(band.over.size, false)
  for index, record in records {
    invariant every line, is_used in has_record {
      is_used == any done in records[..index] { direction.line_of(done.at) == line }
    }

    has_record[direction.line_of(record.at)] = true
  }

  var problems = List<Problem>()
  for depth, tier in tiers {
    // The tiers that are done have all of their lines listed.
    invariant every done in 0..depth {
      every line: Size {
        if rules.misses_heading(line, done, records, band.headings, direction, tiers) {
          rules.lists_line(problems, tiers[done].name, direction, line)
        }
      }
    }

    if tier.may_start_late { continue }
    lines = band.early_lines(depth, has_record)
    prove every line: Size {
      lines.has(line) == rules.misses_heading(line, depth, records, band.headings, direction, tiers)
    }

    if not lines.is_empty() { problems.push(:missing_heading(tier.name, direction, lines)) }
  }

  problems
}

fn ambiguities(records: [Record], rows: Band, columns: Band) -> List<Problem> {
  proved require share_no_tier(rows, columns)
  proved require every record in records { is_headed_by(record, rows, columns) }

  claim rules.reports_all_twins(result, records) and rules.reports_only_twins(result, records)
  claim every problem in result { problem is :ambiguous(_) }

  row_numbers = ambiguity.number_paths(rows.over.map(path => heading.names(path)))
  column_numbers = ambiguity.number_paths(columns.over.map(path => heading.names(path)))
  keys = records.map(record => (row_numbers[record.at.row], column_numbers[record.at.column]))
  prove every a in 0..records.size {
    every b in 0..a {
      (keys[a] == keys[b]) == rules.are_twins(records[a], records[b])
    }
  } by {
    twins_match_on_both_sides(records[a], records[b], rows, columns)
  }

  ambiguity.equal_groups(keys).map(group => Problem.ambiguous(group.map(at => records[at].at)))
}

fn bad_subtotals(subtotals: [Subtotal]) -> List<Problem> {
  claim rules.reports_bad_subtotals(result, subtotals)
  claim every problem in result { problem is :wrong_subtotal(_, _) | :unchecked_subtotal(_, _) }

  subtotals.filter_map(problem_with)
}

fn problem_with(subtotal: Subtotal) -> Problem? {
  match subtotal.verdict {
    :agrees | :within_rounding(_) | :withheld(_) => none
    :differs(sum) => :wrong_subtotal(subtotal.cell.at, sum)
    :not_a_number(cell) => :unchecked_subtotal(subtotal.cell.at, cell)
  }
}
