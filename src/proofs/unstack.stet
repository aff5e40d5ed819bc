// Gets from the two bands to the rules about a whole table.

part of unstack

import ../label
import ../marks

spec fn is_headed_by(record: Record, rows: Band, columns: Band) -> Bool {
  record.at.row < rows.over.size
    and record.at.column < columns.over.size
    and record.headings == rows.over[record.at.row] + columns.over[record.at.column]
}

spec fn share_no_tier(rows: Band, columns: Band) -> Bool {
  every down in rows.over {
    every across in columns.over {
      every a in down {
        every b in across { a.tier != b.tier }
      }
    }
  }
}

spec fn uses_only(band: Band, tiers: [Tier]) -> Bool {
  every path in band.over {
    every each in path { each.value.depth(tiers) >= 0 }
  }
}

proof fn bands_share_no_tier(rows: Band, columns: Band, down: [Tier], across: [Tier]) {
  require layout.have_own_names(across + down), uses_only(rows, down), uses_only(columns, across)
  claim share_no_tier(rows, columns)
}

// A record's headings show where the row's end and the column's begin, by the names of their tiers.
proof fn twins_match_on_both_sides(a: Record, b: Record, rows: Band, columns: Band) {
  require share_no_tier(rows, columns),
    is_headed_by(a, rows, columns),
    is_headed_by(b, rows, columns)
  claim rules.are_twins(a, b)
    == (heading.names_of(rows.over[a.at.row]) == heading.names_of(rows.over[b.at.row])
      and heading.names_of(columns.over[a.at.column])
        == heading.names_of(columns.over[b.at.column]))
}

// One side's missing headings are still reported rightly among problems of other kinds.
proof fn stay_reported(
  own: [Problem],
  all: [Problem],
  records: [Record],
  headings: [Frozen<Heading>],
  direction: Direction,
  tiers: [Tier],
) {
  require rules.reports_missing_headings(own, records, headings, direction, tiers)
  require every problem in own { all.has(problem) }
  require every problem in all {
    if problem is :missing_heading(_, theirs, _) and theirs == direction { own.has(problem) }
  }

  claim rules.reports_missing_headings(all, records, headings, direction, tiers)
}

proof fn strays_stay_reported(own: [Problem], all: [Problem], rows: Band, given: [Mark]) {
  require rules.reports_strays(own, rows, given)
  require every problem in own { all.has(problem) }
  require every problem in all {
    if problem is :stray_indent(_, _) { own.has(problem) }
  }

  claim rules.reports_strays(all, rows, given)
}

proof fn panels_stay_reported(own: [Problem], found: Table, tiers: [Tier]) {
  require rules.reports_empty_panels(own, tiers, found.row_headings, found.records, found.subtotals)
  require every problem in own { found.problems.has(problem) }
  require every problem in found.problems {
    if problem is :empty_panel(_, _) { own.has(problem) }
  }

  claim rules.reports_empty_panels(
    found.problems, tiers, found.row_headings, found.records, found.subtotals,
  )
}

spec fn has_role(at: Position, wanted: kinds.Role, lines: kinds.Kinds) -> Bool {
  at.row < lines.rows.size
    and at.column < lines.columns.size
    and kinds.role(lines.rows[at.row], lines.columns[at.column]) == wanted
}

spec fn is_unmarked(lines: kinds.Kinds) -> Bool {
  not lines.rows.has(:subtotal) and not lines.columns.has(:subtotal)
}

proof fn marks_are_followed(
  found: Table,
  plan: Layout,
  rows: Band,
  columns: Band,
  down: Covers,
  across: Covers,
  after: kinds.Kinds,
) {
  require not rows.side.kinds().has(:subtotal), not columns.side.kinds().has(:subtotal)
  require after.rows == down.kinds, after.columns == across.kinds
  require down.are_right(rows, plan.subtotal_rows)
  require across.are_right(columns, plan.subtotal_columns)
  require every record in found.records { has_role(record.at, :data, after) }
  require every total in found.subtotals {
    has_role(total.cell.at, :subtotal, after)
      and down.gives(total.cell.at.row, total.rows.value)
      and across.gives(total.cell.at.column, total.columns.value)
  }

  claim rules.follows_marks(found, plan, rows, columns)
}

proof fn unlabeled_totals_have_parts(found: Table, plan: Layout, rows: Band, columns: Band) {
  require rules.follows_marks(found, plan, rows, columns)
  claim rules.unlabeled_totals_cover_data(found, plan, rows, columns)

  prove every total in found.subtotals {
    (total.rows.value.size > 0 or marks.is_declared(rows, plan.subtotal_rows, total.cell.at.row))
      and (total.columns.value.size > 0
        or marks.is_declared(columns, plan.subtotal_columns, total.cell.at.column))
  } by {
    line_has_a_part(total.rows.value, total.cell.at.row, rows, plan.subtotal_rows)
    line_has_a_part(total.columns.value, total.cell.at.column, columns, plan.subtotal_columns)
  }
}

proof fn line_has_a_part(covered: [Size], total: Size, band: Band, given: [Mark]) {
  require marks.are_covered(covered, total, band, given)
  claim covered.size > 0 or marks.is_declared(band, given, total)

  if marks.is_declared(band, given, total) { return }
  depths = range_list(0, band.texts.size)
  if depths.first_where(depth => marks.is_own_line(band, given, depth, total)) is some(depth) {
    // The last child has none of its own, so it's data.
    last = range_list(0, band.over.size).find_last_where(line => {
      marks.are_together(band, depth + 1, total, line) and marks.can_be_child(band, given, line)
    })

    prove last is not none
    if last is some(child) {
      prove total < child
      prove not marks.heading_at(band, given, depth, child).key.is_empty()
      prove every inner in 0..band.texts.size { not marks.is_own_line(band, given, inner, child) }
      prove not marks.is_total(band, given, child) and marks.takes_in(band, given, total, child)
      prove covered.has(child)
    }
  }
}

proof fn no_record_is_marked(found: Table, plan: Layout, rows: Band, columns: Band) {
  require found.row_headings == rows.headings and found.column_headings == columns.headings
  require rows.has_texts_of_its_headings()
  require columns.has_texts_of_its_headings()
  require every record in found.records { not rules.is_on_a_total(record.at, plan, rows, columns) }
  claim rules.has_no_marked_record(found, plan)

  prove every record in found.records {
    rules.is_plain(record.at.row, rows.headings, plan.subtotal_rows)
      and rules.is_plain(record.at.column, columns.headings, plan.subtotal_columns)
  } by {
    // For the record's row.
    line_is_plain(record.at.row, rows, plan.subtotal_rows)

    // The same argument holds for its column.
    line_is_plain(record.at.column, columns, plan.subtotal_columns)
  }
}

proof fn line_is_plain(line: Size, band: Band, given: [Mark]) {
  require band.has_texts_of_its_headings(), not marks.is_total(band, given, line)
  claim rules.is_plain(line, band.headings, given)
}

proof fn covered_cells_are_data(
  found: Table,
  plan: Layout,
  rows: Band,
  columns: Band,
  down: Covers,
  across: Covers,
  after: kinds.Kinds,
) {
  require not rows.side.kinds().has(:subtotal), not columns.side.kinds().has(:subtotal)
  require after.rows == down.kinds, after.columns == across.kinds
  require down.are_right(rows, plan.subtotal_rows)
  require across.are_right(columns, plan.subtotal_columns)
  require rules.follows_marks(found, plan, rows, columns)
  require every cell in found.notes { has_role(cell.at, :note, after) }
  require every cell in found.heading_cells { has_role(cell.at, :heading, after) }
  require every total in found.subtotals { has_role(total.cell.at, :subtotal, after) }
  claim rules.counts_nothing_twice(found)
}
