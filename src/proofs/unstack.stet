// Gets from the two bands to the rules about a whole table.

part of unstack

import ../label
import ../marks

spec fn has_role(at: Position, wanted: kinds.Role, lines: Kinds) -> Bool {
  at.row < lines.rows.size
    and at.column < lines.columns.size
    and kinds.role(lines.rows[at.row], lines.columns[at.column]) == wanted
}

spec fn is_unmarked(lines: Kinds) -> Bool {
  not lines.rows.has(:subtotal) and not lines.columns.has(:subtotal)
}

// Whether each cell is in the list that its lines call for once they're marked, and each subtotal
// has the lines that were found for it.
spec fn follows_covers(found: Table, row_covers: Covers, column_covers: Covers) -> Bool {
  marked = Kinds { rows: row_covers.kinds, columns: column_covers.kinds }
  (every cell in found.notes { has_role(cell.at, :note, marked) })
    and (every cell in found.heading_cells { has_role(cell.at, :heading, marked) })
    and (every record in found.records { has_role(record.at, :data, marked) })
    and every total in found.subtotals {
      has_role(total.cell.at, :subtotal, marked)
        and row_covers.gives(total.cell.at.row, total.rows.value)
        and column_covers.gives(total.cell.at.column, total.columns.value)
    }
}

// What `inspect` worked out on its way to a table, which takes the bands' headings from it.
spec data Steps { rows: Band, columns: Band, row_covers: Covers, column_covers: Covers }

// The rules that don't follow at once from the claims of the functions that `inspect` calls.
proof fn keeps_the_rules(found: Table, plan: Layout, steps: Steps) {
  (rows, columns) = (steps.rows, steps.columns)
  (row_covers, column_covers) = (steps.row_covers, steps.column_covers)
  (cells, lines) = (rows.side.cells, rows.side.lines)

  require rows.side.direction is :row, rows.side.tiers == plan.heading_columns
  require rows.side.continuations.listed == plan.continuations
  require columns.side.direction is :column, columns.side.is_from(cells, plan, lines)
  require layout.can_share(rows.side.tiers)
  require layout.have_own_names(rows.side.tiers), layout.have_own_names(columns.side.tiers)
  require are_on_tiers(lines.rows, plan.heading_rows), are_on_tiers(lines.columns, rows.side.tiers)
  require is_sorted_by(found, cells, lines)
  require every at: Position { found.times_listed(at) == Int(grid.is_filled(cells, at)) }
  require found.row_headings == rows.headings, found.column_headings == columns.headings
  require heading.are_right(rows.headings, rows.side), rows.has_texts_of_its_headings()
  require heading.are_right(columns.headings, columns.side), columns.has_texts_of_its_headings()
  require row_covers.are_right(rows, plan.subtotal_rows)
  require column_covers.are_right(columns, plan.subtotal_columns)
  require follows_covers(found, row_covers, column_covers)

  claim rules.puts_each_in_one_tier(found, plan) and rules.finds_panels(found, cells, plan)
  claim heading.are_carried_on(found.row_headings, cells, plan.continuations)
  claim heading.are_carried_on(found.column_headings, cells, plan.continuations)
  claim rules.follows_marks(found, plan, rows, columns)
  claim rules.unlabeled_totals_cover_data(found, plan, rows, columns)
  claim rules.has_no_marked_record(found, plan) and rules.counts_nothing_twice(found)

  headings_are_in_one_tier(found, plan, rows.side)
  panels_have_no_figures(found, plan, rows.side)
  headings_are_carried_on(rows.headings, rows.side)

  // The same argument holds for the columns.
  headings_are_carried_on(columns.headings, columns.side)
  unlabeled_totals_have_parts(found, plan, rows, columns)
  no_record_is_marked(found, plan, rows, columns)
}

proof fn unlabeled_totals_have_parts(found: Table, plan: Layout, rows: Band, columns: Band) {
  require rules.follows_marks(found, plan, rows, columns)
  claim rules.unlabeled_totals_cover_data(found, plan, rows, columns)

  prove every total in found.subtotals {
    (total.rows.value.size > 0 or marks.is_declared(rows, plan.subtotal_rows, total.cell.at.row))
      and (total.columns.value.size > 0
        or marks.is_declared(columns, plan.subtotal_columns, total.cell.at.column))
  } by {
    line_has_a_part(total.rows.value, total.cell.at.row, rows, plan.subtotal_rows)

    // The same argument holds for its column.
    line_has_a_part(total.columns.value, total.cell.at.column, columns, plan.subtotal_columns)
  }
}

proof fn line_has_a_part(covered: [Size], total: Size, band: Band, given: [Mark]) {
  require marks.are_covered(covered, total, band, given)
  claim covered.size > 0 or marks.is_declared(band, given, total)

  if marks.is_declared(band, given, total) { return }
  depths = range_list(0, band.texts.size)
  if depths.first_where(depth => marks.is_own_line(band, given, depth, total)) is some(depth) {
    // The last child has none of its own, so it's data.
    last = range_list(0, band.over.size).find_last_where(line => {
      marks.are_together(band, depth + 1, total, line) and marks.can_be_child(band, given, line)
    })

    prove last is not none
    if last is some(child) {
      prove total < child
      prove not marks.heading_at(band, given, depth, child).key.is_empty()
      prove every inner in 0..band.texts.size { not marks.is_own_line(band, given, inner, child) }
      prove not marks.is_total(band, given, child) and marks.takes_in(band, given, total, child)
      prove covered.has(child)
    }
  }
}

proof fn no_record_is_marked(found: Table, plan: Layout, rows: Band, columns: Band) {
  require found.row_headings == rows.headings and found.column_headings == columns.headings
  require rows.has_texts_of_its_headings()
  require columns.has_texts_of_its_headings()
  require every record in found.records { not rules.is_on_a_total(record.at, plan, rows, columns) }
  claim rules.has_no_marked_record(found, plan)

  prove every record in found.records {
    rules.is_plain(record.at.row, rows.headings, plan.subtotal_rows)
      and rules.is_plain(record.at.column, columns.headings, plan.subtotal_columns)
  } by {
    // For the record's row.
    line_is_plain(record.at.row, rows, plan.subtotal_rows)

    // The same argument holds for its column.
    line_is_plain(record.at.column, columns, plan.subtotal_columns)
  }
}

proof fn line_is_plain(line: Size, band: Band, given: [Mark]) {
  require band.has_texts_of_its_headings(), not marks.is_total(band, given, line)
  claim rules.is_plain(line, band.headings, given)
}
