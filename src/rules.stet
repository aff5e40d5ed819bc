// The rules that a table keeps, in terms of what a caller passes in and gets back. Only claims use
// these, so they cost nothing at run time.
import ../unstack { Problem, Record, Subtotal, Table }
import ./audit { Value }
import ./band { Band }
import ./continuation { carries_on, repeats }
import ./figure { Figure }
import ./grid { Cell, Position, is_filled, tidied, tidied_at, trim }
import ./heading { Heading, is_reached, names_of, share_parents }
import ./kinds { is_note, is_on_tier }
import ./label { matched_for, patterns_for }
import ./layout { Direction, Layout, Mark, Tier, is_fixed, is_tier }
import ./marks { are_covered, is_declared, is_total }
import ./span { is_increasing }
import ./strays { is_stray }

// Notes are where the layout puts them, headings are on its tiers, and the rest is in the body.
pub spec fn sorts_cells(found: Table, cells: [List<Text>], plan: Layout) -> Bool {
  (every cell in found.notes { cell.is_from(cells) and is_note(cells, plan, cell.at) })
    and (every cell in found.heading_cells {
      cell.is_from(cells) and not is_note(cells, plan, cell.at) and is_on_tier(plan, cell.at)
    })
    and (every record in found.records { is_from_body(record, cells, plan) })
    and every total in found.subtotals { is_from_body(total.cell, cells, plan) }
}

pub spec fn is_from_body(record: Record, cells: [List<Text>], plan: Layout) -> Bool {
  is_filled(cells, record.at)
    and record.value == trim(cells[record.at.row][record.at.column])
    and not is_note(cells, plan, record.at)
    and not is_on_tier(plan, record.at)
}

pub spec fn attaches_headings(found: Table) -> Bool {
  (every record in found.records { has_its_headings(record, found) })
    and every total in found.subtotals { has_its_headings(total.cell, found) }
}

pub spec fn has_its_headings(record: Record, found: Table) -> Bool {
  record.headings
    == found.row_headings.filter(heading => heading.value.reaches(record.at.row))
      + found.column_headings.filter(heading => heading.value.reaches(record.at.column))
}

// Whether two records have the same texts in the same tiers.
pub spec fn are_twins(a: Record, b: Record) -> Bool { names_of(a.headings) == names_of(b.headings) }

pub spec fn reports_all_twins(problems: [Problem], records: [Record]) -> Bool {
  every a in 0..records.size {
    every b in 0..a {
      if are_twins(records[a], records[b]) {
        any problem in problems {
          problem is :ambiguous(cells) and cells.has(records[a].at) and cells.has(records[b].at)
        }
      }
    }
  }
}

pub spec fn reports_only_twins(problems: [Problem], records: [Record]) -> Bool {
  every problem in problems {
    if problem is :ambiguous(cells) {
      cells.size > 1 and every i in 0..cells.size {
        every j in 0..i { has_twins_at(records, cells[i], cells[j]) }
      }
    }
  }
}

pub spec fn has_twins_at(records: [Record], later: Position, earlier: Position) -> Bool {
  any a in 0..records.size {
    any b in 0..a {
      records[a].at == later and records[b].at == earlier and are_twins(records[a], records[b])
    }
  }
}

// Whether a line has a record with no heading in a tier that can't start late, though it has one
// in a tier below, and a later record under the same parents has one in this tier.
pub spec fn misses_heading(
  line: Int,
  depth: Int,
  records: [Record],
  headings: [Frozen<Heading>],
  direction: Direction,
  tiers: [Tier],
) -> Bool {
  opaque
  0 <= depth < tiers.size
    and not tiers[depth].may_start_late
    and (any record in records { direction.line_of(record.at) == line })
    and not is_reached(headings, tiers, depth, line)
    and (any below in depth + 1..tiers.size { is_reached(headings, tiers, below, line) })
    and any record in records {
      later = direction.line_of(record.at)
      line < later
        and share_parents(headings, tiers, depth, line, later)
        and is_reached(headings, tiers, depth, later)
    }
}

pub spec fn miss_no_heading(
  records: [Record],
  headings: [Frozen<Heading>],
  direction: Direction,
  tiers: [Tier],
) -> Bool {
  every depth in 0..tiers.size {
    every line: Size {
      not misses_heading(line, depth, records, headings, direction, tiers)
    }
  }
}

// Each line that misses a heading is in a problem that names the tier, and no other line is.
pub spec fn reports_missing_headings(
  problems: [Problem],
  records: [Record],
  headings: [Frozen<Heading>],
  direction: Direction,
  tiers: [Tier],
) -> Bool {
  (every depth, tier in tiers {
    every line: Size {
      if misses_heading(line, depth, records, headings, direction, tiers) {
        lists_line(problems, tier.name, direction, line)
      }
    }
  })
    and every problem in problems {
      if problem is :missing_heading(name, side, lines) and side == direction {
        lines.size > 0 and any depth in 0..tiers.size {
          name == tiers[depth].name and every line in lines {
            misses_heading(line, depth, records, headings, direction, tiers)
          }
        }
      }
    }
}

pub spec fn lists_line(problems: [Problem], tier: Text, direction: Direction, line: Size) -> Bool {
  any problem in problems {
    problem is :missing_heading(name, side, lines)
      and name == tier
      and side == direction
      and lines.has(line)
  }
}

// No cell is written down as two headings, and none that heads a row is left out of every tier.
pub spec fn puts_each_in_one_tier(found: Table, plan: Layout) -> Bool {
  (every a in 0..found.row_headings.size {
    every b in 0..a { found.row_headings[a].at != found.row_headings[b].at }
  })
    and every cell in found.heading_cells {
      is_tier(plan.heading_rows, cell.at.row)
        or is_in_a_tier(cell, found.row_headings, plan.continuations)
    }
}

// Only the tests show that a cell which isn't blank is never tidied to nothing.
pub spec fn is_in_a_tier(cell: Cell, headings: [Frozen<Heading>], continuations: [Text]) -> Bool {
  tidied(cell.text) == "" or any heading in headings {
    heading.at.column == cell.at.column
      and heading.value.reaches(cell.at.row)
      and (heading.text == tidied(cell.text)
        or carries_on(tidied(cell.text), heading.text, continuations))
  }
}

// In a column that has panels, no panel's row has a record or a subtotal. Every other heading's row
// has one, unless its cell is that heading's text and then a continuation.
pub spec fn finds_panels(found: Table, cells: [List<Text>], plan: Layout) -> Bool {
  every tier in plan.heading_columns {
    every heading in found.row_headings {
      if tier.holds_panels and heading.at.column == tier.at {
        if heading.tier == tier.name {
          not has_figures(found, heading.at.row)
        } else {
          has_figures(found, heading.at.row)
            or repeats(tidied_at(cells, heading.at), heading.text, plan.continuations)
        }
      }
    }
  }
}

pub spec fn has_figures(found: Table, row: Int) -> Bool {
  (any record in found.records { record.at.row == row })
    or any total in found.subtotals { total.cell.at.row == row }
}

// Each heading with a stray indent is in a problem for its column, and no other cell is.
pub spec fn reports_strays(problems: [Problem], rows: Band, marks: [Mark]) -> Bool {
  (every at: Position {
    if is_stray(rows, marks, at) { lists_stray(problems, at) }
  })
    and every problem in problems {
      if problem is :stray_indent(column, listed) {
        listed.size > 0
          and is_increasing(listed)
          and every row in listed { is_stray(rows, marks, Position { row, column }) }
      }
    }
}

pub spec fn lists_stray(problems: [Problem], at: Position) -> Bool {
  any problem in problems {
    problem is :stray_indent(column, rows) and column == at.column and rows.has(at.row)
  }
}

// Whether a tier has a heading that starts on this row, and reaches no record or subtotal.
pub spec fn heads_nothing(
  tier: Tier,
  row: Size,
  headings: [Frozen<Heading>],
  records: [Record],
  subtotals: [Subtotal],
) -> Bool {
  opaque
  any heading in headings {
    heading.tier == tier.name
      and heading.first == row
      and reaches_no_cell(heading.value, records, subtotals)
  }
}

pub spec fn reaches_no_cell(heading: Heading, records: [Record], subtotals: [Subtotal]) -> Bool {
  opaque
  (every record in records { not heading.reaches(record.at.row) })
    and every total in subtotals { not heading.reaches(total.cell.at.row) }
}

// Each empty panel is in a problem for its column, and no other row is.
pub spec fn reports_empty_panels(
  problems: [Problem],
  tiers: [Tier],
  headings: [Frozen<Heading>],
  records: [Record],
  subtotals: [Subtotal],
) -> Bool {
  (every tier in tiers {
    every row: Size {
      if tier.holds_panels and heads_nothing(tier, row, headings, records, subtotals) {
        lists_panel(problems, tier.at, row)
      }
    }
  })
    and every problem in problems {
      if problem is :empty_panel(column, rows) {
        rows.size > 0 and any tier in tiers {
          tier.holds_panels
            and tier.at == column
            and every row in rows { heads_nothing(tier, row, headings, records, subtotals) }
        }
      }
    }
}

pub spec fn lists_panel(problems: [Problem], column: Size, row: Size) -> Bool {
  any problem in problems {
    problem is :empty_panel(own, rows) and own == column and rows.has(row)
  }
}

// The subtotals are the cells on marked lines, and each covers just what its marks say.
pub spec fn follows_marks(found: Table, plan: Layout, rows: Band, columns: Band) -> Bool {
  (every record in found.records { not is_on_a_total(record.at, plan, rows, columns) })
    and every total in found.subtotals {
      is_on_a_total(total.cell.at, plan, rows, columns)
        and are_covered(total.rows.value, total.cell.at.row, rows, plan.subtotal_rows)
        and are_covered(total.columns.value, total.cell.at.column, columns, plan.subtotal_columns)
    }
}

pub spec fn is_on_a_total(at: Position, plan: Layout, rows: Band, columns: Band) -> Bool {
  is_total(rows, plan.subtotal_rows, at.row) or is_total(columns, plan.subtotal_columns, at.column)
}

// Only a label or a :fixed mark can make a subtotal of no lines.
pub spec fn unlabeled_totals_cover_data(
  found: Table,
  plan: Layout,
  rows: Band,
  columns: Band,
) -> Bool {
  every total in found.subtotals {
    (total.rows.value.size > 0 or is_declared(rows, plan.subtotal_rows, total.cell.at.row))
      and (total.columns.value.size > 0
        or is_declared(columns, plan.subtotal_columns, total.cell.at.column))
  }
}

// No record is on a :fixed line, or under a heading that fits a mark's label.
pub spec fn has_no_marked_record(found: Table, plan: Layout) -> Bool {
  every record in found.records {
    is_plain(record.at.row, found.row_headings, plan.subtotal_rows)
      and is_plain(record.at.column, found.column_headings, plan.subtotal_columns)
  }
}

pub spec fn is_plain(line: Size, headings: [Frozen<Heading>], marks: [Mark]) -> Bool {
  not is_fixed(marks, line) and every heading in headings {
    if heading.value.reaches(line) { matched_for(heading.text, patterns_for(marks)).mark is none }
  }
}

// A subtotal lists no line twice, and covers no subtotal, heading or note.
pub spec fn counts_nothing_twice(found: Table) -> Bool {
  every total in found.subtotals {
    is_increasing(total.rows.value)
      and is_increasing(total.columns.value)
      and (every other in found.subtotals { not covers(total, other.cell.at) })
      and (every cell in found.heading_cells { not covers(total, cell.at) })
      and every cell in found.notes { not covers(total, cell.at) }
  }
}

pub spec fn covers(total: Subtotal, at: Position) -> Bool {
  total.rows.value.has(at.row) and total.columns.value.has(at.column)
}

pub spec fn have_right_verdicts(subtotals: [Subtotal], values: [[Value]], step: Figure) -> Bool {
  every total in subtotals {
    audit.is_right(
      total.verdict, values, step, total.cell.at, total.rows.value, total.columns.value,
    )
  }
}

// The subtotals that differ or can't be read are among the problems, and no other subtotal is.
pub spec fn reports_bad_subtotals(problems: [Problem], subtotals: [Subtotal]) -> Bool {
  (every total in subtotals {
    match total.verdict {
      :differs(sum) => problems.has(:wrong_subtotal(total.cell.at, sum))
      :not_a_number(cell) => problems.has(:unchecked_subtotal(total.cell.at, cell))
      :agrees | :within_rounding(_) | :withheld(_) => true
    }
  })
    and every problem in problems {
      match problem {
        :wrong_subtotal(at, sum) => any total in subtotals {
          total.cell.at == at and total.verdict == :differs(sum)
        }
        :unchecked_subtotal(at, cell) => any total in subtotals {
          total.cell.at == at and total.verdict == :not_a_number(cell)
        }
        :ambiguous(_) | :unused_mark(_, _) | :missing_heading(_, _, _) => true
        :stray_indent(_, _) | :empty_panel(_, _) => true
      }
    }
}
