// Gets from each kind of problem to the rules about the list of all of them.

part of unstack

spec fn is_headed_by(record: Record, rows: Band, columns: Band) -> Bool {
  record.at.row < rows.over.size
    and record.at.column < columns.over.size
    and record.headings == rows.over[record.at.row] + columns.over[record.at.column]
}

spec fn share_no_tier(rows: Band, columns: Band) -> Bool {
  every row_path in rows.over {
    every column_path in columns.over {
      every a in row_path {
        every b in column_path { a.tier != b.tier }
      }
    }
  }
}

spec fn uses_own_tiers(band: Band) -> Bool {
  every path in band.over {
    every each in path { each.value.depth(band.side.tiers) >= 0 }
  }
}

proof fn bands_share_no_tier(rows: Band, columns: Band) {
  require layout.have_own_names(columns.side.tiers + rows.side.tiers)
  require uses_own_tiers(rows), uses_own_tiers(columns)
  claim share_no_tier(rows, columns)
}

// A record's headings show where the row's end and the column's begin, by the names of their tiers.
proof fn twins_match_on_both_sides(a: Record, b: Record, rows: Band, columns: Band) {
  require share_no_tier(rows, columns),
    is_headed_by(a, rows, columns),
    is_headed_by(b, rows, columns)
  claim rules.are_twins(a, b)
    == (heading.names_of(rows.over[a.at.row]) == heading.names_of(rows.over[b.at.row])
      and heading.names_of(columns.over[a.at.column])
        == heading.names_of(columns.over[b.at.column]))
}

// Whether a band's runs and its headings agree on the lines that have records.
spec fn agrees_on(band: Band, records: [Record]) -> Bool {
  direction = band.side.direction
  (every record in records { direction.line_of(record.at) < band.over.size })
    and every a in records {
      every b in records {
        band.runs_match_headings(direction.line_of(a.at), direction.line_of(b.at))
      }
    }
}

spec fn reports_early_lines(problems: [Problem], records: [Record], band: Band) -> Bool {
  rules.reports_missing_headings(
    problems, records, band.headings, band.side.direction, band.side.tiers,
  )
}

spec fn ByKind.all(self) -> [Problem] {
  @unused_marks + @strays + @panels + @early_rows + @early_columns + @twins + @subtotals
}

// Whether each list has only the problems that it's named for.
spec fn ByKind.is_sorted(self) -> Bool {
  (every problem in @unused_marks { problem is :unused_mark(_, _) })
    and (every problem in @strays { problem is :stray_indent(_, _) })
    and (every problem in @panels { problem is :empty_panel(_, _) })
    and (every problem in @early_rows { problem is :missing_heading(_, :row, _) })
    and (every problem in @early_columns { problem is :missing_heading(_, :column, _) })
    and (every problem in @twins { problem is :ambiguous(_) })
    and every problem in @subtotals { problem is :wrong_subtotal(_, _) | :unchecked_subtotal(_, _) }
}

// The rule for each kind of problem still holds when they're all in one list.
proof fn stay_reported(
  by_kind: ByKind,
  records: [Record],
  subtotals: [Subtotal],
  given: [Mark],
  rows: Band,
  columns: Band,
) {
  all = by_kind.all()

  require by_kind.is_sorted(), rows.side.direction is :row, columns.side.direction is :column
  require rules.reports_strays(by_kind.strays, rows, given)
  require rules.reports_empty_panels(
    by_kind.panels, rows.side.tiers, rows.headings, records, subtotals,
  )
  require reports_early_lines(by_kind.early_rows, records, rows)
  require reports_early_lines(by_kind.early_columns, records, columns)

  claim rules.reports_strays(all, rows, given)
  claim rules.reports_empty_panels(all, rows.side.tiers, rows.headings, records, subtotals)
  claim reports_early_lines(all, records, rows) and reports_early_lines(all, records, columns)

  has_its_parts(by_kind)
  strays_stay_reported(by_kind.strays, all, rows, given)
  panels_stay_reported(by_kind.panels, all, rows, records, subtotals)
  early_lines_stay_reported(by_kind.early_rows, all, records, rows)
  early_lines_stay_reported(by_kind.early_columns, all, records, columns)
}

// An importer's proofs need to be shown this by itself.
proof fn has_its_parts(by_kind: ByKind) {
  all = by_kind.all()
  claim every problem in by_kind.strays { all.has(problem) }
  claim every problem in by_kind.panels { all.has(problem) }
  claim every problem in by_kind.early_rows { all.has(problem) }
  claim every problem in by_kind.early_columns { all.has(problem) }
}

// One band's missing headings are still reported rightly among problems of other kinds.
proof fn early_lines_stay_reported(own: [Problem], all: [Problem], records: [Record], band: Band) {
  require reports_early_lines(own, records, band)
  require every problem in own { all.has(problem) }
  require every problem in all {
    if problem is :missing_heading(_, direction, _) and direction == band.side.direction {
      own.has(problem)
    }
  }

  claim reports_early_lines(all, records, band)
}

proof fn strays_stay_reported(own: [Problem], all: [Problem], rows: Band, given: [Mark]) {
  require rules.reports_strays(own, rows, given)
  require every problem in own { all.has(problem) }
  require every problem in all {
    if problem is :stray_indent(_, _) { own.has(problem) }
  }

  claim rules.reports_strays(all, rows, given)
}

proof fn panels_stay_reported(
  own: [Problem],
  all: [Problem],
  rows: Band,
  records: [Record],
  subtotals: [Subtotal],
) {
  require rules.reports_empty_panels(own, rows.side.tiers, rows.headings, records, subtotals)
  require every problem in own { all.has(problem) }
  require every problem in all {
    if problem is :empty_panel(_, _) { own.has(problem) }
  }

  claim rules.reports_empty_panels(all, rows.side.tiers, rows.headings, records, subtotals)
}
