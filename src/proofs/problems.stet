// Gets from each kind of problem to the rules about the list of all of them.

part of unstack

spec fn is_headed_by(record: Record, rows: Band, columns: Band) -> Bool {
  record.at.row < rows.over.size
    and record.at.column < columns.over.size
    and record.headings == rows.over[record.at.row] + columns.over[record.at.column]
}

spec fn share_no_tier(rows: Band, columns: Band) -> Bool {
  every row_path in rows.over {
    every column_path in columns.over {
      every a in row_path {
        every b in column_path { a.tier != b.tier }
      }
    }
  }
}

spec fn uses_own_tiers(band: Band) -> Bool {
  every path in band.over {
    every each in path { each.value.depth(band.side.tiers) >= 0 }
  }
}

proof fn bands_share_no_tier(rows: Band, columns: Band) {
  require layout.have_own_names(columns.side.tiers + rows.side.tiers)
  require uses_own_tiers(rows), uses_own_tiers(columns)
  claim share_no_tier(rows, columns)
}

// A record's headings show where the row's end and the column's begin, by the names of their tiers.
proof fn twins_match_on_both_sides(a: Record, b: Record, rows: Band, columns: Band) {
  require share_no_tier(rows, columns),
    is_headed_by(a, rows, columns),
    is_headed_by(b, rows, columns)
  claim rules.are_twins(a, b)
    == (heading.names_of(rows.over[a.at.row]) == heading.names_of(rows.over[b.at.row])
      and heading.names_of(columns.over[a.at.column])
        == heading.names_of(columns.over[b.at.column]))
}

// Whether a band's runs and its headings agree on the lines that have records.
spec fn agrees_on(band: Band, records: [Record]) -> Bool {
  direction = band.side.direction
  (every record in records { direction.line_of(record.at) < band.over.size })
    and every a in records {
      every b in records {
        band.runs_match_headings(direction.line_of(a.at), direction.line_of(b.at))
      }
    }
}

spec fn reports_early_lines(problems: [Problem], records: [Record], band: Band) -> Bool {
  rules.reports_missing_headings(
    problems, records, band.headings, band.side.direction, band.side.tiers,
  )
}

// One band's missing headings are still reported rightly among problems of other kinds.
proof fn early_lines_stay_reported(own: [Problem], all: [Problem], records: [Record], band: Band) {
  require reports_early_lines(own, records, band)
  require every problem in own { all.has(problem) }
  require every problem in all {
    if problem is :missing_heading(_, direction, _) and direction == band.side.direction {
      own.has(problem)
    }
  }

  claim reports_early_lines(all, records, band)
}

proof fn strays_stay_reported(own: [Problem], all: [Problem], rows: Band, given: [Mark]) {
  require rules.reports_strays(own, rows, given)
  require every problem in own { all.has(problem) }
  require every problem in all {
    if problem is :stray_indent(_, _) { own.has(problem) }
  }

  claim rules.reports_strays(all, rows, given)
}

proof fn panels_stay_reported(
  own: [Problem],
  all: [Problem],
  rows: Band,
  records: [Record],
  subtotals: [Subtotal],
) {
  require rules.reports_empty_panels(own, rows.side.tiers, rows.headings, records, subtotals)
  require every problem in own { all.has(problem) }
  require every problem in all {
    if problem is :empty_panel(_, _) { own.has(problem) }
  }

  claim rules.reports_empty_panels(all, rows.side.tiers, rows.headings, records, subtotals)
}
