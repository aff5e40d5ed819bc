// Gets from the two bands to the rules about a whole table.

part of unstack

spec fn is_headed_by(record: Record, rows: Band, columns: Band) -> Bool {
  record.at.row < rows.over.size
    and record.at.column < columns.over.size
    and record.headings == rows.over[record.at.row] + columns.over[record.at.column]
}

spec fn share_no_tier(rows: Band, columns: Band) -> Bool {
  every down in rows.over {
    every across in columns.over {
      every a in down {
        every b in across { a.tier != b.tier }
      }
    }
  }
}

spec fn uses_only(side: Band, tiers: [Tier]) -> Bool {
  every path in side.over {
    every each in path { each.value.depth(tiers) >= 0 }
  }
}

proof fn bands_share_no_tier(rows: Band, columns: Band, down: [Tier], across: [Tier]) {
  require layout.have_own_names(across + down), uses_only(rows, down), uses_only(columns, across)
  claim share_no_tier(rows, columns)

  prove every i in 0..across.size {
    every j in 0..down.size { across[i].name != down[j].name }
  } by {
    prove (across + down)[across.size + j] == down[j] and (across + down)[i] == across[i]
  }
}

// A record's headings show where the row's end and the column's begin, by the names of their tiers.
proof fn twins_match_on_both_sides(a: Record, b: Record, rows: Band, columns: Band) {
  require share_no_tier(rows, columns),
    is_headed_by(a, rows, columns),
    is_headed_by(b, rows, columns)
  claim rules.are_twins(a, b)
    == (heading.names_of(rows.over[a.at.row]) == heading.names_of(rows.over[b.at.row])
      and heading.names_of(columns.over[a.at.column])
        == heading.names_of(columns.over[b.at.column]))

  (a_row, a_column) =
    (heading.names_of(rows.over[a.at.row]), heading.names_of(columns.over[a.at.column]))
  (b_row, b_column) =
    (heading.names_of(rows.over[b.at.row]), heading.names_of(columns.over[b.at.column]))
  prove heading.names_of(a.headings) == a_row + a_column
  prove heading.names_of(b.headings) == b_row + b_column
  if rules.are_twins(a, b) {
    prove if a_row.size < b_row.size { a_column[0] == b_row[a_row.size] } by {
      prove (a_row + a_column)[a_row.size] == a_column[0]
    }

    prove if b_row.size < a_row.size { b_column[0] == a_row[b_row.size] } by {
      prove (b_row + b_column)[b_row.size] == b_column[0]
    }

    prove a_row.size == b_row.size
    prove a_row == (a_row + a_column)[..a_row.size] and a_column == (a_row + a_column)[a_row.size..]
    prove b_row == (b_row + b_column)[..b_row.size] and b_column == (b_row + b_column)[b_row.size..]
  }
}
